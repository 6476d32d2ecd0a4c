// A member asks which versions of a routine have changed their part.
import json
import keys
import tasks
import server/scenarios { Reply, anonymous }
import /src/main { fake_keys, with_server }
import ./people { Person, Troupe, add_team, admin, set_role }
import ./requests { at, decide, place, plan, post_routine, removal }
import ./stages { Stage }

with scenarios
with Keys, keys.KeyChecks = fake_keys()

// A routine at version 5. P is in versions 1, 3 and 5, and Q in version 2. Version 3 approved
// revision 1, and version 4 set the tempo. T was never placed.
fn rehearse() -> Stage {
  it = Stage()
  it.make([at(it.p, 0, 0, 0), at(it.p, 8, 100, 0)])
  it.make([at(it.q, 0, 0, 300)])
  _ = it.approve(it.suggest([at(it.p, 8, 200, 0)]))
  _ = it.set_limits(`{"tempo":100}`)
  it.make([removal(it.p, 8)])
  expect it.read("").int_at("version") == 5
  it
}

fn Stage.updates(self, of: Person, query: Str = "") -> Reply {
  of.client.get("/routines/{@routine}/my-updates{query}")
}

fn Stage.version(self, number: Int) -> Reply {
  @troupe.choreographer.client.get("/routines/{@routine}/versions/{number}")
}

fn numbers_in(page: Reply) -> List<Int> {
  expect page.status() == 200
  json.parse(page.body).at("items").items().map(it => it.at("version").at("version").int())
}

fn is_last(page: Reply) -> Bool { json.parse(page.body).at("next").opt_text() is none }

fn from_to(first: Int, last: Int) -> List<Int> { List.filled_by(last + 1 - first, i => first + i) }

// ## Which versions

test "a member gets the versions that have a change for them, as the history gives them" {
  with_server(() => {
    it = rehearse()
    page = it.updates(it.p)
    expect numbers_in(page) == [1, 3, 5]
    for i, number in [1, 3, 5] { expect page.json_at("items.{i}") == it.version(number).body }
    expect page.int_at("items.0.changes.size") == 2
    expect page.int_at("items.1.version.revision_id") == 1
    expect page.int_at("items.1.version.limits.tempo") == 120
    expect page.int_at("items.2.version.limits.tempo") == 100
    expect page.json_at("items.2.changes") == "[{removal(it.p, 8)}]"
    expect numbers_in(it.updates(it.q)) == [2] and numbers_in(it.updates(it.t)) == []
  })
}

test "only the versions after `since` are listed, and it has to be a whole number in range" {
  with_server(() => {
    it = rehearse()
    since = [0, 1, 2, 3, 4, 5, 6, 1_000_000_000]
    expect since.map(number => numbers_in(it.updates(it.p, "?since={number}")))
      == [[1, 3, 5], [3, 5], [3, 5], [5], [5], [], [], []]
    for bad in ["-1", "1.5", "abc", "1000000001", "", "99999999999999999999", "1&since=2"] {
      expect (bad, it.updates(it.p, "?since={bad}").status()) == (bad, 400)
    }

    expect it.p.client.get("/routines/99/my-updates?since=-1").status() == 400
  })
}

test "what's only proposed, tried, declined or rejected isn't listed, but an adoption is" {
  with_server(() => {
    it = rehearse()
    (choreographer, p) = (it.troupe.choreographer, it.p)
    wanted = it.suggest([at(p, 16, 0, 100)])
    expect it.trial(plan([wanted])).status() == 200
    unwanted = it.suggest([at(p, 24, 0, -100)])
    expect decide(choreographer, unwanted, "decline").status() == 200
    expect place(choreographer, it.routine, [at(p, 0, 0, 290)]).text_at("code") == "too_close"
    expect numbers_in(it.updates(p, "?since=5")) == []

    expect it.adopt(plan([wanted], [at(p, 24, 100, 100)])).status() == 200
    page = it.updates(p, "?since=5")
    expect numbers_in(page) == [6] and page.json_at("items.0.version.revision_ids") == "[{wanted}]"
    expect page.json_at("items.0.changes") == "[{at(p, 16, 0, 100)},{at(p, 24, 100, 100)}]"
  })
}

test "a change that alters nothing is listed, but an empty plan isn't" {
  with_server(() => {
    it = rehearse()
    it.make([at(it.p, 0, 0, 0)])
    expect it.adopt(plan([])).status() == 200
    expect numbers_in(it.updates(it.p, "?since=5")) == [6]
    expect numbers_in(it.updates(it.q, "?since=5")) == []
  })
}

test "updates are one routine's, and only its team can ask" {
  with_server(() => {
    first = rehearse()
    routine = post_routine(first.troupe.choreographer, "Encore").int_at("id")
    second = Stage { ..copy first, routine }
    second.make([at(first.t, 0, 0, 0)])
    expect numbers_in(second.updates(first.t)) == [1] and numbers_in(second.updates(first.p)) == []
    expect numbers_in(first.updates(first.t)) == []

    outsiders = [add_team("Rockets").client, admin(), anonymous()]
    expect outsiders.map(by => by.get("/routines/{first.routine}/my-updates").status())
      == [404, 403, 401]
  })
}

// ## Whose changes

test "a captain or a choreographer gets each of their versions whole" {
  with_server(() => {
    it = rehearse()
    Troupe { choreographer, captain, .. } = it.troupe
    it.make([at(captain, 0, 300, 300), at(it.q, 0, 0, 400)])
    page = it.updates(captain)
    expect numbers_in(page) == [6] and page.int_at("items.0.changes.size") == 2
    expect page.json_at("items.0") == it.version(6).body
    expect numbers_in(it.updates(choreographer)) == []

    it.make([at(it.q, 8, 0, 500), at(choreographer, 0, 900, 900)])
    expect it.updates(choreographer).json_at("items") == "[{it.version(7).body}]"
  })
}

test "a dancer gets only their own changes, in their order, and the rest of the version as it is" {
  with_server(() => {
    it = rehearse()
    Stage { p, q, .. } = it
    it.make([at(p, 16, 0, 50), at(q, 8, 0, 400), at(p, 8, 0, 20), removal(q, 0)])
    ids = [at(p, 24, 0, 70), at(q, 24, 0, 500)].map(change => it.suggest([change]))
    expect it.adopt(plan(ids, [at(it.t, 0, 900, 900)])).status() == 200
    page = it.updates(p, "?since=5")
    expect numbers_in(page) == [6, 7]
    expect page.json_at("items.0.changes") == "[{at(p, 16, 0, 50)},{at(p, 8, 0, 20)}]"
    expect page.json_at("items.1.changes") == "[{at(p, 24, 0, 70)}]"
    for i, number in [6, 7] {
      expect page.json_at("items.{i}.version") == it.version(number).json_at("version")
    }
  })
}

test "a captain who becomes a dancer no longer gets the others' changes" {
  with_server(() => {
    it = rehearse()
    Troupe { choreographer, captain, .. } = it.troupe
    it.make([at(captain, 0, 300, 300), at(it.q, 0, 0, 400)])
    expect set_role(choreographer, captain, "dancer").status() == 200
    expect it.updates(captain).json_at("items.0.changes") == "[{at(captain, 0, 300, 300)}]"
  })
}

test "a dancer who becomes a captain gets the others' changes too, in the order sent" {
  with_server(() => {
    it = Stage()
    both = [at(it.p, 0, 0, 0), at(it.q, 0, 200, 0)]
    it.make(both)
    expect it.updates(it.p).json_at("items.0.changes") == "[{both[0]}]"
    expect set_role(it.troupe.choreographer, it.p, "captain").status() == 200
    expect it.updates(it.p).json_at("items.0.changes") == "[{both.join(",")}]"
  })
}

// ## Pages

test "updates come in pages" {
  set_time_limit(2m)
  with_server(() => {
    it = rehearse()
    for count in 1..=120 { it.make([at(it.q, count, 0, 300)]) }

    first = it.updates(it.q)
    second = it.updates(it.q, "?after={first.text_at("next")}")
    expect numbers_in(first) == from_to(2, 2) + from_to(6, 104)
    expect numbers_in(second) == from_to(105, 125) and is_last(second)

    fifty = it.updates(it.q, "?since=5&limit=50")
    expect numbers_in(fifty) == from_to(6, 55)
    expect numbers_in(it.updates(it.q, "?since=5&limit=50&after={fifty.text_at("next")}"))
      == from_to(56, 105)
    expect numbers_in(it.updates(it.p)) == [1, 3, 5] and is_last(it.updates(it.p))
  })
}

test "a member who catches up while versions are being made misses none, and gets none twice" {
  set_time_limit(5m)
  with_server(() => {
    it = rehearse()
    parts = simulate(only: [], () => tasks.map_index(4, i => {
      if i < 3 {
        it.make([at(it.q, i + 1, 0, 300)])
        return List<Int>()
      }

      var seen = List<Int>()
      for _ in 0..3 {
        seen.append(numbers_in(it.updates(it.q, "?since={seen.last() else 0}&limit=2")))
      }

      seen
    }))

    rest = numbers_in(it.updates(it.q, "?since={parts[3].last() else 0}"))
    expect parts[3] + rest == [2, 6, 7, 8]
  })
}
