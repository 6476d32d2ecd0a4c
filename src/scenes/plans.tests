// Trying plans, and adopting them.
import json
import keys
import tasks
import server/scenarios { Reply }
import server/test_db
import /src/main { fake_keys, with_server }
import ./people { Troupe, add_member, add_team }
import ./requests {
  at, chart, decide, limits, own_path, place, plan, post_routine, propose, removal, status_of,
}
import ./stages { Stage }

with scenarios
with Keys, keys.KeyChecks = fake_keys()

// Returns two captains' revisions, which take P and Q through the middle of the floor on count 4.
fn Stage.suggest_crossing(self) -> (Int, Int) {
  @make([at(@p, 0, -200, 0), at(@q, 0, 0, -200)])
  other = add_member(@troupe.choreographer, "Other", "captain")
  (@suggest([at(@p, 8, 200, 0)]), propose(other, @routine, [at(@q, 8, 0, 200)]).int_at("id"))
}

// Each hazard's dancers, count and distance.
fn spells_in(trial: Reply) -> List<(Int, Int, F64, F64)> {
  json.parse(trial.body).at("hazards").items().map(it => {
    ids = it.at("dancers").items().map(dancer => dancer.at("id").int())
    (ids[0], ids[1], it.at("count").float(), it.at("distance").float())
  })
}

fn all_clear(version: Int) -> Text {
  `{"version":` + "{version}" + `,"hazards":[],"more_hazards":false,"conflicts":[]}`
}

// ## Trying

// Q passes P twice, and T sprints in between.
fn Stage.three_hazards(self) -> List<Text> {
  [
    at(@p, 0, 0, 0),
    at(@q, 0, -200, 30),
    at(@q, 4, -20, 30),
    at(@q, 8, 140, 30),
    at(@q, 16, -180, 30),
    at(@t, 6, 0, 500),
    at(@t, 8, 400, 500),
  ]
}

const eased: Str = `{"tempo":90,"min_spacing":30}`

test "a trial lists every hazard in order, under the plan's limits, and changes nothing" {
  with_server(() => {
    stage = Stage()
    before = chart(stage.troupe, stage.routine)
    tried = stage.trial(plan([], stage.three_hazards()))
    expect tried.status() == 200 and tried.int_at("version") == 0
    expect tried.json_at("conflicts") == "[]" and tried.json_at("more_hazards") == "false"
    expect tried.int_at("hazards.size") == 3
    expect tried.json_at("hazards.0")
      == `{"error":"Comets Ann and Comets Bo would be closer than 50 cm at count 4.5.",`
        + `"code":"too_close","dancers":[{"id":3,"name":"Comets Ann"},{"id":4,"name":"Comets Bo"}],`
        + `"count":4.5,"distance":30}`
    expect tried.json_at("hazards.1")
      == `{"error":"Tam would go faster than 300 cm/s from count 6 to count 8.","code":"too_fast",`
        + `"dancers":[{"id":5,"name":"Tam"}],"count":6,"until_count":8,"speed":400}`
    expect tried.json_at("hazards.2") == tried.json_at("hazards.0").replace("4.5", "11.5")

    expect stage.trial(plan([], stage.three_hazards(), eased)).body == all_clear(0)
    hurried = stage.trial(plan([], stage.three_hazards(), `{"tempo":240,"top_speed":500}`))
    expect hurried.int_at("hazards.1.speed") == 800 and hurried.contains("faster than 500 cm/s")
    expect chart(stage.troupe, stage.routine) == before
  })
}

test "a spell ends at an instant at exactly the spacing" {
  with_server(() => {
    stage = Stage()
    Stage { p, q, .. } = stage
    near: List<Text> = [at(p, 0, 0, 0), at(q, 4, 30, 0), at(q, 12, 30, 0)]
    expect spells_in(stage.trial(plan([], near + [at(q, 8, 50, 0)])))
      == [(p.id, q.id, 0.0, 30.0), (p.id, q.id, 12.0, 30.0)]
    expect spells_in(stage.trial(plan([], near + [at(q, 8, 49, 0)]))) == [(p.id, q.id, 0.0, 30.0)]
  })
}

// A rejection stops at the first stretch that's too close, but a trial follows the whole spell.
test "a rejection and a trial can name different moments of one spell" {
  with_server(() => {
    stage = Stage()
    Stage { p, q, troupe, .. } = stage
    passing: List<Text> = [at(p, 0, 0, 0), at(q, 0, -200, 30), at(q, 4, -20, 30), at(q, 8, 140, 30)]
    standing: List<Text> = [at(p, 6, 0, 0), at(q, 10, 30, 0)]
    for (near, count, distance, closest) in [
      (passing, 4, "36.056", 4.5),
      (standing, 6, "30", 0.0),
    ] {
      expect spells_in(stage.trial(plan([], near))) == [(p.id, q.id, closest, 30.0)]
      for refused in [
        place(troupe.choreographer, stage.routine, near),
        stage.adopt(plan([], near)),
      ] {
        expect_refusal(refused, "too_close")
        expect refused.int_at("count") == count and refused.json_at("distance") == distance
      }
    }
  })
}

test "only the first thousand hazards are listed" {
  with_server(() => {
    stage = Stage()
    crowd = List.filled_by(46, i => add_member(stage.troupe.choreographer, "D{i}", "dancer"))
    pile = crowd.map(dancer => at(dancer, 0, 0, 0))
    fewer = stage.trial(plan([], pile[..45]))
    expect fewer.int_at("hazards.size") == 990 and fewer.json_at("more_hazards") == "false"

    more = stage.trial(plan([], pile))
    expect more.int_at("hazards.size") == 1_000 and more.json_at("more_hazards") == "true"
    expect spells_in(more)[999] == (crowd[37].id, crowd[38].id, 0.0, 0.0)
  })
}

test "a trial's conflicts are by dancer, then count, and then revision" {
  with_server(() => {
    stage = Stage()
    Stage { p, q, .. } = stage
    first = stage.suggest([at(q, 0, 200, 0), at(p, 8, 0, 0)])
    second = stage.suggest([at(p, 8, 0, 0), at(p, 4, 0, 0)])
    stage.make([at(p, 4, 1, 0), at(p, 8, 1, 0), at(q, 0, 201, 0)])
    listed = json.parse(stage.trial(plan([second, first])).body).at("conflicts").items().map(it => {
      (it.at("dancer_id").int(), it.at("count").int(), it.at("revision_id").int())
    })

    expect listed == [(p.id, 4, second), (p.id, 8, first), (p.id, 8, second), (q.id, 0, first)]
  })
}

// ## Adopting

fn expect_refusal(reply: Reply, code: Str) {
  expect reply.status() == 409 and reply.text_at("code") == code
}

test "a plan's changes and limits are adopted together, and only their outcome is checked" {
  with_server(() => {
    stage = Stage()
    expect_refusal(stage.adopt(plan([], stage.three_hazards())), "too_fast")

    adopted = stage.adopt(plan([], stage.three_hazards().reversed(), eased))
    expect adopted.status() == 200 and adopted.body == stage.read("").body
    expect adopted.int_at("version") == 1 and adopted.json_at("limits") == limits(90, 30, 300)
    expect stage.read("/versions/1").json_at("version.revision_ids") == "[]"
    expect stage.read("/versions/1").json_at("changes") == "[{stage.three_hazards().join(",")}]"
    expect stage.adopt("\{}").int_at("version") == 2
  })
}

test "revisions that are only safe together are adopted together" {
  with_server(() => {
    stage = Stage()
    Stage { p, q, troupe, .. } = stage
    stage.make([at(p, 0, 0, 0), at(q, 0, 100, 0)])
    r = stage.suggest([at(p, 8, 40, 0), at(p, 16, -40, 0)])
    s = stage.suggest([at(q, 8, 140, 0), at(q, 16, 60, 0)])
    expect stage.set_limits(`{"min_spacing":100}`).status() == 200

    for (alone, count) in [(r, 8.0), (s, 16.0)] {
      expect spells_in(stage.trial(plan([alone]))) == [(p.id, q.id, count, 60.0)]
      expect_refusal(decide(troupe.choreographer, alone, "approve"), "too_close")
    }

    expect stage.trial(plan([r, s])).body == all_clear(2)
    expect stage.adopt(plan([r, s])).int_at("version") == 3
  })
}

test "two revisions that clash are mended and adopted as one version, once" {
  with_server(() => {
    stage = Stage()
    (Stage { p, q, troupe, .. }, (r, s)) = (stage, stage.suggest_crossing())
    clash = stage.trial(plan([s, r]))
    expect spells_in(clash) == [(p.id, q.id, 4.0, 0.0)]
    refused = stage.adopt(plan([s, r]))
    expect refused.status() == 409 and refused.body == clash.json_at("hazards.0")
    expect status_of(troupe, r) == "pending" and status_of(troupe, s) == "pending"

    mended = plan([s, r], [at(q, 4, 0, -200)])
    expect stage.trial(mended).body == all_clear(1)
    expect stage.adopt(mended).int_at("version") == 2
    made = stage.read("/versions/2")
    expect made.json_at("version.revision_ids") == "[{r},{s}]"
      and not made.contains(`"revision_id"`)
    expect made.json_at("changes") == "[{at(p, 8, 200, 0)},{at(q, 4, 0, -200)},{at(q, 8, 0, 200)}]"
    expect stage.read("/versions").json_at("items.2") == made.json_at("version")
    for id in [r, s] {
      shown = troupe.captain.client.get("/revisions/{id}")
      expect shown.text_at("revision.status") == "approved"
      expect shown.int_at("revision.decided_by") == troupe.choreographer.id
    }

    expect troupe.choreographer.client.get("/pending-moves").json_at("items") == "[]"
    for route in plan_routes { expect_refusal(stage.send(route, mended), "not_pending") }
    expect_refusal(decide(troupe.choreographer, r, "approve"), "not_pending")
  })
}

test "a version that adopts one revision names it, whatever else the plan has" {
  is_repeat = each(true, false)
  with_server(() => {
    stage = Stage()
    (Stage { p, .. }, (r, _)) = (stage, stage.suggest_crossing())
    expect stage.adopt(plan([r], [at(p, if is_repeat { 8 } else { 9 }, 200, 0)])).status() == 200
    made = stage.read("/versions/2")
    expect made.int_at("changes.size") == if is_repeat { 1 } else { 2 }
    expect made.int_at("version.revision_id") == r
      and made.json_at("version.revision_ids") == "[{r}]"
  })
}

test "a plan's hazards come before its conflicts, which only the present version overwrites" {
  with_server(() => {
    stage = Stage()
    (Stage { p, q, .. }, (r, s)) = (stage, stage.suggest_crossing())
    stage.make([at(p, 8, -200, 100)])
    tried = stage.trial(plan([r, s]))
    expect tried.int_at("version") == 2 and spells_in(tried) == [(p.id, q.id, 4.0, 0.0)]
    expect tried.json_at("conflicts")
      == `[{"revision_id":1,"dancer_id":3,"count":8,"was":null,"now":{"x":-200,"y":100},`
        + `"proposed":{"x":200,"y":0}}]`

    for query in ["", "?overwrite=2"] {
      expect_refusal(stage.adopt(plan([r, s]), query), "too_close")
    }

    for query in ["", "?overwrite=1", "?overwrite=3", "?overwrite=18446744073709551618"] {
      refused = stage.adopt(plan([r]), query)
      expect_refusal(refused, "stale")
      expect refused.int_at("version") == 2 and refused.contains("adopt it with ?overwrite=2")
      expect refused.json_at("conflicts") == tried.json_at("conflicts")
    }

    for bad in ["yes", "", "2.5"] {
      expect stage.adopt(plan([r]), "?overwrite={bad}").status() == 400
    }

    expect stage.adopt(plan([r]), "?overwrite=2").int_at("version") == 3
    expect own_path(p, stage.routine) == `[{"count":0,"x":-200,"y":0},{"count":8,"x":200,"y":0}]`
  })
}

test "a revision whose removal has been made already is adopted whole" {
  with_server(() => {
    stage = Stage()
    p = stage.p
    stage.make([at(p, 0, 0, 0), at(p, 8, 100, 0)])
    moves = [removal(p, 8), at(p, 16, 0, 100)]
    r = stage.suggest(moves)
    stage.make([removal(p, 8)])

    expect stage.trial(plan([r])).body == all_clear(2)
    expect stage.adopt(plan([r])).int_at("version") == 3
    expect stage.read("/versions/3").json_at("changes") == "[{moves.join(",")}]"
    expect own_path(p, stage.routine) == `[{"count":0,"x":0,"y":0},{"count":16,"x":0,"y":100}]`
  })
}

test "only a choreographer adopts, and not a plan with a withdrawn revision" {
  with_server(() => {
    stage = Stage()
    (Troupe { choreographer, captain, .. }, (r, _)) = (stage.troupe, stage.suggest_crossing())
    expect captain.client.post("/routines/{stage.routine}/adopt", plan([r])).status() == 403

    s = stage.suggest([at(stage.q, 8, 0, -400)])
    expect decide(captain, s, "withdraw").status() == 200
    expect_refusal(stage.adopt(plan([r, s])), "not_pending")
    expect status_of(stage.troupe, r) == "pending" and stage.read("").int_at("version") == 1
    expect decide(choreographer, r, "approve").status() == 200
    expect stage.read("/versions/2").json_at("version.revision_ids") == "[{r}]"
  })
}

// ## Refusals

const plan_routes: List<Text> = ["trial", "adopt"]

test "changes that ask different things for one dancer and count overlap" {
  route = each(plan_routes)
  with_server(() => {
    stage = Stage()
    (Stage { p, q, .. }, (r, _)) = (stage, stage.suggest_crossing())
    u = stage.suggest([at(p, 8, 200, 100)])
    for body in [plan([r, u]), plan([r], [at(p, 8, 200, 100)]), plan([r, u], [at(p, 8, 0, 0)])] {
      refused = stage.send(route, body)
      expect refused.status() == 409 and refused.text_at("code") == "overlap"
      expect refused.json_at("overlaps") == `[{"dancer_id":3,"count":8}]`
    }

    expect stage.send(route, plan([r, u], [removal(q, 0), at(q, 0, 0, 900)])).json_at("overlaps")
      == `[{"dancer_id":3,"count":8},{"dancer_id":4,"count":0}]`
  })
}

test "a plan may repeat a change, but can't remove a placement that only its revision adds" {
  with_server(() => {
    stage = Stage()
    (p, twice) = (stage.p, [at(stage.p, 0, 0, 0), at(stage.p, 0, 0, 0)])
    placed = place(stage.troupe.choreographer, stage.routine, twice)
    expect placed.status() == 400 and placed.text_at("field") == "changes[1].count"
    expect stage.adopt(plan([], twice)).int_at("version") == 1
    expect stage.read("/versions/1").json_at("changes") == "[{twice[0]}]"

    undone = plan([stage.suggest([at(p, 8, 100, 0)])], [removal(p, 8)])
    for route in plan_routes {
      refused = stage.send(route, undone)
      expect refused.status() == 400 and refused.text_at("field") == "changes[0].count"
    }
  })
}

test "a plan that's invalid gets 400, even if it has a revision that isn't there" {
  route = each(plan_routes)
  with_server(() => {
    (stage, rival) = (Stage(), add_team("Rockets"))
    for body in [
      plan([9, 8, 9]),
      plan(List.filled_by(101, i => i)),
      plan([9], [], `{"tempo":0}`),
      plan([9], [], `{"tempo":null}`),
      plan([9], [], `{"pace":90}`),
      plan([9], [at(rival, 0, 0, 0)]),
      plan([9], [at(stage.p, 10_001, 0, 0)]),
      plan([9], [removal(stage.p, 0)]),
      plan([9], [`{"dancer_id":3,"count":0}`]),
      `{"revisions":null}`,
      `{"changes":null}`,
      `{"limits":null}`,
    ] {
      expect (body, stage.send(route, body).status()) == (body, 400)
    }

    expect stage.send(route, plan(List.filled_by(100, i => i - 1))).status() == 404
  })
}

test "a plan only reaches its own team's routine, and that routine's pending revisions" {
  route = each(plan_routes)
  with_server(() => {
    (stage, rival) = (Stage(), add_team("Rockets"))
    (Troupe { choreographer, captain, ann, .. }, (r, s)) = (stage.troupe, stage.suggest_crossing())
    for empty in ["\{}", plan([])] { expect stage.trial(empty).body == all_clear(1) }
    expect ann.client.post("/routines/{stage.routine}/{route}", "\{}").status() == 403
    expect rival.client.post("/routines/{stage.routine}/{route}", "\{}").status() == 404
    expect stage.send(route, plan([r, r])).status() == 400

    other = post_routine(choreographer, "Opener").int_at("id")
    elsewhere = propose(captain, other, [at(ann, 0, 0, 0)]).int_at("id")
    expect decide(captain, r, "withdraw").status() == 200
    expect stage.send(route, plan([r, elsewhere])).status() == 404
    refused = stage.send(route, plan([r, s], [at(stage.q, 8, 0, 0)]))
    expect refused.status() == 409 and refused.text_at("code") == "not_pending"
  })
}

// ## Races and failures

test "small trials that arrive together are all answered" {
  size = each(20, 100)
  with_server(() => {
    stage = Stage()
    Stage { p, q, .. } = stage
    near = plan([], [at(p, 0, 0, 0), at(q, 0, 30, 0)])
    for tried in tasks.map_index(size, _ => stage.trial(near)) {
      expect tried.status() == 200 and spells_in(tried) == [(p.id, q.id, 0.0, 30.0)]
    }
  })
}

type Rival = adoption | approval | decline | withdrawal

test "an adoption that races a decision on one of its revisions is made whole or not at all" {
  rival = each(Rival.all)
  with_server(() => {
    stage = Stage()
    (Stage { p, q, troupe, .. }, (r, s)) = (stage, stage.suggest_crossing())
    second = add_member(troupe.choreographer, "Two", "choreographer")
    replies = simulate(only: [], () => tasks.map_index(2, i => match rival {
      _ if i == 0 => stage.adopt(plan([r, s], [at(q, 4, 0, -200)]))
      :adoption => second.client.post("/routines/{stage.routine}/adopt", plan([r]))
      :approval => decide(second, r, "approve")
      :decline => decide(second, r, "decline")
      :withdrawal => decide(troupe.captain, r, "withdraw")
    }))

    is_adopted = replies[0].status() == 200
    expect replies[if is_adopted { 0 } else { 1 }].status() == 200
    expect_refusal(replies[if is_adopted { 1 } else { 0 }], "not_pending")
    expect status_of(troupe, s) == if is_adopted { "approved" } else { "pending" }
    expect own_path(q, stage.routine).contains(`"count":4`) == is_adopted

    is_applied = is_adopted or rival is :adoption | :approval
    expect (status_of(troupe, r) == "approved") == is_applied
    expect own_path(p, stage.routine).contains(`"count":8`) == is_applied
    expect stage.read("").int_at("version") == if is_applied { 2 } else { 1 }
  })
}

test "of two plans that would collide and arrive together, only one is adopted" {
  with_server(() => {
    stage = Stage()
    (r, s) = stage.suggest_crossing()
    replies = simulate(only: [], () => tasks.map_index(2, i => stage.adopt(plan([[r, s][i]]))))
    expect replies.map(it => it.status()).sorted() == [200, 409]
    expect replies.any(it => it.contains("too_close")) and stage.read("").int_at("version") == 2
  })
}

test "an adoption that goes stale as it arrives never discards the newer placement" {
  query = each("", "?overwrite=1")
  with_server(() => {
    stage = Stage()
    (Stage { p, troupe, .. }, (r, _)) = (stage, stage.suggest_crossing())
    replies = simulate(only: [], () => tasks.map_index(2, i => match i {
      0 => stage.adopt(plan([r]), query)
      else => place(troupe.choreographer, stage.routine, [at(p, 8, -200, 100)])
    }))

    if replies[0].status() != 200 { expect_refusal(replies[0], "stale") }
    expect own_path(p, stage.routine).contains(`{"count":8,"x":-200,"y":100}`)
  })
}

test "an adoption that's sent again with its idempotency key is done once" {
  with_server(() => {
    stage = Stage()
    (r, _) = stage.suggest_crossing()
    keyed = stage.troupe.choreographer.client.with_header("idempotency-key", "once")
    replies = tasks.map_index(2, _ => keyed.post("/routines/{stage.routine}/adopt", plan([r])))
    expect replies.map(it => it.int_at("version")) == [2, 2]
    expect stage.read("").int_at("version") == 2
  })
}

test "a plan is adopted whole or not at all, whatever fails" {
  set_time_limit(5m)
  with_server(() => {
    stage = Stage()
    (r, s) = stage.suggest_crossing()
    reply = simulate(() => stage.adopt(plan([r, s], [at(stage.q, 4, 0, -200)], `{"tempo":90}`)))

    // It may still be running, so read everything at one moment.
    stored = test_db.rows("""
      select concat_ws(' ', version, tempo,
        (select string_agg(status, ' ') from revision),
        (select count(*) from dancer_position),
        (select count(*) from routine_version),
        (select count(*) from adopted_revision))
      from routine
      """)
    is_whole = stored == [["2 90 approved approved 5 3 2"]]
    if reply.end is :status(200) { expect is_whole }
    if not is_whole { expect stored == [["1 120 pending pending 2 2 0"]] }
  })
}
