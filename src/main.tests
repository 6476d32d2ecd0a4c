// These tests run the real server beside an empty database, on a simulated network and clock.
import json
import keys { FakeKeys }
import sql
import tasks
import server/access_test { Customer }
import server/db { Schema }
import server/scenarios { Reply, TestClient, anonymous, as_user, fill_in_path, served_routes, wait }
import server/test_db
import server/two_worlds
import ./scenes/people { Person, Troupe, add_member, add_team, add_troupe, admin, with_token }
import ./scenes/requests {
  add_duet, at, chart, decide, limits, own_path, place, plan, post_routine, propose, propose_rivals,
  removal, status_of, summarize,
}

with scenarios

pub const admin_token: Str = "the admin's token for tests"

// The test database accepts any client, so its password is empty.
pub fn fake_keys() -> FakeKeys {
  FakeKeys.with_keys([("DATABASE_URL", "".bytes), ("ADMIN_TOKEN", admin_token.bytes)])
}

with Keys, KeyChecks = fake_keys()

pub fn with_server(scene: fn()) { test_db.run(main, database.Migrations.steps, scene) }

// Starts with rows from before tokens had sources and revisions had baselines. The server runs the
// later migrations on them.
pub fn with_old_rows(rows: Sql, scene: fn()) {
  test_db.run(main, database.Migrations.steps[..15], inserts: [rows], scene)
}

// ## Teams and members

test "only the admin adds a team, and the admin is on none" {
  with_server(() => {
    team = `{"name":"Comets","choreographer":"Cho"}`
    expect anonymous().post("/teams", team).status() == 401
    expect with_token("eve", "a guess at the admin's token").post("/teams", team).status() == 401
    expect admin().post("/teams", `{"name":"","choreographer":"Cho"}`).status() == 400

    Troupe { choreographer, ann, .. } = add_troupe()
    expect choreographer.client.post("/teams", team).status() == 403
    expect choreographer.client.post("/choreographers/{choreographer.id}/token", "").status() == 403
    expect test_db.rows("select name from team") == [["Comets"]]
    expect admin().get("/members").status() == 403
    expect admin().post("/choreographers/{ann.id}/token", "").status() == 404
  })
}

test "the admin replaces one choreographer's token, and nobody else's" {
  with_server(() => {
    teams = ["Comets", "Rockets", "Stars"].map(name => add_team(name))
    token = admin().post("/choreographers/{teams[1].id}/token", "").text_at("token")
    expect with_token("found", token).get("/me").int_at("id") == teams[1].id
    expect teams.map(it => it.client.get("/me").status()) == [200, 401, 200]
  })
}

test "only a choreographer hands out tokens, and a replaced or revoked one stops working" {
  with_server(() => {
    Troupe { choreographer, captain, ann, bo } = add_troupe()
    expect ann.client.get("/me").body == `{"id":3,"name":"Comets Ann","role":"dancer"}`
    expect captain.client.post("/members/{ann.id}/token", "").status() == 403
    expect choreographer.client.post("/members/{ann.id}/token", "").status() == 201
    expect ann.client.get("/me").status() == 401
    expect choreographer.client.delete("/members/{bo.id}/token").status() == 200
    expect bo.client.get("/me").status() == 401
    expect captain.client.get("/members").int_at("items.size") == 4
  })
}

// The server signs a caller in when their headers arrive, and then waits for the body. It only
// looks at the token again if that takes a few seconds.
fn slowly(by: Person) -> TestClient { by.client.with_slow_body(500ms) }

test "a thief can't take an account back with a request that began before its token was replaced" {
  with_server(() => {
    thief = add_team("Comets")
    replies = tasks.map_index(2, i => {
      if i == 0 {
        return slowly(thief).post("/members/{thief.id}/token", "\{}")
      }

      wait(100ms)
      admin().post("/choreographers/{thief.id}/token", "")
    })

    expect replies[0].status() == 401
    expect with_token("owner", replies[1].text_at("token")).get("/me").int_at("id") == thief.id
  })
}

// Each route that takes a member's token, with 1 for its ids.
fn member_routes() -> List<(Text, Text)> {
  others = ["/healthz", "/teams", "/choreographers/:id/token"]
  served_routes()
    .filter(((_, pattern)) => not others.has(pattern))
    .map(((method, pattern)) => (method, fill_in_path(pattern, ["1"])[0]))
}

type TokenEnd =
  | replaced
  | replaced_by_admin
  | revoked
  | revoked_and_reissued
  | issuer_revoked
  | issuer_demoted
  | team_signed_out

fn end_token(how: TokenEnd, by: Person, issuer: Person, of: Person) {
  if how is :issuer_revoked {
    expect by.client.delete("/members/{issuer.id}/token").status() == 200
  }

  if how is :issuer_demoted {
    expect by.client.put("/members/{issuer.id}/role", `{"role":"captain"}`).status() == 200
  }

  if how is :revoked | :revoked_and_reissued {
    expect by.client.delete("/members/{of.id}/token").status() == 200
  }

  if how is :replaced | :revoked_and_reissued {
    expect by.client.post("/members/{of.id}/token", "").status() == 201
  }

  if how is :replaced_by_admin {
    expect admin().post("/choreographers/{of.id}/token", "").status() == 201
  }

  if how is :team_signed_out {
    expect admin().post("/choreographers/{issuer.id}/token?sign_out=team", "").status() == 201
  }
}

test "no route serves a token that ended while the request was arriving" {
  how = each(TokenEnd.all)
  with_server(() => {
    troupe = add_troupe()
    _ = propose_rivals(troupe, add_duet(troupe))
    for (method, path) in member_routes() {
      token = admin().post("/choreographers/{troupe.choreographer.id}/token", "").text_at("token")
      owner = Person { id: troupe.choreographer.id, client: with_token("Owner", token) }
      issuer = add_member(owner, "Issuer", "choreographer")
      thief = add_member(issuer, "Thief", "choreographer")
      _ = tasks.map_index(2, i => {
        if i == 0 {
          expect (method, path, slowly(thief).call(method, path, "\{}").status())
            == (method, path, 401)
        } else {
          wait(100ms)
          end_token(how, owner, issuer, thief)
        }
      })
    }
  })
}

// Whichever waits for the other's turn, the thief's request is refused or comes first.
test "a replaced token's owner ends up with the account, however a thief's request races it" {
  is_by_admin = each(false, true)
  with_server(() => {
    first = add_team("Comets")
    thief = add_member(first, "Thief", "choreographer")
    replies = simulate(only: [], () => tasks.map_index(2, i => match i {
      0 if is_by_admin => admin().post("/choreographers/{thief.id}/token", "")
      0 => first.client.post("/members/{thief.id}/token", "")
      else => thief.client.post("/members/{thief.id}/token", "")
    }))

    expect with_token("owner", replies[0].text_at("token")).get("/me").status() == 200
    expect replies[1].status() == 401
      or with_token("thief", replies[1].text_at("token")).get("/me").status() == 401
  })
}

test "a team keeps a choreographer, even if two demote each other at once" {
  with_server(() => {
    (first, demotion) = (add_team("Comets"), `{"role":"dancer"}`)
    expect first.client.put("/members/{first.id}/role", demotion).status() == 409
    expect first.client.delete("/members/{first.id}/token").status() == 409

    // With a token that came from the first, the second couldn't demote them at all.
    id = add_member(first, "Second", "choreographer").id
    token = admin().post("/choreographers/{id}/token", "").text_at("token")
    both = [first, Person { id, client: with_token("Second", token) }]
    statuses = tasks.map_index(2, i => {
      both[i].client.put("/members/{both[1 - i].id}/role", demotion).status()
    })

    expect statuses.sorted() == [200, 403]
  })
}

test "a new role takes effect at once, for the same token" {
  with_server(() => {
    troupe = add_troupe()
    (Troupe { choreographer, captain, ann, .. }, id) = (troupe, add_duet(troupe))
    expect choreographer.client.put("/members/{captain.id}/role", `{"role":"dancer"}`).status()
      == 200
    expect choreographer.client.put("/members/{ann.id}/role", `{"role":"captain"}`).status() == 200
    expect captain.client.get("/routines/{id}/chart").status() == 403
    expect ann.client.get("/routines/{id}/chart").status() == 200
  })
}

test "names and notes are limited in characters, and odd input is refused cleanly" {
  with_server(() => {
    troupe = add_troupe()
    (Troupe { choreographer, captain, ann, .. }, id) = (troupe, add_duet(troupe))
    expect post_routine(choreographer, "é".repeat(100)).status() == 201
    expect post_routine(choreographer, "é".repeat(101)).status() == 400
    expect choreographer.client.post("/members", `{"name":"a\u0000b","role":"dancer"}`).status()
      == 400
    for (size, status) in [(1_000, 201), (1_001, 400)] {
      noted = json.object().put("note", "é".repeat(size)).raw("changes", "[{at(ann, 8, 0, 0)}]")
      expect captain.client.post("/routines/{id}/revisions", noted.finish()).status() == status
    }

    for huge in [Int.min_value(), Int.max_value()] {
      expect captain.client.get("/routines/{id}/versions/{huge}").status() == 404
      expect ann.client.get("/routines/{huge}/my-path").status() == 404
      expect place(choreographer, id, [at(Person { ..copy ann, id: huge }, 0, 0, 0)]).status()
        == 400
    }
  })
}

test "a member's name can't be blank" {
  with_server(() => {
    choreographer = add_team("Comets")
    expect choreographer.client.post("/members", `{"name":" ","role":"dancer"}`).status() == 400
    expect add_member(choreographer, " P ", "dancer").client.get("/me").text_at("name") == " P "
  })
}

// Sends the name everywhere that one is taken, and returns the statuses.
fn use_name(choreographer: Person, name: Str) -> List<Int> {
  [
    admin().post("/teams", json.object().put("name", name).put("choreographer", "Cho").finish()),
    admin().post("/teams", json.object().put("name", "Stars").put("choreographer", name).finish()),
    choreographer.client.post(
      "/members",
      json.object().put("name", name).put("role", "dancer").finish(),
    ),
    post_routine(choreographer, name),
  ].map(reply => reply.status())
}

table Gap         | written: Str {
  space           | " "
  tab             | "\t"
  line_feed       | "\n"
  carriage_return | "\r"
  no_break_space  | "\u{a0}"
  wide_space      | "\u{3000}"
  line_separator  | "\u{2028}"
}

// Twice this many, around one letter, still fit in a name.
type Gaps = List<Gap> where it.size < 50

fn expect_name_needs_a_letter(blank: Str) {
  (choreographer, padded) = (add_team("Comets"), "{blank}P{blank}")
  expect use_name(choreographer, blank) == [400, 400, 400, 400]
  expect use_name(choreographer, padded) == [201, 201, 201, 201]

  stored = test_db.rows(
    "select name from team union all select name from member union all select name from routine"
  )
  expect stored.count(row => row[0] == some(padded)) == 4
}

test "no new name is blank, and any other is kept as sent" (gaps: Gaps) {
  set_time_limit(2m)
  with_server(() => expect_name_needs_a_letter(gaps.map(gap => gap.written).join("")))
}

test "one space, or a tab and a line break, is a blank name" {
  with_server(() => expect_name_needs_a_letter(each(" ", "\t\n")))
}

const blank_team: Sql = """
  insert into team (name) values (' ');
  insert into member (team_id, name, role) values (1, ' ', 'choreographer');
  insert into routine (team_id, name, tempo, min_spacing, top_speed) values (1, ' ', 120, 50, 300)
  """

test "blank names that are already stored still read" {
  with_old_rows(blank_team, () => {
    token = admin().post("/choreographers/1/token", "").text_at("token")
    nameless = Person { id: 1, client: with_token("nameless", token) }
    for list in ["/members", "/routines"] {
      expect nameless.client.get(list).text_at("items.0.name") == " "
    }

    expect place(nameless, 1, [at(nameless, 0, 0, 0)]).text_at("name") == " "
    expect place(nameless, 1, [at(nameless, 1, 900, 0)]).text_at("dancers.0.name") == " "
  })
}

// ## Routines

test "a choreographer adds a routine, which only their team sees" {
  with_server(() => {
    (Troupe { choreographer, captain, ann, .. }, rival) = (add_troupe(), add_team("Rockets"))
    expect post_routine(captain, "Finale").status() == 403
    for bad in [limits(tempo: 0), limits(min_spacing: -1), limits(top_speed: 10_001)] {
      expect post_routine(choreographer, "Finale", bad).status() == 400
    }

    id = post_routine(choreographer, "Finale").int_at("id")
    expect ann.client.get("/routines/{id}").json_at("limits") == limits()
    expect ann.client.get("/routines").text_at("items.0.name") == "Finale"
    expect rival.client.get("/routines/{id}").status() == 404
    expect rival.client.get("/routines").int_at("items.size") == 0
  })
}

// ## Placements

test "a choreographer places dancers, who each read only their own path" {
  with_server(() => {
    troupe = add_troupe()
    (Troupe { choreographer, captain, ann, bo }, id) = (troupe, add_duet(troupe))
    moves = [at(ann, 16, 0, 300), at(ann, 8, -200, 300), removal(ann, 0)]
    expect place(captain, id, moves).status() == 403 and place(ann, id, moves).status() == 403
    expect place(choreographer, id, moves).int_at("version") == 2

    expect own_path(ann, id) == `[{"count":8,"x":-200,"y":300},{"count":16,"x":0,"y":300}]`
    expect own_path(bo, id) == `[{"count":0,"x":200,"y":0}]`
    expect own_path(captain, id) == "[]"
    expect ann.client.get("/routines/{id}/chart").status() == 403

    whole = captain.client.get("/routines/{id}/chart")
    expect whole.int_at("paths.size") == 2 and whole.text_at("paths.1.dancer.name") == "Comets Bo"
    expect whole.json_at("paths.0.placements") == own_path(ann, id)

    expect place(choreographer, id, [removal(bo, 0)]).status() == 200
    expect captain.client.get("/routines/{id}/chart").int_at("paths.size") == 1
  })
}

test "a rejection names the dancers and the moment, and changes nothing" {
  with_server(() => {
    troupe = add_troupe()
    (Troupe { choreographer, captain, ann, bo }, id) = (troupe, add_duet(troupe))
    before = chart(troupe, id)

    swap =
      place(choreographer, id, [at(captain, 0, 0, 900), at(ann, 5, 200, 0), at(bo, 5, -200, 60)])
    expect swap.status() == 409 and swap.text_at("code") == "too_close"
    expect swap.text_at("error")
      == "Comets Ann and Comets Bo would be closer than 50 cm at count 2.486."
    expect swap.int_at("dancers.0.id") == ann.id and swap.int_at("dancers.1.id") == bo.id
    expect swap.json_at("count") == "2.486" and swap.json_at("distance") == "29.916"

    dash = place(choreographer, id, [at(bo, 4, 200, 0), at(bo, 6, 200, 400)])
    expect dash.status() == 409 and dash.text_at("code") == "too_fast"
    expect dash.text_at("error")
      == "Comets Bo would go faster than 300 cm/s from count 4 to count 6."
    expect dash.json_at("dancers") == `[{"id":4,"name":"Comets Bo"}]`
    expect dash.int_at("count") == 4 and dash.int_at("until_count") == 6
    expect dash.int_at("speed") == 400
    expect chart(troupe, id) == before
  })
}

test "a rejection's numbers show the hazard, even if it's slight or brief" {
  with_server(() => {
    troupe = add_troupe()
    (Troupe { choreographer, ann, bo, .. }, id) = (troupe, add_duet(troupe))
    veer = place(choreographer, id, [at(bo, 8, 1_400, 1)])  // 300.0001 cm/s
    expect veer.json_at("speed") == "300.001"

    graze = place(choreographer, id, [at(bo, 0, -800, 49), at(bo, 16, 400, 51)])  // 49.99993 cm
    expect graze.json_at("count") == "7.999" and graze.json_at("distance") == "49.999"

    // At count 0.4, Bo is still 5 cm short of Ann.
    slow = post_routine(choreographer, "Slow", limits(1, 1, 300)).int_at("id")
    dash =
      place(choreographer, slow, [at(ann, 0, 0, 0), at(bo, 0, -6_675, 0), at(bo, 1, 10_000, 0)])
    expect dash.text_at("error")
      == "Comets Ann and Comets Bo would be closer than 1 cm at count 0.4003."
    expect dash.json_at("count") == "0.4003"
  })
}

test "new limits are refused if the routine as it stands would break them" {
  with_server(() => {
    troupe = add_troupe()
    (Troupe { choreographer, captain, ann, .. }, id) = (troupe, add_duet(troupe))
    expect place(choreographer, id, [at(ann, 4, -200, 400)]).status() == 200  // 200 cm/s

    path = "/routines/{id}/limits"
    expect captain.client.patch(path, `{"tempo":100}`).status() == 403
    expect choreographer.client.patch(path, `{"tempo":0}`).status() == 400
    expect choreographer.client.patch(path, `{"tempo":181}`).text_at("code") == "too_fast"
    expect choreographer.client.patch(path, `{"top_speed":199}`).text_at("code") == "too_fast"
    expect choreographer.client.patch(path, `{"min_spacing":401}`).text_at("code") == "too_close"
    expect ann.client.get("/routines/{id}").json_at("limits") == limits()

    expect choreographer.client.patch(path, `{"tempo":180,"min_spacing":400}`).status() == 200
    expect ann.client.get("/routines/{id}").json_at("limits") == limits(180, 400)

    // A limit that's left out stays as it is.
    expect choreographer.client.patch(path, `{"top_speed":500}`).json_at("limits")
      == limits(180, 400, 500)
    expect choreographer.client.patch(path, `{"tempo":60}`).json_at("limits")
      == limits(60, 400, 500)
  })
}

test "a change that makes no sense is refused, with its field" {
  with_server(() => {
    (troupe, rival) = (add_troupe(), add_team("Rockets"))
    (Troupe { choreographer, ann, .. }, id) = (troupe, add_duet(troupe))
    for (field, bad) in [
      ("dancer_id", at(rival, 0, 0, 900)),
      ("count", at(ann, 8, 0, 900)),
      ("count", at(ann, -1, 0, 900)),
      ("count", removal(ann, 4)),
      ("spot.x", at(ann, 4, 10_001, 0)),
      ("spot", json.object().put("dancer_id", ann.id).put("count", 0).finish()),
    ] {
      refused = place(choreographer, id, [at(ann, 8, -200, 100), bad])
      expect refused.status() == 400 and refused.text_at("field") == "changes[1].{field}"
    }

    expect place(choreographer, id, []).status() == 400
    expect own_path(ann, id) == `[{"count":0,"x":-200,"y":0}]`
  })
}

// These stand in for a slip in a statement: they lose or alter a few of the values that are saved.
const sabotage: Sql = """
  create function skip_row() returns trigger language plpgsql as 'begin return null; end';
  create function hurry() returns trigger language plpgsql as 'begin new.tempo = 999; return new; end';
  create function nudge() returns trigger language plpgsql as 'begin new.x = 0; return new; end';
  create trigger lose before insert on dancer_position
    for each row when (new.count = 13) execute function skip_row();
  create trigger keep before delete on dancer_position
    for each row when (old.count = 14) execute function skip_row();
  create trigger nudge before insert on dancer_position
    for each row when (new.count = 15) execute function nudge();
  create trigger hurry before update on routine
    for each row when (new.tempo = 13) execute function hurry()
  """

test "a change is rolled back if what's stored isn't the chart that was checked" {
  test_db.run(main, database.Migrations.steps, inserts: [sabotage], () => {
    troupe = add_troupe()
    (Troupe { choreographer, captain, ann, .. }, id) = (troupe, add_duet(troupe))
    expect place(choreographer, id, [at(captain, 14, 0, 900)]).status() == 200

    before = chart(troupe, id)
    for change in [at(ann, 13, -200, 100), removal(captain, 14), at(ann, 15, -200, 100)] {
      expect place(choreographer, id, [change]).status() == 500
    }

    expect choreographer.client.patch("/routines/{id}/limits", `{"tempo":13}`).status() == 500
    expect chart(troupe, id) == before
  })
}

// ## Revisions

test "a captain's proposal is kept, and moves nobody" {
  with_server(() => {
    troupe = add_troupe()
    (Troupe { choreographer, captain, ann, bo }, id) = (troupe, add_duet(troupe))
    (before, moves) = (chart(troupe, id), [at(ann, 8, 0, 0), removal(bo, 0)])
    expect propose(ann, id, moves).status() == 403
    expect propose(choreographer, id, moves).status() == 403

    revision = propose(captain, id, moves).int_at("id")
    shown = choreographer.client.get("/revisions/{revision}")
    expect shown.json_at("changes") == "[{moves.join(",")}]"
    expect shown.text_at("revision.status") == "pending"
    expect shown.int_at("revision.proposed_by") == captain.id
    expect ann.client.get("/revisions/{revision}").status() == 403
    expect chart(troupe, id) == before

    list = "/routines/{id}/revisions"
    expect captain.client.get("{list}?status=pending").int_at("items.0.id") == revision
    expect captain.client.get("{list}?status=approved").int_at("items.size") == 0
    expect captain.client.get("/routines/{add_duet(troupe)}/revisions").int_at("items.size") == 0
  })
}

test "an unsafe proposal is rejected, and isn't kept" {
  with_server(() => {
    troupe = add_troupe()
    (Troupe { captain, ann, bo, .. }, id) = (troupe, add_duet(troupe))
    through_bo = propose(captain, id, [at(ann, 7, 600, 0)])
    expect through_bo.status() == 409 and through_bo.json_at("count") == "3.5"
    expect through_bo.int_at("dancers.0.id") == ann.id
      and through_bo.int_at("dancers.1.id") == bo.id
    expect propose(captain, id, [at(ann, 1, -200, 151)]).text_at("code") == "too_fast"
    expect captain.client.get("/routines/{id}/revisions").int_at("items.size") == 0
  })
}

// ## Decisions

test "only a choreographer's approval applies a revision, and only once" {
  with_server(() => {
    troupe = add_troupe()
    (Troupe { choreographer, captain, ann, bo }, id) = (troupe, add_duet(troupe))
    revision = propose(captain, id, [at(ann, 8, 0, 0), removal(bo, 0)]).int_at("id")
    expect decide(captain, revision, "approve").status() == 403
    expect decide(choreographer, revision, "approve").int_at("decided_by") == choreographer.id
    expect own_path(ann, id) == `[{"count":0,"x":-200,"y":0},{"count":8,"x":0,"y":0}]`
    expect own_path(bo, id) == "[]" and status_of(troupe, revision) == "approved"

    expect decide(choreographer, revision, "approve").text_at("code") == "not_pending"
    expect decide(choreographer, revision, "decline").text_at("code") == "not_pending"
    expect decide(captain, revision, "withdraw").text_at("code") == "not_pending"
    expect ann.client.get("/routines/{id}").int_at("version") == 2
  })
}

test "a declined or withdrawn revision can't be approved" {
  with_server(() => {
    troupe = add_troupe()
    (Troupe { choreographer, captain, ann, .. }, id) = (troupe, add_duet(troupe))
    (before, other) = (chart(troupe, id), add_member(choreographer, "Other", "captain"))
    first = propose(captain, id, [at(ann, 8, 0, 0)]).int_at("id")
    second = propose(captain, id, [at(ann, 8, 0, 100)]).int_at("id")
    expect decide(captain, first, "decline").status() == 403
    expect decide(choreographer, first, "decline").text_at("status") == "declined"
    expect decide(other, second, "withdraw").status() == 403
    expect decide(captain, second, "withdraw").text_at("status") == "withdrawn"

    for revision in [first, second] {
      expect decide(choreographer, revision, "approve").text_at("code") == "not_pending"
    }

    expect chart(troupe, id) == before
  })
}

test "approval rechecks against the routine as it is now" {
  with_server(() => {
    troupe = add_troupe()
    (Troupe { choreographer, ann, .. }, id) = (troupe, add_duet(troupe))
    rivals = propose_rivals(troupe, id)
    expect decide(choreographer, rivals[0], "approve").status() == 200

    before = chart(troupe, id)
    refused = decide(choreographer, rivals[1], "approve")
    expect refused.text_at("error")
      == "Comets Ann and Comets Bo would be closer than 50 cm at count 8."
    expect chart(troupe, id) == before and status_of(troupe, rivals[1]) == "pending"

    // Ann is out of the way, but now Bo's move is too fast.
    expect place(choreographer, id, [removal(ann, 8)]).status() == 200
    expect choreographer.client.patch("/routines/{id}/limits", `{"top_speed":49}`).status() == 200
    expect decide(choreographer, rivals[1], "approve").text_at("code") == "too_fast"
    expect choreographer.client.patch("/routines/{id}/limits", `{"top_speed":50}`).status() == 200
    expect decide(choreographer, rivals[1], "approve").status() == 200
  })
}

test "a revision outlasts its captain, and later changes to the placements that it names" {
  with_server(() => {
    troupe = add_troupe()
    (Troupe { choreographer, captain, ann, bo }, id) = (troupe, add_duet(troupe))
    revision = propose(captain, id, [removal(bo, 0), at(ann, 8, 0, 0)]).int_at("id")
    since = [removal(bo, 0), at(ann, 8, -200, 100), at(captain, 0, 0, 900)]
    expect place(choreographer, id, since).status() == 200
    expect choreographer.client.delete("/members/{captain.id}/token").status() == 200

    expect summarize(choreographer.client.get("/pending-moves")) == ["Duet, Comets Cap: Comets Ann"]
    expect decide(choreographer, revision, "approve").int_at("conflicts.size") == 1
    expect decide(choreographer, revision, "approve?overwrite=2").status() == 200
    expect own_path(ann, id) == `[{"count":0,"x":-200,"y":0},{"count":8,"x":0,"y":0}]`
    expect chart(troupe, id).contains("Comets Cap")
  })
}

test "of changes that would collide and arrive together, only one is made" {
  with_server(() => {
    troupe = add_troupe()
    (Troupe { choreographer, captain, .. }, id) = (troupe, add_duet(troupe))
    (rivals, second) =
      (propose_rivals(troupe, id), add_member(choreographer, "Two", "choreographer"))
    statuses = simulate(only: [], () => tasks.map_index(4, i => match i {
      0 => decide(choreographer, rivals[0], "approve").status()
      1 => decide(second, rivals[0], "approve").status()
      2 => decide(second, rivals[1], "approve").status()
      else => place(choreographer, id, [at(captain, 8, 0, 0)]).status()
    }))

    expect statuses.sorted() == [200, 409, 409, 409]
    expect test_db.rows("select count(*) from dancer_position where count = 8") == [["1"]]
  })
}

test "of a move and new limits that rule it out, which arrive together, only one is made" {
  with_server(() => {
    troupe = add_troupe()
    (Troupe { choreographer, ann, .. }, id) = (troupe, add_duet(troupe))
    second = add_member(choreographer, "Two", "choreographer")
    statuses = simulate(only: [], () => tasks.map_index(2, i => match i {
      0 => place(choreographer, id, [at(ann, 8, 0, 0)]).status()
      else => second.client.patch("/routines/{id}/limits", `{"min_spacing":300}`).status()
    }))

    stored = test_db.rows(
      "select concat_ws(' ', min_spacing, (select count(*) from dancer_position)) from routine"
    )
    expect (statuses == [200, 409] and stored == [["50 3"]])
      or (statuses == [409, 200] and stored == [["300 2"]])
  })
}

test "of decisions that arrive together, one stands, and the dancer only moves if it's approval" {
  with_server(() => {
    troupe = add_troupe()
    (Troupe { choreographer, captain, ann, .. }, id) = (troupe, add_duet(troupe))
    revision = propose(captain, id, [at(ann, 8, 0, 0)]).int_at("id")
    decisions = [(choreographer, "approve"), (choreographer, "decline"), (captain, "withdraw")]
    statuses = simulate(only: [], () => tasks.map_index(3, i => {
      decide(decisions[i].0, revision, decisions[i].1).status()
    }))

    expect statuses.sorted() == [200, 409, 409]
    winner = statuses.find(200) else panic("one was made")
    expect status_of(troupe, revision) == ["approved", "declined", "withdrawn"][winner]
    expect own_path(ann, id).contains(`"count":8`) == (winner == 0)
  })
}

test "a write that's sent again with its idempotency key is done once" {
  with_server(() => {
    troupe = add_troupe()
    (Troupe { choreographer, captain, ann, .. }, id) = (troupe, add_duet(troupe))
    keyed = [captain, choreographer].map(by => Person {
      id: by.id,
      client: by.client.with_header("idempotency-key", "once"),
    })

    ids = tasks.map_index(2, _ => propose(keyed[0], id, [at(ann, 8, 0, 0)]).int_at("id"))
    expect ids[0] == ids[1] and test_db.rows("select count(*) from revision") == [["1"]]

    approval = decide(keyed[1], ids[0], "approve")
    expect approval.status() == 200 and decide(keyed[1], ids[0], "approve").body == approval.body
    expect ann.client.get("/routines/{id}").int_at("version") == 2
  })
}

// `approve` sends the approval, under some faults.
fn expect_whole_or_nothing(approve: fn(Person, Int) -> Reply) {
  troupe = add_troupe()
  (Troupe { choreographer, captain, ann, bo }, id) = (troupe, add_duet(troupe))
  moves = [at(ann, 8, 0, 0), removal(bo, 0), at(bo, 4, 300, 0)]
  reply = approve(choreographer, propose(captain, id, moves).int_at("id"))

  // An approval whose client was cut off may still be running, so read everything at one moment.
  stored = test_db.rows("""
    select concat_ws(' ', status, dancer_id, count, x, y) from revision, dancer_position
    order by dancer_id, count
    """)
  is_whole = stored == [["approved 3 0 -200 0"], ["approved 3 8 0 0"], ["approved 4 4 300 0"]]
  if reply.end is :status(200) { expect is_whole }
  if not is_whole {
    expect stored == [["pending 3 0 -200 0"], ["pending 4 0 200 0"]]
  }

  expect ann.client.get("/routines/{id}/my-path").status() == 200
}

// This runs many times, with a different crash, outage or lost reply inside `simulate` each time.
test "a revision is applied whole or not at all, whatever fails" {
  set_time_limit(5m)
  with_server(() => {
    expect_whole_or_nothing((by, revision) => simulate(() => decide(by, revision, "approve")))
  })
}

test "an approval that outlives its connection is never seen half applied" {
  with_server(() => {
    expect_whole_or_nothing(
      (by, revision) => simulate(
        replay: "random_fault(step, 1), random_fault(step, 5), order(3981297472), dice(190018)",
        () => decide(by, revision, "approve"),
      )
    )
  })
}

// ## History

test "each change that's made is a version, and one that's refused isn't" {
  with_server(() => {
    troupe = add_troupe()
    (Troupe { choreographer, captain, ann, .. }, id) = (troupe, add_duet(troupe))
    rivals = propose_rivals(troupe, id)
    expect rivals.map(rival => decide(choreographer, rival, "approve").status()) == [200, 409]
    expect choreographer.client.patch("/routines/{id}/limits", `{"tempo":90}`).status() == 200

    path = "/routines/{id}/versions"
    versions = captain.client.get(path)
    expect versions.int_at("items.size") == 4 and versions.int_at("items.3.version") == 3
    expect versions.json_at("items.0.limits") == limits()
    expect versions.int_at("items.2.revision_id") == rivals[0]
    expect versions.json_at("items.2.revision_ids") == "[{rivals[0]}]"
    expect versions.json_at("items.3.revision_ids") == "[]"
    expect versions.int_at("items.2.made_by") == choreographer.id
    expect versions.json_at("items.3.limits") == limits(tempo: 90)
    expect captain.client.get("{path}/2").json_at("changes") == "[{at(ann, 8, 0, 0)}]"
    expect captain.client.get("{path}/4").status() == 404
    expect ann.client.get("{path}/2").status() == 403
  })
}

test "a decision and its version name whoever made it" {
  with_server(() => {
    troupe = add_troupe()
    (Troupe { choreographer, captain, .. }, id) = (troupe, add_duet(troupe))
    (rivals, second) =
      (propose_rivals(troupe, id), add_member(choreographer, "Two", "choreographer"))
    expect decide(second, rivals[0], "approve").int_at("decided_by") == second.id
    expect decide(captain, rivals[1], "withdraw").int_at("decided_by") == captain.id

    versions = captain.client.get("/routines/{id}/versions")
    expect versions.int_at("items.1.made_by") == choreographer.id
    expect versions.int_at("items.2.made_by") == second.id
  })
}

test "the database refuses to alter a revision, or to part its approval from its version" {
  with_server(() => {
    troupe = add_troupe()
    rivals = propose_rivals(troupe, add_duet(troupe))
    expect decide(troupe.choreographer, rivals[0], "approve").status() == 200

    with db.Pool = db.new_pool(), db.Db = test_db.of_scene() {
      expect db.execute("update revision set note = 'fine' where status = 'pending'") == 1
      expect db.execute("update revision set changes = '[]' where status = 'pending'") fails _
      expect db.execute("update revision set baseline = null where status = 'pending'") fails _
      expect db.execute("update revision set note = 'late' where status = 'approved'") fails _
      expect db.execute("delete from routine_version where revision_id is not null") fails _
      expect db.execute(
        "update revision set status = 'approved', decided_by = proposed_by where status = 'pending'"
      ) fails _
    }
  })
}

// Approves a revision by hand, with a version of this routine that lacks the change at `omitted`,
// if there is one.
fn forge_approval(revision: Int, routine: Int, omitted: Int, status: Str = "approved") {
  with db.Pool = db.new_pool(), db.Db = test_db.of_scene() {
    db.transaction(tx => {
      tx.execute("""
        insert into routine_version
          (team_id, routine_id, version, made_by, revision_id, tempo, min_spacing, top_speed, changes)
        select team_id, {routine}, 99, proposed_by, id, 120, 50, 300, changes - {omitted}::int
        from revision where id = {revision}
        """)
      tx.execute(
        "update revision set status = {status}, decided_by = proposed_by where id = {revision}"
      )
    })
  }
}

test "the database refuses to rewrite history, or to record anything but the whole revision" {
  with_server(() => {
    troupe = add_troupe()
    (id, other) = (add_duet(troupe), add_duet(troupe))
    moves = [at(troupe.ann, 8, 0, 0), removal(troupe.bo, 0)]
    revision = propose(troupe.captain, id, moves).int_at("id")
    expect forge_approval(revision, other, 2) fails _
    expect forge_approval(revision, id, 1) fails _
    expect forge_approval(revision, id, 2, "declined") fails _
    expect forge_approval(revision, id, 2) succeeds

    with db.Pool = db.new_pool(), db.Db = test_db.of_scene() {
      expect db.execute("update routine_version set changes = '[]' where version = 1") fails _
      expect db.execute("delete from routine_version where version = 1") fails _
    }
  })
}

// Adopts a revision by hand, as `forge_approval` approves one.
fn forge_adoption(revision: Int, routine: Int, omitted: Int, status: Str = "approved") {
  with db.Pool = db.new_pool(), db.Db = test_db.of_scene() {
    db.transaction(tx => {
      tx.execute("""
        insert into routine_version
          (team_id, routine_id, version, made_by, tempo, min_spacing, top_speed, changes)
        select team_id, {routine}, 98, proposed_by, 120, 50, 300, changes - {omitted}::int
        from revision where id = {revision}
        """)
      tx.execute("insert into adopted_revision values (1, {routine}, 98, {revision})")
      tx.execute("""
        update revision set status = {status}, decided_by = proposed_by
        where id = {revision} and status = 'pending'
        """)
    })
  }
}

test "the database refuses to adopt part of a revision, or one that's applied already" {
  with_server(() => {
    troupe = add_troupe()
    (id, other) = (add_duet(troupe), add_duet(troupe))
    moves = [at(troupe.ann, 8, 0, 0), removal(troupe.bo, 0)]
    applied = propose(troupe.captain, id, moves).int_at("id")
    revision = propose(troupe.captain, id, moves).int_at("id")
    expect decide(troupe.choreographer, applied, "approve").status() == 200
    expect forge_adoption(applied, id, 2) fails _
    expect forge_adoption(revision, other, 2) fails _
    expect forge_adoption(revision, id, 1) fails _
    expect forge_adoption(revision, id, 2, "declined") fails _
    expect forge_adoption(revision, id, 2) succeeds

    shown = troupe.captain.client.get("/routines/{id}/versions/98")
    expect shown.json_at("version.revision_ids") == "[{revision}]"
    with db.Pool = db.new_pool(), db.Db = test_db.of_scene() {
      expect db.execute("update adopted_revision set version = 2") fails _
      expect db.execute("delete from adopted_revision") fails _
    }
  })
}

const earlier_versions: Sql = """
  insert into team (name) values ('Comets');
  insert into member (team_id, name, role) values (1, 'Cho', 'choreographer');
  insert into routine (team_id, name, tempo, min_spacing, top_speed, version)
  values (1, 'Solo', 120, 50, 300, 1);
  with approved as (
    insert into revision (team_id, routine_id, note, proposed_by, changes, status, decided_by)
    values (1, 1, '', 1, '[\{"dancer_id":1,"count":8,"spot":null}]', 'approved', 1)
    returning changes)
  insert into routine_version
    (team_id, routine_id, version, made_by, revision_id, tempo, min_spacing, top_speed, changes)
  values (1, 1, 0, 1, null, 120, 50, 300, '[]'),
    (1, 1, 1, 1, 1, 120, 50, 300, (select changes from approved))
  """

test "versions from before plans list the revisions that they approved" {
  with_old_rows(earlier_versions, () => {
    choreographer = with_token("Cho", admin().post("/choreographers/1/token", "").text_at("token"))
    versions = choreographer.get("/routines/1/versions")
    expect versions.json_at("items.0.revision_ids") == "[]"
    expect not versions.json_at("items.0").contains(`"revision_id"`)
    expect versions.json_at("items.1.revision_ids") == "[1]"
    expect versions.int_at("items.1.revision_id") == 1
    expect choreographer.get("/routines/1/versions/1").json_at("version")
      == versions.json_at("items.1")
  })
}

test "versions that were already stored are among a member's updates" {
  with_old_rows(earlier_versions, () => {
    choreographer = with_token("Cho", admin().post("/choreographers/1/token", "").text_at("token"))
    expect choreographer.get("/routines/1/my-updates").json_at("items")
      == "[{choreographer.get("/routines/1/versions/1").body}]"
  })
}

// ## Pending moves

test "a choreographer sees who pending revisions would move, and who proposed each" {
  with_server(() => {
    (troupe, rivals) = (add_troupe(), add_troupe("Rockets"))
    Troupe { choreographer, captain, ann, bo } = troupe
    (first, second) = (add_duet(troupe, "Opener"), add_duet(troupe, "Finale"))
    other = add_member(choreographer, "Other", "captain")
    _ = propose_rivals(rivals, add_duet(rivals))

    _ = propose(captain, second, [at(bo, 8, 200, 100), at(ann, 8, -200, 100), at(ann, 16, 0, 0)])
    _ = propose(other, first, [at(bo, 8, 300, 0), at(ann, 8, -200, 0)])  // Ann is there already.
    for (by, verb) in [
      (choreographer, "approve"),
      (choreographer, "decline"),
      (captain, "withdraw"),
    ] {
      decided = propose(captain, first, [at(captain, 0, 0, 900)]).int_at("id")
      expect decide(by, decided, verb).status() == 200
    }

    expected: List<Text> = ["Opener, Other: Comets Bo", "Finale, Comets Cap: Comets Ann, Comets Bo"]
    expect summarize(choreographer.client.get("/pending-moves")) == expected
    expect captain.client.get("/pending-moves").status() == 403

    page = choreographer.client.get("/pending-moves?limit=1")
    rest = choreographer.client.get("/pending-moves?after={page.text_at("next")}")
    expect summarize(page) + summarize(rest) == expected

    // The choreographer makes the same move themselves.
    expect place(choreographer, first, [at(bo, 8, 300, 0)]).status() == 200
    expect summarize(choreographer.client.get("/pending-moves"))[0] == "Opener, Other: "
  })
}

// ## Routines, side by side

// All that can be read about one routine.
fn everything_about(troupe: Troupe, routine: Int) -> List<Text> {
  of_captain = ["chart", "revisions", "versions", "versions/1", "versions/2"].map(part => {
    troupe.captain.client.get("/routines/{routine}/{part}").body
  })

  of_captain + [own_path(troupe.ann, routine), own_path(troupe.bo, routine)]
}

test "a routine is read and changed apart from the team's earlier and later ones" {
  with_server(() => {
    troupe = add_troupe()
    Troupe { choreographer, captain, ann, bo } = troupe
    ids = ["Opener", "Middle", "Finale"].map(name => add_duet(troupe, name))

    // They have the same dancers, counts and version numbers, and differ in where Ann goes.
    for y, id in ids {
      expect place(choreographer, id, [at(ann, 8, -200, y)]).status() == 200
    }

    for y, id in ids {
      expect own_path(ann, id) == `[{"count":0,"x":-200,"y":0},{"count":8,"x":-200,"y":` + "{y}}]"
      expect captain.client.get("/routines/{id}/chart").json_at("paths.0.placements")
        == own_path(ann, id)
      expect captain.client.get("/routines/{id}/versions/2").json_at("changes")
        == "[{at(ann, 8, -200, y)}]"
      expect captain.client.get("/routines/{id}/versions").int_at("items.size") == 3
    }

    (middle, others) = (ids[1], [ids[0], ids[2]])
    before = others.map(id => everything_about(troupe, id))
    revision = propose(captain, middle, [removal(bo, 0), at(ann, 16, 200, 0)]).int_at("id")
    expect decide(choreographer, revision, "approve").status() == 200
    expect place(choreographer, middle, [removal(ann, 8)]).status() == 200
    expect choreographer.client.patch("/routines/{middle}/limits", `{"tempo":90}`).status() == 200
    expect others.map(id => everything_about(troupe, id)) == before
    for id in others {
      expect captain.client.get("/routines/{id}/versions/3").status() == 404
    }
  })
}

// ## Access, on every route

fn set_up_team(name: Str) -> Customer {
  troupe = add_troupe(name)
  Troupe { choreographer, captain, ann, bo } = troupe
  spare = add_member(choreographer, "{name} Spare", "choreographer")
  routines = [add_duet(troupe, "{name} Opener"), add_duet(troupe, "{name} Finale")]
  for routine in routines {
    for count in [8, 16, 24] { _ = propose(captain, routine, [at(ann, count, -200, 100)]) }
  }

  for list in [
    "/members",
    "/routines",
    "/pending-moves",
    "/routines/{routines[0]}/revisions",
    "/routines/{routines[0]}/versions",
  ] {
    next = choreographer.client.get("{list}?limit=1").text_at("next")
    _ = choreographer.client.get("{list}?after={next}")
  }

  _ = choreographer.client.get("/routines/{routines[0]}/versions/1")
  _ = choreographer.client.patch("/routines/{routines[0]}/limits", `{"tempo":100}`)
  _ = choreographer.client.put("/members/{bo.id}/role", `{"role":"dancer"}`)

  further = [at(captain, 0, 0, 900)]
  clash = plan(propose_rivals(troupe, routines[0]), further, limits())
  expect captain.client.post("/routines/{routines[0]}/trial", clash).int_at("hazards.size") == 1

  moves = [at(ann, 40, -200, 300), at(bo, 40, 200, 300)]
  safe = plan(moves.map(it => propose(captain, routines[1], [it]).int_at("id")), further, limits())
  expect choreographer.client.post("/routines/{routines[1]}/adopt?overwrite=1", safe).status()
    == 200

  updates = "/routines/{routines[1]}/my-updates?since=0&limit=1"
  _ = ann.client.get("{updates}&after={ann.client.get(updates).text_at("next")}")

  noted =
    json.object().put("note", "{name} idea").raw("changes", "[{at(bo, 8, 200, 100)}]").finish()
  expect captain.client.post("/routines/{routines[0]}/revisions", noted).text_at("note")
    == "{name} idea"

  others = [captain.client, ann.client]
  Customer {
    people: [choreographer.client, captain.client, ann.client],
    never_changes: [
      (others, "select id, name, role, token_hash::text from member"),
      (others, "select * from routine"),
      (others, "select * from dancer_position"),
      (others, "select * from routine_version"),
      (others, "select * from adopted_revision"),
      ([ann.client], "select * from revision"),
    ],
    refused: [
      (
        ann.client,
        "/* except /me /members /routines /routines/:id /routines/:id/my-path /routines/:id/my-updates",
      ),
    ],
    leavers: [
      (spare.client, choreographer.client.new_request("DELETE", "/members/{spare.id}/token", "")),
    ],
  }
}

// This finds each route by itself, including any that's added later, and fails if a team can see
// or change another's data, or a role can do more than is listed above.
test "each route keeps teams and roles apart" {
  set_time_limit(10m)
  access_test.run(
    with_server,
    set_up_team,
    [
      // Only the admin can call these, and the first test here tries them.
      :untested("/teams"),
      :untested("/choreographers/*"),
    ],
    read_rows: test_db.rows,
  )
}

// ## Secrets
// Each scene is played in two worlds, and fails if an outsider is sent anything different in them.

test "a dancer can't tell where anyone else goes" {
  set_time_limit(5m)
  two_worlds.run(with_server, worlds => {
    troupe = add_troupe()
    (Troupe { choreographer, captain, ann, bo }, id) = (troupe, add_duet(troupe))
    _ = worlds.secretly_either(
      owner: bo.client,
      outsiders: [ann.client, anonymous()],
      () => place(choreographer, id, [at(bo, 8, -150, 0)]),
      () => place(choreographer, id, [
        removal(bo, 0),
        at(captain, 4, 0, 900),
        at(captain, 9, 0, 800),
      ]),
    )

    // This would take her through Bo in one world, and the refusal mustn't say so.
    through_bo = [at(ann, 8, 0, 0)]
    expect place(ann, id, through_bo).status() == 403
      and propose(ann, id, through_bo).status() == 403
  })
}

test "a dancer can't tell where anyone else goes in a version that changes them too" {
  set_time_limit(5m)
  two_worlds.run(with_server, worlds => {
    troupe = add_troupe()
    (Troupe { choreographer, captain, ann, bo }, id) = (troupe, add_duet(troupe))
    own = at(ann, 8, -200, 100)
    _ = worlds.secretly_either(
      owner: bo.client,
      outsiders: [ann.client],
      () => place(choreographer, id, [own, at(bo, 8, 300, 0)]),
      () => place(choreographer, id, [removal(bo, 0), at(captain, 4, 0, 900), own]),
    )

    worlds.also_get(["/routines/{id}/my-updates?since=1"])
  })
}

test "a dancer can't tell that a revision is pending, even one that would move them" {
  set_time_limit(5m)
  two_worlds.run(with_server, worlds => {
    troupe = add_troupe()
    (Troupe { captain, ann, bo, .. }, id) = (troupe, add_duet(troupe))
    _ = worlds.secretly(owner: captain.client, outsiders: [ann.client], () => propose(captain, id, [
      at(ann, 8, 0, 0),
      at(bo, 8, 300, 0),
    ]))
  })
}

test "a team can't tell that another has changed a routine" {
  set_time_limit(5m)
  two_worlds.run(with_server, worlds => {
    (troupe, rivals) = (add_troupe(), add_troupe("Rockets"))
    revision = propose_rivals(troupe, add_duet(troupe))[0]
    _ = propose_rivals(rivals, add_duet(rivals))
    _ = worlds.secretly(
      owner: troupe.captain.client,
      outsiders: [rivals.choreographer.client, rivals.captain.client],
      () => decide(troupe.choreographer, revision, "approve"),
    )
  })
}
