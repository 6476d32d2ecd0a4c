// Who may see and change what.
import json
import keys
import server/access_test { Customer }
import server/scenarios { anonymous }
import server/test_db
import server/two_worlds
import /src/main { fake_keys, with_server }
import ./people { Troupe, add_member, add_troupe, admin, issue_by_admin, set_role, with_token }
import ./requests { add_duet, at, decide, limits, place, plan, propose, propose_rivals, removal }

with scenarios
with Keys, keys.KeyChecks = fake_keys()

test "only the admin adds a team, and the admin is on none" {
  with_server(() => {
    team = `{"name":"Comets","choreographer":"Cho"}`
    expect anonymous().post("/teams", team).status() == 401
    expect with_token("eve", "a guess at the admin's token").post("/teams", team).status() == 401
    expect admin().post("/teams", `{"name":"","choreographer":"Cho"}`).status() == 400

    Troupe { choreographer, ann, .. } = add_troupe()
    expect choreographer.client.post("/teams", team).status() == 403
    expect choreographer.client.post("/choreographers/{choreographer.id}/token", "").status() == 403
    expect test_db.rows("select name from team") == [["Comets"]]
    expect admin().get("/members").status() == 403
    expect issue_by_admin(ann).status() == 404
  })
}

test "a new role takes effect at once, for the same token" {
  with_server(() => {
    troupe = add_troupe()
    (Troupe { choreographer, captain, ann, .. }, id) = (troupe, add_duet(troupe))
    expect set_role(choreographer, captain, "dancer").status() == 200
    expect set_role(choreographer, ann, "captain").status() == 200
    expect captain.client.get("/routines/{id}/chart").status() == 403
    expect ann.client.get("/routines/{id}/chart").status() == 200
  })
}

// ## Every route

fn set_up_team(name: Str) -> Customer {
  troupe = add_troupe(name)
  Troupe { choreographer, captain, ann, bo } = troupe
  spare = add_member(choreographer, "{name} Spare", "choreographer")
  routines = [add_duet(troupe, "{name} Opener"), add_duet(troupe, "{name} Finale")]
  for routine in routines {
    for count in [8, 16, 24] { _ = propose(captain, routine, [at(ann, count, -200, 100)]) }
  }

  for list in [
    "/members",
    "/routines",
    "/pending-moves",
    "/routines/{routines[0]}/revisions",
    "/routines/{routines[0]}/versions",
  ] {
    next = choreographer.client.get("{list}?limit=1").text_at("next")
    _ = choreographer.client.get("{list}?after={next}")
  }

  _ = choreographer.client.get("/routines/{routines[0]}/versions/1")
  _ = choreographer.client.patch("/routines/{routines[0]}/limits", `{"tempo":100}`)
  _ = set_role(choreographer, bo, "dancer")

  further = [at(captain, 0, 0, 900)]
  clash = plan(propose_rivals(troupe, routines[0]), further, limits())
  expect captain.client.post("/routines/{routines[0]}/trial", clash).int_at("hazards.size") == 1

  moves = [at(ann, 40, -200, 300), at(bo, 40, 200, 300)]
  safe = plan(moves.map(it => propose(captain, routines[1], [it]).int_at("id")), further, limits())
  expect choreographer.client.post("/routines/{routines[1]}/adopt?overwrite=1", safe).status()
    == 200

  updates = "/routines/{routines[1]}/my-updates?since=0&limit=1"
  _ = ann.client.get("{updates}&after={ann.client.get(updates).text_at("next")}")

  noted =
    json.object().put("note", "{name} idea").raw("changes", "[{at(bo, 8, 200, 100)}]").finish()
  expect captain.client.post("/routines/{routines[0]}/revisions", noted).text_at("note")
    == "{name} idea"

  others = [captain.client, ann.client]
  Customer {
    people: [choreographer.client, captain.client, ann.client],
    never_changes: [
      (others, "select id, name, role, token_hash::text from member"),
      (others, "select * from routine"),
      (others, "select * from dancer_position"),
      (others, "select * from routine_version"),
      (others, "select * from adopted_revision"),
      ([ann.client], "select * from revision"),
    ],
    refused: [
      (
        ann.client,
        "/* except /me /members /routines /routines/:id /routines/:id/my-path /routines/:id/my-updates",
      ),
    ],
    leavers: [
      (spare.client, choreographer.client.new_request("DELETE", "/members/{spare.id}/token", "")),
    ],
  }
}

// This finds each route by itself, including any that's added later, and fails if a team can see
// or change another's data, or a role can do more than is listed above.
test "each route keeps teams and roles apart" {
  set_time_limit(10m)
  access_test.run(
    with_server,
    set_up_team,
    [
      // Only the admin can call these, and the first test here tries them.
      :untested("/teams"),
      :untested("/choreographers/*"),
    ],
    read_rows: test_db.rows,
  )
}

// ## Secrets
// Each scene is played in two worlds, and fails if an outsider is sent anything different in them.

test "a dancer can't tell where anyone else goes" {
  set_time_limit(5m)
  two_worlds.run(with_server, worlds => {
    troupe = add_troupe()
    (Troupe { choreographer, captain, ann, bo }, id) = (troupe, add_duet(troupe))
    _ = worlds.secretly_either(
      owner: bo.client,
      outsiders: [ann.client, anonymous()],
      () => place(choreographer, id, [at(bo, 8, -150, 0)]),
      () => place(choreographer, id, [
        removal(bo, 0),
        at(captain, 4, 0, 900),
        at(captain, 9, 0, 800),
      ]),
    )

    // This would take her through Bo in one world, and the refusal mustn't say so.
    through_bo = [at(ann, 8, 0, 0)]
    expect place(ann, id, through_bo).status() == 403
      and propose(ann, id, through_bo).status() == 403
  })
}

test "a dancer can't tell where anyone else goes in a version that changes them too" {
  set_time_limit(5m)
  two_worlds.run(with_server, worlds => {
    troupe = add_troupe()
    (Troupe { choreographer, captain, ann, bo }, id) = (troupe, add_duet(troupe))
    own = at(ann, 8, -200, 100)
    _ = worlds.secretly_either(
      owner: bo.client,
      outsiders: [ann.client],
      () => place(choreographer, id, [own, at(bo, 8, 300, 0)]),
      () => place(choreographer, id, [removal(bo, 0), at(captain, 4, 0, 900), own]),
    )

    worlds.also_get(["/routines/{id}/my-updates?since=1"])
  })
}

test "a dancer can't tell that a revision is pending, even one that would move them" {
  set_time_limit(5m)
  two_worlds.run(with_server, worlds => {
    troupe = add_troupe()
    (Troupe { captain, ann, bo, .. }, id) = (troupe, add_duet(troupe))
    _ = worlds.secretly(owner: captain.client, outsiders: [ann.client], () => propose(captain, id, [
      at(ann, 8, 0, 0),
      at(bo, 8, 300, 0),
    ]))
  })
}

test "a team can't tell that another has changed a routine" {
  set_time_limit(5m)
  two_worlds.run(with_server, worlds => {
    (troupe, rivals) = (add_troupe(), add_troupe("Rockets"))
    revision = propose_rivals(troupe, add_duet(troupe))[0]
    _ = propose_rivals(rivals, add_duet(rivals))
    _ = worlds.secretly(
      owner: troupe.captain.client,
      outsiders: [rivals.choreographer.client, rivals.captain.client],
      () => decide(troupe.choreographer, revision, "approve"),
    )
  })
}
