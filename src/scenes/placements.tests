// A choreographer adds routines, places dancers in them and sets their limits.
import json
import keys
import server/scenarios
import /src/main { fake_keys, with_server }
import ./people { Troupe, add_team, add_troupe, member_with_id }
import ./requests {
  add_duet, at, chart, decide, limits, own_path, place, post_routine, propose, removal,
}
import ./stages { Stage }

with scenarios
with Keys, keys.KeyChecks = fake_keys()

// ## Routines

test "a choreographer adds a routine, which only their team sees" {
  with_server(() => {
    (Troupe { choreographer, captain, ann, .. }, rival) = (add_troupe(), add_team("Rockets"))
    expect post_routine(captain, "Finale").status() == 403
    for bad in [limits(tempo: 0), limits(min_spacing: -1), limits(top_speed: 10_001)] {
      expect post_routine(choreographer, "Finale", bad).status() == 400
    }

    id = post_routine(choreographer, "Finale").int_at("id")
    expect ann.client.get("/routines/{id}").json_at("limits") == limits()
    expect ann.client.get("/routines").text_at("items.0.name") == "Finale"
    expect rival.client.get("/routines/{id}").status() == 404
    expect rival.client.get("/routines").int_at("items.size") == 0
  })
}

// ## Placements

test "a choreographer places dancers, who each read only their own path" {
  with_server(() => {
    troupe = add_troupe()
    (Troupe { choreographer, captain, ann, bo }, id) = (troupe, add_duet(troupe))
    moves = [at(ann, 16, 0, 300), at(ann, 8, -200, 300), removal(ann, 0)]
    expect place(captain, id, moves).status() == 403 and place(ann, id, moves).status() == 403
    expect place(choreographer, id, moves).int_at("version") == 2

    expect own_path(ann, id) == `[{"count":8,"x":-200,"y":300},{"count":16,"x":0,"y":300}]`
    expect own_path(bo, id) == `[{"count":0,"x":200,"y":0}]`
    expect own_path(captain, id) == "[]"
    expect ann.client.get("/routines/{id}/chart").status() == 403

    whole = captain.client.get("/routines/{id}/chart")
    expect whole.int_at("paths.size") == 2 and whole.text_at("paths.1.dancer.name") == "Comets Bo"
    expect whole.json_at("paths.0.placements") == own_path(ann, id)

    expect place(choreographer, id, [removal(bo, 0)]).status() == 200
    expect captain.client.get("/routines/{id}/chart").int_at("paths.size") == 1
  })
}

test "a rejection names the dancers and the moment, and changes nothing" {
  with_server(() => {
    troupe = add_troupe()
    (Troupe { choreographer, captain, ann, bo }, id) = (troupe, add_duet(troupe))
    before = chart(troupe, id)

    swap =
      place(choreographer, id, [at(captain, 0, 0, 900), at(ann, 5, 200, 0), at(bo, 5, -200, 60)])
    expect swap.status() == 409 and swap.text_at("code") == "too_close"
    expect swap.text_at("error")
      == "Comets Ann and Comets Bo would be closer than 50 cm at count 2.486."
    expect swap.int_at("dancers.0.id") == ann.id and swap.int_at("dancers.1.id") == bo.id
    expect swap.json_at("count") == "2.486" and swap.json_at("distance") == "29.916"

    dash = place(choreographer, id, [at(bo, 4, 200, 0), at(bo, 6, 200, 400)])
    expect dash.status() == 409 and dash.text_at("code") == "too_fast"
    expect dash.text_at("error")
      == "Comets Bo would go faster than 300 cm/s from count 4 to count 6."
    expect dash.json_at("dancers") == `[{"id":4,"name":"Comets Bo"}]`
    expect dash.int_at("count") == 4 and dash.int_at("until_count") == 6
    expect dash.int_at("speed") == 400
    expect chart(troupe, id) == before
  })
}

test "a rejection's numbers show the hazard, even if it's slight or brief" {
  with_server(() => {
    troupe = add_troupe()
    (Troupe { choreographer, ann, bo, .. }, id) = (troupe, add_duet(troupe))
    veer = place(choreographer, id, [at(bo, 8, 1_400, 1)])  // 300.0001 cm/s
    expect veer.json_at("speed") == "300.001"

    graze = place(choreographer, id, [at(bo, 0, -800, 49), at(bo, 16, 400, 51)])  // 49.99993 cm
    expect graze.json_at("count") == "7.999" and graze.json_at("distance") == "49.999"

    // At count 0.4, Bo is still 5 cm short of Ann.
    slow = post_routine(choreographer, "Slow", limits(1, 1, 300)).int_at("id")
    dash =
      place(choreographer, slow, [at(ann, 0, 0, 0), at(bo, 0, -6_675, 0), at(bo, 1, 10_000, 0)])
    expect dash.text_at("error")
      == "Comets Ann and Comets Bo would be closer than 1 cm at count 0.4003."
    expect dash.json_at("count") == "0.4003"
  })
}

test "new limits are refused if the routine as it stands would break them" {
  with_server(() => {
    troupe = add_troupe()
    (Troupe { choreographer, captain, ann, .. }, id) = (troupe, add_duet(troupe))
    expect place(choreographer, id, [at(ann, 4, -200, 400)]).status() == 200  // 200 cm/s

    path = "/routines/{id}/limits"
    expect captain.client.patch(path, `{"tempo":100}`).status() == 403
    expect choreographer.client.patch(path, `{"tempo":0}`).status() == 400
    expect choreographer.client.patch(path, `{"tempo":181}`).text_at("code") == "too_fast"
    expect choreographer.client.patch(path, `{"top_speed":199}`).text_at("code") == "too_fast"
    expect choreographer.client.patch(path, `{"min_spacing":401}`).text_at("code") == "too_close"
    expect ann.client.get("/routines/{id}").json_at("limits") == limits()

    expect choreographer.client.patch(path, `{"tempo":180,"min_spacing":400}`).status() == 200
    expect ann.client.get("/routines/{id}").json_at("limits") == limits(180, 400)

    // A limit that's left out stays as it is.
    expect choreographer.client.patch(path, `{"top_speed":500}`).json_at("limits")
      == limits(180, 400, 500)
    expect choreographer.client.patch(path, `{"tempo":60}`).json_at("limits")
      == limits(60, 400, 500)
  })
}

test "setting no limit makes a version, but a null or unknown one is refused" {
  with_server(() => {
    stage = Stage()
    unchanged = stage.set_limits("\{}")
    expect unchanged.status() == 200 and unchanged.int_at("version") == 1
    expect unchanged.json_at("limits") == limits()
    for bad in [`{"tempo":null}`, `{"pace":90}`] { expect stage.set_limits(bad).status() == 400 }
    expect stage.read("").int_at("version") == 1
  })
}

test "a change that makes no sense is refused, with its field" {
  with_server(() => {
    (troupe, rival) = (add_troupe(), add_team("Rockets"))
    (Troupe { choreographer, ann, .. }, id) = (troupe, add_duet(troupe))
    for (field, bad) in [
      ("dancer_id", at(rival, 0, 0, 900)),
      ("count", at(ann, 8, 0, 900)),
      ("count", at(ann, -1, 0, 900)),
      ("count", removal(ann, 4)),
      ("spot.x", at(ann, 4, 10_001, 0)),
      ("spot", json.object().put("dancer_id", ann.id).put("count", 0).finish()),
    ] {
      refused = place(choreographer, id, [at(ann, 8, -200, 100), bad])
      expect refused.status() == 400 and refused.text_at("field") == "changes[1].{field}"
    }

    expect place(choreographer, id, []).status() == 400
    expect own_path(ann, id) == `[{"count":0,"x":-200,"y":0}]`
  })
}

test "of several faults in a list of changes, the first is named" {
  with_server(() => {
    Stage { troupe, routine, p, .. } = Stage()
    (good, stranger) = (at(p, 0, 0, 0), at(member_with_id(99), 0, 0, 0))
    spotless = json.object().put("dancer_id", p.id).put("count", 0).finish()
    for (sent, field, reason) in [
      ([good, good, stranger], "count", "An earlier change"),
      ([good, stranger, good], "dancer_id", "isn't on the team"),
      ([good, spotless, good], "spot", "needs a spot"),
      ([good, removal(p, 0), stranger], "count", "An earlier change"),
      ([good, removal(p, 4), good], "count", "no placement there"),
    ] {
      refused = place(troupe.choreographer, routine, sent)
      expect refused.text_at("field") == "changes[1].{field}" and refused.contains(reason)
    }
  })
}

// ## Routines, side by side

// All that can be read about one routine.
fn everything_about(troupe: Troupe, routine: Int) -> List<Text> {
  of_captain = ["chart", "revisions", "versions", "versions/1", "versions/2"].map(part => {
    troupe.captain.client.get("/routines/{routine}/{part}").body
  })

  of_captain + [own_path(troupe.ann, routine), own_path(troupe.bo, routine)]
}

test "a routine is read and changed apart from the team's earlier and later ones" {
  with_server(() => {
    troupe = add_troupe()
    Troupe { choreographer, captain, ann, bo } = troupe
    ids = ["Opener", "Middle", "Finale"].map(name => add_duet(troupe, name))

    // They have the same dancers, counts and version numbers, and differ in where Ann goes.
    for y, id in ids {
      expect place(choreographer, id, [at(ann, 8, -200, y)]).status() == 200
    }

    for y, id in ids {
      expect own_path(ann, id) == `[{"count":0,"x":-200,"y":0},{"count":8,"x":-200,"y":` + "{y}}]"
      expect captain.client.get("/routines/{id}/chart").json_at("paths.0.placements")
        == own_path(ann, id)
      expect captain.client.get("/routines/{id}/versions/2").json_at("changes")
        == "[{at(ann, 8, -200, y)}]"
      expect captain.client.get("/routines/{id}/versions").int_at("items.size") == 3
    }

    (middle, others) = (ids[1], [ids[0], ids[2]])
    before = others.map(id => everything_about(troupe, id))
    revision = propose(captain, middle, [removal(bo, 0), at(ann, 16, 200, 0)]).int_at("id")
    expect decide(choreographer, revision, "approve").status() == 200
    expect place(choreographer, middle, [removal(ann, 8)]).status() == 200
    expect choreographer.client.patch("/routines/{middle}/limits", `{"tempo":90}`).status() == 200
    expect others.map(id => everything_about(troupe, id)) == before
    for id in others {
      expect captain.client.get("/routines/{id}/versions/3").status() == 404
    }
  })
}
