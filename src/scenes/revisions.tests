// Proposing revisions, and deciding on them.
import keys
import tasks
import server/scenarios { Reply }
import server/test_db
import /src/main { fake_keys, with_server }
import ./people { Person, Troupe, add_member, add_troupe, revoke }
import ./requests {
  add_duet, at, chart, decide, own_path, place, propose, propose_rivals, removal, status_of,
  summarize,
}

with scenarios
with Keys, keys.KeyChecks = fake_keys()

// ## Proposals

test "a captain's proposal is kept, and moves nobody" {
  with_server(() => {
    troupe = add_troupe()
    (Troupe { choreographer, captain, ann, bo }, id) = (troupe, add_duet(troupe))
    (before, moves) = (chart(troupe, id), [at(ann, 8, 0, 0), removal(bo, 0)])
    expect propose(ann, id, moves).status() == 403
    expect propose(choreographer, id, moves).status() == 403

    revision = propose(captain, id, moves).int_at("id")
    shown = choreographer.client.get("/revisions/{revision}")
    expect shown.json_at("changes") == "[{moves.join(",")}]"
    expect shown.text_at("revision.status") == "pending"
    expect shown.int_at("revision.proposed_by") == captain.id
    expect ann.client.get("/revisions/{revision}").status() == 403
    expect chart(troupe, id) == before

    list = "/routines/{id}/revisions"
    expect captain.client.get("{list}?status=pending").int_at("items.0.id") == revision
    expect captain.client.get("{list}?status=approved").int_at("items.size") == 0
    expect captain.client.get("/routines/{add_duet(troupe)}/revisions").int_at("items.size") == 0
  })
}

test "an unsafe proposal is rejected, and isn't kept" {
  with_server(() => {
    troupe = add_troupe()
    (Troupe { captain, ann, bo, .. }, id) = (troupe, add_duet(troupe))
    through_bo = propose(captain, id, [at(ann, 7, 600, 0)])
    expect through_bo.status() == 409 and through_bo.json_at("count") == "3.5"
    expect through_bo.int_at("dancers.0.id") == ann.id
      and through_bo.int_at("dancers.1.id") == bo.id
    expect propose(captain, id, [at(ann, 1, -200, 151)]).text_at("code") == "too_fast"
    expect captain.client.get("/routines/{id}/revisions").int_at("items.size") == 0
  })
}

// ## Decisions

test "only a choreographer's approval applies a revision, and only once" {
  with_server(() => {
    troupe = add_troupe()
    (Troupe { choreographer, captain, ann, bo }, id) = (troupe, add_duet(troupe))
    revision = propose(captain, id, [at(ann, 8, 0, 0), removal(bo, 0)]).int_at("id")
    expect decide(captain, revision, "approve").status() == 403
    expect decide(choreographer, revision, "approve").int_at("decided_by") == choreographer.id
    expect own_path(ann, id) == `[{"count":0,"x":-200,"y":0},{"count":8,"x":0,"y":0}]`
    expect own_path(bo, id) == "[]" and status_of(troupe, revision) == "approved"

    expect decide(choreographer, revision, "approve").text_at("code") == "not_pending"
    expect decide(choreographer, revision, "decline").text_at("code") == "not_pending"
    expect decide(captain, revision, "withdraw").text_at("code") == "not_pending"
    expect ann.client.get("/routines/{id}").int_at("version") == 2
  })
}

test "a declined or withdrawn revision can't be approved" {
  with_server(() => {
    troupe = add_troupe()
    (Troupe { choreographer, captain, ann, .. }, id) = (troupe, add_duet(troupe))
    (before, other) = (chart(troupe, id), add_member(choreographer, "Other", "captain"))
    first = propose(captain, id, [at(ann, 8, 0, 0)]).int_at("id")
    second = propose(captain, id, [at(ann, 8, 0, 100)]).int_at("id")
    expect decide(captain, first, "decline").status() == 403
    expect decide(choreographer, first, "decline").text_at("status") == "declined"
    expect decide(other, second, "withdraw").status() == 403
    expect decide(captain, second, "withdraw").text_at("status") == "withdrawn"

    for revision in [first, second] {
      expect decide(choreographer, revision, "approve").text_at("code") == "not_pending"
    }

    expect chart(troupe, id) == before
  })
}

test "approval rechecks against the routine as it is now" {
  with_server(() => {
    troupe = add_troupe()
    (Troupe { choreographer, ann, .. }, id) = (troupe, add_duet(troupe))
    rivals = propose_rivals(troupe, id)
    expect decide(choreographer, rivals[0], "approve").status() == 200

    before = chart(troupe, id)
    refused = decide(choreographer, rivals[1], "approve")
    expect refused.text_at("error")
      == "Comets Ann and Comets Bo would be closer than 50 cm at count 8."
    expect chart(troupe, id) == before and status_of(troupe, rivals[1]) == "pending"

    // Ann is out of the way, but now Bo's move is too fast.
    expect place(choreographer, id, [removal(ann, 8)]).status() == 200
    expect choreographer.client.patch("/routines/{id}/limits", `{"top_speed":49}`).status() == 200
    expect decide(choreographer, rivals[1], "approve").text_at("code") == "too_fast"
    expect choreographer.client.patch("/routines/{id}/limits", `{"top_speed":50}`).status() == 200
    expect decide(choreographer, rivals[1], "approve").status() == 200
  })
}

test "a revision outlasts its captain, and later changes to the placements that it names" {
  with_server(() => {
    troupe = add_troupe()
    (Troupe { choreographer, captain, ann, bo }, id) = (troupe, add_duet(troupe))
    revision = propose(captain, id, [removal(bo, 0), at(ann, 8, 0, 0)]).int_at("id")
    since = [removal(bo, 0), at(ann, 8, -200, 100), at(captain, 0, 0, 900)]
    expect place(choreographer, id, since).status() == 200
    expect revoke(choreographer, captain).status() == 200

    expect summarize(choreographer.client.get("/pending-moves")) == ["Duet, Comets Cap: Comets Ann"]
    expect decide(choreographer, revision, "approve").int_at("conflicts.size") == 1
    expect decide(choreographer, revision, "approve?overwrite=2").status() == 200
    expect own_path(ann, id) == `[{"count":0,"x":-200,"y":0},{"count":8,"x":0,"y":0}]`
    expect chart(troupe, id).contains("Comets Cap")
  })
}

// ## Races and failures

test "of changes that would collide and arrive together, only one is made" {
  with_server(() => {
    troupe = add_troupe()
    (Troupe { choreographer, captain, .. }, id) = (troupe, add_duet(troupe))
    (rivals, second) =
      (propose_rivals(troupe, id), add_member(choreographer, "Two", "choreographer"))
    statuses = simulate(only: [], () => tasks.map_index(4, i => match i {
      0 => decide(choreographer, rivals[0], "approve").status()
      1 => decide(second, rivals[0], "approve").status()
      2 => decide(second, rivals[1], "approve").status()
      else => place(choreographer, id, [at(captain, 8, 0, 0)]).status()
    }))

    expect statuses.sorted() == [200, 409, 409, 409]
    expect test_db.rows("select count(*) from dancer_position where count = 8") == [["1"]]
  })
}

test "of a move and new limits that rule it out, which arrive together, only one is made" {
  with_server(() => {
    troupe = add_troupe()
    (Troupe { choreographer, ann, .. }, id) = (troupe, add_duet(troupe))
    second = add_member(choreographer, "Two", "choreographer")
    statuses = simulate(only: [], () => tasks.map_index(2, i => match i {
      0 => place(choreographer, id, [at(ann, 8, 0, 0)]).status()
      else => second.client.patch("/routines/{id}/limits", `{"min_spacing":300}`).status()
    }))

    stored = test_db.rows(
      "select concat_ws(' ', min_spacing, (select count(*) from dancer_position)) from routine"
    )
    expect (statuses == [200, 409] and stored == [["50 3"]])
      or (statuses == [409, 200] and stored == [["300 2"]])
  })
}

test "of decisions that arrive together, one stands, and the dancer only moves if it's approval" {
  with_server(() => {
    troupe = add_troupe()
    (Troupe { choreographer, captain, ann, .. }, id) = (troupe, add_duet(troupe))
    revision = propose(captain, id, [at(ann, 8, 0, 0)]).int_at("id")
    decisions = [(choreographer, "approve"), (choreographer, "decline"), (captain, "withdraw")]
    statuses = simulate(only: [], () => tasks.map_index(3, i => {
      decide(decisions[i].0, revision, decisions[i].1).status()
    }))

    expect statuses.sorted() == [200, 409, 409]
    winner = statuses.find(200) else panic("one was made")
    expect status_of(troupe, revision) == ["approved", "declined", "withdrawn"][winner]
    expect own_path(ann, id).contains(`"count":8`) == (winner == 0)
  })
}

test "a write that's sent again with its idempotency key is done once" {
  with_server(() => {
    troupe = add_troupe()
    (Troupe { choreographer, captain, ann, .. }, id) = (troupe, add_duet(troupe))
    keyed = [captain, choreographer].map(by => Person {
      id: by.id,
      client: by.client.with_header("idempotency-key", "once"),
    })

    ids = tasks.map_index(2, _ => propose(keyed[0], id, [at(ann, 8, 0, 0)]).int_at("id"))
    expect ids[0] == ids[1] and test_db.rows("select count(*) from revision") == [["1"]]

    approval = decide(keyed[1], ids[0], "approve")
    expect approval.status() == 200 and decide(keyed[1], ids[0], "approve").body == approval.body
    expect ann.client.get("/routines/{id}").int_at("version") == 2
  })
}

// `approve` sends the approval, under some faults.
fn expect_whole_or_nothing(approve: fn(Person, Int) -> Reply) {
  troupe = add_troupe()
  (Troupe { choreographer, captain, ann, bo }, id) = (troupe, add_duet(troupe))
  moves = [at(ann, 8, 0, 0), removal(bo, 0), at(bo, 4, 300, 0)]
  reply = approve(choreographer, propose(captain, id, moves).int_at("id"))

  // An approval whose client was cut off may still be running, so read everything at one moment.
  stored = test_db.rows("""
    select concat_ws(' ', status, dancer_id, count, x, y) from revision, dancer_position
    order by dancer_id, count
    """)
  is_whole = stored == [["approved 3 0 -200 0"], ["approved 3 8 0 0"], ["approved 4 4 300 0"]]
  if reply.end is :status(200) { expect is_whole }
  if not is_whole {
    expect stored == [["pending 3 0 -200 0"], ["pending 4 0 200 0"]]
  }

  expect ann.client.get("/routines/{id}/my-path").status() == 200
}

// This runs many times, with a different crash, outage or lost reply inside `simulate` each time.
test "a revision is applied whole or not at all, whatever fails" {
  set_time_limit(5m)
  with_server(() => {
    expect_whole_or_nothing((by, revision) => simulate(() => decide(by, revision, "approve")))
  })
}

test "an approval that outlives its connection is never seen half applied" {
  with_server(() => {
    expect_whole_or_nothing(
      (by, revision) => simulate(
        replay: "random_fault(step, 1), random_fault(step, 5), order(3981297472), dice(190018)",
        () => decide(by, revision, "approve"),
      )
    )
  })
}
