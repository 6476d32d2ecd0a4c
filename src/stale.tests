// Approving a revision whose placements have changed since it was proposed.
import keys
import tasks
import server/scenarios { Reply }
import ./main {
  Troupe, add_member, add_troupe, at, chart, decide, fake_keys, own_path, place, post_routine,
  propose, status_of, with_server,
}

with scenarios
with Keys, keys.KeyChecks = fake_keys()

// At version 1, Ann goes to (100, 0) on count 8. A pending revision changes that, and adds
// count 16.
data Solo { troupe: Troupe, routine: Int, revision: Int }

fn Solo.new() -> Solo {
  troupe = add_troupe()
  Troupe { choreographer, captain, ann, .. } = troupe
  routine = post_routine(choreographer, "Solo").int_at("id")
  expect place(choreographer, routine, [at(ann, 0, 0, 0), at(ann, 8, 100, 0)]).status() == 200
  revision = propose(captain, routine, [at(ann, 8, 200, 0), at(ann, 16, 200, 100)]).int_at("id")
  Solo { troupe, routine, revision }
}

fn Solo.make(self, each_change: [Text]) {
  expect place(@troupe.choreographer, @routine, each_change).status() == 200
}

fn Solo.approve(self, query: Str = "") -> Reply {
  decide(@troupe.choreographer, @revision, "approve{query}")
}

test "a stale revision doesn't discard a newer placement" {
  with_server(() => {
    solo = Solo()
    solo.make([at(solo.troupe.ann, 8, 0, 300)])
    before = chart(solo.troupe, solo.routine)
    expect solo.approve().status() == 409
    expect chart(solo.troupe, solo.routine) == before
    expect status_of(solo.troupe, solo.revision) == "pending"
  })
}

// The approval either comes first, or is stale. The newer work may itself be an approval.
test "an approval that goes stale as it arrives never discards the newer placement" {
  (is_overwrite, is_rival_revision) = (each(false, true), each(false, true))
  with_server(() => {
    solo = Solo()
    Troupe { choreographer, captain, ann, .. } = solo.troupe
    (second, newer) = (add_member(choreographer, "Two", "choreographer"), [at(ann, 8, 0, 300)])
    if is_overwrite { solo.make([at(ann, 8, 0, 200)]) }
    rival = propose(captain, solo.routine, newer).int_at("id")
    replies = simulate(only: [], () => tasks.map_index(2, i => match i {
      0 => solo.approve(if is_overwrite { "?overwrite=2" } else { "" })
      _ if is_rival_revision => decide(second, rival, "approve")
      else => place(second, solo.routine, newer)
    }))

    outcomes = replies.map(it => if it.status() == 200 { "ok" } else { it.text_at("code") })
    expect outcomes == ["stale", "ok"]
      or outcomes == ["ok", if is_rival_revision { "stale" } else { "ok" }]
    expect own_path(ann, solo.routine).contains(`{"count":8,"x":0,"y":300}`)
      == (outcomes[1] == "ok")
    expect own_path(ann, solo.routine).contains(`"count":16`) == (outcomes[0] == "ok")
  })
}
