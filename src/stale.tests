// Approving a revision whose placements have changed since it was proposed.
import keys
import server/scenarios { Reply }
import ./main {
  Troupe, add_troupe, at, chart, decide, fake_keys, place, post_routine, propose, status_of,
  with_server,
}

with scenarios
with Keys, keys.KeyChecks = fake_keys()

// At version 1, Ann goes to (100, 0) on count 8. A pending revision changes that, and adds
// count 16.
data Solo { troupe: Troupe, routine: Int, revision: Int }

fn Solo.new() -> Solo {
  troupe = add_troupe()
  Troupe { choreographer, captain, ann, .. } = troupe
  routine = post_routine(choreographer, "Solo").int_at("id")
  expect place(choreographer, routine, [at(ann, 0, 0, 0), at(ann, 8, 100, 0)]).status() == 200
  revision = propose(captain, routine, [at(ann, 8, 200, 0), at(ann, 16, 200, 100)]).int_at("id")
  Solo { troupe, routine, revision }
}

fn Solo.make(self, each_change: [Text]) {
  expect place(@troupe.choreographer, @routine, each_change).status() == 200
}

fn Solo.approve(self, query: Str = "") -> Reply {
  decide(@troupe.choreographer, @revision, "approve{query}")
}

test "a stale revision doesn't discard a newer placement" {
  with_server(() => {
    solo = Solo()
    solo.make([at(solo.troupe.ann, 8, 0, 300)])
    before = chart(solo.troupe, solo.routine)
    expect solo.approve().status() == 409
    expect chart(solo.troupe, solo.routine) == before
    expect status_of(solo.troupe, solo.revision) == "pending"
  })
}
