// Approving a revision whose placements have changed since it was proposed.
import keys
import sql
import tasks
import server/scenarios { Reply }
import /src/main { fake_keys, with_old_rows, with_server }
import ./people { Troupe, add_member, holding, issue, let_in_by_admin, member_with_id }
import ./requests { at, chart, decide, own_path, place, plan, removal, status_of }
import ./stages { Stage }

with scenarios
with Keys, keys.KeyChecks = fake_keys()

// At version 1, P goes to (100, 0) on count 8. The pending revision that's returned changes that,
// and adds count 16.
fn set_up_solo() -> (Stage, Int) {
  stage = Stage()
  stage.make([at(stage.p, 0, 0, 0), at(stage.p, 8, 100, 0)])
  (stage, stage.suggest([at(stage.p, 8, 200, 0), at(stage.p, 16, 200, 100)]))
}

test "a stale revision doesn't discard a newer placement" {
  with_server(() => {
    (solo, revision) = set_up_solo()
    solo.make([at(solo.p, 8, 0, 300)])
    before = chart(solo.troupe, solo.routine)
    expect solo.approve(revision).status() == 409
    expect chart(solo.troupe, solo.routine) == before
    expect status_of(solo.troupe, revision) == "pending"
  })
}

test "a stale approval lists its conflict, and only the present version overwrites it" {
  with_server(() => {
    (solo, revision) = set_up_solo()
    ann = solo.p
    solo.make([at(ann, 8, 0, 300)])
    refused = solo.approve(revision)
    expect refused.text_at("code") == "stale" and refused.int_at("version") == 2
    expect refused.text_at("error").contains("?overwrite=2")
    expect refused.json_at("conflicts")
      == `[{"dancer_id":3,"count":8,"was":{"x":100,"y":0},"now":{"x":0,"y":300},`
        + `"proposed":{"x":200,"y":0}}]`

    for other in ["1", "3", "0", "-2", "18446744073709551618"] {
      again = solo.approve(revision, "?overwrite={other}")
      expect again.status() == 409 and again.body == refused.body
    }

    for bad in ["yes", "", "2.5", "2x", "%202", "true"] {
      expect solo.approve(revision, "?overwrite={bad}").status() == 400
    }

    expect solo.approve(revision, "?overwrite=2").text_at("status") == "approved"
    expect ann.client.get("/routines/{solo.routine}").int_at("version") == 3
    expect own_path(ann, solo.routine)
      == `[{"count":0,"x":0,"y":0},{"count":8,"x":200,"y":0},{"count":16,"x":200,"y":100}]`
  })
}

type Harmless = put_back | same_as_proposed | elsewhere

test "a revision isn't stale after changes that it wouldn't discard" {
  since = each(Harmless.all)
  with_server(() => {
    (solo, revision) = set_up_solo()
    ann = solo.p
    match since {
      :put_back => {
        solo.make([at(ann, 8, 0, 300)])
        solo.make([at(ann, 8, 100, 0)])
      }
      :same_as_proposed => solo.make([at(ann, 8, 200, 0)])
      :elsewhere => {
        solo.make([at(ann, 4, 0, 50)])
        expect solo.set_limits(`{"tempo":100}`).status() == 200
      }
    }

    expect solo.approve(revision).status() == 200
  })
}

fn Stage.suggest_rival(self) -> Int { @suggest([removal(@p, 8), at(@p, 16, 0, 100)]) }

test "a revision is stale once another has removed or added a placement that it changes" {
  with_server(() => {
    (solo, revision) = set_up_solo()
    expect solo.approve(solo.suggest_rival()).status() == 200
    expect solo.approve(revision).json_at("conflicts")
      == `[{"dancer_id":3,"count":8,"was":{"x":100,"y":0},"now":null,"proposed":{"x":200,"y":0}},`
        + `{"dancer_id":3,"count":16,"was":null,"now":{"x":0,"y":100},"proposed":{"x":200,"y":100}}]`
  })
}

test "a removal isn't stale if its placement has already gone" {
  with_server(() => {
    (solo, _) = set_up_solo()
    rival = solo.suggest_rival()
    solo.make([removal(solo.p, 8)])
    expect solo.approve(rival).status() == 200
  })
}

test "approval's other refusals come before stale, with or without overwrite" {
  query = each("", "?overwrite=2")
  with_server(() => {
    (solo, revision) = set_up_solo()
    Troupe { choreographer, captain, ann, bo } = solo.troupe
    solo.make([at(ann, 8, 0, 300), at(bo, 0, 200, 0)])
    refused = solo.approve(revision, query)
    expect refused.status() == 409 and refused.text_at("code") == "too_close"
    expect refused.int_at("dancers.0.id") == ann.id and refused.int_at("dancers.1.id") == bo.id
    expect refused.int_at("count") == 8 and refused.int_at("distance") == 0

    expect decide(captain, revision, "approve{query}").status() == 403
    expect decide(choreographer, revision, "decline").status() == 200
    expect solo.approve(revision, query).text_at("code") == "not_pending"
  })
}

test "a bad `overwrite` is refused before the revision is looked up" {
  with_server(() => {
    stage = Stage()
    expect stage.approve(99, "?overwrite=yes").status() == 400
    expect stage.approve(99, "?overwrite=1").status() == 404
  })
}

// ## Revisions from before baselines were kept

// As in `set_up_solo`, P goes to (100, 0) on count 8 at version 1. Revision 1 changes that, and
// adds count 16. Revision 2 removes it.
const earlier_revisions: Sql = """
  insert into team (name) values ('Comets');
  insert into member (team_id, name, role)
  values (1, 'Cho', 'choreographer'), (1, 'Cap', 'captain'), (1, 'P', 'dancer'), (1, 'Q', 'dancer');
  insert into routine (team_id, name, tempo, min_spacing, top_speed, version)
  values (1, 'Solo', 120, 50, 300, 1);
  insert into dancer_position (team_id, routine_id, dancer_id, count, x, y)
  values (1, 1, 3, 0, 0, 0), (1, 1, 3, 8, 100, 0);
  insert into revision (team_id, routine_id, note, proposed_by, changes)
  values (1, 1, '', 2, '[\{"dancer_id":3,"count":8,"spot":\{"x":200,"y":0}},
      \{"dancer_id":3,"count":16,"spot":\{"x":200,"y":100}}]'),
    (1, 1, '', 2, '[\{"dancer_id":3,"count":8,"spot":null}]')
  """

fn with_earlier(revision: Int, scene: fn(Stage, Int)) {
  with_old_rows(earlier_revisions, () => {
    choreographer = let_in_by_admin(member_with_id(1))
    others = [2, 3, 4].map(id => member_with_id(id))
    [captain, ann, bo] =
      others.map(it => holding(it, issue(choreographer, it))) else panic("there are three")

    scene(Stage.of(Troupe { choreographer, captain, ann, bo }, routine: 1), revision)
  })
}

test "an old revision doesn't discard a newer placement, unless that's asked for" {
  with_earlier(1, (solo, revision) => {
    ann = solo.p
    solo.make([at(ann, 8, 0, 100)])
    conflicts = `[{"dancer_id":3,"count":8,"was":null,"now":{"x":0,"y":100},`
      + `"proposed":{"x":200,"y":0}},`
      + `{"dancer_id":3,"count":16,"was":null,"now":null,"proposed":{"x":200,"y":100}}]`
    in_plan = conflicts.replace(`{"dancer_id"`, `{"revision_id":1,"dancer_id"`)

    tried = solo.trial(plan([revision]))
    adopted = solo.adopt(plan([revision]))
    for (refused, listed) in [(solo.approve(revision), conflicts), (adopted, in_plan)] {
      expect refused.status() == 409 and refused.text_at("code") == "stale"
      expect refused.int_at("version") == 2 and refused.json_at("conflicts") == listed
    }

    expect tried.json_at("hazards") == "[]" and tried.json_at("conflicts") == in_plan
    expect status_of(solo.troupe, revision) == "pending"

    expect solo.approve(revision, "?overwrite=2").status() == 200
    expect ann.client.get("/routines/1").int_at("version") == 3
    expect own_path(ann, 1)
      == `[{"count":0,"x":0,"y":0},{"count":8,"x":200,"y":0},{"count":16,"x":200,"y":100}]`
  })
}

test "an old removal is stale until its placement has gone" {
  with_earlier(2, (solo, revision) => {
    refused = solo.approve(revision)
    expect refused.text_at("code") == "stale" and refused.int_at("version") == 1
    expect refused.json_at("conflicts")
      == `[{"dancer_id":3,"count":8,"was":null,"now":{"x":100,"y":0},"proposed":null}]`

    solo.make([removal(solo.p, 8)])
    expect solo.approve(revision).status() == 200
  })
}

test "an old revision isn't stale once it has all been placed, and nor is a new one like it" {
  is_proposed_again = each(false, true)
  with_earlier(1, (solo, revision) => {
    ann = solo.p
    same = [at(ann, 8, 200, 0), at(ann, 16, 200, 100)]
    if is_proposed_again {
      expect solo.approve(solo.suggest(same)).status() == 200
    } else {
      solo.make(same)
    }

    expect solo.approve(revision).status() == 200
  })
}

// ## Requests that arrive together

// The approval either comes first, or is stale. The newer work may itself be an approval.
test "an approval that goes stale as it arrives never discards the newer placement" {
  (is_overwrite, is_rival_revision) = (each(false, true), each(false, true))
  with_server(() => {
    (solo, revision) = set_up_solo()
    Troupe { choreographer, ann, .. } = solo.troupe
    (second, newer) = (add_member(choreographer, "Two", "choreographer"), [at(ann, 8, 0, 300)])
    if is_overwrite { solo.make([at(ann, 8, 0, 200)]) }
    rival = solo.suggest(newer)
    replies = simulate(only: [], () => tasks.map_index(2, i => match i {
      0 => solo.approve(revision, if is_overwrite { "?overwrite=2" } else { "" })
      _ if is_rival_revision => decide(second, rival, "approve")
      else => place(second, solo.routine, newer)
    }))

    outcomes = replies.map(it => if it.status() == 200 { "ok" } else { it.text_at("code") })
    expect outcomes == ["stale", "ok"]
      or outcomes == ["ok", if is_rival_revision { "stale" } else { "ok" }]
    expect own_path(ann, solo.routine).contains(`{"count":8,"x":0,"y":300}`)
      == (outcomes[1] == "ok")
    expect own_path(ann, solo.routine).contains(`"count":16`) == (outcomes[0] == "ok")
  })
}
