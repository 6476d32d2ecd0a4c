// What the server and the database refuse to store, even if a statement has a slip in it.
import keys
import sql
import server/db
import server/scenarios
import server/test_db
import /src/main { fake_keys, with_server, with_setup }
import ./people { Troupe, add_troupe }
import ./requests { add_duet, at, chart, decide, place, propose, propose_rivals, removal }

with scenarios
with Keys, keys.KeyChecks = fake_keys()

// These stand in for a slip in a statement: they lose or alter a few of the values that are saved.
const sabotage: Sql = """
  create function skip_row() returns trigger language plpgsql as 'begin return null; end';
  create function hurry() returns trigger language plpgsql as 'begin new.tempo = 999; return new; end';
  create function nudge() returns trigger language plpgsql as 'begin new.x = 0; return new; end';
  create trigger lose before insert on dancer_position
    for each row when (new.count = 13) execute function skip_row();
  create trigger keep before delete on dancer_position
    for each row when (old.count = 14) execute function skip_row();
  create trigger nudge before insert on dancer_position
    for each row when (new.count = 15) execute function nudge();
  create trigger hurry before update on routine
    for each row when (new.tempo = 13) execute function hurry()
  """

test "a change is rolled back if what's stored isn't the chart that was checked" {
  with_setup(sabotage, () => {
    troupe = add_troupe()
    (Troupe { choreographer, captain, ann, .. }, id) = (troupe, add_duet(troupe))
    expect place(choreographer, id, [at(captain, 14, 0, 900)]).status() == 200

    before = chart(troupe, id)
    for change in [at(ann, 13, -200, 100), removal(captain, 14), at(ann, 15, -200, 100)] {
      expect place(choreographer, id, [change]).status() == 500
    }

    expect choreographer.client.patch("/routines/{id}/limits", `{"tempo":13}`).status() == 500
    expect chart(troupe, id) == before
  })
}

test "the database refuses to alter a revision, or to part its approval from its version" {
  with_server(() => {
    troupe = add_troupe()
    rivals = propose_rivals(troupe, add_duet(troupe))
    expect decide(troupe.choreographer, rivals[0], "approve").status() == 200

    with db.Pool = db.new_pool(), db.Db = test_db.of_scene() {
      expect db.execute("update revision set note = 'fine' where status = 'pending'") == 1
      expect db.execute("update revision set changes = '[]' where status = 'pending'") fails _
      expect db.execute("update revision set baseline = null where status = 'pending'") fails _
      expect db.execute("update revision set note = 'late' where status = 'approved'") fails _
      expect db.execute("delete from routine_version where revision_id is not null") fails _
      expect db.execute(
        "update revision set status = 'approved', decided_by = proposed_by where status = 'pending'"
      ) fails _
    }
  })
}

type Approving = alone | in_plan

// Approves a revision by hand, with version 98 of this routine. That lacks the change at `omitted`,
// if there is one.
fn forge(how: Approving, revision: Int, routine: Int, omitted: Int, status: Str = "approved") {
  revision_id = if how is :alone { some(revision) } else { none }
  with db.Pool = db.new_pool(), db.Db = test_db.of_scene() {
    db.transaction(tx => {
      tx.execute("""
        insert into routine_version
          (team_id, routine_id, version, made_by, revision_id, tempo, min_spacing, top_speed, changes)
        select team_id, {routine}, 98, proposed_by, {revision_id}::bigint, 120, 50, 300,
          changes - {omitted}::int
        from revision where id = {revision}
        """)
      if how is :in_plan {
        tx.execute("insert into adopted_revision values (1, {routine}, 98, {revision})")
      }

      tx.execute("""
        update revision set status = {status}, decided_by = proposed_by
        where id = {revision} and status = 'pending'
        """)
    })
  }
}

test "the database refuses to rewrite history, or to record anything but the whole revision" {
  with_server(() => {
    troupe = add_troupe()
    (id, other) = (add_duet(troupe), add_duet(troupe))
    moves = [at(troupe.ann, 8, 0, 0), removal(troupe.bo, 0)]
    revision = propose(troupe.captain, id, moves).int_at("id")
    expect forge(:alone, revision, other, 2) fails _
    expect forge(:alone, revision, id, 1) fails _
    expect forge(:alone, revision, id, 2, "declined") fails _
    expect forge(:alone, revision, id, 2) succeeds

    with db.Pool = db.new_pool(), db.Db = test_db.of_scene() {
      expect db.execute("update routine_version set changes = '[]' where version = 1") fails _
      expect db.execute("delete from routine_version where version = 1") fails _
    }
  })
}

test "the database refuses to adopt part of a revision, or one that's applied already" {
  with_server(() => {
    troupe = add_troupe()
    (id, other) = (add_duet(troupe), add_duet(troupe))
    moves = [at(troupe.ann, 8, 0, 0), removal(troupe.bo, 0)]
    applied = propose(troupe.captain, id, moves).int_at("id")
    revision = propose(troupe.captain, id, moves).int_at("id")
    expect decide(troupe.choreographer, applied, "approve").status() == 200
    expect forge(:in_plan, applied, id, 2) fails _
    expect forge(:in_plan, revision, other, 2) fails _
    expect forge(:in_plan, revision, id, 1) fails _
    expect forge(:in_plan, revision, id, 2, "declined") fails _
    expect forge(:in_plan, revision, id, 2) succeeds

    shown = troupe.captain.client.get("/routines/{id}/versions/98")
    expect shown.json_at("version.revision_ids") == "[{revision}]"
    with db.Pool = db.new_pool(), db.Db = test_db.of_scene() {
      expect db.execute("update adopted_revision set version = 2") fails _
      expect db.execute("delete from adopted_revision") fails _
    }
  })
}
