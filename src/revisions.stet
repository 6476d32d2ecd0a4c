// Captains propose revisions, for a choreographer to decide on.
import error
import json { Json }
import sql { Row }
import server/db { Page, Tx }
import server/http { Created }
import server/row
import server/row_ids { Id }
import server/verbs { Verbs }
import ./access { Bearer, Captain, Choreographer, Lead, Member, Members, Revisions, Routines }
import ./book
import ./changes { SentChanges, StoredChanges }
import ./charts { Chart, is_placed_after }
import ./conflicts { Baseline, Conflict }
import ./lists { Paging }
import ./paths { Mark }
import ./routines
import ./stale { Overwrite }

pub fn add_routes(edit router: http.Router<Bearer>) {
  router.query("GET /routines/:id/revisions", list_revisions)
  router.query("GET /revisions/:id", show_revision)
  router.change("POST /revisions/:id/decline", decline)
  router.change("POST /revisions/:id/withdraw", withdraw)
  router.with(book.checking, group => {
    group.change("POST /routines/:id/revisions", propose)
    group.change("POST /revisions/:id/approve", approve)
  })
}

pub type Status = pending | approved | declined | withdrawn
pub Status is Json
pub Status is Row

pub data Revision is Json, Row {
  id: Id<Revisions>,
  routine_id: Id<Routines>,
  note: Text,
  status: Status,
  proposed_by: Id<Members>,
  proposed_at: Moment,
  decided_by: Id<Members>?,
  decided_at: Moment?,
}

// All but its changes, which can be large.
const columns: Sql =
  "id, routine_id, note, status, proposed_by, proposed_at, decided_by, decided_at"

type Note = Text where it.char_count() <= 1_000
data Proposal is Json { note: Note = "", changes: SentChanges }

// One that's unsafe in the routine as it stands isn't kept. Other pending ones don't count.
fn propose(caller: Captain, edit tx: Tx, id: Id<Routines>, sent: Proposal) -> Created<Revision> {
  // The changes that are kept are all that were sent, and the ones that were checked.
  claim before changes.to_store(kept) {
    last changes.read_distinct(_, _, asked, _) returned accepted
      and asked == sent.changes
      and kept == accepted
  }

  claim before changes.to_store(kept) {
    last book.load returned current
      and last book.require_safe returned safe
      and identical(safe.chart, current.revised(kept))
  }

  // Their baseline comes from the chart that they were checked against.
  claim before conflicts.baseline_of(made, chart) {
    last changes.read_distinct returned accepted
      and made == accepted
      and last book.load returned current
      and identical(chart, current)
  }

  routine = routines.find(caller.member, edit tx, id)
  current = book.load(caller.lead(), edit tx, routine)
  wanted = changes.read_distinct(caller.member, edit tx, sent.changes, current)
  _ = book.require_safe(caller.lead(), edit tx, current.revised(wanted))

  baseline = json.AsText(conflicts.baseline_of(wanted, current))
  Created(row.required(tx.execute_one<Revision>("""
    insert into {caller.own_revisions()} (routine_id, note, changes, baseline, proposed_by)
    values ({id}, {sent.note}, {changes.to_store(wanted)}, {baseline}, {caller.member.id})
    returning {columns}
    """)))
}

data Filter is http.Query { status: Status? = none }

fn list_revisions(
  caller: Lead,
  edit tx: Tx,
  id: Id<Routines>,
  filter: Filter,
  paging: Paging,
) -> Page<Revision> {
  routine = routines.find(caller.member, edit tx, id)
  var rows = caller.revisions().where("routine_id = {routine.id}")
  if filter.status is some(status) { rows = rows.where("status = {status}") }
  tx.page<Revision>(rows, "id", paging.page())
}

data WholeRevision is Json, Row { revision: Revision, changes: StoredChanges }

fn show_revision(caller: Lead, edit tx: Tx, id: Id<Revisions>) -> WholeRevision {
  error.found(tx.find<WholeRevision>(caller.revisions(), id))
}

// ## Decisions

pub data StoredRevision is Row {
  revision: Revision,
  changes: StoredChanges,
  baseline: json.AsText<Baseline>?,  // none if it was proposed before these were kept
}

pub fn StoredRevision.conflicts_with(self, current: Chart) -> List<Conflict> {
  conflicts.find(changes.from_store(@changes), @baseline?.value, current)
}

// This says nothing of how a conflict is defined: if a revision has none, then whatever was placed
// or removed since it was proposed stays that way once its changes are made. One with no baseline
// may have been proposed on any chart at all.
pub proof fn newer_work_is_kept(
  revision: StoredRevision,
  proposed_on: Chart,
  current: Chart,
  dancer_id: Int,
  mark: Mark,
) {
  spec proposed = changes.from_store(revision.changes)

  require if revision.baseline is some(baseline) {
    baseline.value == conflicts.baseline_of(proposed, proposed_on)
  }

  require revision.conflicts_with(current).is_empty()
  require current.places(dancer_id, mark) != proposed_on.places(dancer_id, mark)

  claim is_placed_after(current, proposed, dancer_id, mark) == current.places(dancer_id, mark)

  // A change to this placement asks for what's there now, or it would have been a conflict.
  now = current.spot_of(dancer_id, mark.count)
  was = if revision.baseline is none { none } else { proposed_on.spot_of(dancer_id, mark.count) }
  found = revision.conflicts_with(current)
  prove every change in proposed {
    if change.dancer_id == dancer_id and change.count == mark.count { change.spot == now }
  } by {
    prove not found.has(Conflict { dancer_id, count: mark.count, was, now, proposed: change.spot })
  }
}

pub fn require_pending(status: Status) {
  if status is not :pending {
    fail error.conflict("That revision is no longer pending.", code: "not_pending")
  }
}

pub fn find_pending(caller: Lead, edit tx: Tx, id: Id<Revisions>) -> StoredRevision {
  found = error.found(tx.find<StoredRevision>(caller.revisions(), id))
  require_pending(found.revision.status)
  found
}

pub fn decide(
  by: Member,
  edit tx: Tx,
  rows: sql.Writable<Revisions>,
  id: Id<Revisions>,
  status: Status,
) -> Revision {
  row.required(tx.execute_one<Revision>("""
    update {rows} set status = {status}, decided_by = {by.id}, decided_at = now()
    where id = {id} returning {columns}
    """))
}

// The routine may have changed since the proposal, so it's checked again, for hazards and then for
// conflicts. If that fails, the revision stays pending.
fn approve(
  caller: Choreographer,
  edit tx: Tx,
  id: Id<Revisions>,
  overwrite: Overwrite,
) -> Revision {
  // It's made to the routine that it was proposed for.
  claim before book.revise(_, _, _, _, _, _, _) {
    last find_pending returned pending
      and last routines.find(_, _, routine_id) returned _
      and routine_id == pending.revision.routine_id
  }

  // Nothing that conflicts is replaced, unless that was asked for on the routine's present version.
  claim before book.revise(_, _, target, chart, _, made, _) {
    last find_pending returned pending
      and made == changes.from_store(pending.changes)
      and (overwrite.allows(target.version) or pending.conflicts_with(chart).is_empty())
  }

  pending = find_pending(caller.lead(), edit tx, id)
  routine = routines.find(caller.member, edit tx, pending.revision.routine_id)
  current = book.load(caller.lead(), edit tx, routine)
  proposed = changes.from_store(pending.changes)
  found = stale.Conflicts.of_revision(pending.conflicts_with(current))
  stale.refuse_conflicts(caller.lead(), edit tx, found, routine.version, overwrite, () => {
    current.revised(proposed)
  })

  _ = book.revise(caller, edit tx, routine, current, routine.limits, proposed, :alone(id))
  decide(caller.member, edit tx, caller.revisions(), id, :approved)
}

fn decline(caller: Choreographer, edit tx: Tx, id: Id<Revisions>) -> Revision {
  _ = find_pending(caller.lead(), edit tx, id)
  decide(caller.member, edit tx, caller.revisions(), id, :declined)
}

fn withdraw(caller: Captain, edit tx: Tx, id: Id<Revisions>) -> Revision {
  pending = find_pending(caller.lead(), edit tx, id)
  if pending.revision.proposed_by != caller.member.id { fail error.forbidden() }
  decide(caller.member, edit tx, caller.own_revisions(), id, :withdrawn)
}
