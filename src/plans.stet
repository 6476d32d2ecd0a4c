// A plan is some pending revisions, further changes and new limits, which are all made together.
// This reads one from a request, for trials.stet to try or adoptions.stet to make.
import error
import format
import json { Json }
import sql { Row }
import server/db { Tx }
import server/row_ids { Id }
import ./access { Lead, Revisions }
import ./book
import ./changes { SentChange }
import ./charts { Change, Chart, Limits }
import ./merging
import ./refusals
import ./revisions { Status, StoredRevision }
import ./routines { Routine }
import ./spacing { Spacing }
import ./speed { Speed, Tempo }
import ./stale { PlanConflict }

const max_revisions = 100

pub data SentLimits { tempo: Tempo? = none, min_spacing: Spacing? = none, top_speed: Speed? = none }
pub SentLimits is Json { null_is_none = false }

fn SentLimits.applied_to(self, present: Limits) -> Limits {
  Limits {
    tempo: @tempo else present.tempo,
    min_spacing: @min_spacing else present.min_spacing,
    top_speed: @top_speed else present.top_speed,
  }
}

pub type RevisionIds = List<Id<Revisions>>
  where it.size <= max_revisions, Set.of(it).size == it.size, "can't repeat an id"

pub data SentPlan is Json {
  revisions: RevisionIds = [],
  changes: List<SentChange> = [],
  limits: SentLimits = SentLimits {},
}

// The revisions are in order of id. The changes are theirs and the further ones, merged.
pub data Plan { revisions: List<StoredRevision>, changes: List<Change>, limits: Limits }

data Outline is Row { status: Status, size: Int }

// The revisions could have millions of changes between them, so this looks before any are read.
fn require_readable(caller: Lead, edit tx: Tx, routine: Routine, sent: SentPlan) {
  outlines = tx.all<Outline>("""
    select status, jsonb_array_length(changes) as size from {caller.revisions()}
    where routine_id = {routine.id} and id = any({sent.revisions})
    """)
  if outlines.size != sent.revisions.size { fail error.not_found() }
  for outline in outlines { revisions.require_pending(outline.status) }
  if outlines.sum(outline => outline.size) + sent.changes.size > book.max_changes {
    fail error.conflict(
      "A plan may have up to {book.max_changes} changes, counting its revisions' and any repeats.",
      code: "plan_too_large",
    )
  }
}

pub fn read_plan(
  caller: Lead,
  edit tx: Tx,
  routine: Routine,
  current: Chart,
  sent: SentPlan,
) -> Plan {
  // It has each of its revisions' changes and each further one, once, and no others.
  claim if succeeds { merging.is_in_order(result.changes) }
  claim if succeeds {
    every pending in result.revisions {
      every change in changes.from_store(pending.changes) { result.changes.has(change) }
    }
  }

  claim if succeeds {
    last changes.read_all(_, _, further, _) returned accepted
      and further == sent.changes
      and (every change in accepted { result.changes.has(change) })
      and every change in result.changes {
        accepted.has(change)
          or any pending in result.revisions { changes.from_store(pending.changes).has(change) }
      }
  }

  claim if succeeds { result.revisions.size == sent.revisions.size }

  var asked = changes.read_all(caller.member, edit tx, sent.changes, current)
  require_readable(caller, edit tx, routine, sent)

  var included = List<StoredRevision>()
  for id in sent.revisions.sorted_by(id => id.value) {
    pending = revisions.find_pending(caller, edit tx, id)
    asked.extend(changes.from_store(pending.changes))
    included.push(pending)
  }

  merged = merging.merge(asked)
  if not merged.overlaps.is_empty() { fail refusals.of_overlaps(merged.overlaps) }
  Plan {
    revisions: included,
    changes: merged.changes,
    limits: sent.limits.applied_to(routine.limits),
  }
}

pub fn Plan.outcome(self, current: Chart) -> Chart {
  Chart { ..current.revised(@changes), limits: @limits }
}

pub fn Plan.conflicts_with(self, current: Chart) -> List<PlanConflict> {
  claim result.is_empty()
    == every pending in @revisions { pending.conflicts_with(current).is_empty() }

  var found = List<PlanConflict>()
  for pending in @revisions {
    for conflict in pending.conflicts_with(current) {
      found.push(PlanConflict { revision_id: pending.revision.id, conflict: format.Flat(conflict) })
    }
  }

  found.sorted_by(
    it => (it.conflict.value.dancer_id, it.conflict.value.count, it.revision_id.value)
  )
}
