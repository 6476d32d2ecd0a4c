// A plan is some pending revisions, further changes and new limits, which are all made together.
import cores
import error
import format
import json { Json }
import sql { Row }
import server/db { Tx }
import server/http
import server/row_ids { Id }
import server/slots
import server/verbs { Verbs }
import ./access { Bearer, Choreographer, Lead, Revisions, Routines, WaitingLead }
import ./book
import ./changes { SentChange }
import ./charts { Change, Chart, Limits }
import ./hazards
import ./members { Named }
import ./merging
import ./refusals { Refusal }
import ./revisions { Status, StoredRevision }
import ./routines { Routine }
import ./spacing { Spacing }
import ./speed { Speed, Tempo }
import ./stale { Overwrite, PlanConflict }

const max_revisions = 100
const max_hazards = 1_000

// How long a trial may wait for its team's earlier ones.
const max_wait = 10s

// With a time limit of their own, waiting trials don't take the places of other requests. A search
// doesn't hold up its core, so it may have all the time that's left after the longest wait.
const trying = http.Options { ..book.checking, time_limit: 30s, cpu: 20s }

pub fn add_routes(edit router: http.Router<Bearer>) {
  router.with(trying, group => group.read("POST /routines/:id/trial", try_in_turn))
  router.with(book.checking, group => group.change("POST /routines/:id/adopt", adopt))
}

// ## Reading a plan

data SentLimits { tempo: Tempo? = none, min_spacing: Spacing? = none, top_speed: Speed? = none }
SentLimits is Json { null_is_none = false }

fn SentLimits.applied_to(self, present: Limits) -> Limits {
  Limits {
    tempo: @tempo else present.tempo,
    min_spacing: @min_spacing else present.min_spacing,
    top_speed: @top_speed else present.top_speed,
  }
}

type RevisionIds = List<Id<Revisions>>
  where it.size <= max_revisions, Set.of(it).size == it.size, "can't repeat an id"

data SentPlan is Json {
  revisions: RevisionIds = [],
  changes: List<SentChange> = [],
  limits: SentLimits = SentLimits {},
}

// The revisions are in order of id. The changes are theirs and the further ones, merged.
pub data Plan { revisions: List<StoredRevision>, changes: List<Change>, limits: Limits }

data Outline is Row { status: Status, size: Int }

// The revisions could have millions of changes between them, so this looks before any are read.
fn require_readable(caller: Lead, edit tx: Tx, routine: Routine, sent: SentPlan) {
  outlines = tx.all<Outline>("""
    select status, jsonb_array_length(changes) as size from {caller.revisions()}
    where routine_id = {routine.id} and id = any({sent.revisions})
    """)
  if outlines.size != sent.revisions.size { fail error.not_found() }
  for outline in outlines { revisions.require_pending(outline.status) }
  if outlines.sum(outline => outline.size) + sent.changes.size > book.max_changes {
    fail error.conflict(
      "A plan may have up to {book.max_changes} changes, counting its revisions' and any repeats.",
      code: "plan_too_large",
    )
  }
}

fn read_plan(caller: Lead, edit tx: Tx, routine: Routine, current: Chart, sent: SentPlan) -> Plan {
  // It has each of its revisions' changes and each further one, once, and no others.
  claim if succeeds { merging.is_in_order(result.changes) }
  claim if succeeds {
    every pending in result.revisions {
      every change in changes.from_store(pending.changes) { result.changes.has(change) }
    }
  }

  claim if succeeds {
    last changes.read_all(_, _, further, _) returned accepted
      and further == sent.changes
      and (every change in accepted { result.changes.has(change) })
      and every change in result.changes {
        accepted.has(change)
          or any pending in result.revisions { changes.from_store(pending.changes).has(change) }
      }
  }

  claim if succeeds { result.revisions.size == sent.revisions.size }

  var asked = changes.read_all(caller.member, edit tx, sent.changes, current)
  require_readable(caller, edit tx, routine, sent)

  var included = List<StoredRevision>()
  for id in sent.revisions.sorted_by(id => id.value) {
    pending = revisions.find_pending(caller, edit tx, id)
    asked.extend(changes.from_store(pending.changes))
    included.push(pending)
  }

  merged = merging.merge(asked)
  if not merged.overlaps.is_empty() { fail refusals.of_overlaps(merged.overlaps) }
  Plan {
    revisions: included,
    changes: merged.changes,
    limits: sent.limits.applied_to(routine.limits),
  }
}

fn Plan.outcome(self, current: Chart) -> Chart {
  Chart { ..current.revised(@changes), limits: @limits }
}

fn Plan.conflicts_with(self, current: Chart) -> List<PlanConflict> {
  claim result.is_empty()
    == every pending in @revisions { pending.conflicts_with(current).is_empty() }

  var found = List<PlanConflict>()
  for pending in @revisions {
    for conflict in pending.conflicts_with(current) {
      found.push(PlanConflict { revision_id: pending.revision.id, conflict: format.Flat(conflict) })
    }
  }

  found.sorted_by(
    it => (it.conflict.value.dancer_id, it.conflict.value.count, it.revision_id.value)
  )
}

// ## Trying

data Trial is Json {
  version: Int,
  hazards: List<Refusal>,
  more_hazards: Bool,
  conflicts: List<PlanConflict>,
}

// A team's trials take turns, so however many it sends, they keep one core busy at most. One that's
// waiting holds no connection to the database, and its body hasn't been parsed.
fn try_in_turn(caller: WaitingLead, id: Id<Routines>, body: http.Later<SentPlan>) -> Trial {
  turns = "trials of {caller.team_id}"
  slots.run_when_free(turns, () => 1, max_wait, () => try_plan(caller, id, body)) else fail busy()
}

fn busy() -> error.Error {
  refusal = error.new(429, "Too many trials are waiting. Try again shortly.", code: "busy")
  error.with_retry_after(refusal, max_wait)
}

// Parsing and searching are slow, so they're done on another thread, and outside the transaction.
fn try_plan(caller: WaitingLead, id: Id<Routines>, body: http.Later<SentPlan>) -> Trial {
  claim before Draft.judge(judged) { last read_draft returned read and identical(judged, read) }

  sent = cores.compute(() => body.read()) else fail busy()
  draft = db.snapshot(tx => read_draft(caller.admit_again(edit tx), edit tx, id, sent))
  cores.compute(() => draft.judge()) else fail busy()
}

// All that a trial needs from the database.
data Draft { version: Int, outcome: Chart, dancers: Map<Int, Named>, conflicts: List<PlanConflict> }

fn read_draft(caller: Lead, edit tx: Tx, id: Id<Routines>, sent: SentPlan) -> Draft {
  // Its outcome is the chart that an adoption would save.
  claim if succeeds {
    last book.load returned current
      and last read_plan returned plan
      and identical(result.outcome, Chart { ..current.revised(plan.changes), limits: plan.limits })
  }

  routine = routines.find(caller.member, edit tx, id)
  current = book.load(caller, edit tx, routine)
  plan = read_plan(caller, edit tx, routine, current, sent)
  outcome = plan.outcome(current)
  book.require_room(outcome)

  Draft {
    version: routine.version,
    dancers: members.named_by_id(caller.member, edit tx, outcome.paths.keys()),
    outcome,
    conflicts: plan.conflicts_with(current),
  }
}

fn Draft.judge(self) -> Trial {
  claim result.hazards.is_empty() == @outcome.is_safe()

  found = hazards.list(@outcome, max_hazards)
  Trial {
    version: @version,
    hazards: found.hazards.map(hazard => refusals.describe(hazard, @dancers, @outcome.limits)),
    more_hazards: found.has_more,
    conflicts: copy @conflicts,
  }
}

// ## Adopting

// A refusal leaves every revision pending.
fn adopt(
  caller: Choreographer,
  edit tx: Tx,
  id: Id<Routines>,
  overwrite: Overwrite,
  sent: SentPlan,
) -> Routine {
  // What's made is the plan that was sent, read against the chart that it changes.
  claim before book.revise(_, _, target, chart, limits, made, approved) {
    last read_plan(_, _, read_for, read_on, asked) returned plan
      and read_for == target
      and identical(read_on, chart)
      and asked == sent
      and limits == plan.limits
      and made == plan.changes
      and approved == :in_plan(plan.revisions.map(pending => pending.revision.id))
  }

  // Nothing that conflicts is replaced, unless that was asked for on the routine's present version.
  claim before book.revise(_, _, target, chart, _, _, _) {
    last read_plan returned plan
      and (overwrite.allows(target.version)
        or every pending in plan.revisions { pending.conflicts_with(chart).is_empty() })
  }

  routine = routines.find(caller.member, edit tx, id)
  current = book.load(caller.lead(), edit tx, routine)
  plan = read_plan(caller.lead(), edit tx, routine, current, sent)
  found = stale.Conflicts.of_plan(plan.conflicts_with(current))
  stale.refuse_conflicts(caller.lead(), edit tx, found, routine.version, overwrite, () => {
    plan.outcome(current)
  })

  ids = plan.revisions.map(pending => pending.revision.id)
  saved = book.revise(caller, edit tx, routine, current, plan.limits, plan.changes, :in_plan(ids))
  for revision_id in ids {
    _ = revisions.decide(caller.member, edit tx, caller.revisions(), revision_id, :approved)
  }

  saved
}
