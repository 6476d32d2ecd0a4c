// A choreographer makes a plan as one version, and approves its revisions.
import server/db { Tx }
import server/http
import server/row_ids { Id }
import server/verbs { Verbs }
import ./access { Bearer, Choreographer, Routines }
import ./book
import ./plans { SentPlan, read_plan }
import ./revisions
import ./routines { Routine }
import ./stale { Overwrite }

pub fn add_routes(edit router: http.Router<Bearer>) {
  router.with(book.checking, group => group.change("POST /routines/:id/adopt", adopt))
}

// A refusal leaves every revision pending.
fn adopt(
  caller: Choreographer,
  edit tx: Tx,
  id: Id<Routines>,
  overwrite: Overwrite,
  sent: SentPlan,
) -> Routine {
  // What's made is the plan that was sent, read against the chart that it changes.
  claim before book.revise(_, _, target, chart, limits, made, approved) {
    last read_plan(_, _, read_for, read_on, asked) returned plan
      and read_for == target
      and identical(read_on, chart)
      and asked == sent
      and limits == plan.limits
      and made == plan.changes
      and approved == :in_plan(plan.revisions.map(pending => pending.revision.id))
  }

  // Nothing that conflicts is replaced, unless that was asked for on the routine's present version.
  claim before book.revise(_, _, target, chart, _, _, _) {
    last read_plan returned plan
      and (overwrite.allows(target.version)
        or every pending in plan.revisions { pending.conflicts_with(chart).is_empty() })
  }

  routine = routines.find(caller.member, edit tx, id)
  current = book.load(caller.lead(), edit tx, routine)
  plan = read_plan(caller.lead(), edit tx, routine, current, sent)
  found = stale.Conflicts.of_plan(plan.conflicts_with(current))
  stale.refuse_conflicts(caller.lead(), edit tx, found, routine.version, overwrite, () => {
    plan.outcome(current)
  })

  ids = plan.revisions.map(pending => pending.revision.id)
  saved = book.revise(caller, edit tx, routine, current, plan.limits, plan.changes, :in_plan(ids))
  for revision_id in ids {
    _ = revisions.decide(caller.member, edit tx, caller.revisions(), revision_id, :approved)
  }

  saved
}
