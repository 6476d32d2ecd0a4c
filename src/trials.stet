// A trial lists a plan's hazards and conflicts, and changes nothing. It waits for its team's turn,
// loads the plan's outcome from the database, and then searches that.
import cores
import error
import json { Json }
import server/db { Tx }
import server/http
import server/row_ids { Id }
import server/slots
import server/verbs { Verbs }
import ./access { Bearer, Lead, Routines, WaitingLead }
import ./book
import ./charts { Chart }
import ./hazards
import ./members { Named }
import ./plans { SentPlan, read_plan }
import ./reports { HazardReport }
import ./routines
import ./stale { PlanConflict }

const max_hazards = 1_000

// How long a trial may wait for its team's earlier ones.
const max_wait = 10s

// With a time limit of their own, waiting trials don't take the places of other requests. A search
// doesn't hold up its core, so it may have all the time that's left after the longest wait.
const trying = http.Options { ..book.checking, time_limit: 30s, cpu: 20s }

pub fn add_routes(edit router: http.Router<Bearer>) {
  router.with(trying, group => group.read("POST /routines/:id/trial", queue_trial))
}

data Trial is Json {
  version: Int,
  hazards: List<HazardReport>,
  more_hazards: Bool,
  conflicts: List<PlanConflict>,
}

// A team's trials take turns, so however many it sends, they keep one core busy at most. One that's
// waiting holds no connection to the database, and its body hasn't been parsed.
fn queue_trial(caller: WaitingLead, id: Id<Routines>, body: http.Later<SentPlan>) -> Trial {
  // The reply has no hazard just when the chart that an adoption would save is safe.
  claim if succeeds {
    last book.load returned current
      and last read_plan returned plan
      and result.hazards.is_empty()
        == Chart { ..current.revised(plan.changes), limits: plan.limits }.is_safe()
  }

  // It has one entry for each hazard that the search of that chart lists.
  claim if succeeds {
    last load_outcome returned outcome
      and result.hazards.size == hazards.list(outcome.chart, max_hazards).hazards.size
  }

  turns = "trials of {caller.team_id}"
  slots.run_when_free(turns, () => 1, max_wait, () => run_trial(caller, id, body)) else fail busy()
}

fn busy() -> error.Error {
  refusal = error.new(429, "Too many trials are waiting. Try again shortly.", code: "busy")
  error.with_retry_after(refusal, max_wait)
}

// Parsing and searching are slow, so they're done on another thread, and outside the transaction.
fn run_trial(caller: WaitingLead, id: Id<Routines>, body: http.Later<SentPlan>) -> Trial {
  claim before Outcome.search(given) {
    last load_outcome returned loaded and identical(given, loaded)
  }

  sent = cores.compute(() => body.read()) else fail busy()
  outcome = db.snapshot(tx => load_outcome(caller.admit_again(edit tx), edit tx, id, sent))
  searched = cores.compute(() => outcome.search()) else fail busy()

  // A proof can't follow a value back from another thread, apart from what its type claims. So this
  // checks that it's about the chart that was sent there.
  if not searched.chart.is_copy_of(outcome.chart) {
    fail error.other("the chart that was searched isn't the plan's outcome")
  }

  searched.reply
}

// What a plan would do to its routine. It's all that a trial needs from the database.
data Outcome { version: Int, chart: Chart, dancers: Map<Int, Named>, conflicts: List<PlanConflict> }

fn load_outcome(caller: Lead, edit tx: Tx, id: Id<Routines>, sent: SentPlan) -> Outcome {
  // Its chart is the one that an adoption would save.
  claim if succeeds {
    last book.load returned current
      and last read_plan returned plan
      and identical(result.chart, Chart { ..current.revised(plan.changes), limits: plan.limits })
  }

  routine = routines.find(caller.member, edit tx, id)
  current = book.load(caller, edit tx, routine)
  plan = read_plan(caller, edit tx, routine, current, sent)
  chart = plan.outcome(current)
  book.require_room(chart)

  Outcome {
    version: routine.version,
    dancers: members.named_by_id(caller.member, edit tx, chart.paths.keys()),
    chart,
    conflicts: plan.conflicts_with(current),
  }
}

// A trial's reply, and the chart that was searched for it.
type Searched { chart: Chart, reply: Trial }
  claim @reply.hazards.is_empty() == @chart.is_safe()
  claim @reply.hazards.size == hazards.list(@chart, max_hazards).hazards.size

fn Outcome.search(self) -> Searched {
  claim identical(result.chart, @chart)

  // The reply describes each hazard that was listed, in its place.
  claim last hazards.list returned found
    and result.reply.more_hazards == found.has_more
    and result.reply.hazards.size == found.hazards.size
    and every i, hazard in found.hazards {
      identical(result.reply.hazards[i], reports.describe(hazard, @dancers, @chart.limits))
    }

  found = hazards.list(@chart, max_hazards)
  reply = Trial {
    version: @version,
    hazards: found.hazards.map(hazard => reports.describe(hazard, @dancers, @chart.limits)),
    more_hazards: found.has_more,
    conflicts: copy @conflicts,
  }

  Searched { chart: @chart, reply }
}
