// Loads a routine's chart, and saves changes to it. No other module may write placements.
import error
import server/db { Tx }
import server/http
import ./access { Choreographer, Lead, Revisions, Routines }
import ./charts { Change, Chart, Limits, SafeChart, is_placed_after }
import ./history
import ./paths { Mark }
import ./positions { Position }
import ./refusals
import ./routines { Routine }

// A check's work is about the product of these, and the team's other changes wait for it.
pub const max_dancers = 200
pub const max_placements = 10_000

// Enough to remove every placement of a full routine, and add as many on other counts.
pub const max_changes = 2 * max_placements

// For the routes that check a chart. These leave room for the largest, even in indented JSON.
pub const checking = http.Options { max_body: 200 * max_changes, cpu: 5s }

pub fn load(caller: Lead, edit tx: Tx, routine: Routine) -> Chart {
  rows = tx.all<Position>("select * from {caller.positions(routine.id)} order by dancer_id, count")
  positions.to_chart(routine.limits, rows)
}

fn is_over_size(chart: Chart) -> Bool {
  sizes = chart.paths.map((_, path) => path.marks.size)
  sizes.count(size => size > 0) > max_dancers or sizes.sum() > max_placements
}

pub fn require_room(chart: Chart) {
  if is_over_size(chart) {
    fail error.conflict(
      "A routine may have up to {max_dancers} dancers and {max_placements} placements.",
      code: "routine_full",
    )
  }
}

// Fails with the reason for the caller, unless a routine may have this chart.
pub fn require_safe(caller: Lead, edit tx: Tx, take chart: Chart) -> SafeChart {
  claim if succeeds { identical(result.chart, chart) }
  claim succeeds == (chart.is_safe() and not is_over_size(chart))
  claim before refusals.of_hazard(_, _, hazard, quoted) {
    chart.has_hazard(hazard) and quoted == chart.limits
  }

  require_room(chart)
  limits = chart.limits
  match charts.check(chart) {
    :safe(safe) => safe
    :unsafe(hazard) => fail refusals.of_hazard(caller.member, edit tx, hazard, limits)
  }
}

// Gives the routine these limits and makes all of these changes, or fails if that would be unsafe.
// `current` is its chart, as this transaction loaded it.
pub fn revise(
  caller: Choreographer,
  edit tx: Tx,
  routine: Routine,
  current: Chart,
  limits: Limits,
  changes: [Change],
  approved: history.Approved = :nothing,
) -> Routine {
  claim before save(_, _, target, stored, safe) {
    target == routine
      and identical(stored, current)
      and safe.chart.limits == limits
      and every dancer_id: Int {
        every mark: Mark {
          safe.chart.places(dancer_id, mark) == is_placed_after(current, changes, dancer_id, mark)
        }
      }
  }

  // The history gets just what was saved.
  claim before history.record(_, _, recorded, made, listed) {
    last save returned saved and recorded == saved and made == changes and listed == approved
  }

  claim if succeeds { save returned _ and history.record returned _ }

  safe = require_safe(caller.lead(), edit tx, Chart { ..current.revised(changes), limits })
  saved = save(caller, edit tx, routine, current, safe)
  history.record(caller, edit tx, saved, changes, approved)
  saved
}

// Rewrites each path that differs from the stored one, and returns the routine as it's now stored.
fn save(
  caller: Choreographer,
  edit tx: Tx,
  routine: Routine,
  stored: Chart,
  safe: SafeChart,
) -> Routine {
  claim if succeeds {
    last routines.find(_, _, id) returned found and id == routine.id and found == result
  }

  claim if succeeds {
    last load(_, _, loaded) returned reread and loaded == result and reread.is_same_as(safe.chart)
  }

  rewrite = positions.rewrite(routine.id, stored, safe.chart)
  rows = caller.positions(routine.id)
  tx.execute("delete from {rows} where dancer_id = any({rewrite.cleared})")
  _ = tx.insert_all(rows, rewrite.added)

  wanted = Routine { ..copy routine, limits: safe.chart.limits, version: routine.version + 1 }
  tx.save(caller.routines(), routine, wanted)

  // A proof can't see what a statement does, so read it all back before it's committed.
  saved = routines.find(caller.member, edit tx, routine.id)
  reread = load(caller.lead(), edit tx, saved)
  if reread.limits != safe.chart.limits
      or not positions.differing_dancers(reread, safe.chart).is_empty() {
    fail error.other("the routine that was saved isn't the one that was checked")
  }

  saved
}
