// Loads a routine's chart, and saves changes to it. No other module may write placements.
import error
import sql { Row }
import server/db { Tx }
import server/http
import server/row_ids { Id }
import ./access { Choreographer, Lead, Revisions, Routines }
import ./charts { Change, Chart, Limits, SafeChart }
import ./history
import ./paths { Mark, Spot }
import ./refusals
import ./routines { Routine }

// A check's work is about the product of these, and the team's other changes wait for it.
pub const max_dancers = 200
pub const max_placements = 10_000

// For the routes that check a chart. These leave room for the largest.
pub const checking = http.Options { max_body: 2_000_000, cpu: 5s }

data Position is Row { routine_id: Id<Routines>, dancer_id: Int, mark: Mark }

pub fn load(caller: Lead, edit tx: Tx, routine: Routine) -> Chart {
  rows = tx.all<Position>("select * from {caller.positions(routine.id)} order by dancer_id, count")
  Chart { limits: routine.limits }.revised(rows.map(row => Change {
    dancer_id: row.dancer_id,
    count: row.mark.count,
    spot: Spot { x: row.mark.x, y: row.mark.y },
  }))
}

// Fails with the reason for the caller, unless a routine may have this chart.
pub fn require_safe(caller: Lead, edit tx: Tx, take chart: Chart) -> SafeChart {
  claim if succeeds { identical(result.chart, chart) }

  sizes = chart.paths.map((_, path) => path.marks.size)
  if sizes.count(size => size > 0) > max_dancers or sizes.sum() > max_placements {
    fail error.conflict(
      "A routine may have up to {max_dancers} dancers and {max_placements} placements.",
      code: "routine_full",
    )
  }

  limits = chart.limits
  match charts.check(chart) {
    :safe(safe) => safe
    :unsafe(hazard) => fail refusals.of_hazard(caller.member, edit tx, hazard, limits)
  }
}

// Gives the routine these limits and makes all of these changes, or fails if that would be unsafe.
// `current` is its chart, as this transaction loaded it.
pub fn revise(
  caller: Choreographer,
  edit tx: Tx,
  routine: Routine,
  current: Chart,
  limits: Limits,
  changes: [Change],
  revision: Id<Revisions>? = none,
) -> Routine {
  safe = require_safe(caller.lead(), edit tx, Chart { ..current.revised(changes), limits })
  saved = save(caller, edit tx, routine, current, safe)
  history.record(caller, edit tx, saved, changes, revision)
  saved
}

// Rewrites each path that differs from the stored one.
fn save(
  caller: Choreographer,
  edit tx: Tx,
  routine: Routine,
  stored: Chart,
  safe: SafeChart,
) -> Routine {
  var dancer_ids = List<Int>(), rows = List<Position>()
  for dancer_id, path in safe.chart.paths {
    if stored.paths.get(dancer_id) is some(before) and before.marks == path.marks { continue }
    dancer_ids.push(dancer_id)
    for mark in path.marks {
      rows.push(Position { routine_id: routine.id, dancer_id, mark })
    }
  }

  positions = caller.positions(routine.id)
  tx.execute("delete from {positions} where dancer_id = any({dancer_ids})")
  _ = tx.insert_all(positions, rows)

  saved = Routine { ..copy routine, limits: safe.chart.limits, version: routine.version + 1 }
  tx.save(caller.routines(), routine, saved)
  saved
}
