// A chart as the rows that store it, with one for each placement.
import sql { Row }
import server/row_ids { Id }
import ./access { Routines }
import ./charts { Change, Chart, Limits }
import ./paths { Mark, Path, Spot }

pub data Position is Row { routine_id: Id<Routines>, dancer_id: Int, mark: Mark }

pub spec fn has_row(rows: [Position], dancer_id: Int, mark: Mark) -> Bool {
  any row in rows { row.dancer_id == dancer_id and row.mark == mark }
}

// The table's primary key makes this true of one routine's rows.
spec fn has_one_spot_each(rows: [Position]) -> Bool {
  every a in rows {
    every b in rows {
      if a.dancer_id == b.dancer_id and a.mark.count == b.mark.count { a.mark == b.mark }
    }
  }
}

pub fn to_chart(limits: Limits, rows: [Position]) -> Chart {
  claim result.limits == limits
  claim if has_one_spot_each(rows) {
    every dancer_id: Int {
      every mark: Mark {
        result.places(dancer_id, mark) == has_row(rows, dancer_id, mark)
      }
    }
  }

  var chart = Chart { limits }
  for at, row in rows {
    invariant if has_one_spot_each(rows) {
      every dancer_id: Int {
        every mark: Mark {
          chart.places(dancer_id, mark) == has_row(rows[..at], dancer_id, mark)
        }
      }
    }

    Mark { count, x, y } = row.mark
    chart.apply(Change { dancer_id: row.dancer_id, count, spot: Spot { x, y } })
  }

  chart
}

// Delete all the rows of the `cleared` dancers, and then insert the `added` rows.
pub data Rewrite { cleared: List<Int> = [], added: List<Position> = [] }

pub spec fn Rewrite.leaves(self, stored: Chart, dancer_id: Int, mark: Mark) -> Bool {
  (stored.places(dancer_id, mark) and not @cleared.has(dancer_id))
    or has_row(@added, dancer_id, mark)
}

// Returns what turns the stored chart's rows into the wanted one's. It skips paths that are the
// same.
pub fn rewrite(routine_id: Id<Routines>, stored: Chart, wanted: Chart) -> Rewrite {
  claim every dancer_id: Int {
    every mark: Mark {
      result.leaves(stored, dancer_id, mark) == wanted.places(dancer_id, mark)
    }
  }

  claim every row in result.added {
    row.routine_id == routine_id and result.cleared.has(row.dancer_id)
  }

  cleared = differing_dancers(stored, wanted)
  var added = List<Position>()
  for at, dancer_id in cleared {
    invariant every id: Int {
      every mark: Mark {
        has_row(added, id, mark) == (cleared[..at].has(id) and wanted.places(id, mark))
      }
    }

    added.append(rows_of(routine_id, dancer_id, marks_of(wanted, dancer_id)))
  }

  Rewrite { cleared, added }
}

fn rows_of(routine_id: Id<Routines>, dancer_id: Int, marks: [Mark]) -> List<Position> {
  claim every id: Int {
    every mark: Mark {
      has_row(result, id, mark) == (id == dancer_id and marks.has(mark))
    }
  }

  marks.map(mark => Position { routine_id, dancer_id, mark })
}

// Returns the dancers whose placements aren't the same in both charts.
pub fn differing_dancers(a: Chart, b: Chart) -> List<Int> {
  claim every dancer_id: Int {
    result.has(dancer_id) == (marks_of(a, dancer_id) != marks_of(b, dancer_id))
  }

  dancer_ids = a.paths.keys() + b.paths.keys().filter(dancer_id => not a.paths.has(dancer_id))
  dancer_ids.filter(dancer_id => marks_of(a, dancer_id) != marks_of(b, dancer_id))
}

fn marks_of(chart: Chart, dancer_id: Int) -> [Mark] {
  path = chart.paths.get(dancer_id) else return []
  path.marks
}
