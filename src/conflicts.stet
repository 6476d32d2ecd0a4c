// Which of a revision's changes would discard work that was done after it was proposed.
import json { Json }
import ./charts { Change, Chart }
import ./paths { Count, Spot }

// For each of a revision's changes, in order, the placement that was there when it was proposed.
pub type Baseline = distinct List<Spot?>
pub Baseline is Json { is_saved = true }

pub fn baseline_of(changes: [Change], chart: Chart) -> Baseline {
  Baseline(changes.map(change => chart.spot_of(change.dancer_id, change.count)))
}

pub data Conflict { dancer_id: Int, count: Count, was: Spot?, now: Spot?, proposed: Spot? }
pub Conflict is Json { writes_null = true }

// Returns all of the conflicts, by dancer and then count. With no baseline, any placement may be
// newer than the revision, so each change that would alter one conflicts.
pub fn find(changes: [Change], baseline: Baseline?, current: Chart) -> List<Conflict> {
  require if baseline is some(known) { known.value.size == changes.size }
  claim every it: Conflict {
    result.has(it)
      == (it.now != it.proposed
        and it.now == current.spot_of(it.dancer_id, it.count)
        and any i, change in changes {
          change == Change { dancer_id: it.dancer_id, count: it.count, spot: it.proposed }
            and if baseline is some(known) {
              it.was == known.value[i] and it.now != it.was
            } else {
              it.was is none
            }
        })
  }

  var found = List<Conflict>()
  for i, Change { dancer_id, count, spot: proposed } in changes {
    was = if baseline is some(known) { known.value[i] } else { none }
    now = current.spot_of(dancer_id, count)
    if (baseline is none or now != was) and now != proposed {
      found.push(Conflict { dancer_id, count, was, now, proposed })
    }
  }

  found.sorted_by(conflict => (conflict.dancer_id, conflict.count))
}
