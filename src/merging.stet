// Puts changes from several sources together.
import json { Json }
import ./charts { Change, Chart, is_placed_after }
import ./paths { Count, Mark, Spot }

// Two changes ask different things for this dancer and count.
pub data Overlap is Json { dancer_id: Int, count: Count }

// Each list is by dancer and then count, with no repeats.
pub data Merged { changes: List<Change>, overlaps: List<Overlap> }

// By dancer and then count, with no two for one placement.
pub spec fn is_in_order(changes: [Change]) -> Bool {
  every i in 0..changes.size {
    every j in 0..i { comes_before(changes[j], changes[i]) }
  }
}

spec fn comes_before(a: Change, b: Change) -> Bool {
  a.dancer_id < b.dancer_id or (a.dancer_id == b.dancer_id and a.count < b.count)
}

// Where changes overlap, only one of them is kept.
pub fn merge(asked: [Change]) -> Merged {
  claim is_in_order(result.changes)
  claim every change in result.changes { asked.has(change) }
  claim every change in asked {
    result.changes.has(change)
      or result.overlaps.has(Overlap { dancer_id: change.dancer_id, count: change.count })
  }

  claim every it in result.overlaps {
    any a in asked {
      any b in asked {
        a.dancer_id == it.dancer_id
          and b.dancer_id == it.dancer_id
          and a.count == it.count
          and b.count == it.count
          and a.spot != b.spot
      }
    }
  }

  var changes = List<Change>(), overlaps = List<Overlap>()
  sorted = asked.sorted_by(change => (change.dancer_id, change.count))
  for at, change in sorted {
    invariant every kept in changes { at > 0 and not comes_before(sorted[at - 1], kept) }

    Change { dancer_id, count, spot } = change
    if changes.last() is some(kept) and kept.dancer_id == dancer_id and kept.count == count {
      overlap = Overlap { dancer_id, count }
      if kept.spot != spot and overlaps.last() != some(overlap) { overlaps.push(overlap) }
    } else {
      changes.push(change)
    }
  }

  Merged { changes, overlaps }
}

// This says nothing of merging: when changes that are in order are made, none undoes another.
pub proof fn each_change_lasts(before: Chart, changes: [Change], change: Change, mark: Mark) {
  require is_in_order(changes), changes.has(change), mark.count == change.count
  claim is_placed_after(before, changes, change.dancer_id, mark)
    == (change.spot == some(Spot { x: mark.x, y: mark.y }))

  if changes[changes.size - 1] != change {
    each_change_lasts(before, changes[..changes.size - 1], change, mark)
  }
}
