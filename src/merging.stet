// Puts changes from several sources together.
import json { Json }
import ./charts { Change }
import ./paths { Count }

// Two changes ask different things for this dancer and count.
pub data Overlap is Json { dancer_id: Int, count: Count }

// Each list is by dancer and then count, with no repeats.
pub data Merged { changes: List<Change>, overlaps: List<Overlap> }

// Where changes overlap, only one of them is kept.
pub fn merge(asked: [Change]) -> Merged {
  var changes = List<Change>(), overlaps = List<Overlap>()
  for change in asked.sorted_by(change => (change.dancer_id, change.count)) {
    Change { dancer_id, count, spot } = change
    if changes.last() is some(kept) and kept.dancer_id == dancer_id and kept.count == count {
      overlap = Overlap { dancer_id, count }
      if kept.spot != spot and overlaps.last() != some(overlap) { overlaps.push(overlap) }
    } else {
      changes.push(change)
    }
  }

  Merged { changes, overlaps }
}
