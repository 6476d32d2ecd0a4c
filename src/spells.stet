// Each unbroken spell in which two dancers are too close.
import ./paths { Path, last_count }
import ./spacing { Approach, NearMiss, Spacing, Walk, are_too_close, keep_apart }

// This is exact, since a tie decides which moment is named.
fn is_closer(one: Approach, other: Approach) -> Bool {
  one.gap.square_at(one.at, one.scale).is_less_than(other.gap.square_at(other.at, other.scale))
}

// Returns each spell's closest moment, or the earliest of those from count 0, in order of time.
pub fn find(a: Path, b: Path, spacing: Spacing) -> List<NearMiss> {
  claim result.is_empty() == keep_apart(a, b, spacing)
  claim every miss in result {
    are_too_close(a, b, spacing, miss.at.time())
      and miss.at.time().is_between(0, last_count)
      and are_too_close(a, b, spacing, miss.rounded.time())
      and miss.rounded.time().is_between(0, last_count)
  }

  var closest = List<Approach>(), walk = Walk()
  while walk.next_approach(a, b, spacing) is some(approach) {
    invariant if closest.is_empty() { walk.start == 0 }
    invariant every kept in closest { kept.is_true_of(a, b, spacing) }

    // They can't part and meet again within a stretch. So the last spell goes on just if they're
    // too close as this stretch starts.
    if closest.is_empty() or not approach.gap.is_inside_on_count(approach.start) {
      closest.push(approach)
    } else if is_closer(approach, closest[closest.size - 1]) {
      closest[closest.size - 1] = approach
    }
  }

  closest.map(approach => approach.near_miss())
}
