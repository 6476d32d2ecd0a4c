// Each unbroken spell in which two dancers are too close.
import ./drift { Drift, Instant }
import ./motion { leg_to }
import ./paths { Count, Path, last_count }
import ./spacing { NearMiss, Spacing, gap_between }

// A stretch in which the dancers are too close, and the first instant `at` which they're closest in
// it. The gap's lengths are multiplied by the scale.
data Approach { gap: Drift, scale: Int, start: Count, end: Count, at: Instant }

// This is exact, since a tie decides which moment is named.
fn Approach.is_closer_than(self, other: Approach) -> Bool {
  @gap.square_at(@at, @scale).is_less_than(other.gap.square_at(other.at, other.scale))
}

fn Approach.near_miss(self) -> NearMiss {
  NearMiss {
    at: @at,
    rounded: @gap.round_inside(@at, @start, @end),
    distance: @gap.distance_at(@at) / F64(@scale),
  }
}

// Returns each spell's closest moment, or the earliest of those from count 0, in order of time.
pub fn find(a: Path, b: Path, spacing: Spacing) -> List<NearMiss> {
  if a.marks.is_empty() or b.marks.is_empty() { return [] }

  var closest = List<Approach>()
  var next_a = a.marks_before(1), next_b = b.marks_before(1), start = 0
  while start < last_count {
    (leg_a, leg_b) = (leg_to(a, next_a), leg_to(b, next_b))
    end = min(min(leg_a.end, leg_b.end), last_count)
    gap = gap_between(leg_a, leg_b, spacing)
    if gap.find_inside(start, end) is some(nearest) {
      at = if gap.is_still() { Instant { ticks: start, per: 1 } } else { nearest }
      approach = Approach { gap, scale: leg_a.scale * leg_b.scale, start, end, at }

      // They can't part and meet again within a stretch. So the last spell goes on just if they're
      // too close as this stretch starts.
      if closest.is_empty() or not gap.is_inside_on(start) {
        closest.push(approach)
      } else if approach.is_closer_than(closest[closest.size - 1]) {
        closest[closest.size - 1] = approach
      }
    }

    if leg_a.end == end { next_a += 1 }
    if leg_b.end == end { next_b += 1 }
    start = end
  }

  closest.map(approach => approach.near_miss())
}
