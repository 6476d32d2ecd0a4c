// Each unbroken spell in which two dancers are too close.
import ./drift { Drift, Instant, Time }
import ./motion { leg_to, position }
import ./paths { Count, Path, last_count }
import ./spacing {
  NearMiss, Spacing, are_too_close, gap_between, gap_is_distance, is_clear_until, is_on_leg,
  keep_apart,
}

// A stretch in which the dancers are too close, and the first instant `at` which they're closest in
// it. The gap's lengths are multiplied by the scale.
data Approach { gap: Drift, scale: Int, start: Count, end: Count, at: Instant }

// This is exact, since a tie decides which moment is named.
fn Approach.is_closer_than(self, other: Approach) -> Bool {
  @gap.square_at(@at, @scale).is_less_than(other.gap.square_at(other.at, other.scale))
}

spec fn Approach.is_true_of(self, a: Path, b: Path, spacing: Int) -> Bool {
  @at.time().is_between(@start, @end) and @gap.is_inside(@at.time()) and every t: Time {
    if t.is_between(@start, @end) and @gap.is_inside(t) { are_too_close(a, b, spacing, t) }
  }
}

fn Approach.near_miss(self) -> NearMiss {
  NearMiss {
    at: @at,
    rounded: @gap.round_inside(@at, @start, @end),
    distance: @gap.distance_at(@at) / F64(@scale),
  }
}

// Returns each spell's closest moment, or the earliest of those from count 0, in order of time.
pub fn find(a: Path, b: Path, spacing: Spacing) -> List<NearMiss> {
  claim result.is_empty() == keep_apart(a, b, spacing)
  claim every miss in result {
    are_too_close(a, b, spacing, miss.at.time())
      and miss.at.time().is_between(0, last_count)
      and are_too_close(a, b, spacing, miss.rounded.time())
      and miss.rounded.time().is_between(0, last_count)
  }

  if a.marks.is_empty() or b.marks.is_empty() { return [] }

  var closest = List<Approach>()
  var next_a = a.marks_before(1), next_b = b.marks_before(1), start = 0
  while start < last_count {
    invariant 0 <= start <= last_count
      and is_on_leg(a, next_a, start)
      and is_on_leg(b, next_b, start)
    invariant if closest.is_empty() and start > 0 { is_clear_until(a, b, spacing, start) }
    invariant every approach in closest { approach.is_true_of(a, b, spacing) }

    (leg_a, leg_b) = (leg_to(a, next_a), leg_to(b, next_b))
    end = min(min(leg_a.end, leg_b.end), last_count)
    gap = gap_between(leg_a, leg_b, spacing)
    prove every t: Time {
      if t.is_between(start, end) { are_too_close(a, b, spacing, t) == gap.is_inside(t) }
    } by {
      prove t.is_between(leg_a.start, leg_a.end) and t.is_between(leg_b.start, leg_b.end)
      gap_is_distance(leg_a, leg_b, spacing, gap, position(a, t), position(b, t), t)
    }

    if gap.find_first_inside(start, end) is some(at) {
      approach = Approach { gap, scale: leg_a.scale * leg_b.scale, start, end, at }
      prove approach.is_true_of(a, b, spacing)

      // They can't part and meet again within a stretch. So the last spell goes on just if they're
      // too close as this stretch starts.
      if closest.is_empty() or not gap.is_inside_on(start) {
        closest.push(approach)
      } else if approach.is_closer_than(closest[closest.size - 1]) {
        closest[closest.size - 1] = approach
      }
    }

    if leg_a.end == end { next_a += 1 }
    if leg_b.end == end { next_b += 1 }
    start = end
  }

  closest.map(approach => approach.near_miss())
}
