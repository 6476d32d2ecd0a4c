// Whether two dancers come too close, on a count or between counts.
import ./drift { Drift, Instant, Time }
import ./motion { Leg, Point, leg_to, position }
import ./paths { Mark, Path, last_count }

part proofs/spacing

pub type Spacing = Int where 1 <= it <= 10_000  // centimeters

// Both sides are multiplied by both scales, and squared.
spec fn is_closer_than(spacing: Int, p: Point, q: Point) -> Bool {
  opaque
  (across, along) = (p.x * q.scale - q.x * p.scale, p.y * q.scale - q.y * p.scale)
  least = spacing * p.scale * q.scale
  across * across + along * along < least * least
}

pub spec fn are_too_close(a: Path, b: Path, spacing: Int, t: Time) -> Bool {
  not a.marks.is_empty()
    and not b.marks.is_empty()
    and is_closer_than(spacing, position(a, t), position(b, t))
}

pub spec fn keep_apart(a: Path, b: Path, spacing: Int) -> Bool {
  every t: Time {
    if t.is_between(0, last_count) { not are_too_close(a, b, spacing, t) }
  }
}

// The dancers are closest `at` one instant, and still too close at `rounded`, which is the one that
// a rejection names. The distance is in centimeters, and is only for people to read.
pub data NearMiss { at: Instant, rounded: Instant, distance: F64 }

// Walks the two paths together, one stretch at a time, where a stretch ends at each mark of either.
// In the first stretch where the dancers are too close, returns when they're closest. Exactly the
// spacing isn't too close.
pub fn find_near_miss(a: Path, b: Path, spacing: Spacing) -> NearMiss? {
  claim if result is none { keep_apart(a, b, spacing) }
  claim if result is some(miss) { are_too_close(a, b, spacing, miss.at.time()) }
  claim if result is some(miss) { miss.at.time().is_between(0, last_count) }
  claim if result is some(miss) { are_too_close(a, b, spacing, miss.rounded.time()) }
  claim if result is some(miss) { miss.rounded.time().is_between(0, last_count) }

  if a.marks.is_empty() or b.marks.is_empty() { return none }

  var next_a = 0, next_b = 0, start = -1
  while start <= last_count {
    invariant start > last_count or (is_on_leg(a, next_a, start) and is_on_leg(b, next_b, start))
    invariant is_clear_until(a, b, spacing, start)

    (leg_a, leg_b) = (leg_to(a, next_a), leg_to(b, next_b))
    end = min(leg_a.end, leg_b.end)
    gap = gap_between(leg_a, leg_b, spacing)
    prove every t: Time {
      if t.is_between(start, end) { are_too_close(a, b, spacing, t) == gap.is_inside(t) }
    } by {
      prove t.is_between(leg_a.start, leg_a.end) and t.is_between(leg_b.start, leg_b.end)
      gap_is_distance(leg_a, leg_b, spacing, gap, position(a, t), position(b, t), t)
    }

    if gap.find_inside(start, end) is some(at) {
      // The first and the last stretch reach past the counts, but both dancers stand still in them.
      // So the first gives its end, and the last is as clear as its start was.
      prove if start < 0 { gap.dx == 0 and gap.dy == 0 }
      prove if end > last_count { gap.dx == 0 and gap.dy == 0 and start >= 0 }
      prove end <= last_count by {
        if end > last_count {
          prove not are_too_close(a, b, spacing, Time { ticks: start, per: 1 })
        }
      }

      return NearMiss {
        at,
        rounded: gap.round_inside(at, max(start, 0), end),
        distance: gap.distance_at(at) / F64(leg_a.scale * leg_b.scale),
      }
    }

    if leg_a.end == end { next_a += 1 }
    if leg_b.end == end { next_b += 1 }
    start = end
  }

  none
}

// Every length is multiplied by both legs' scales, which keeps it whole.
pub fn gap_between(a: Leg, b: Leg, spacing: Spacing) -> Drift {
  Drift {
    x: a.x * b.scale - b.x * a.scale,
    y: a.y * b.scale - b.y * a.scale,
    dx: a.dx * b.scale - b.dx * a.scale,
    dy: a.dy * b.scale - b.dy * a.scale,
    radius: spacing * a.scale * b.scale,
  }
}
