// Whether two dancers come too close, on a count or between counts.
import ./drift { Drift, Instant, Time }
import ./motion { Leg, Point, leg_to, position }
import ./paths { Count, Mark, Path, last_count }

part proofs/spacing

pub type Spacing = Int where 1 <= it <= 10_000  // centimeters

// Both sides are multiplied by both scales, and squared.
spec fn is_closer_than(spacing: Int, p: Point, q: Point) -> Bool {
  opaque
  (across, along) = (p.x * q.scale - q.x * p.scale, p.y * q.scale - q.y * p.scale)
  least = spacing * p.scale * q.scale
  across * across + along * along < least * least
}

pub spec fn are_too_close(a: Path, b: Path, spacing: Int, t: Time) -> Bool {
  not a.marks.is_empty()
    and not b.marks.is_empty()
    and is_closer_than(spacing, position(a, t), position(b, t))
}

pub spec fn keep_apart(a: Path, b: Path, spacing: Int) -> Bool {
  every t: Time {
    if t.is_between(0, last_count) { not are_too_close(a, b, spacing, t) }
  }
}

// The dancers are closest `at` one instant, and still too close at `rounded`, which is the one that
// a rejection names. The distance is in centimeters, and is only for people to read.
pub data NearMiss { at: Instant, rounded: Instant, distance: F64 }

// In the first stretch where the dancers are too close, returns when they're closest. Exactly the
// spacing isn't too close.
pub fn find_near_miss(a: Path, b: Path, spacing: Spacing) -> NearMiss? {
  claim if result is none { keep_apart(a, b, spacing) }
  claim if result is some(miss) { are_too_close(a, b, spacing, miss.at.time()) }
  claim if result is some(miss) { miss.at.time().is_between(0, last_count) }
  claim if result is some(miss) { are_too_close(a, b, spacing, miss.rounded.time()) }
  claim if result is some(miss) { miss.rounded.time().is_between(0, last_count) }

  var walk = Walk()
  var first = try walk.next_approach(a, b, spacing)

  // Then they're too close on their opening spots, and every moment of the stretch ties. A trial
  // names its start, count 0. A rejection names its end, where the first of them is placed.
  if first.gap.is_still() { first.at = Instant { ticks: first.end, per: 1 } }
  first.near_miss()
}

// ## Walking two paths together
// The counts are cut into stretches at each mark of either path, so both dancers go straight in
// each.

// A stretch in which the dancers are too close, and an instant `at` which they're closest in it.
// The gap's lengths are multiplied by the scale.
pub data Approach { gap: Drift, scale: Int, start: Count, end: Count, at: Instant }

pub fn Approach.near_miss(self) -> NearMiss {
  NearMiss {
    at: @at,
    rounded: @gap.round_inside(@at, @start, @end),
    distance: @gap.distance_at(@at) / F64(@scale),
  }
}

// The count that a walk has reached, and the mark that each dancer is heading for. The first
// stretch is from count 0 to the first mark, even if that's on count 0.
pub type Walk { pub readonly start: Count = 0, next_a: Size = 0, next_b: Size = 0 }

pub fn Walk.new() -> Walk { Walk {} }

// Goes on to the end of the next stretch in which the dancers are too close, and returns that, with
// the first instant at which they're closest in it. It's inline because a trial may call it two
// million times.
pub inline fn Walk.next_approach(edit self, a: Path, b: Path, spacing: Spacing) -> Approach? {
  proved require @is_along(a, b)
  claim @is_along(a, b)
  claim if result is some(approach) { approach.is_true_of(a, b, spacing) }
  claim if result is none and old @start == 0 { keep_apart(a, b, spacing) }

  if a.marks.is_empty() or b.marks.is_empty() { return none }

  spec from = @start
  while @start < last_count {
    invariant @is_along(a, b)
    invariant if from == 0 and @start > 0 { is_clear_until(a, b, spacing, @start) }

    (leg_a, leg_b) = (leg_to(a, @next_a), leg_to(b, @next_b))
    (start, end) = (@start, min(min(leg_a.end, leg_b.end), last_count))
    gap = gap_between(leg_a, leg_b, spacing)
    prove every t: Time {
      if t.is_between(start, end) { are_too_close(a, b, spacing, t) == gap.is_inside(t) }
    } by {
      prove t.is_between(leg_a.start, leg_a.end) and t.is_between(leg_b.start, leg_b.end)
      gap_is_distance(leg_a, leg_b, spacing, gap, position(a, t), position(b, t), t)
    }

    if leg_a.end == end { @next_a += 1 }
    if leg_b.end == end { @next_b += 1 }
    @start = end
    if gap.find_inside(start, end) is some(at) {
      return Approach { gap, scale: leg_a.scale * leg_b.scale, start, end, at }
    }
  }

  none
}

// Every length is multiplied by both legs' scales, which keeps it whole.
fn gap_between(a: Leg, b: Leg, spacing: Spacing) -> Drift {
  Drift {
    x: a.x * b.scale - b.x * a.scale,
    y: a.y * b.scale - b.y * a.scale,
    dx: a.dx * b.scale - b.dx * a.scale,
    dy: a.dy * b.scale - b.dy * a.scale,
    radius: spacing * a.scale * b.scale,
  }
}
