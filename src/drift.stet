// Whether a point that moves in a straight line, at a steady pace, comes within a radius of the
// origin. The point is one dancer as another sees them. That's decided exactly, with no sampling.
// Only the last section rounds, to give a time or a distance for people to read.
import big { Integer }
import ./paths { Count }

part proofs/drift

// An exact time, of ticks / per counts.
pub data Instant { ticks: i128, per: i128 } where per > 0

// The same for claims, whose numbers have no limit. So `every t: Time` is every fraction.
pub spec data Time { ticks: Int, per: Int } where per > 0

pub spec fn Instant.time(self) -> Time { Time { ticks: @ticks, per: @per } }

pub spec fn Time.is_between(self, start: Int, end: Int) -> Bool {
  start * @per <= @ticks <= end * @per
}

// These have room for any two dancers' legs, and keep the sums in `find_inside` within an i128.
pub type Length = Int where -4_000_000_000_000 <= it <= 4_000_000_000_000
pub type Pace = Int where -400_000_000 <= it <= 400_000_000

// At time t the point is at (x + dx * t, y + dy * t).
pub data Drift { x: Length, y: Length, dx: Pace, dy: Pace, radius: Length }

pub spec fn Drift.is_inside(self, t: Time) -> Bool {
  (x, y, radius) = (@x * t.per + @dx * t.ticks, @y * t.per + @dy * t.ticks, @radius * t.per)
  x * x + y * y < radius * radius
}

pub fn Drift.is_still(self) -> Bool { @dx == 0 and @dy == 0 }

// Returns the first time from start to end at which the point is nearest, if it's then inside the
// radius.
pub fn Drift.find_inside(self, start: Count, end: Count) -> Instant? {
  claim if start <= end and result is some(at) {
    at.time().is_between(start, end) and @is_inside(at.time())
  }

  claim if result is none {
    every t: Time { not (t.is_between(start, end) and @is_inside(t)) }
  }

  // A point that's still is as near at any time, so the first is the start.
  claim if @is_still() and result is some(at) { at.ticks == start and at.per == 1 }

  // The squared distance, less the squared radius, is a * t² + 2 * b * t + c.
  a = i128(@dx) * @dx + i128(@dy) * @dy
  b = i128(@x) * @dx + i128(@y) * @dy
  c = i128(@x) * @x + i128(@y) * @y - i128(@radius) * @radius

  // If it's already leaving at the start, or still closing in at the end, that's its nearest.
  is_leaving = a * start + b >= 0
  if is_leaving or a * end + b <= 0 {
    count = if is_leaving { start } else { end }
    if (a * count + 2 * b) * count + c < 0 { return Instant { ticks: count, per: 1 } }
    prove every t: Time {
      if t.is_between(start, end) { height(a, b, c, t) >= 0 }
    } by {
      rises_from(a, b, c, count, t)
    }

    return none
  }

  // Otherwise it's nearest at -b / a. These products can be too wide for an i128.
  if product(a, c).compare(product(b, b)) < 0 {
    proof dips(a, b, c)
    return Instant { ticks: -b, per: a }
  }

  prove every t: Time { height(a, b, c, t) >= 0 } by { never_dips(a, b, c, t) }
  none
}

// A whole count needs no big integers, as a fraction may.
pub fn Drift.is_inside_on_count(self, count: Count) -> Bool {
  (x, y) = (i128(@x + @dx * count), i128(@y + @dy * count))
  x * x + y * y < i128(@radius) * @radius
}

// The point's squared distance from the origin, multiplied by per².
spec fn Drift.squared_length(self, t: Time) -> Int {
  (x, y) = (@x * t.per + @dx * t.ticks, @y * t.per + @dy * t.ticks)
  x * x + y * y
}

// An exact squared distance, of over / under.
pub data Square { over: Integer, under: Integer }

// How far the point is from the origin, once every length is divided by the scale. The time is one
// that `find_inside` gives: a count, or when the point is nearest of all.
pub fn Drift.square_at(self, at: Instant, scale: Int) -> Square {
  require at.per == 1
    or (at.per == @dx * @dx + @dy * @dy and at.ticks == -(i128(@x) * @dx + i128(@y) * @dy))
  claim if scale > 0 { result.under.value() > 0 }
  claim result.over.value() * (scale * at.per) * (scale * at.per)
    == result.under.value() * @squared_length(at.time())

  under = Integer.from_i128(at.per * scale * scale)
  if at.per == 1 {
    (x, y) = (@x + @dx * at.ticks, @y + @dy * at.ticks)
    return Square { over: Integer.from_i128(x * x + y * y), under }
  }

  // It's then the distance to the point's whole line, which takes far smaller numbers.
  cross = i128(@x) * @dy - i128(@y) * @dx
  Square { over: product(cross, cross), under }
}

pub fn Square.is_less_than(self, other: Square) -> Bool {
  @over.mul(other.under).compare(other.over.mul(@under)) < 0
}

// A trial can make millions of products, and most don't need big integers, which are slow.
// Two products of narrow numbers add up within an i128.
type Narrow = Int where -0x7fff_ffff_ffff_ffff <= it

fn product(first: i128, second: i128) -> Integer {
  claim result.value() == first * second

  if Narrow.of(first) is some(a) and Narrow.of(second) is some(b) {
    return Integer.from_i128(i128(a) * b)
  }

  Integer.from_i128(first).mul(Integer.from_i128(second))
}

// ## For people to read

// Rounds a time at which the point is inside to a thousandth of a count, or as much more finely as
// it takes to stay inside.
pub fn Drift.round_inside(self, at: Instant, start: Count, end: Count) -> Instant {
  require start <= end
  claim result == at or (result.time().is_between(start, end) and @is_inside(result.time()))

  for per in decimal_scales {
    ticks = (at.count() * F64(per)).round().to_int_clamped(start * per, end * per)
    if @is_inside_at_fraction(ticks, per) { return Instant { ticks, per } }
  }

  at
}

// An F64 holds 15 digits, and a count has up to four before its point.
const decimal_scales: [Scale; 9] = [
  1_000, 10_000, 100_000, 1_000_000, 10_000_000, 100_000_000, 1_000_000_000, 10_000_000_000,
  100_000_000_000,
]

type Scale = Int where 1 <= it <= 100_000_000_000

fn Drift.is_inside_at_fraction(self, ticks: Int, per: Scale) -> Bool {
  claim result == @is_inside(Time { ticks, per })

  (x, y) = (i128(@x) * per + i128(@dx) * ticks, i128(@y) * per + i128(@dy) * ticks)
  radius = i128(@radius) * per
  if Narrow.of(x) is some(a) and Narrow.of(y) is some(b) and Narrow.of(radius) is some(r) {
    return i128(a) * a + i128(b) * b < i128(r) * r
  }

  product(x, x).add(product(y, y)).compare(product(radius, radius)) < 0
}

// The time in counts.
pub fn Instant.count(self) -> F64 { F64(@ticks) / F64(@per) }

// How far the point is from the origin.
pub fn Drift.distance_at(self, at: Instant) -> F64 {
  (x, y) = (F64(@x) + F64(@dx) * at.count(), F64(@y) + F64(@dy) * at.count())
  (x * x + y * y).sqrt()
}
