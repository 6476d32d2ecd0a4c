// The algebra of a parabola, a * t² + 2 * b * t + c.
part of drift

// Its height at t, multiplied by per².
spec fn height(a: Int, b: Int, c: Int, t: Time) -> Int {
  a * t.ticks * t.ticks + 2 * b * t.ticks * t.per + c * t.per * t.per
}

// From a count where it isn't below zero, it stays so on the side where it rises.
proof fn rises_from(a: Int, b: Int, c: Int, count: Int, t: Time) {
  require a >= 0, (a * count + 2 * b) * count + c >= 0
  require (a * count + b <= 0 and t.ticks <= count * t.per)
    or (a * count + b >= 0 and t.ticks >= count * t.per)
  claim height(a, b, c, t) >= 0

  (level, slope, step) = ((a * count + 2 * b) * count + c, a * count + b, t.ticks - count * t.per)
  prove height(a, b, c, t)
    == level * (t.per * t.per) + 2 * (slope * step) * t.per + a * (step * step)
  prove slope * step >= 0
  prove (slope * step) * t.per >= 0
}

proof fn dips(a: Int, b: Int, c: Int) {
  require a > 0, a * c < b * b
  claim height(a, b, c, Time { ticks: -b, per: a }) < 0

  // This is its lowest point.
  prove height(a, b, c, Time { ticks: -b, per: a }) == a * (a * c - b * b)
}

proof fn never_dips(a: Int, b: Int, c: Int, t: Time) {
  require a > 0, a * c >= b * b
  claim height(a, b, c, t) >= 0

  // Complete the square.
  root = a * t.ticks + b * t.per
  prove a * height(a, b, c, t) == root * root + (a * c - b * b) * (t.per * t.per)
}
