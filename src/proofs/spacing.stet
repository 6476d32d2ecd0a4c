// Why the gap between two legs says how close their dancers are.
part of spacing

spec fn is_on_leg(path: Path, next: Int, count: Int) -> Bool {
  marks = path.marks
  0 <= next <= marks.size
    and (if next == 0 { -1 } else { marks[next - 1].count }) <= count
    and (next == marks.size or count <= marks[next].count)
}

pub spec fn Walk.is_along(self, a: Path, b: Path) -> Bool {
  is_on_leg(a, @next_a, @start) and is_on_leg(b, @next_b, @start)
}

pub spec fn Approach.is_true_of(self, a: Path, b: Path, spacing: Int) -> Bool {
  @at.time().is_between(@start, @end) and @gap.is_inside(@at.time()) and every t: Time {
    if t.is_between(@start, @end) and @gap.is_inside(t) { are_too_close(a, b, spacing, t) }
  }
}

spec fn is_clear_until(a: Path, b: Path, spacing: Int, count: Int) -> Bool {
  every t: Time {
    if t.is_between(0, count) { not are_too_close(a, b, spacing, t) }
  }
}

proof fn gap_is_distance(a: Leg, b: Leg, spacing: Int, gap: Drift, p: Point, q: Point, t: Time) {
  require a.is_at(t, p), b.is_at(t, q)
  require gap.x == a.x * b.scale - b.x * a.scale, gap.dx == a.dx * b.scale - b.dx * a.scale
  require gap.y == a.y * b.scale - b.y * a.scale, gap.dy == a.dy * b.scale - b.dy * a.scale
  require gap.radius == spacing * a.scale * b.scale
  claim is_closer_than(spacing, p, q) == gap.is_inside(t)

  // The two tests measure the same lengths, at these two scales.
  (of_gap, of_points) = (a.scale * b.scale * t.per, p.scale * q.scale)
  (across, along) = (p.x * q.scale - q.x * p.scale, p.y * q.scale - q.y * p.scale)
  (x, y) = (gap.x * t.per + gap.dx * t.ticks, gap.y * t.per + gap.dy * t.ticks)
  scale_is_ignored(
    across,
    along,
    spacing * p.scale * q.scale,
    of_gap,
    x,
    y,
    gap.radius * t.per,
    of_points,
  )
}

proof fn scale_is_ignored(x: Int, y: Int, r: Int, m: Int, u: Int, v: Int, s: Int, n: Int) {
  require m > 0, n > 0, x * m == u * n, y * m == v * n, r * m == s * n
  claim (x * x + y * y < r * r) == (u * u + v * v < s * s)

  prove (x * x + y * y - r * r) * (m * m) == (u * u + v * v - s * s) * (n * n)
}

pub proof fn marks_are_spaced(a: Path, b: Path, spacing: Int, on_a: Mark, on_b: Mark) {
  require keep_apart(a, b, spacing), a.marks.has(on_a), b.marks.has(on_b), on_a.count == on_b.count
  claim (on_a.x - on_b.x) * (on_a.x - on_b.x) + (on_a.y - on_b.y) * (on_a.y - on_b.y)
    >= spacing * spacing

  t = Time { ticks: on_a.count, per: 1 }
  (p, q) = (position(a, t), position(b, t))
  motion.is_on_own_mark(a, on_a)  // So p is that mark,
  motion.is_on_own_mark(b, on_b)  // and q is this one.
  prove not are_too_close(a, b, spacing, t)
  (across, along) = (p.x * q.scale - q.x * p.scale, p.y * q.scale - q.y * p.scale)
  scale_is_ignored(
    across,
    along,
    spacing * p.scale * q.scale,
    1,
    on_a.x - on_b.x,
    on_a.y - on_b.y,
    spacing,
    p.scale * q.scale,
  )
}
