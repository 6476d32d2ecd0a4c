// Why two paths that pass through each other's marks are the same at every instant.
part of motion

spec fn at_count(count: Int) -> Time { Time { ticks: count, per: 1 } }

spec fn Point.is_on(self, mark: Mark) -> Bool {
  @scale > 0 and @x == mark.x * @scale and @y == mark.y * @scale
}

spec fn is_on(path: Path, mark: Mark) -> Bool { position(path, at_count(mark.count)).is_on(mark) }

spec fn covers(path: Path, other: Path) -> Bool {
  every mark in other.marks { is_on(path, mark) }
}

pub proof fn is_on_own_mark(path: Path, mark: Mark) {
  require path.marks.has(mark)
  claim is_on(path, mark)
}

proof fn leg_meets_mark(leg: Leg, point: Point, mark: Mark) {
  require leg.is_at(at_count(mark.count), point)
  claim point.is_on(mark)
    == (leg.x + leg.dx * mark.count == mark.x * leg.scale
      and leg.y + leg.dy * mark.count == mark.y * leg.scale)
}

// If a / m is b / n, then either both are c / k or neither is.
proof fn same_ratio(a: Int, m: Int, b: Int, n: Int, c: Int, k: Int) {
  require m > 0, n > 0, a * n == b * m
  claim (a * k == c * m) == (b * k == c * n)
}

spec fn legs_meet(a: Leg, b: Leg, t: Time) -> Bool {
  (a.x * t.per + a.dx * t.ticks) * b.scale == (b.x * t.per + b.dx * t.ticks) * a.scale
    and (a.y * t.per + a.dy * t.ticks) * b.scale == (b.y * t.per + b.dy * t.ticks) * a.scale
}

proof fn legs_meet_where_points_do(a: Leg, b: Leg, p: Point, q: Point, t: Time) {
  require a.is_at(t, p), b.is_at(t, q)
  claim p.is_same_as(q) == legs_meet(a, b, t)

  (u, v) = (a.x * t.per + a.dx * t.ticks, b.x * t.per + b.dx * t.ticks)
  same_ratios(p.x, p.scale, q.x, q.scale, u, a.scale, v, b.scale, t.per)
  (w, z) = (a.y * t.per + a.dy * t.ticks, b.y * t.per + b.dy * t.ticks)
  same_ratios(p.y, p.scale, q.y, q.scale, w, a.scale, z, b.scale, t.per)
}

proof fn same_ratios(p: Int, m: Int, q: Int, n: Int, u: Int, r: Int, v: Int, s: Int, per: Int) {
  require m > 0, n > 0, r > 0, s > 0, per > 0, p * (r * per) == u * m, q * (s * per) == v * n
  claim (p * n == q * m) == (u * s == v * r)

  same_ratio(p, m, u, r * per, q, n)
}

// Two straight lines that meet twice are the same line.
proof fn meet_throughout(a: Leg, b: Leg, start: Int, end: Int, t: Time) {
  require start < end, legs_meet(a, b, at_count(start)), legs_meet(a, b, at_count(end))
  claim legs_meet(a, b, t)

  is_zero_throughout(a.x * b.scale - b.x * a.scale, a.dx * b.scale - b.dx * a.scale, start, end)
  is_zero_throughout(a.y * b.scale - b.y * a.scale, a.dy * b.scale - b.dy * a.scale, start, end)
}

proof fn is_zero_throughout(level: Int, slope: Int, start: Int, end: Int) {
  require start < end, level + slope * start == 0, level + slope * end == 0
  claim level == 0 and slope == 0
}

// On a mark of either path, they're together just if both are on that mark.
proof fn together_on_mark(a: Path, b: Path, mark: Mark) {
  require not a.marks.is_empty(), not b.marks.is_empty(), a.marks.has(mark) or b.marks.has(mark)

  spec t = at_count(mark.count)
  claim position(a, t).is_same_as(position(b, t)) == (is_on(a, mark) and is_on(b, mark))

  // Whoever's mark it is, they're on it.
  if a.marks.has(mark) { is_on_own_mark(a, mark) } else { is_on_own_mark(b, mark) }
  (p, q) = (position(a, t), position(b, t))
  if p.is_on(mark) {
    // It's a's mark, so they're together just if b is on it too.
    same_ratio(p.x, p.scale, mark.x, 1, q.x, q.scale)
    same_ratio(p.y, p.scale, mark.y, 1, q.y, q.scale)  // and likewise for y
  } else {
    // It's b's mark, so argue the other way around.
    same_ratio(q.x, q.scale, mark.x, 1, p.x, p.scale)
    same_ratio(q.y, q.scale, mark.y, 1, p.y, p.scale)  // and likewise for y
  }
}

spec fn next_after(path: Path, t: Time) -> Int {
  path.marks.find_where(mark => mark.count * t.per > t.ticks) else path.marks.size
}

proof fn together_throughout(a: Path, b: Path, t: Time) {
  require not a.marks.is_empty(), not b.marks.is_empty(), covers(a, b), covers(b, a)
  require t.is_between(0, last_count)
  claim position(a, t).is_same_as(position(b, t))

  // In the stretch around t, both are straight. They meet at each end of it that's a mark.
  (next_a, next_b) = (next_after(a, t), next_after(b, t))
  (leg_a, leg_b) = (leg_to(a, next_a), leg_to(b, next_b))
  (start, end) = (max(leg_a.start, leg_b.start), min(leg_a.end, leg_b.end))
  prove start < end
  if start >= 0 {
    meet_on_mark(
      a,
      b,
      leg_a,
      leg_b,
      if start == leg_a.start { a.marks[next_a - 1] } else { b.marks[next_b - 1] },
    )
  }

  if end <= last_count {
    meet_on_mark(
      a,
      b,
      leg_a,
      leg_b,
      if end == leg_a.end { a.marks[next_a] } else { b.marks[next_b] },
    )
    prove legs_meet(leg_a, leg_b, at_count(end))  // So they end the stretch together.
  }

  // If an end isn't a mark, both stand still.
  prove if start < 0 or end > last_count {
    leg_a.dx == 0 and leg_a.dy == 0 and leg_b.dx == 0 and leg_b.dy == 0
  }

  meet_throughout(leg_a, leg_b, start, end, t)
  legs_meet_where_points_do(leg_a, leg_b, position(a, t), position(b, t), t)
}

proof fn meet_on_mark(a: Path, b: Path, leg_a: Leg, leg_b: Leg, mark: Mark) {
  spec t = at_count(mark.count)

  require not a.marks.is_empty(), not b.marks.is_empty(), covers(a, b), covers(b, a)
  require a.marks.has(mark) or b.marks.has(mark)
  require leg_a.is_at(t, position(a, t)), leg_b.is_at(t, position(b, t))

  claim legs_meet(leg_a, leg_b, t)

  if a.marks.has(mark) { is_on_own_mark(a, mark) } else { is_on_own_mark(b, mark) }
  together_on_mark(a, b, mark)
}

proof fn marks_decide(a: Path, b: Path) {
  claim move_alike(a, b) == (covers(a, b) and covers(b, a))

  if a.marks.is_empty() or b.marks.is_empty() {
    // A path with no marks passes through none of the other's.
    prove if a.marks.first() is some(mark) { not is_on(b, mark) }
  } else if covers(a, b) and covers(b, a) {
    prove every t: Time {
      if t.is_between(0, last_count) { position(a, t).is_same_as(position(b, t)) }
    } by {
      together_throughout(a, b, t)
    }
  } else if move_alike(a, b) {
    prove every mark in a.marks { is_on(b, mark) } by { together_on_mark(a, b, mark) }
    prove every mark in b.marks { is_on(a, mark) } by { together_on_mark(a, b, mark) }
  }
}

pub proof fn other_spot_is_not_alike(a: Path, b: Path, on_a: Mark, on_b: Mark) {
  require a.marks.has(on_a), b.marks.has(on_b), on_a.count == on_b.count, on_a != on_b
  claim not move_alike(a, b)

  marks_decide(a, b)
  is_on_own_mark(b, on_b)
  prove not is_on(b, on_a)
}
