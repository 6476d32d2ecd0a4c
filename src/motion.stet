// Where a dancer is between their marks.
import ./drift { Time }
import ./paths { Count, Mark, Path, last_count }

part proofs/motion

// The point (x / scale, y / scale).
pub spec data Point { x: Int, y: Int, scale: Int }

spec fn Point.is_same_as(self, other: Point) -> Bool {
  @x * other.scale == other.x * @scale and @y * other.scale == other.y * @scale
}

// A dancer moves in a straight line, at a steady pace, from each mark to the next. Before their
// first and after their last, they stand on it. This is what the claims mean by where someone is.
pub spec fn position(path: Path, t: Time) -> Point {
  marks = path.marks
  if marks.is_empty() { return Point { x: 0, y: 0, scale: 0 } }

  next = marks.find_where(mark => mark.count * t.per > t.ticks) else marks.size
  if next == 0 { return Point { x: marks[0].x, y: marks[0].y, scale: 1 } }

  from = marks[next - 1]
  if next == marks.size { return Point { x: from.x, y: from.y, scale: 1 } }

  to = marks[next]
  (gone, left) = (t.ticks - from.count * t.per, to.count * t.per - t.ticks)
  Point { x: from.x * left + to.x * gone, y: from.y * left + to.y * gone, scale: gone + left }
}

// A coordinate times a count, less another such product.
pub type Offset = Int where -200_000_000 <= it <= 200_000_000

// From one coordinate to another.
pub type Shift = Int where -20_000 <= it <= 20_000

// A count, or the one just before the first or after the last.
pub type Boundary = Int where -1 <= it <= last_count + 1

// One straight part of a path. At count t, from start to end, the dancer is at
// (x + dx * t, y + dy * t) / scale.
pub data Leg {
  start: Boundary,
  end: Boundary,
  x: Offset,
  y: Offset,
  dx: Shift,
  dy: Shift,
  scale: Count,
}

pub spec fn Leg.is_at(self, t: Time, point: Point) -> Bool {
  @scale > 0
    and point.scale > 0
    and point.x * (@scale * t.per) == (@x * t.per + @dx * t.ticks) * point.scale
    and point.y * (@scale * t.per) == (@y * t.per + @dy * t.ticks) * point.scale
}

// Returns the leg that leads to marks[next]. The first and the last leg stand still, and reach past
// every count that there can be.
pub fn leg_to(path: Path, next: Int) -> Leg {
  require not path.marks.is_empty(), 0 <= next <= path.marks.size
  claim never panics
  claim result.start == if next == 0 { -1 } else { path.marks[next - 1].count }
  claim result.end == if next == path.marks.size { last_count + 1 } else { path.marks[next].count }
  claim every t: Time {
    if t.is_between(result.start, result.end) { result.is_at(t, position(path, t)) }
  }

  marks = path.marks
  if next == 0 { return standing(marks[0], -1, marks[0].count) }

  from = marks[next - 1]
  if next == marks.size { return standing(from, from.count, last_count + 1) }

  to = marks[next]
  Leg {
    start: from.count,
    end: to.count,
    x: from.x * to.count - to.x * from.count,
    y: from.y * to.count - to.y * from.count,
    dx: to.x - from.x,
    dy: to.y - from.y,
    scale: to.count - from.count,
  }
}

fn standing(on: Mark, start: Boundary, end: Boundary) -> Leg {
  Leg { start, end, x: on.x, y: on.y, dx: 0, dy: 0, scale: 1 }
}

// On either path, a dancer would be in the same place at every instant, or not in the routine at
// all.
pub spec fn move_alike(a: Path, b: Path) -> Bool {
  a.marks.is_empty() == b.marks.is_empty() and every t: Time {
    if t.is_between(0, last_count) { position(a, t).is_same_as(position(b, t)) }
  }
}

// Both are straight between marks, so it's enough that each passes through the other's.
pub fn is_same_motion(a: Path, b: Path) -> Bool {
  claim result == move_alike(a, b)

  proof marks_decide(a, b)
  a.marks.all(mark => passes_through(b, mark)) and b.marks.all(mark => passes_through(a, mark))
}

fn passes_through(path: Path, mark: Mark) -> Bool {
  claim result == is_on(path, mark)

  if path.marks.is_empty() { return false }
  leg = leg_to(path, path.marks_before(mark.count))
  proof leg_meets_mark(leg, position(path, at_count(mark.count)), mark)
  leg.x + leg.dx * mark.count == mark.x * leg.scale
    and leg.y + leg.dy * mark.count == mark.y * leg.scale
}
