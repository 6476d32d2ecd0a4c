import ./paths { Coordinate, path_of }

test "dancers who swap places collide between counts, though they're clear on both" {
  (a, b) = (path_of([(0, -100, 0), (1, 100, 0)]), path_of([(0, 100, 0), (1, -100, 0)]))
  miss = find_near_miss(a, b, 50) else panic("they collide")
  expect miss.at.count() == 0.5 and miss.distance == 0.0
}

test "passing at exactly the spacing is allowed" {
  (a, b) = (path_of([(0, -100, 0), (3, 100, 0)]), path_of([(0, 100, 50), (7, -100, 50)]))
  expect find_near_miss(a, b, 50) is none
  miss = find_near_miss(a, b, 51) else panic("they pass too close")
  expect miss.at.count() == 2.1 and (miss.distance - 50.0).abs() < 0.001
}

test "paths may cross at different times" {
  a = path_of([(0, -400, 0), (4, 400, 0)])
  expect find_near_miss(a, path_of([(4, 0, -400), (8, 0, 400)]), 100) is none
  expect find_near_miss(a, path_of([(0, 0, -400), (4, 0, 400)]), 100)?.at.count() == 2.0
}

test "a dancer is in the way before their first mark and after their last" {
  runner = path_of([(10, -400, 0), (14, 400, 0)])
  expect find_near_miss(runner, path_of([(each(0, 50), 0, 0)]), 50)?.at.count() == 12.0
  expect find_near_miss(runner, Path(), 50) is none
}

test "dancers who never move are reported at the first mark" {
  count = each(0, 5, 10_000)
  miss = find_near_miss(path_of([(count, 0, 0)]), path_of([(10_000, 30, 0)]), 50)
  expect miss?.at.count() == F64(count) and miss?.distance == 30.0
}

test "the longest moves on the largest floor don't overflow" {
  a = path_of([(0, -10_000, -10_000), (10_000, 10_000, 10_000)])
  b = path_of([(1, 10_000, 10_000), (10_000, -10_000, -10_000)])
  expect find_near_miss(a, b, each(1, 10_000)) is not none

  late = path_of([(9_999, 10_000, -10_000), (10_000, -10_000, 10_000)])
  expect find_near_miss(a, late, each(1, 10_000)) is none
}

// ## A plain model, which samples positions as floats

fn sampled_position(path: Path, t: F64) -> (F64, F64) {
  from = path.marks.last_where(mark => F64(mark.count) <= t) else path.marks[0]
  to = path.marks.first_where(mark => F64(mark.count) > t) else from
  share = if to == from { 0.0 } else { (t - F64(from.count)) / F64(to.count - from.count) }
  (F64(from.x) + F64(to.x - from.x) * share, F64(from.y) + F64(to.y - from.y) * share)
}

fn sampled_distance(a: Path, b: Path, t: F64) -> F64 {
  (p, q) = (sampled_position(a, t), sampled_position(b, t))
  ((p.0 - q.0).powi(2) + (p.1 - q.1).powi(2)).sqrt()
}

// The dancers are clear until the moment's stretch begins, and no closer anywhere else in it.
fn check_is_first_and_closest(a: Path, b: Path, spacing: Spacing, miss: NearMiss) {
  counts = (a.marks + b.marks).map(mark => mark.count).sorted()
  start = counts.last_where(count => count * miss.at.per < miss.at.ticks) else -1
  end = counts.first_where(count => count > start) else panic("the moment is after every mark")
  for count in counts {
    for step in -32..=32 {
      t = F64(count) + F64(step) / 16.0
      least = if start >= 0 and t <= F64(start) { F64(spacing) } else { miss.distance }
      if t <= F64(end) { expect sampled_distance(a, b, t) > least - 0.001 }
    }
  }
}

fn check_against_samples(a: Path, b: Path, spacing: Spacing) {
  if a.marks.is_empty() or b.marks.is_empty() { return }
  if find_near_miss(a, b, spacing) is some(miss) {
    expect 0.0 <= miss.at.count() <= F64(last_count)
    expect (sampled_distance(a, b, miss.at.count()) - miss.distance).abs() < 0.001
    expect miss.distance < F64(spacing) + 0.001
    check_is_first_and_closest(a, b, spacing, miss)
    return
  }

  for mark in a.marks + b.marks {
    for step in -32..=32 {
      expect sampled_distance(a, b, F64(mark.count) + F64(step) / 16.0) > F64(spacing) - 0.001
    }
  }
}

type Early = Count where it <= 8
type Near = Coordinate where -20 <= it <= 20
type Narrow = Spacing where it <= 10

fn small_path(marks: [(Early, Near, Near)]) -> Path {
  var path = Path()
  for (count, x, y) in marks { path.set(count, paths.Spot { x, y }) }
  path
}

test "agrees with sampling on a small floor" (
  a: List<(Early, Near, Near)>,
  b: List<(Early, Near, Near)>,
  spacing: Narrow,
) {
  check_against_samples(small_path(a), small_path(b), spacing)
}

test "agrees with sampling on the whole floor" (
  a: List<(Count, Coordinate, Coordinate)>,
  b: List<(Count, Coordinate, Coordinate)>,
  spacing: Spacing,
) {
  check_against_samples(path_of(a), path_of(b), spacing)
}

type Tiny = Near where 0 <= it <= 2

test "two paths are the same motion just when every sample agrees" (
  marks: List<(Early, Tiny, Tiny)>,
  added: (Early, Tiny, Tiny),
) {
  var a = Path()
  for (count, x, y) in marks { a.set(count, paths.Spot { x, y }) }
  if a.marks.is_empty() { return }

  var b = copy a
  b.set(added.0, paths.Spot { x: added.1, y: added.2 })
  var is_same = true
  for step in 0..40 {
    if sampled_distance(a, b, F64(step) / 4.0) > 0.001 { is_same = false }
  }

  expect motion.is_same_motion(a, b) == is_same and motion.is_same_motion(b, a) == is_same
}
