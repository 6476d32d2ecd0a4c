import ./paths { Coordinate, Count, path_of }

// The count that's named for each spell near someone who stands in the middle of the floor.
fn counts_near_middle(marks: [(Count, Coordinate, Coordinate)]) -> List<F64> {
  find(path_of([(5, 0, 0)]), path_of(marks), 50).map(miss => miss.rounded.count())
}

test "a spell spans placements, and is named by its closest moment" {
  there_and_back = path_of([(0, -200, 30), (4, -20, 30), (8, 140, 30), (16, -180, 30)])
  found = find(path_of([(0, 0, 0)]), there_and_back, 50)
  expect found.map(miss => (miss.at.count(), miss.distance)) == [(4.5, 30.0), (11.5, 30.0)]
  expect find(Path(), there_and_back, 50).is_empty()
}

test "an instant at exactly the spacing ends a spell" {
  expect counts_near_middle([(4, 30, 0), (8, 50, 0), (12, 30, 0)]) == [0.0, 12.0]
  expect counts_near_middle([(4, 30, 0), (8, 49, 0), (12, 30, 0)]) == [0.0]
  expect counts_near_middle([(4, 30, 0), (8, 49, 0), (12, 29, 0)]) == [12.0]
  expect counts_near_middle([(0, -100, 50), (8, 100, 50)]) == []
}

test "of equally close moments, the earliest is named, even if floats would tell them apart" {
  for back in 8..200 {
    expect counts_near_middle([(0, -20, 31), (7, 33, 10), (back, -20, 31)]) == [3.685]
  }
}

test "spells reach the first count and the last" {
  expect counts_near_middle([(each(0, 5, 10_000), 30, 0)]) == [0.0]
  expect counts_near_middle([(0, 49, 0), (1, 50, 0), (9_999, 50, 0), (10_000, 49, 0)])
    == [0.0, 10_000.0]
}

test "rounding doesn't move a moment out of its spell" {
  darting = path_of([(0, -10_000, 0), (1, 1, 0), (2, -10_000, 0)])
  expect find(path_of([(0, 0, 0)]), darting, 1).map(miss => miss.rounded.count())
    == [0.9999, 1.0001]
}

test "on the whole floor, there's a spell just when there's a near miss" (
  a: List<(Count, Coordinate, Coordinate)>,
  b: List<(Count, Coordinate, Coordinate)>,
  least: Spacing,
) {
  counts = find(path_of(a), path_of(b), least).map(miss => miss.rounded.count())
  expect counts.is_empty() == (spacing.find_near_miss(path_of(a), path_of(b), least) is none)
  expect counts.is_sorted()
  expect counts == find(path_of(b), path_of(a), least).map(miss => miss.rounded.count())
}
