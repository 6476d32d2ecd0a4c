// Builds a path from (count, x, y), in any order.
pub fn path_of(marks: [(Count, Coordinate, Coordinate)]) -> Path {
  var path = Path()
  for (count, x, y) in marks { path.set(count, Spot { x, y }) }
  path
}

test "marks are kept in order of count, and a count has only the latest" {
  var path = path_of([(8, 1, 1), (0, 2, 2), (4, 3, 3), (8, 4, 4)])
  path.set(4, none)
  path.set(5, none)
  expect path.marks == [Mark { count: 0, x: 2, y: 2 }, Mark { count: 8, x: 4, y: 4 }]
  expect path.has_mark(8) and not path.has_mark(4)
}
