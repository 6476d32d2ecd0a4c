fn place(dancer_id: Int, count: Count, x: paths.Coordinate, y: paths.Coordinate) -> Change {
  Change { dancer_id, count, spot: Spot { x, y } }
}

// Dancers 1 and 2 stand four meters apart, and 3 is well behind them.
fn opening() -> Chart {
  empty = Chart { limits: Limits { tempo: 120, min_spacing: 50, top_speed: 300 } }
  empty.revised([place(2, 0, 200, 0), place(3, 0, 0, 900), place(1, 0, -200, 0)])
}

test "two changes that are safe separately aren't safe together" {
  (left, right) = (place(1, 8, 0, 0), place(2, 8, 0, 0))
  expect check(opening().revised([left])) is :safe(_)
  expect check(opening().revised([right])) is :safe(_)
  expect check(opening().revised([left, right])) is :unsafe(:too_close(1, 2, _))
}

test "removing a detour can cause a collision" {
  around = opening().revised([place(1, 8, 200, 200), place(1, 16, 600, 0)])
  expect check(around) is :safe(_)

  straight = around.revised([Change { dancer_id: 1, count: 8, spot: none }])
  expect check(straight) is :unsafe(:too_close(1, 2, miss)) and miss.at.count() == 8.0
}

test "a dancer with no placements left is in nobody's way" {
  changes = [Change { dancer_id: 2, count: 0, spot: none }, place(1, 8, 200, 0)]
  expect check(opening().revised(changes)) is :safe(_)
}

test "a sprint names its dancer" {
  expect check(opening().revised([place(3, 1, 0, 1_050)])) is :safe(_)
  expect check(opening().revised([place(3, 1, 0, 1_051)])) is :unsafe(:too_fast(3, _))
}

test "a dancer is only moved if they'd be somewhere else at some instant" {
  walking = opening().revised([place(1, 8, -200, 400)])
  expect walking.moved_by([place(1, 8, -200, 400), place(2, 4, 200, 0)]) == []
  expect walking.moved_by([place(1, 2, -200, 100), place(1, 20, -200, 400)]) == []
  expect walking.moved_by([Change { dancer_id: 9, count: 0, spot: none }]) == []

  // The same line at another pace, a detour that ends where it began, joining, and leaving.
  expect walking.moved_by([place(1, 2, -200, 101)]) == [1]
  expect walking.moved_by([place(2, 4, 201, 0), place(2, 8, 200, 0)]) == [2]
  expect walking.moved_by([place(9, 0, 0, -900)]) == [9]
  expect walking.moved_by([Change { dancer_id: 3, count: 0, spot: none }]) == [3]
  expect walking.moved_by([Change { dancer_id: 1, count: 8, spot: none }]) == [1]
}
