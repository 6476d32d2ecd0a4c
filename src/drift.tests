test "a point that only grazes the radius isn't inside it" {
  passing = Drift { x: -7, y: 5, dx: 2, dy: 0, radius: 5 }
  expect passing.find_inside(0, 8) is none
  expect Drift { ..passing, radius: 6 }.find_inside(0, 8) == Instant { ticks: 14, per: 4 }
}

test "only the times from start to end count" {
  passing = Drift { x: -10, y: 0, dx: 1, dy: 0, radius: 3 }
  expect passing.find_inside(0, 7) is none
  expect passing.find_inside(0, 8) == Instant { ticks: 8, per: 1 }
  expect passing.find_inside(12, 20) == Instant { ticks: 12, per: 1 }
  expect passing.find_inside(13, 20) is none
}

test "a point that's still is reported at the start" {
  still = Drift { x: 1, y: 1, dx: 0, dy: 0, radius: 2 }
  expect still.find_inside(1, 4) == Instant { ticks: 1, per: 1 }
}
