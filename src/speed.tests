import ./paths { path_of }

test "a move at exactly the top speed is allowed" {
  // 500 cm in four counts, which at 120 a minute is two seconds.
  path = path_of([(0, 0, 0), (4, 300, 400)])
  expect find_sprint(path, 120, 250) is none
  expect find_sprint(path, 120, 249)?.speed(120) == 250.0
  expect find_sprint(path, 121, 250) is not none
}

test "a slow average doesn't excuse one fast move" {
  path = path_of([(0, 0, 0), (100, 10, 0), (101, 500, 0), (200, 510, 0)])
  expect find_sprint(path, 60, 400)?.from.count == 100
}

test "the ends of every range are worked out exactly" {
  corners = path_of([(0, -10_000, -10_000), (each(1, 10_000), 10_000, 10_000)])
  expect find_sprint(corners, 1_000, 1) is not none
  expect find_sprint(corners, 1, 10_000) is none
}
