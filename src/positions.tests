fn row(dancer_id: Int, count: paths.Count, x: paths.Coordinate) -> Position {
  Position { routine_id: Id<Routines>(7), dancer_id, mark: Mark { count, x, y: 0 } }
}

test "a rewrite has each changed path once, and skips the others" {
  limits = Limits { tempo: 120, min_spacing: 50, top_speed: 300 }

  // Dancer 1 stays as they were, 2 moves, 3 leaves and 4 joins.
  stored = to_chart(limits, [row(1, 0, 100), row(2, 0, 200), row(2, 8, 200), row(3, 0, 300)])
  wanted = to_chart(limits, [row(4, 0, 400), row(2, 8, 250), row(2, 0, 200), row(1, 0, 100)])
  expect rewrite(Id<Routines>(7), stored, wanted)
    == Rewrite { cleared: [2, 3, 4], added: [row(2, 0, 200), row(2, 8, 250), row(4, 0, 400)] }
  expect rewrite(Id<Routines>(7), stored, stored) == Rewrite {}
}
