import ./paths { Spot }

type Few = Int where 0 <= it <= 2

test "equal changes count as one, and different ones overlap" (drawn: List<(Few, Few, Few?)>) {
  asked = drawn.map(((dancer_id, count, x)) => {
    Change { dancer_id, count, spot: x.map(across => Spot { x: across, y: 0 }) }
  })

  var expected = Merged { changes: [], overlaps: [] }
  for dancer_id in 0..=2 {
    for count in 0..=2 {
      here = asked.filter(it => it.dancer_id == dancer_id and it.count == count)
      expected.changes.extend(here.first_items(1))
      if here.any(it => it != here[0]) { expected.overlaps.push(Overlap { dancer_id, count }) }
    }
  }

  expect merge(asked) == expected
}
