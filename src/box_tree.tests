type Small = Int where 0 <= it <= 12

fn box(numbers: (Small, Small, Small, Small)) -> Bounds {
  (west, south, width, height) = numbers
  Bounds {
    west: Meters(west * 3),
    south: Meters(south * 3),
    east: Meters(west * 3 + width),
    north: Meters(south * 3 + height),
  }
}

test "finds the same boxes as looking at every one" (
  drawn: List<(Small, Small, Small, Small)>,
  wanted: (Small, Small, Small, Small),
) {
  boxes = drawn.map(box)
  area = box(wanted)
  var expected = List<Size>()
  for i, one in boxes {
    is_apart = one.east < area.west
      or one.west > area.east
      or one.north < area.south
      or one.south > area.north
    if not is_apart { expected.push(i) }
  }

  expect BoxTree(boxes).touching(area) == expected
}
