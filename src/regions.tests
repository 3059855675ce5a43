import ./drawing { path, point }
import ./geometry

fn region(corners: [Point]) -> Region {
  Region.of(geometry.segments_around(corners)) else panic("it has sides")
}

fn Region.winding_at(self, place: Point) -> Int { @winding_between(place, place) }

// It has a notch in its north side, down to (5, 5).
const notched = path([(0, 0), (10, 0), (10, 10), (5, 5), (0, 10)])

test "only places inside are wound around, even level with a corner" {
  expect region(notched).winding_at(point(2, 5)) == 1
  expect region(notched).winding_at(point(5, 8)) == 0
  expect region(notched).winding_at(point(-1, 5)) == 0
  expect region(notched).winding_at(point(-1, 10)) == 0
  expect region(notched.reversed()).winding_at(point(2, 5)) == -1
}

test "the middle of a side counts as being on the hand that is_wound_on_left says" {
  land = region(notched)
  for side in land.sides {
    expect land.winding_between(side.from, side.to) == if is_wound_on_left(side) { 1 } else { 0 }
  }
}
