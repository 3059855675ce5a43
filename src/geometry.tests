import ./drawing { line, point }

test "a length is rounded to the nearest centimeter" {
  expect line(0, 0, 3, 4).length() == 500
  expect line(0, 0, 1, 1).length() == 141  // 1.4142
  expect line(0, 0, 2, 2).length() == 283  // 2.8284
  expect line(-10_000_000, -10_000_000, 10_000_000, 10_000_000).length() == 2_828_427_125
}

test "a point is near a segment beside it or at its ends, but not along its line" {
  segment = line(0, 0, 30, 40)
  expect segment.is_near(point(15.04, 19.97), 0.05)
  expect not segment.is_near(point(15.04, 19.97), 0.04)
  expect segment.distance_to(point(15.04, 19.97)) == 0.05
  expect segment.distance_to(point(15.01, 20)) == 0.01
  expect segment.is_near(point(30.03, 40.04), 0.05)
  expect not segment.is_near(point(33, 44), 0.05)
  expect not segment.is_near(point(-3, -4), 0.05)
}

test "positions are measured from the segment's start" {
  segment = line(30, 40, 0, 0)
  expect segment.position_of(point(28, 29)) == 1000
  expect segment.position_of(point(-1, -1)) == 5000
  expect segment.point_at(1000) == point(24, 32)
}

test "segments that only touch or run together don't cross" {
  segment = line(0, 0, 10, 0)
  expect segment.crossing(line(2, -1, 6, 3)) == 300
  expect segment.crossing(line(2, 0, 2, 5)) is none
  expect segment.crossing(line(5, 0, 15, 0)) is none
  expect segment.crossing(line(12, -1, 12, 1)) is none
}

test "an outline may repeat its first corner" {
  corners: List<Point> = [point(0, 0), point(1, 0), point(0, 1)]
  expect segments_around(corners).size == 3
  expect segments_around(corners + [point(0, 0)]) == segments_around(corners)
}

test "nothing overflows, anywhere on the map" (a: Segment, b: Segment, tolerance: Tolerance) {
  expect a.is_near(b.from, tolerance) == (a.distance_to(b.from) <= tolerance)
  expect a.is_near(a.point_at(a.position_of(b.from)), 0.01)
  expect (a.crossing(b) is none) == (b.crossing(a) is none)
}
