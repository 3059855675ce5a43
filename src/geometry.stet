// Points and straight lines on the map. It's all whole numbers of centimeters, so a test such as
// "which side is this on?" is exact.
import ./units { Meters }

// This is as far as the square of any distance still fits in an Int.
pub type Coordinate = Meters where -10_000_000 <= it <= 10_000_000

// How far apart two measurements of the same place may be. Points are rounded to the centimeter,
// so it can't be less than that.
pub type Tolerance = Meters where 0.01 <= it <= 10_000_000

pub const least_tolerance: Tolerance = 0.01

// x is east and y is north.
pub data Point { x: Coordinate, y: Coordinate }

pub Point is Ordered

// In a file, a point is [x, y].
pub Point is StandIn {
  fn stand_in(self) -> (Coordinate, Coordinate) { (@x, @y) }
  fn from_stand_in(take pair: (Coordinate, Coordinate)) -> Point? { Point { x: pair.0, y: pair.1 } }
}

pub fn Point.label(self) -> Text { "({@x}, {@y})" }

pub fn Point.is_near(self, other: Point, tolerance: Tolerance) -> Bool {
  squared_distance(self, other) <= tolerance.units * tolerance.units
}

pub fn squared_distance(a: Point, b: Point) -> Int {
  (east, north) = ((b.x - a.x).units, (b.y - a.y).units)
  east * east + north * north
}

pub data Segment { from: Point, to: Point } where from != to

pub Segment is Ordered

// Joins each point to the next, and skips a point that's repeated.
pub fn segments_along(points: [Point]) -> List<Segment> {
  var segments = List<Segment>()
  for i in 1..points.size {
    if points[i - 1] != points[i] {
      segments.push(Segment { from: points[i - 1], to: points[i] })
    }
  }

  segments
}

// The same, and joins the last point to the first.
pub fn segments_around(points: [Point]) -> List<Segment> {
  segments_along(points + points.first_items(1))
}

// In centimeters, with each piece rounded.
pub fn length_along(points: [Point]) -> Int { segments_along(points).sum(piece => piece.length()) }

pub fn Segment.reversed(self) -> Segment { Segment { from: @to, to: @from } }

fn Segment.east(self) -> i128 { (@to.x - @from.x).units }
fn Segment.north(self) -> i128 { (@to.y - @from.y).units }

// The length, to the nearest centimeter.
pub fn Segment.length(self) -> Int {
  spec east = (@to.x - @from.x).units
  spec north = (@to.y - @from.y).units
  claim result >= 1
  claim (2 * result - 1) * (2 * result - 1)
    < 4 * (east * east + north * north)
    < (2 * result + 1) * (2 * result + 1)

  squared = squared_distance(@from, @to)
  root = squared.isqrt()
  if squared - root * root > root { root + 1 } else { root }
}

// How far a point is to the left of the segment's line, times the segment's length.
pub fn Segment.leftward(self, point: Point) -> i128 {
  @east() * (point.y - @from.y).units - @north() * (point.x - @from.x).units
}

// How far a point is along the segment's line, times the segment's length.
pub fn Segment.forward(self, point: Point) -> i128 {
  @east() * (point.x - @from.x).units + @north() * (point.y - @from.y).units
}

pub fn Segment.is_near(self, point: Point, tolerance: Tolerance) -> Bool {
  squared_length = i128(squared_distance(@from, @to))
  if @forward(point) <= 0 { return point.is_near(@from, tolerance) }
  if @forward(point) >= squared_length { return point.is_near(@to, tolerance) }
  @leftward(point) * @leftward(point) <= squared_length * tolerance.units * tolerance.units
}

// Rounded up to the centimeter, so it's the least tolerance at which the point is near.
pub fn Segment.distance_to(self, point: Point) -> Meters {
  squared_length = i128(squared_distance(@from, @to))
  squared = if 0 < @forward(point) < squared_length {
    Int((@leftward(point) * @leftward(point) + squared_length - 1) / squared_length)
  } else {
    min(squared_distance(@from, point), squared_distance(@to, point))
  }

  Meters.units(if squared == 0 { 0 } else { (squared - 1).isqrt() + 1 })
}

// The square of the distance from a point to whichever end is further from it.
pub fn Segment.squared_to_far_end(self, point: Point) -> Int {
  max(squared_distance(@from, point), squared_distance(@to, point))
}

// How many centimeters along the segment its closest place to this point is.
pub fn Segment.position_of(self, point: Point) -> Int {
  squared_length = i128(squared_distance(@from, @to))
  scaled(@length(), @forward(point).clamp(0, squared_length), squared_length)
}

// The point that's this many centimeters along the segment.
pub fn Segment.point_at(self, position: Int) -> Point {
  require 0 <= position <= @length()

  Point {
    x: @from.x + Meters.units(scaled(position, @east(), @length())),
    y: @from.y + Meters.units(scaled(position, @north(), @length())),
  }
}

// How many centimeters along the segment the other one crosses it. Touching isn't crossing.
pub fn Segment.crossing(self, other: Segment) -> Int? {
  (before, after) = (other.leftward(@from), other.leftward(@to))
  if before.sign() * after.sign() >= 0 { return none }
  if @leftward(other.from).sign() * @leftward(other.to).sign() >= 0 { return none }
  scaled(@length(), before.abs(), before.abs() + after.abs())
}

// To the nearest whole number.
pub fn scaled(value: Int, numerator: i128, denominator: i128) -> Int {
  Int((value * numerator).div_round(denominator, :half_up) else panic("a segment has a length"))
}
