// Short ways for tests to draw on the map, in meters.
import ./geometry { Coordinate, Point, Segment }
import ./runs { Run }
import ./spans { Span }
import ./survey { Plot }
import ./units { Meters }

pub fn point(x: Coordinate, y: Coordinate) -> Point { Point { x, y } }

pub fn line(from_x: Coordinate, from_y: Coordinate, to_x: Coordinate, to_y: Coordinate) -> Segment {
  Segment { from: point(from_x, from_y), to: point(to_x, to_y) }
}

pub fn path(corners: [(Coordinate, Coordinate)]) -> List<Point> {
  corners.map(((x, y)) => point(x, y))
}

pub fn rectangle(
  west: Coordinate,
  south: Coordinate,
  east: Coordinate,
  north: Coordinate,
) -> List<Point> {
  path([(west, south), (east, south), (east, north), (west, north)])
}

pub fn plot(owner: Str, outline: [Point]) -> Plot { Plot { owner, outline: copy outline } }

// It takes centimeters along an edge.
pub fn run(from: Int, to: Int, index: Size) -> Run { Run { span: Span { from, to }, index } }

// This and the rest take centimeters.
pub fn upright(x: Int, y: Int) -> Point { Point { x: Meters.units(x), y: Meters.units(y) } }

// How a drawing lies on the map. A slanted one is turned by the angle of a 3-4-5 triangle, and is
// far from the origin.
pub type Turn = upright | slanted

pub fn Turn.point(self, x: Int, y: Int) -> Point {
  match self {
    :upright => upright(x, y)
    :slanted => upright(51_234_567 + (4 * x - 3 * y) / 5, -987_654_321 + (3 * x + 4 * y) / 5)
  }
}

// It enlarges the drawing by `scale`.
pub fn Turn.path(self, places: [(Int, Int)], scale: Int = 1) -> List<Point> {
  places.map(((x, y)) => @point(scale * x, scale * y))
}
