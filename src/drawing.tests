// Short ways for tests to draw on the map, in meters.
import ./geometry { Coordinate, Point, Segment }

pub fn point(x: Coordinate, y: Coordinate) -> Point { Point { x, y } }

pub fn line(from_x: Coordinate, from_y: Coordinate, to_x: Coordinate, to_y: Coordinate) -> Segment {
  Segment { from: point(from_x, from_y), to: point(to_x, to_y) }
}

pub fn path(corners: [(Coordinate, Coordinate)]) -> List<Point> {
  corners.map(((x, y)) => point(x, y))
}
