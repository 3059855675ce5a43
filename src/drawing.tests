// Short ways for tests to draw on the map, in meters.
import ./geometry { Coordinate, Point, Segment }
import ./survey { Plot }

pub fn point(x: Coordinate, y: Coordinate) -> Point { Point { x, y } }

pub fn line(from_x: Coordinate, from_y: Coordinate, to_x: Coordinate, to_y: Coordinate) -> Segment {
  Segment { from: point(from_x, from_y), to: point(to_x, to_y) }
}

pub fn path(corners: [(Coordinate, Coordinate)]) -> List<Point> {
  corners.map(((x, y)) => point(x, y))
}

pub fn rectangle(
  west: Coordinate,
  south: Coordinate,
  east: Coordinate,
  north: Coordinate,
) -> List<Point> {
  path([(west, south), (east, south), (east, north), (west, north)])
}

pub fn plot(owner: Str, outline: [Point]) -> Plot { Plot { owner, outline: copy outline } }
