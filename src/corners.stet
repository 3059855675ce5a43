// Makes outlines that were measured separately agree, so that two plots with a common boundary have
// exactly the same segments along it.
import ./box_tree { Bounds, BoxTree }
import ./geometry { Point, Segment, Tolerance, squared_distance }
import ./units { Meters }

// The corners of some outlines, merged until they're all further apart than the tolerance.
pub type Corners {
  pub readonly points: List<Point>,
  pub readonly tolerance: Tolerance,
  tree: BoxTree,
  merged: Map<Point, Point>,
  passing: Map<Point, List<Segment>>,  // the sides that pass each corner, as they were drawn
}

// An edge, and the sides that it was drawn as. A zone or a fence that's within the tolerance of
// those may be further than that from the edge.
pub data Course { edge: Segment, drawn: List<Segment> = [] }

// The furthest that a corner can be from a side that passes it. The side may be the tolerance from
// one of the points that were merged, and that point the tolerance from the corner.
pub fn max_drift(tolerance: Tolerance) -> Meters { tolerance * 2 }

// How far one of the edge's ends is from where it was drawn.
pub fn Course.drift_at(self, end: Point) -> Meters { drift(end, @drawn) }

pub fn Course.drift(self) -> Meters { max(@drift_at(@edge.from), @drift_at(@edge.to)) }

// Whether a point is within the tolerance of the edge, either where it is or where it was drawn.
pub fn Course.is_near(self, point: Point, tolerance: Tolerance) -> Bool {
  @edge.is_near(point, tolerance)
    or (@drawn.any(side => side.is_near(point, tolerance))
      and @edge.distance_to(point) <= tolerance + @drift())
}

// Maps each point to one that stands for all those around it. The earlier points are preferred.
pub fn merge_close_points(points: [Point], tolerance: Tolerance) -> Map<Point, Point> {
  distinct = Set.of(points).keys()
  tree = tree_of(distinct)
  var merged = Map<Point, Point>()
  for point in distinct {
    if merged.has(point) { continue }
    for i in tree.touching(Bounds.of_point(point).grown(tolerance)) {
      other = distinct[i]
      if not merged.has(other) and other.is_near(point, tolerance) { merged[other] = point }
    }
  }

  merged
}

pub fn Corners.new(outlines: [List<Point>], tolerance: Tolerance) -> Corners {
  // They're sorted so that the order of the outlines makes no difference.
  merged = merge_close_points(outlines.flat_map(outline => outline).sorted(), tolerance)
  points = Set.of(merged.values()).keys()
  passing = sides_passing(outlines, merged, tolerance)
  Corners { points, tolerance, tree: tree_of(points), merged, passing }
}

// A side passes a corner if they're within the tolerance, either as they were drawn or once they've
// been moved.
fn sides_passing(
  outlines: [List<Point>],
  merged: Map<Point, Point>,
  tolerance: Tolerance,
) -> Map<Point, List<Segment>> {
  drawn = merged.keys()
  tree = tree_of(drawn)
  var passing = Map<Point, List<Segment>>()
  for outline in outlines {
    for side in geometry.segments_around(outline) {
      moved = moved_along([side.from, side.to], merged)
      for i in tree.touching(Bounds.of_segment(side).grown(max_drift(tolerance))) {
        corner = merged.get(drawn[i]) else panic("it's one of the keys")
        if side.is_near(drawn[i], tolerance) or moved.any(line => line.is_near(corner, tolerance)) {
          passing.get_or_insert(corner, []).push_unique(side)
        }
      }
    }
  }

  passing
}

// The edges around one of the outlines that these corners came from.
pub fn Corners.around(self, outline: [Point]) -> List<Segment> {
  var edges = List<Segment>()
  for side in moved_along(outline + outline.first_items(1), @merged) {
    @add_edges(side, edit edges)
  }

  edges
}

// Those of an outline's sides that pass a corner, as they were drawn.
pub fn Corners.sides_of(self, outline: Set<Segment>, corner: Point) -> List<Segment> {
  @sides_at(corner).filter(side => outline.has(side))
}

// Those of an outline's points that were moved to a corner, or are at it.
pub fn Corners.points_of(self, outline: Set<Segment>, corner: Point) -> List<Point> {
  @sides_of(outline, corner).map(side => side.from).filter(point => @merged.get(point) == corner)
}

pub fn Corners.near(self, point: Point, distance: Meters) -> List<Point> {
  @tree.touching(Bounds.of_point(point).grown(distance))
    .map(i => @points[i])
    .filter(corner => squared_distance(corner, point) <= i128(distance.units) * distance.units)
}

pub fn Corners.course_of(self, edge: Segment) -> Course {
  Course { edge, drawn: @sides_along(edge) }
}

pub fn Corners.has(self, point: Point) -> Bool { @passing.has(point) }

// The corner that another line's point is taken to be at, or the point itself if none is near.
pub fn Corners.snapped(self, point: Point) -> Point { @near(point, @tolerance).first() else point }

// The closest corner to a line, of those that it may have passed as the plots were drawn.
pub fn Corners.detour_from(self, line: Segment) -> Point? {
  reach = @tolerance + max_drift(@tolerance)  // the most that the filter can allow
  @between(line, reach)
    .filter(corner => line.distance_to(corner) <= @tolerance + drift(corner, @sides_at(corner)))
    .min_by(corner => line.distance_to(corner))
}

// Has any other line stop at each corner on its way.
pub fn Corners.route(self, line: [Point]) -> List<Segment> {
  var pieces = List<Segment>()
  for piece in geometry.segments_along(line).flat_map(segment => @split_at_corners(segment)) {
    @add_edges(piece, edit pieces)
  }

  pieces
}

// The way from one corner to another depends on nothing but those two. If each side chose its own,
// a corner that's just near enough to one neighbor's side, and not to the other's, would part them.
fn Corners.add_edges(self, line: Segment, edit edges: List<Segment>) {
  stop = @stop_on(line) else {
    edges.push(line)
    return
  }

  @add_edges(Segment { from: line.from, to: stop }, edit edges)
  @add_edges(Segment { from: stop, to: line.to }, edit edges)
}

// Of the corners that some side passes between the line's ends, the one that's nearest the middle.
fn Corners.stop_on(self, line: Segment) -> Point? {
  // The line may have drifted to one hand of such a side, and the corner to the other.
  reach = max_drift(@tolerance) * 2
  sides = @sides_along(line)
  @between(line, reach)
    .filter(corner => @sides_at(corner).any(side => sides.has(side)))
    .min_by(corner => line.squared_to_far_end(corner))
}

// Corners that would cut the line into two shorter ones, including all those within this distance.
fn Corners.between(self, line: Segment, distance: Meters) -> List<Point> {
  @tree.touching(Bounds.of_segment(line).grown(distance))
    .map(i => @points[i])
    .filter(corner => line.squared_to_far_end(corner) < line.squared_to_far_end(line.from))
}

// The sides that pass both ends of a line, as they were drawn.
fn Corners.sides_along(self, line: Segment) -> List<Segment> {
  at_far_end = @sides_at(line.to)
  @sides_at(line.from).filter(side => at_far_end.has(side))
}

fn Corners.sides_at(self, point: Point) -> [Segment] {
  if @passing.get(point) is some(sides) { sides } else { [] }
}

fn Corners.split_at_corners(self, segment: Segment) -> List<Segment> {
  passed = @between(segment, @tolerance)
    .filter(point => segment.is_near(point, @tolerance))
    .sorted_by(point => segment.forward(point))

  var stops: List<Point> = [segment.from]
  stops.extend(passed)
  stops.push(segment.to)
  geometry.segments_along(stops)
}

fn drift(corner: Point, sides: [Segment]) -> Meters {
  sides.map(side => side.distance_to(corner)).max() else 0
}

pub fn moved_points(line: [Point], merged: Map<Point, Point>) -> List<Point> {
  line.map(point => merged.get(point) else panic("its points were merged"))
}

fn moved_along(line: [Point], merged: Map<Point, Point>) -> List<Segment> {
  geometry.segments_along(moved_points(line, merged))
}

fn tree_of(points: [Point]) -> BoxTree { BoxTree(points.map(point => Bounds.of_point(point))) }
