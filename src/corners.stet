// Makes outlines that were measured separately agree, so that two plots with a common boundary have
// exactly the same segments along it.
import ./box_tree { Bounds, BoxTree }
import ./geometry { Point, Segment, Tolerance }

// Points that are all further apart than the tolerance.
pub type Corners {
  pub readonly points: List<Point>,
  pub readonly tolerance: Tolerance,
  tree: BoxTree,
}

// Maps each point to one that stands for all those around it. The earlier points are preferred.
pub fn merge_close_points(points: [Point], tolerance: Tolerance) -> Map<Point, Point> {
  distinct = Set.of(points).keys()
  tree = tree_of(distinct)
  var merged = Map<Point, Point>()
  for point in distinct {
    if merged.has(point) { continue }
    for i in tree.touching(Bounds.of_point(point).grown(tolerance)) {
      other = distinct[i]
      if not merged.has(other) and other.is_near(point, tolerance) { merged[other] = point }
    }
  }

  merged
}

// Takes what `merge_close_points` returned.
pub fn Corners.new(merged: Map<Point, Point>, tolerance: Tolerance) -> Corners {
  points = Set.of(merged.values()).keys()
  Corners { points, tolerance, tree: tree_of(points) }
}

// Moves a line's points to their merged places, and then has it stop at each corner that it passes.
pub fn Corners.route(self, line: [Point], merged: Map<Point, Point>) -> List<Segment> {
  moved = line.map(point => merged.get(point) else panic("the line's points were merged"))
  geometry.segments_along(moved).flat_map(segment => @split_at_corners(segment))
}

fn Corners.split_at_corners(self, segment: Segment) -> List<Segment> {
  passed = @tree.touching(Bounds.of_segment(segment).grown(@tolerance))
    .map(i => @points[i])
    .filter(point => segment.is_near(point, @tolerance))
    .sorted_by(point => segment.forward(point))

  var stops: List<Point> = [segment.from]
  stops.extend(passed)
  stops.push(segment.to)
  geometry.segments_along(stops)
}

fn tree_of(points: [Point]) -> BoxTree { BoxTree(points.map(point => Bounds.of_point(point))) }
