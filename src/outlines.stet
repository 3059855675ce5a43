// Finds what one outline encloses, and whether it crosses itself.
import ./box_tree { Bounds, BoxTree }
import ./corners { Corners }
import ./geometry { Point, Segment, Tolerance }
import ./regions { Region }

pub type Flaw = no_area | crosses_itself(Point)

// The edges of an outline by itself, once places within the tolerance have been made the same.
pub fn edges_around(outline: [Point], tolerance: Tolerance) -> List<Segment> {
  Corners([copy outline], tolerance).around(outline)
}

pub fn flaw_in(outline: [Point], tolerance: Tolerance) -> Flaw? {
  around = edges_around(outline, tolerance)
  region = region_inside(around) else return :no_area
  place = first_crossing(around) else crossing_at_corner(around, region)
  :crosses_itself(try place)
}

// Its sides go counterclockwise. Returns none if the outline encloses nothing.
pub fn region_inside(around: [Segment]) -> Region? {
  Region.of(counterclockwise(without_retraced(around)))
}

// An outline that goes out and back along one line has no edge there. That happens at the tip of a
// sharp corner, and where an outline goes in to draw a hole.
fn without_retraced(edges: [Segment]) -> List<Segment> {
  var unmatched = Map<Segment, Int>()
  for edge in edges {
    if unmatched.get(edge.reversed()) is some(count) and count > 0 {
      unmatched[edge.reversed()] = count - 1
    } else {
      unmatched.increment(edge)
    }
  }

  unmatched.map((edge, count) => List.filled(count, edge)).flat_map(copies => copies)
}

fn counterclockwise(take edges: List<Segment>) -> List<Segment> {
  twice_area = edges.sum(edge => edge.leftward(Point { x: 0, y: 0 }))
  if twice_area < 0 { edges.map(edge => edge.reversed()) } else { edges }
}

// A place where two of the edges cross, away from their ends.
pub fn first_crossing(edges: [Segment]) -> Point? {
  tree = BoxTree(edges.map(edge => Bounds.of_segment(edge)))
  for edge in edges {
    for i in tree.touching(Bounds.of_segment(edge)) {
      if edge.crossing(edges[i]) is some(position) { return edge.point_at(position) }
    }
  }

  none
}

// An outline may touch itself at a corner. If it crosses there, then it goes twice, or the wrong
// way, around the ground beside one of the sides that leave that corner.
fn crossing_at_corner(around: [Segment], region: Region) -> Point? {
  var visits = Map<Point, Int>(), seen = Set<Segment>()
  for edge in around { visits.increment(edge.from) }
  for side in region.sides {
    if visits.get(side.from) == 1 { continue }
    expected = if regions.is_wound_on_left(side) { 1 } else { 0 }
    if seen.has(side) or region.winding_between(side.from, side.to) != expected { return side.from }
    seen.add(side)
  }

  none
}
