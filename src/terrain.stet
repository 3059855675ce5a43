// Finds what kind of ground each part of an edge is on.
import ./box_tree { Bounds, BoxTree }
import ./geometry { Point, Segment, Tolerance }
import ./outlines
import ./problems { Problem }
import ./regions { Region }
import ./units { GroundPercent }

// An area where fencing costs more, or less, than on ordinary ground.
pub data Zone { outline: List<Point>, cost_percent: GroundPercent }

pub type Terrain { zones: List<(Region, GroundPercent)>, tree: BoxTree, tolerance: Tolerance }

// A part of an edge, in centimeters from the edge's start.
pub data Patch { from: Int, to: Int, ground: GroundPercent }

pub fn Terrain.new(zones: [Zone], tolerance: Tolerance) -> Terrain {
  var areas = List<(Region, GroundPercent)>()
  for i, zone in zones {
    check_outline(zone.outline, i + 1, tolerance)
    region = Region.of(geometry.segments_around(zone.outline)) else panic("it has an area")
    areas.push((region, zone.cost_percent))
  }

  tree = BoxTree(areas.map(((region, _)) => region.bounds))
  Terrain { zones: areas, tree, tolerance }
}

// A zone is priced as it's drawn, so unlike a plot it may be narrower than the tolerance. But as in
// a plot, two measurements of one corner, or of the line to a hole, may cross by that much.
fn check_outline(outline: [Point], number: Int, tolerance: Tolerance) {
  flaw = outlines.flaw_in(outline, geometry.least_tolerance) else return
  if outlines.flaw_in(outline, tolerance) is none { return }
  match flaw {
    :no_area => fail Problem.terrain_has_no_area(number)
    :crosses_itself(place) => fail Problem.terrain_crosses_itself(number, place)
  }
}

// Returns the parts of an edge that are in a zone or follow its rim. They overlap where zones do.
pub fn Terrain.patches_along(self, edge: Segment) -> List<Patch> {
  var patches = List<Patch>()
  for i in @tree.touching(Bounds.of_segment(edge).grown(@tolerance)) {
    (region, ground) = @zones[i]
    marks = rim_marks(region, edge, @tolerance)
    for at in 1..marks.size {
      (from, to) = (marks[at - 1], marks[at])
      (a, b) = (edge.point_at(from), edge.point_at(to))
      if region.winding_between(a, b) != 0 or region.has_side_along(a, b, @tolerance) {
        patches.push(Patch { from, to, ground })
      }
    }
  }

  patches
}

// The edge's ends, and each position at which it may go into or out of the region, in order.
fn rim_marks(region: Region, edge: Segment, tolerance: Tolerance) -> List<Int> {
  var marks: List<Int> = [0, edge.length()]
  for side in region.sides_around(Bounds.of_segment(edge).grown(tolerance)) {
    if edge.crossing(side) is some(position) { marks.push(position) }
    if edge.is_near(side.from, tolerance) { marks.push(edge.position_of(side.from)) }
  }

  marks.sort()
  marks.dedup()
  marks
}

// The ground of the centimeter that starts at this position. Of several zones, the hardest counts.
pub fn ground_at(patches: [Patch], position: Int) -> GroundPercent {
  patches.filter(patch => patch.from <= position < patch.to).map(patch => patch.ground).max()
    else units.ordinary_ground
}
