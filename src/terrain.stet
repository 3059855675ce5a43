// Finds what kind of ground each part of an edge is on, and which zones narrowly miss it.
import ./box_tree { Bounds, BoxTree }
import ./corners { Course }
import ./geometry { Point, Segment, Tolerance }
import ./outlines
import ./problems { Problem }
import ./regions { Region }
import ./runs { Run }
import ./spans { Span }
import ./straightening { BilledEdge }
import ./units { GroundPercent, Meters }

// A rim that's further than this from a boundary is taken to be meant to miss it.
pub const max_miss: Meters = 1

// An area where fencing costs more, or less, than on ordinary ground.
pub data Zone { outline: List<Point>, cost_percent: GroundPercent }

pub type Terrain { zones: List<(Region, GroundPercent)>, tree: BoxTree, tolerance: Tolerance }

pub fn Terrain.new(zones: [Zone], tolerance: Tolerance) -> Terrain {
  var areas = List<(Region, GroundPercent)>()
  for i, zone in zones {
    check_outline(zone.outline, i + 1, tolerance)
    around = outlines.edges_around(zone.outline, geometry.least_tolerance)
    region = outlines.region_inside(around) else fail Problem.terrain_has_no_area(i + 1)
    areas.push((region, zone.cost_percent))
  }

  tree = BoxTree(areas.map(((region, _)) => region.bounds))
  Terrain { zones: areas, tree, tolerance }
}

// A zone is priced as it's drawn, so unlike a plot it may be narrower than the tolerance. But as in
// a plot, two measurements of one corner, or of the line to a hole, may cross by that much.
fn check_outline(outline: [Point], number: Int, tolerance: Tolerance) {
  flaw = outlines.flaw_in(outline, geometry.least_tolerance) else return
  if outlines.flaw_in(outline, tolerance) is none { return }
  match flaw {
    :no_area => fail Problem.terrain_has_no_area(number)
    :crosses_itself(place) => fail Problem.terrain_crosses_itself(number, place)
  }
}

// Returns the parts of an edge that are in a zone or follow its rim. They overlap where zones do.
pub fn Terrain.zones_along(self, billed: BilledEdge) -> List<Run> {
  var found = List<Run>()
  for index, parts in @covered_by_zone(billed) {
    for span in parts { found.push(Run { span, index }) }
  }

  found
}

// The ground of the centimeter that starts at this position. Of several zones, the hardest counts.
pub fn Terrain.ground_at(self, zones: [Run], position: Int) -> GroundPercent {
  zones.filter(run => run.span.has(position)).map(run => @zones[run.index].1).max()
    else units.ordinary_ground
}

// Returns the parts of an edge that a zone doesn't cover, though its rim is close beside them. One
// zone's parts are in order, and don't overlap or touch.
pub fn Terrain.misses_along(self, billed: BilledEdge) -> List<Run> {
  edge = billed.edge
  area = Bounds.of_segment(edge).grown(max_miss)
  beside = @tree.touching(area)
    .map(
      i => (
        i,
        @zones[i].0.sides_around(area).filter_map(side => spans.flanked_part(edge, side, max_miss)),
      )
    )
    .filter(((_, flanked)) => not flanked.is_empty())
  if beside.is_empty() { return [] }

  covered = @covered_by_zone(billed)
  var misses = List<Run>()
  for (i, flanked) in beside {
    for span in spans.joined(flanked) {
      for part in span.without(covered.get(i) else []) { misses.push(Run { span: part, index: i }) }
    }
  }

  misses
}

// The parts of an edge that each zone covers, in order, by the zone's index.
fn Terrain.covered_by_zone(self, billed: BilledEdge) -> Map<Size, List<Span>> {
  var covered = Map<Size, List<Span>>()
  for leg in billed.legs {
    for i in @tree.touching(@area_around(leg.fitted)) {
      for part in @covered_parts(@zones[i].0, leg.fitted) {
        placed = leg.place(part)
        if placed.length() > 0 { covered.get_or_insert(i, []).push(placed) }
      }
    }
  }

  for _, edit parts in covered { parts = spans.joined(parts) }

  covered
}

// Every rim that an edge follows touches this.
fn Terrain.area_around(self, course: Course) -> Bounds {
  Bounds.of_segment(course.edge).grown(@tolerance + course.drift())
}

// The parts of an edge that are in one zone or follow its rim, in order.
fn Terrain.covered_parts(self, region: Region, course: Course) -> List<Span> {
  edge = course.edge
  contacts =
    region.sides_around(@area_around(course)).filter_map(side => contact(side, course, @tolerance))

  // The edge can only go into or out of the zone where a side meets it.
  spans.whole(edge).cut_by(contacts).filter(part => {
    is_on_rim = contacts.any(met => met.has(part.from))
    is_on_rim or region.winding_between(edge.point_at(part.from), edge.point_at(part.to)) != 0
  })
}

// From the first place where a zone's side meets an edge to the last. They meet where they cross,
// and where an end of either is near the other. Both are straight, so they're close in between too.
fn contact(side: Segment, course: Course, tolerance: Tolerance) -> Span? {
  edge = course.edge
  ends = [side.from, side.to].filter(end => course.is_near(end, tolerance))
    + [edge.from, edge.to].filter(end => side.distance_to(end) <= tolerance + course.drift_at(end))
  var positions = ends.map(end => edge.position_of(end))
  if edge.crossing(side) is some(position) { positions.push(position) }
  Span { from: try positions.min(), to: try positions.max() }
}
