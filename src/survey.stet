// Fits the plots' outlines together, and refuses a map on which some land has two owners.
import ./box_tree { Bounds, BoxTree }
import ./corners { Corners }
import ./geometry { Point, Segment, Tolerance }
import ./outlines
import ./problems { PlotName, Problem }
import ./regions { Region }
import ./tips
import ./zigzags { Leg }

// The outline may go either way around.
pub data Plot { owner: Text, outline: List<Point> }

pub type Survey {
  pub readonly corners: Corners,

  // Every edge of a plot, with the owner of the land on its left. Where two plots meet, each has
  // the reverse of the other's edge.
  pub readonly edges: Map<Segment, Text>,

  // Where a plot's thin tip is between two other plots, so that their edge stands for both of its
  // sides.
  pub readonly thin_tips: Set<Segment>,

  // For each edge that took the place of a zigzag, the fitted edges that it stands for. Fences and
  // rims are found along those, since they go by way of both neighbors' points.
  pub readonly straightened: Map<Segment, List<Leg>>,
}

// The owners on an edge's left and right, if it's between two different ones.
pub fn Survey.owners_beside(self, edge: Segment) -> (Str, Str)? {
  left = try @edges.get(edge)
  right = try @edges.get(edge.reversed())
  if left == right { none } else { (left, right) }
}

pub fn Survey.legs_of(self, edge: Segment) -> List<Leg> {
  @straightened.get(edge) else [Leg.whole(@corners.course_of(edge))]
}

// A plot whose edges have been fitted to the others', and go counterclockwise.
type Land { name: PlotName, region: Region }

pub fn Survey.new(plots: [Plot], tolerance: Tolerance) -> Survey {
  drawn = plots.map(plot => plot.outline)
  fitted = Corners(drawn, tolerance)

  var lands = List<Land>(), thin_ends = List<(Segment, Size)>()
  for i, plot in plots {
    name = PlotName { number: i + 1, owner: plot.owner }
    around = fitted.around(plot.outline)
    region = outlines.region_inside(around) else fail Problem.plot_has_no_area(name)

    // The checks below don't see a line that was drawn out and back.
    if region.sides.size < around.size {
      if outlines.first_crossing(around) is some(place) {
        fail Problem.plot_crosses_itself(name, place)
      }

      thin_ends += tips.thin_ends(around, tolerance).map(edge => (edge, i))
    }

    lands.push(Land { name, region })
  }

  var land_on_left = lands_by_edge(lands)
  check_no_crossings(lands, land_on_left)
  check_no_covering(lands, land_on_left)

  var thin_tips = between_others(thin_ends, land_on_left)
  straightened = zigzags.straighten(edit land_on_left, drawn, fitted, thin_tips)
  for edge, legs in straightened {
    if thin_tips.has(legs[0].course.edge) { thin_tips.add(edge) }
  }

  edges = Map.of_pairs(land_on_left.map((edge, land) => (edge, lands[land].name.owner)))
  Survey { corners: fitted, edges, thin_tips, straightened }
}

fn lands_by_edge(lands: [Land]) -> Map<Segment, Size> {
  var land_on_left = Map<Segment, Size>()
  for i, land in lands {
    for edge in land.region.sides {
      if land_on_left.get(edge) is some(other) { fail clash(lands[other], land, edge.from) }
      land_on_left[edge] = i
    }
  }

  land_on_left
}

// Those of these edges, each with its plot's index, that have some other plot on both sides.
fn between_others(edges: [(Segment, Size)], land_on_left: Map<Segment, Size>) -> Set<Segment> {
  var found = Set<Segment>()
  for (edge, own) in edges {
    left = land_on_left.get(edge) else continue
    right = land_on_left.get(edge.reversed()) else continue
    if left != own and right != own { found.add(edge) }
  }

  found
}

fn check_no_crossings(lands: [Land], land_on_left: Map<Segment, Size>) {
  edges = land_on_left.entry_list()
  tree = BoxTree(edges.map(edge => Bounds.of_segment(edge.key)))
  for edge in edges {
    for i in tree.touching(Bounds.of_segment(edge.key)) {
      position = edge.key.crossing(edges[i].key) else continue
      fail clash(lands[edge.value], lands[edges[i].value], edge.key.point_at(position))
    }
  }
}

// Plots can overlap with no crossing, as when one is inside another. So this looks at the ground
// beside the middle of each edge, which has to be in the plot on that side, once, and in no other.
fn check_no_covering(lands: [Land], land_on_left: Map<Segment, Size>) {
  tree = BoxTree(lands.map(land => land.region.bounds))
  for edge, own in land_on_left {
    expected = if regions.is_wound_on_left(edge) { own } else { land_on_left.get(edge.reversed()) }
    for other in tree.touching(Bounds.of_segment(edge)) {
      winding = lands[other].region.winding_between(edge.from, edge.to)
      if winding == (if expected == other { 1 } else { 0 }) { continue }
      is_own_fault = winding != 1
      fail clash(lands[if is_own_fault { other } else { own }], lands[other], edge.from)
    }
  }
}

fn clash(one: Land, other: Land, place: Point) -> Problem {
  if one.name == other.name { return :plot_crosses_itself(one.name, place) }
  :plots_overlap(one.name, other.name, place)
}
