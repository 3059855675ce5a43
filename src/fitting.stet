// Fits the plots' outlines together, and refuses a map on which some land has two owners.
import ./box_tree { Bounds, BoxTree }
import ./corners { Corners }
import ./geometry { Point, Segment, Tolerance }
import ./outlines
import ./problems { PlotName, Problem }
import ./regions { Region }
import ./tips

pub type Fitting {
  pub readonly corners: Corners,

  // Every edge of a plot, with the index of the plot on its left. Where two plots meet, each has
  // the reverse of the other's edge.
  pub readonly edges: Map<Segment, Size>,

  // Where a plot's thin tip is between two other plots, so that their edge stands for both of its
  // sides.
  pub readonly thin_tips: Set<Segment>,
}

// A plot whose edges have been fitted to the others', and go counterclockwise.
type Land { name: PlotName, region: Region }

// It takes each plot's outline, and its owner to name in a refusal.
pub fn Fitting.new(drawn: [List<Point>], owners: [Text], tolerance: Tolerance) -> Fitting {
  corners = Corners(drawn, tolerance)
  var lands = List<Land>(), thin_ends = List<(Segment, Size)>()
  for i, outline in drawn {
    name = PlotName { number: i + 1, owner: owners[i] }
    around = corners.around(outline)
    region = outlines.region_inside(around) else fail Problem.plot_has_no_area(name)

    // The checks below don't see a line that was drawn out and back.
    if region.sides.size < around.size {
      if outlines.first_crossing(around) is some(place) {
        fail Problem.plot_crosses_itself(name, place)
      }

      thin_ends += tips.thin_ends(around, tolerance).map(edge => (edge, i))
    }

    lands.push(Land { name, region })
  }

  edges = lands_by_edge(lands)
  check_no_crossings(lands, edges)
  check_no_covering(lands, edges)
  Fitting { corners, thin_tips: between_others(thin_ends, edges), edges }
}

fn lands_by_edge(lands: [Land]) -> Map<Segment, Size> {
  var land_on_left = Map<Segment, Size>()
  for i, land in lands {
    for edge in land.region.sides {
      if land_on_left.get(edge) is some(other) { fail clash(lands[other], land, edge.from) }
      land_on_left[edge] = i
    }
  }

  land_on_left
}

// Those of these edges, each with its plot's index, that have some other plot on both sides.
fn between_others(edges: [(Segment, Size)], land_on_left: Map<Segment, Size>) -> Set<Segment> {
  var found = Set<Segment>()
  for (edge, own) in edges {
    left = land_on_left.get(edge) else continue
    right = land_on_left.get(edge.reversed()) else continue
    if left != own and right != own { found.add(edge) }
  }

  found
}

fn check_no_crossings(lands: [Land], land_on_left: Map<Segment, Size>) {
  edges = land_on_left.entry_list()
  tree = BoxTree(edges.map(edge => Bounds.of_segment(edge.key)))
  for edge in edges {
    for i in tree.touching(Bounds.of_segment(edge.key)) {
      position = edge.key.crossing(edges[i].key) else continue
      fail clash(lands[edge.value], lands[edges[i].value], edge.key.point_at(position))
    }
  }
}

// Plots can overlap with no crossing, as when one is inside another. So this looks at the ground
// beside the middle of each edge, which has to be in the plot on that side, once, and in no other.
fn check_no_covering(lands: [Land], land_on_left: Map<Segment, Size>) {
  tree = BoxTree(lands.map(land => land.region.bounds))
  for edge, own in land_on_left {
    expected = if regions.is_wound_on_left(edge) { own } else { land_on_left.get(edge.reversed()) }
    for other in tree.touching(Bounds.of_segment(edge)) {
      winding = lands[other].region.winding_between(edge.from, edge.to)
      if winding == (if expected == other { 1 } else { 0 }) { continue }
      is_own_fault = winding != 1
      fail clash(lands[if is_own_fault { other } else { own }], lands[other], edge.from)
    }
  }
}

fn clash(one: Land, other: Land, place: Point) -> Problem {
  if one.name == other.name { return :plot_crosses_itself(one.name, place) }
  :plots_overlap(one.name, other.name, place)
}
