// Recognizes a line that's drawn right along its owner's boundaries, as printed assignments are.
//
// A fence goes on the closest edge, whoever's that is, and by way of each corner that it passes. At
// a thin tip, or among crowded corners, that could put a stretch on a boundary that it wasn't from.
import ./boundaries { Boundary }
import ./box_tree { Bounds, BoxTree }
import ./geometry { Point, Segment, least_tolerance }

// Each shared edge in both directions, with the owner of the land on its left.
pub type Tracer { sides: List<(Segment, Text)>, tree: BoxTree }

pub fn Tracer.new(boundaries: [Boundary]) -> Tracer {
  var sides = List<(Segment, Text)>()
  for boundary in boundaries {
    for edge in boundary.edges {
      sides += [(edge, boundary.left), (edge.reversed(), boundary.right)]
    }
  }

  Tracer { tree: BoxTree(sides.map(((side, _)) => Bounds.of_segment(side))), sides }
}

// The edge that each piece of a line is on, to the centimeter, or none if some piece isn't on one.
pub fn Tracer.edges_under(self, line: [Point], owner: Str) -> List<Segment>? {
  var edges = List<Segment>()
  for piece in geometry.segments_along(line) { edges.push(try @edge_under(piece, owner)) }

  if edges.is_empty() { none } else { edges }
}

// Near a thin tip, a piece can be on both of its sides. They go opposite ways around their owner's
// land, so the piece's own direction chooses between them. Otherwise it's on the closest.
fn Tracer.edge_under(self, piece: Segment, owner: Str) -> Segment? {
  @tree.touching(Bounds.of_point(piece.from).grown(least_tolerance))
    .filter_map(i => if @sides[i].1 == owner { @sides[i].0 } else { none })
    .filter(side => [piece.from, piece.to].all(end => side.is_near(end, least_tolerance)))
    .min_by(
      side => (
        side.forward(piece.to) <= side.forward(piece.from),
        side.distance_to(piece.from) + side.distance_to(piece.to),
        F64(side.leftward(piece.from).abs() + side.leftward(piece.to).abs()) / F64(side.length()),
      )
    )
}

// Whether a line is taken to be on other edges if it's drawn the other way.
pub fn Tracer.depends_on_direction(self, line: [Point], owner: Str) -> Bool {
  @edges_under(line, owner) != @edges_under(line.reversed(), owner)?.reversed()
}
