// Finds where two owners' plots run side by side without meeting. No fence is shared there, which
// is right for a ditch, but may also mean that a corner was written down wrong.
import ./box_tree { Bounds, BoxTree }
import ./geometry { Point, Segment }
import ./spans { Span }
import ./survey { Survey }
import ./units { Meters }

// A wider gap is taken to be a path or a lane.
pub const max_width: Meters = 1

// Plots that only come close at their corners can be within that width for this far.
const max_corner_length = max_width * 2

// All the narrow gaps between two owners, with their total length and a place on one of them.
pub data Gap { owner: Text, neighbor: Text, length: Meters, place: Point }

// An edge that no other plot has, and the owner of the land on its left.
data Unshared { edge: Segment, owner: Text }

// The unshared edges that start and end at each corner.
type UnsharedByCorner { leaving: Map<Point, List<Unshared>>, arriving: Map<Point, List<Unshared>> }

pub fn find_gaps(survey: Survey) -> List<Gap> {
  narrow_parts(survey)
    .group_by(part => (part.owner, part.neighbor))
    .map((_, parts) => total(parts))
    .filter(gap => gap.length > max_corner_length)
}

// The place is on the longest part, since a short one may only be a corner.
fn total(parts: [Gap]) -> Gap {
  longest = parts.max_by(part => part.length) else panic("a group isn't empty")
  Gap { ..longest, length: parts.sum(part => part.length) }
}

// Each is on one edge of the owner whose name sorts first. No two with one neighbor overlap.
fn narrow_parts(survey: Survey) -> List<Gap> {
  unshared = survey.billed_edges
    .filter((edge, _) => not survey.billed_edges.has(edge.reversed()))
    .map((edge, owner) => Unshared { edge, owner })
    .sorted_by(side => side.edge)
  tree = BoxTree(unshared.map(side => Bounds.of_segment(side.edge)))
  by_corner = UnsharedByCorner {
    leaving: unshared.group_by(side => side.edge.from),
    arriving: unshared.group_by(side => side.edge.to),
  }

  var parts = List<Gap>()
  for side in unshared {
    (edge, owner) = (side.edge, side.owner)
    var by_neighbor = Map<Text, List<Span>>()
    for i in tree.touching(Bounds.of_segment(edge).grown(max_width)) {
      other = unshared[i]
      if other.owner <= owner or not are_opposed(edge, other.edge) { continue }
      by_neighbor.get_or_insert(other.owner, []).append(by_corner.narrow_spans(edge, other))
    }

    for neighbor, narrow in by_neighbor {
      for span in spans.joined(narrow) {
        place = edge.point_at((span.from + span.to) / 2)
        parts.push(Gap { owner, neighbor, length: Meters.units(span.length()), place })
      }
    }
  }

  parts
}

// The parts of an edge that are close to a neighbor's edge, and face it. A place may be close to
// one edge and straight across from the next, so this follows the neighbor's outline both ways for
// as long as it's opposed. Otherwise a line with more corners on it would give a shorter gap.
fn UnsharedByCorner.narrow_spans(self, edge: Segment, other: Unshared) -> List<Span> {
  near = spans.near_part(edge, other.edge, max_width) else return []
  var line: List<Segment> = [other.edge], first = other.edge, last = other.edge
  while edge.position_of(first.from) < near.to {
    first = opposed_edge(@arriving.get(first.from) else [], other.owner, edge) else break
    line.push(first)
  }

  while edge.position_of(last.to) > near.from {
    last = opposed_edge(@leaving.get(last.to) else [], other.owner, edge) else break
    line.push(last)
  }

  line.filter_map(piece => near.overlap(try spans.facing_part(edge, piece)))
}

fn opposed_edge(sides: [Unshared], owner: Str, edge: Segment) -> Segment? {
  sides.first_where(side => side.owner == owner and are_opposed(edge, side.edge))?.edge
}

// Whether their directions are more than a right angle apart.
fn are_opposed(edge: Segment, other: Segment) -> Bool {
  edge.forward(other.to) < edge.forward(other.from)
}
