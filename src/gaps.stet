// Finds where two owners' plots run side by side without meeting. No fence is shared there, which
// is right for a ditch, but may also mean that a corner was written down wrong.
import ./box_tree { Bounds, BoxTree }
import ./geometry { Point, Segment }
import ./survey { Survey }
import ./units { Meters }

// A wider gap is taken to be a path or a lane.
pub const max_width: Meters = 1

// Plots that only come close at their corners can be within that width for this far.
const max_corner_length = max_width * 2

// All the narrow gaps between two owners, with their total length and a place on one of them.
pub data Gap { owner: Text, neighbor: Text, length: Meters, place: Point }

pub fn find_gaps(survey: Survey) -> List<Gap> {
  unshared = survey.edges.entry_list()
    .filter(entry => not survey.edges.has(entry.key.reversed()))
    .sorted_by(entry => entry.key)
  tree = BoxTree(unshared.map(entry => Bounds.of_segment(entry.key)))

  var gaps = Map<(Text, Text), Gap>()
  for entry in unshared {
    (edge, owner) = (entry.key, entry.value)
    for i in tree.touching(Bounds.of_segment(edge).grown(max_width)) {
      neighbor = unshared[i].value
      if neighbor <= owner { continue }
      (from, to) = facing_part(edge, unshared[i].key) else continue
      first = Gap { owner, neighbor, length: 0, place: edge.point_at((from + to) / 2) }
      gaps.get_or_insert((owner, neighbor), first).length += Meters.units(to - from)
    }
  }

  gaps.values().filter(gap => gap.length > max_corner_length)
}

// The part of an edge that another one runs close beside, in the opposite direction.
fn facing_part(edge: Segment, other: Segment) -> (Int, Int)? {
  (from, to) = (edge.position_of(other.to), edge.position_of(other.from))
  if from >= to { return none }
  is_close = [from, to].all(position => other.is_near(edge.point_at(position), max_width))
  if is_close { (from, to) } else { none }
}
