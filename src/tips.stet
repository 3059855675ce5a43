// Tells a plot's thin tip from the other places where its outline goes out and back along one line,
// such as the way to a hole, or two points that are out of order.
import ./geometry { Point, Segment, Tolerance }

// Of the edges around an outline, those that it goes out along and back with nothing much beyond.
// They're given in both directions.
pub fn thin_ends(around: [Segment], tolerance: Tolerance) -> List<Segment> {
  edges = Set.of(around)

  // What the outline has gone around so far, before each edge and after the last.
  var totals: List<Ground> = [Ground { twice_area: 0, rim: 0 }]
  for i, edge in around {
    totals.push(Ground {
      twice_area: totals[i].twice_area + edge.leftward(Point { x: 0, y: 0 }),
      rim: totals[i].rim + if edges.has(edge.reversed()) { 0 } else { edge.length() },
    })
  }

  whole = totals[around.size]
  var gone_out = Map<Segment, Size>(), found = List<Segment>()
  for i, edge in around {
    gone_out[edge] = i
    start = gone_out.get(edge.reversed()) else continue

    // The outline may have begun at either end of the edge.
    beyond = totals[i + 1].without(totals[start])
    if [beyond, whole.without(beyond)].any(part => part.is_thin_part_of(whole, tolerance)) {
      found += [edge, edge.reversed()]
    }
  }

  found
}

// The rim leaves out any line that's drawn out and back. The area is negative if it's clockwise.
data Ground { twice_area: i128, rim: Int }

fn Ground.without(self, part: Ground) -> Ground {
  Ground { twice_area: @twice_area - part.twice_area, rim: @rim - part.rim }
}

// A tip may open out again in places. A strip's width is about twice its area, divided by its rim.
// A hole goes the other way around, so it's never thin.
fn Ground.is_thin_part_of(self, whole: Ground, tolerance: Tolerance) -> Bool {
  0 <= @twice_area * whole.twice_area.sign() <= i128(@rim) * 3 * tolerance.units
}
