// Says how the billed edges stand for the fitted ones. survey.stet explains the two kinds.
import ./corners { Corners, Course }
import ./geometry { Point, Segment }

// A billed edge, and the fitted ones that it stands for, in order.
pub data BilledEdge { edge: Segment, legs: List<Leg> }

// A fitted edge, and the centimeters of a billed one that stand for it.
pub data Leg { fitted: Course, from: Int, to: Int }

// An edge that wasn't replaced stands for itself.
pub fn BilledEdge.as_fitted(take fitted: Course) -> BilledEdge {
  edge = fitted.edge
  BilledEdge { edge, legs: [Leg { fitted, from: 0, to: edge.length() }] }
}

fn BilledEdge.reversed(self) -> BilledEdge {
  length = @edge.length()
  legs = @legs.reversed().map(leg => Leg {
    fitted: Course { ..leg.fitted, edge: leg.fitted.edge.reversed() },
    from: length - leg.to,
    to: length - leg.from,
  })

  BilledEdge { edge: @edge.reversed(), legs }
}

// Where a position on the fitted edge is on the billed one.
pub fn Leg.place(self, position: Int) -> Int {
  @from + geometry.scaled(@to - @from, position, @fitted.edge.length())
}

// The billed edges that took the place of zigzags. Each is here in both directions.
pub type Straightening {
  pub readonly edges: Map<Segment, BilledEdge> = Map(),
  replaced: Map<Segment, (Segment, Leg)> = Map(),  // each edge of a zigzag, and what it's a leg of
  corners: Set<Point> = Set(),                     // those of the billed edges
  dropped_corners: Set<Point> = Set(),             // those that only the zigzags had
}

pub fn Straightening.new() -> Straightening { Straightening {} }

pub fn Straightening.add(edit self, take one_way: BilledEdge) {
  for billed in take [one_way.reversed(), one_way] {
    edge = billed.edge
    @corners.add(edge.from)
    for leg in billed.legs {
      @replaced[leg.fitted.edge] = (edge, leg)
      if leg.fitted.edge.from != edge.from { @dropped_corners.add(leg.fitted.edge.from) }
    }

    @edges[edge] = billed
  }
}

pub fn Straightening.billed_for(self, fitted: Segment) -> Segment {
  if @replaced.get(fitted) is some((billed, _)) { billed } else { fitted }
}

// The billed edge, and the two positions on it, that stand for two positions on a fitted one.
pub fn Straightening.billed_part(self, fitted: Segment, from: Int, to: Int) -> (Segment, Int, Int) {
  (billed, leg) = @replaced.get(fitted) else return (fitted, from, to)
  (billed, leg.place(from), leg.place(to))
}

// Like `Corners.snapped`, for a point that's right on a billed edge. It stays at that edge's own
// corners, and doesn't move to those of the zigzag that it replaced.
pub fn Straightening.snapped(self, point: Point, fitted: Corners) -> Point {
  if @corners.has(point) { return point }
  corner = fitted.snapped(point)
  if @dropped_corners.has(corner) { point } else { corner }
}
