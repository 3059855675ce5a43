// Says how the billed edges stand for the fitted ones. survey.stet explains the two kinds.
import ./corners { Course }
import ./geometry { Point, Segment }

// A billed edge, and the fitted ones that it stands for, in order.
pub data BilledEdge { edge: Segment, legs: List<Leg> }

// A fitted edge, and the centimeters of a billed one that stand for it.
pub data Leg { fitted: Course, from: Int, to: Int }

// An edge that wasn't replaced stands for itself.
pub fn BilledEdge.as_fitted(take fitted: Course) -> BilledEdge {
  edge = fitted.edge
  BilledEdge { edge, legs: [Leg { fitted, from: 0, to: edge.length() }] }
}

fn BilledEdge.reversed(self) -> BilledEdge {
  length = @edge.length()
  legs = @legs.reversed().map(leg => Leg {
    fitted: Course { ..leg.fitted, edge: leg.fitted.edge.reversed() },
    from: length - leg.to,
    to: length - leg.from,
  })

  BilledEdge { edge: @edge.reversed(), legs }
}

// Where a position on the fitted edge is on the billed one.
pub fn Leg.place(self, position: Int) -> Int {
  @from + geometry.scaled(@to - @from, position, @fitted.edge.length())
}

// The billed edges that took the place of zigzags. Each is here in both directions.
pub type Straightening {
  pub readonly edges: Map<Segment, BilledEdge> = Map(),
  replaced: Map<Segment, (Segment, Leg)> = Map(),  // each edge of a zigzag, and what it's a leg of
}

pub fn Straightening.new() -> Straightening { Straightening {} }

pub fn Straightening.add(edit self, take one_way: BilledEdge) {
  for billed in take [one_way.reversed(), one_way] {
    for leg in billed.legs { @replaced[leg.fitted.edge] = (billed.edge, leg) }

    edge = billed.edge
    @edges[edge] = billed
  }
}

pub fn Straightening.billed_for(self, fitted: Segment) -> Segment {
  if @replaced.get(fitted) is some((billed, _)) { billed } else { fitted }
}

// The billed edge, and the two positions on it, that stand for two positions on a fitted one.
pub fn Straightening.billed_part(self, fitted: Segment, from: Int, to: Int) -> (Segment, Int, Int) {
  (billed, leg) = @replaced.get(fitted) else return (fitted, from, to)
  (billed, leg.place(from), leg.place(to))
}
