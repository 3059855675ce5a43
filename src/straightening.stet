// Says how the billed edges stand for the fitted ones. survey.stet explains the two kinds.
import ./corners { Corners, Course }
import ./geometry { Point, Segment }
import ./spans { Span }

// A billed edge, and the fitted ones that it stands for, in order.
pub data BilledEdge { edge: Segment, legs: List<Leg> }

// A fitted edge, and the part of a billed one that stands for it.
pub data Leg { fitted: Course, span: Span }

// An edge that wasn't replaced stands for itself.
pub fn BilledEdge.as_fitted(take fitted: Course) -> BilledEdge {
  edge = fitted.edge
  BilledEdge { edge, legs: [Leg { fitted, span: spans.whole(edge) }] }
}

fn BilledEdge.reversed(self) -> BilledEdge {
  length = @edge.length()
  legs = @legs.reversed().map(leg => Leg {
    fitted: Course { ..leg.fitted, edge: leg.fitted.edge.reversed() },
    span: leg.span.reversed(length),
  })

  BilledEdge { edge: @edge.reversed(), legs }
}

// Where a part of the fitted edge is on the billed one.
pub fn Leg.place(self, part: Span) -> Span {
  (start, billed, fitted) = (@span.from, @span.length(), @fitted.edge.length())
  Span {
    from: start + geometry.scaled(billed, part.from, fitted),
    to: start + geometry.scaled(billed, part.to, fitted),
  }
}

// The billed edges that took the place of zigzags. Each is here in both directions.
pub type Straightening {
  pub readonly edges: Map<Segment, BilledEdge> = Map(),
  replaced: Map<Segment, (Segment, Leg)> = Map(),  // each edge of a zigzag, and what it's a leg of
  corners: Set<Point> = Set(),                     // those of the billed edges
  dropped_corners: Set<Point> = Set(),             // those that only the zigzags had
}

pub fn Straightening.new() -> Straightening { Straightening {} }

pub fn Straightening.add(edit self, take one_way: BilledEdge) {
  for billed in take [one_way.reversed(), one_way] {
    edge = billed.edge
    @corners.add(edge.from)
    for leg in billed.legs {
      @replaced[leg.fitted.edge] = (edge, leg)
      if leg.fitted.edge.from != edge.from { @dropped_corners.add(leg.fitted.edge.from) }
    }

    @edges[edge] = billed
  }
}

pub fn Straightening.billed_for(self, fitted: Segment) -> Segment {
  if @replaced.get(fitted) is some((billed, _)) { billed } else { fitted }
}

// The billed edge, and the part of it, that stand for a part of a fitted one.
pub fn Straightening.billed_part(self, fitted: Segment, part: Span) -> (Segment, Span) {
  (billed, leg) = @replaced.get(fitted) else return (fitted, part)
  (billed, leg.place(part))
}

// Like `Corners.snapped`, for a point that's right on a billed edge. It stays at that edge's own
// corners, and doesn't move to those of the zigzag that it replaced.
pub fn Straightening.snapped(self, point: Point, fitted: Corners) -> Point {
  if @corners.has(point) { return point }
  corner = fitted.snapped(point)
  if @dropped_corners.has(corner) { point } else { corner }
}
