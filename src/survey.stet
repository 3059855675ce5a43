// The map that everything else is found on. It has two kinds of edge.
//
// Fitted edges are the plots' sides once they've been made to agree (fitting.stet). They go by way
// of both neighbors' points, so fences, assignments and rims are looked for along them.
//
// Billed edges are what boundaries are made of, and what all that's found is measured along.
// They're the fitted ones, except where those made a zigzag (zigzags.stet).
import ./fitting { Fitting }
import ./geometry { Point, Segment, Tolerance }
import ./straightening { BilledEdge, Straightening }
import ./zigzags

// The outline may go either way around.
pub data Plot { owner: Text, outline: List<Point> }

pub type Survey {
  pub readonly fitted: Fitting,
  pub readonly straightened: Straightening,

  // Each has the owner of the land on its left. Where two plots meet, each has the reverse of the
  // other's edge.
  pub readonly billed_edges: Map<Segment, Text>,
}

pub fn Survey.new(plots: [Plot], tolerance: Tolerance) -> Survey {
  drawn = plots.map(plot => plot.outline)
  fitted = Fitting(drawn, plots.map(plot => plot.owner), tolerance)
  straightened = zigzags.straighten(fitted, drawn)
  billed_edges = Map.of_pairs(fitted.edges.map((edge, plot) => {
    (straightened.billed_for(edge), plots[plot].owner)
  }))

  Survey { fitted, straightened, billed_edges }
}

pub fn Survey.tolerance(self) -> Tolerance { @fitted.corners.tolerance }

// The owners on a billed edge's left and right, if it's between two different ones.
pub fn Survey.owners_beside(self, billed: Segment) -> (Str, Str)? {
  left = try @billed_edges.get(billed)
  right = try @billed_edges.get(billed.reversed())
  if left == right { none } else { (left, right) }
}

// A zigzag ends where a thin tip does, so any one of an edge's legs can tell.
pub fn Survey.is_thin_tip(self, billed: Segment) -> Bool {
  straight = @straightened.edges.get(billed) else return @fitted.thin_tips.has(billed)
  @fitted.thin_tips.has(straight.legs[0].fitted.edge)
}

pub fn Survey.with_legs(self, billed: Segment) -> BilledEdge {
  @straightened.edges.get(billed) else BilledEdge.as_fitted(@fitted.corners.course_of(billed))
}
