// Fitting bends two neighbors' sides to each other's points. If those are close together, and on
// lines that are a little apart, that makes a zigzag, which is longer than either of them measured.
// This puts one of their own lines in its place.
import ./chains { Joints }
import ./corners { Corners, max_drift }
import ./fitting { Fitting }
import ./geometry { Point, Segment, Tolerance, length_along, squared_distance }
import ./spans { Span }
import ./straightening { BilledEdge, Leg, Straightening }

// It takes the outlines that were fitted, as they were drawn.
pub fn straighten(fitted: Fitting, outlines: [List<Point>]) -> Straightening {
  var straightened = Straightening()
  for zigzag in find_zigzags(fitted, outlines) {
    (chain, stops) = (zigzag.chain, zigzag.stops)
    if closes_up_land(stops, fitted, straightened) { continue }
    for at in 1..stops.size {
      (from, to) = (stops[at - 1], stops[at])
      edge = Segment { from: from.point, to: to.point }
      legs = legs_along(edge, chain[from.corner..=to.corner], fitted.corners)
      straightened.add(BilledEdge { edge, legs })
    }
  }

  straightened
}

// Whether a line would be both sides of a sliver.
fn closes_up_land(line: [Stop], fitted: Fitting, so_far: Straightening) -> Bool {
  (from, to) = (line[0].point, line[line.size - 1].point)
  if from == to { return line.size <= 3 }
  direct = Segment { from, to }
  line.size == 2
    and (fitted.edges.has(direct)
      or fitted.edges.has(direct.reversed())
      or so_far.edges.has(direct))
}

// Shares an edge among the fitted ones between these corners, which it replaces.
fn legs_along(edge: Segment, replaced: [Point], corners: Corners) -> List<Leg> {
  var legs = List<Leg>(), from = 0
  for at, piece in geometry.segments_along(replaced) {
    is_last = at == replaced.size - 2
    to = if is_last { edge.length() } else { max(from, edge.position_of(piece.to)) }
    legs.push(Leg { fitted: corners.course_of(piece), span: Span { from, to } })
    from = to
  }

  legs
}

// A chain of fitted corners, and the line to put in its place.
data Zigzag { chain: List<Point>, stops: List<Stop> }

// A point of one plot's own line, and the index in the chain of the corner that it stands for.
data Stop { corner: Size, point: Point }

fn find_zigzags(fitted: Fitting, outlines: [List<Point>]) -> List<Zigzag> {
  joints = Joints(fitted)
  var found = List<Zigzag>(), sides = Map<Size, Set<Segment>>()
  for chain in joints.chains() {
    // Most are so nearly straight that no line could be much shorter.
    if not is_detour(chain, [chain[0], chain[chain.size - 1]]) { continue }

    first = Segment { from: chain[0], to: chain[1] }
    plots = [plot_beside(first, fitted), plot_beside(first.reversed(), fitted)]
    for plot in plots {
      if not sides.has(plot) {
        sides[plot] = Set.of(geometry.segments_around(outlines[plot]))
      }
    }

    // The shorter one is taken, or else a boundary of several chains could be longer than both.
    lines = [(plots[0], plots[1]), (plots[1], plots[0])].map(((own, other)) => {
      Drawing { own: sides[own], other: sides[other], corners: fitted.corners, joints }.line_of(
        chain
      )
    })

    stops = lines.min_by(line => (length_along(points_of(line)), points_of(line))) else panic("two")
    if is_detour(chain, points_of(stops)) { found.push(Zigzag { chain, stops }) }
  }

  found
}

fn plot_beside(edge: Segment, fitted: Fitting) -> Size {
  fitted.edges.get(edge) else panic("a chain has a plot on each side")
}

// Up to half a percent is let be, so that an ordinary survey's boundary keeps all of its corners.
fn is_detour(chain: [Point], line: [Point]) -> Bool {
  200 * length_along(chain) > 201 * length_along(line)
}

fn points_of(line: [Stop]) -> List<Point> { line.map(stop => stop.point) }

// The sides of one plot and of its neighbor, as they were drawn.
type Drawing {
  own: read Set<Segment>,
  other: read Set<Segment>,
  corners: read Corners,
  joints: read Joints,
}

// A chain as this plot drew it.
fn Drawing.line_of(self, chain: [Point]) -> List<Stop> {
  var stops = List<Stop>()
  for corner, place in chain {
    is_end = corner == 0 or corner == chain.size - 1
    point = if is_end { place } else { @point_for(place) else continue }
    if stops.last_items(2) is [before, last] {
      if is_overshoot(before.point, last.point, point, @corners.tolerance) { _ = stops.pop() }
    }

    stops.push(Stop { corner, point })
  }

  end = stops.size - 1
  stops[0].point = @end_for(stops[0].point, stops[1].point)
  stops[end].point = @end_for(stops[end].point, stops[end - 1].point)
  stops
}

// A corner that's right on the plot's side stays, so outlines that agree exactly make no zigzag.
fn Drawing.point_for(self, corner: Point) -> Point? {
  if @corners.sides_of(@own, corner).any(side => side.distance_to(corner) == 0) { return corner }
  @corners.points_of(@own, corner).min_by(point => (squared_distance(point, corner), point))
}

// Fitting can cut a zigzag's end short, by bending the plot's next side to one of its corners. So
// the line goes on to the furthest of its points there that's still beside the neighbor. But an end
// stays where another chain meets it, or ends so close that the two might then overlap.
fn Drawing.end_for(self, end: Point, before: Point) -> Point {
  // The next side only bends to corners that it passes, so no more than this was cut off.
  reach = max_drift(@corners.tolerance)

  // Another chain's end may go on as far toward this one.
  loose_ends = @corners.near(end, reach * 2).filter(corner => @joints.shared_at(corner) == 1)
  if loose_ends != [end] { return end }

  var points: List<Point> = [end]
  for corner in @corners.near(end, reach) {
    if corner != end and @joints.shared_at(corner) > 0 { continue }
    beside = @corners.sides_of(@other, corner)
    for point in @corners.points_of(@own, corner) {
      if beside.any(side => side.is_near(point, @corners.tolerance)) { points.push(point) }
    }
  }

  points.max_by(point => (squared_distance(point, before), point)) else panic("it has the end")
}

// Fitting can put points that are close together out of order, and the line would then step back.
fn is_overshoot(before: Point, point: Point, after: Point, tolerance: Tolerance) -> Bool {
  longer_step = max(squared_distance(before, point), squared_distance(point, after))
  (point.is_near(before, tolerance) or point.is_near(after, tolerance))
    and longer_step > squared_distance(before, after)
}
