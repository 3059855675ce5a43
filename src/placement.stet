// Finds which parts of which edges a fence or an assignment is on.
import ./box_tree { Bounds, BoxTree }
import ./corners { Corners, max_drift }
import ./geometry { Point, Segment }
import ./overlaps
import ./problems { LineKind }
import ./runs { Placed, Run, unbroken }
import ./spans { Span, extent }
import ./survey { Survey }

// The lines that have been placed so far, which are all of one kind.
pub type Placement {
  kind: LineKind,
  survey: read Survey,
  fitted_edges: List<Segment>,
  tree: BoxTree,
  placed: Placed = Map(),
}

pub fn Placement.new(kind: LineKind, survey: Survey) -> Placement {
  // Each edge is measured from one end only. From the other, half a centimeter would round the
  // other way, and two fences that meet there would overlap.
  edges = Set.of(survey.fitted.edges.keys().map(edge => min(edge, edge.reversed()))).keys().sorted()
  tree = BoxTree(edges.map(edge => Bounds.of_segment(edge)))
  Placement { kind, survey, fitted_edges: edges, tree }
}

// Finds the fitted edges that a line follows, once its points have been moved. One that's on no
// edge is refused, since it was probably drawn wrong, and the bills would take no account of it.
pub fn Placement.add_line(edit self, index: Size, line: [Point]) {
  fitted = @survey.fitted.corners
  reach = fitted.tolerance * 2 + max_drift(fitted.tolerance)  // the most that `is_on` can allow
  var to_place = fitted.route(line).reversed()
  if to_place.is_empty() { fail @kind.no_length(index + 1) }
  while to_place.pop() is some(piece) {
    nearby = @tree.touching(Bounds.of_point(piece.from).grown(reach))
      .map(i => @fitted_edges[i])
      .filter(edge => edge.distance_to(piece.to) <= reach)
    edge = edge_under(piece, nearby, fitted) else {
      stop = fitted.detour_from(piece) else fail @kind.leaves_edges(index + 1, piece)
      to_place.push(Segment { from: stop, to: piece.to })
      to_place.push(Segment { from: piece.from, to: stop })
      continue
    }

    (billed, span) = @survey.straightened.billed_part(edge, extent(piece, edge))
    @add_run(index, billed, span)
  }
}

// Adds a line whose billed edges are known. There's one from each of its points to the next, and it
// may be given in either direction.
pub fn Placement.add_traced(edit self, index: Size, line: [Point], edges: [Segment]) {
  for i, under in edges {
    if line[i] == line[i + 1] { continue }
    billed = min(under, under.reversed())
    @add_run(index, billed, extent(Segment { from: line[i], to: line[i + 1] }, billed))
  }
}

fn Placement.add_run(edit self, index: Size, billed: Segment, span: Span) {
  if span.length() == 0 { return }  // It steps across the edge.

  @placed.get_or_insert(billed, []).push(Run { span, index })
  @placed.get_or_insert(billed.reversed(), [])
    .push(Run { span: span.reversed(billed.length()), index })
}

// Refuses lines that overlap. It takes them as they were drawn.
pub fn Placement.finish(take self, lines: [List<Point>]) -> Placed {
  var placed = take @placed
  for _, edit on_edge in placed { on_edge.sort_by(run => run.span.from) }

  // Joining a line's runs would hide where it steps back over itself.
  overlaps.check_apart(@kind, placed, @survey)
  for _, edit on_edge in placed { on_edge = unbroken(on_edge) }

  overlaps.check_none_buried(@kind, placed, lines, @survey)
  placed
}

// A short piece at a corner is near two edges, so this picks the closer, and in a tie the one that
// it covers more of.
fn edge_under(piece: Segment, edges: [Segment], fitted: Corners) -> Segment? {
  edges
    .filter(edge => is_on(edge, piece.from, fitted) and is_on(edge, piece.to, fitted))
    .min_by(edge => {
      (edge.distance_to(piece.from) + edge.distance_to(piece.to), -extent(piece, edge).length())
    })
}

// The edge may have been moved from where it was drawn, and so may a fence that stops at a corner.
fn is_on(edge: Segment, point: Point, fitted: Corners) -> Bool {
  moved = fitted.course_of(edge).drift() + if fitted.has(point) { fitted.tolerance } else { 0 }
  edge.distance_to(point) <= fitted.tolerance + moved
}
