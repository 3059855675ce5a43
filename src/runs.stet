// Says which of the village's fences, assignments or zones are on which parts of an edge.
import ./geometry { Segment }
import ./spans { Span }

// A span, and the index in the village's list of the fence, assignment or zone that's on it.
pub data Run { span: Span, index: Size }

// The runs on each billed edge that has any, in order, for both of its directions.
pub type Placed = Map<Segment, List<Run>>

// Makes one of a line's runs that touch, and have no other line's between them in the list. A line
// has a run on each of an edge's legs, and there may be very many of those.
pub fn unbroken(runs: [Run]) -> List<Run> {
  if runs.size <= 1 { return copy runs }

  runs.chunks_by(run => run.index).flat_map(own => {
    spans.joined(own.map(run => run.span)).map(span => Run { span, index: own[0].index })
  })
}

// Cuts some runs, which are in order, wherever one begins or ends. Visits each part that any of
// them is on, with those runs.
pub fn each_part(runs: [Run], visit: fn(Span, [Run])) {
  all = runs.map(run => run.span)
  end = all.map(span => span.to).max() else return
  var open = List<Run>(), next = 0
  for part in Span { from: 0, to: end }.cut_by(all) {
    while runs.get(next) is some(run) and run.span.from == part.from {
      open.push(run)
      next += 1
    }

    open.retain(run => run.span.has(part.from))
    if not open.is_empty() { visit(part, open) }
  }
}

// Where runs overlap, the line that's listed first counts. This leaves only that one.
pub fn first_listed(runs: [Run]) -> List<Run> {
  if runs.size <= 1 { return copy runs }

  var apart = List<Run>()
  each_part(runs, (span, open) => {
    if open.min_by(run => run.index) is some(first) { apart.push(Run { span, index: first.index }) }
  })

  apart
}

// Of runs that are in order and don't overlap, the first that goes on past this position.
pub fn first_past(apart: [Run], position: Int) -> Run? {
  apart.get(apart.partition_point(run => run.span.to <= position))
}

// Of such runs, the index of the one on the centimeter that starts at this position.
pub fn index_at(apart: [Run], position: Int) -> Size? {
  run = try first_past(apart, position)
  if run.span.has(position) { run.index } else { none }
}
