// Says which of the village's lines are on which parts of an edge.
import ./geometry { Segment }

// A part of an edge, in centimeters from the edge's start, and the index of the line that's on it.
pub data Run { from: Int, to: Int, line: Size }

// The runs on each billed edge that has any, in order, for both of its directions.
pub type Placed = Map<Segment, List<Run>>

// A line has a run on each of an edge's legs, and there may be very many of those.
pub fn joined(runs: [Run]) -> List<Run> {
  var fewer = List<Run>()
  for run in runs {
    if edit fewer.last() is some(last) and last.line == run.line and run.from <= last.to {
      last.to = max(last.to, run.to)
    } else {
      fewer.push(run)
    }
  }

  fewer
}

// Cuts some runs, which are in order, wherever one begins or ends. Visits each part that any of
// them is on, with its two ends and those runs.
pub fn each_part(runs: [Run], visit: fn(Int, Int, [Run])) {
  var marks = runs.flat_map(run => [run.from, run.to]).sorted()
  marks.dedup()

  var open = List<Run>(), next = 0
  for at in 1..marks.size {
    (from, to) = (marks[at - 1], marks[at])
    while runs.get(next) is some(run) and run.from == from {
      open.push(run)
      next += 1
    }

    open.retain(run => run.to > from)
    if not open.is_empty() { visit(from, to, open) }
  }
}

// Where runs overlap, the line that's listed first counts. This leaves only that one.
pub fn first_listed(runs: [Run]) -> List<Run> {
  var apart = List<Run>()
  each_part(runs, (from, to, open) => {
    if open.map(run => run.line).min() is some(line) { apart.push(Run { from, to, line }) }
  })

  apart
}

// Of runs that are in order and don't overlap, the line on the centimeter that starts here.
pub fn line_at(apart: [Run], position: Int) -> Size? {
  run = try apart.get(apart.partition_point(run => run.to <= position))
  if run.from <= position { run.line } else { none }
}
