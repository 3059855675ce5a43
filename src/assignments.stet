// Finds which parts of each boundary are already on record as one neighbor's to keep.
import ./boundaries { Boundary, Tape }
import ./corners { Corners }
import ./geometry { Point, Tolerance }
import ./placement { Placement }
import ./problems { Problem }
import ./runs { Placed, Run, first_listed, first_past }
import ./sections { Keeping, Section, Side, append, centimeters_of, length_of }
import ./spans { Span }
import ./strangers
import ./survey { Survey }
import ./tracing { Tracer }
import ./village { Assignment }

pub type Assignments { listed: List<Assignment>, runs: Placed, tolerance: Tolerance }

pub spec fn Assignments.is_empty(self) -> Bool { @runs.is_empty() }

pub fn Assignments.new(listed: [Assignment], survey: Survey, shared: [Boundary]) -> Assignments {
  claim if succeeds and listed.is_empty() { result.is_empty() }

  runs = place(listed, survey, shared)
  strangers.check_none(:assignment, runs, listed.map(one => some(one.owner)), survey)
  Assignments { listed: copy listed, runs, tolerance: survey.tolerance() }
}

// Unlike a fence's, these points only move to the plots' corners and not to each other. So where
// two assignments overlap, the first has all that it was drawn with.
fn place(listed: [Assignment], survey: Survey, shared: [Boundary]) -> Placed {
  if listed.is_empty() { return Map() }

  corners = survey.fitted.corners
  unmoved = points_of_short_lines(listed, corners)
  tracer = Tracer(shared)
  var placing = Placement(:assignment, survey)
  for index, assignment in listed {
    var line = copy assignment.line
    line.dedup()
    traced = tracer.edges_under(line, assignment.owner)
    for edit point in line {
      if unmoved.has(point) { continue }
      point = match traced {
        some(_) => survey.straightened.snapped(point, corners)
        none => corners.snapped(point)
      }
    }

    match traced {
      some(edges) => placing.add_traced(index, line, edges)
      none => placing.add_line(index, line)
    }
  }

  placing.finish(listed.map(one => one.line))
}

// A short line is refused, as a fence would be, unless it ends just where another line does. Then
// its points stay as they're drawn, since it may be a short stretch from an earlier settlement.
fn points_of_short_lines(listed: [Assignment], fitted: Corners) -> Set<Point> {
  var lines_ending = Map<Point, Int>(), points = Set<Point>()
  for assignment in listed {
    for end in Set.of(ends_of(assignment.line)) { lines_ending.increment(end) }
  }

  for index, assignment in listed {
    line = assignment.line
    if not is_short(line, fitted) { continue }
    if not ends_of(line).any(end => lines_ending.get(end) != 1) {
      fail Problem.assignment_has_no_length(index + 1)
    }

    points.extend(line)
  }

  points
}

fn ends_of(line: [Point]) -> List<Point> { line.first_items(1) + line.last_items(1) }

// Whether all of a line's points would be taken for one place, if it were a fence.
fn is_short(line: [Point], fitted: Corners) -> Bool {
  points = line.map(point => fitted.snapped(point))
  westernmost = points.min() else return true
  points.all(point => point.is_near(westernmost, fitted.tolerance))
}

// The numbers, from 1, of those that have no length along any of these boundaries.
pub fn Assignments.without_boundary(self, shared: [Boundary]) -> List<Int> {
  var found = Set<Size>()
  for boundary in shared {
    for edge in boundary.edges {
      for run in @runs.get(edge) else [] { found.add(run.index) }
    }
  }

  List.filled_by(@listed.size, index => index + 1).filter(number => not found.has(number - 1))
}

// The ground and the fence on each centimeter.
pub spec fn unmarked(row: [Section]) -> [Section] {
  centimeters_of(row).map(centimeter => Section { ..centimeter, keeping: :free })
}

// Breaks a boundary's sections wherever an assignment begins or ends, and says whose each one is.
pub fn Assignments.mark(self, take row: List<Section>, boundary: Boundary) -> List<Section> {
  claim length_of(result) == length_of(old row)
  claim unmarked(result) == unmarked(old row)
  claim if @is_empty() { result == old row }

  found = @runs_along(boundary)
  if found.is_empty() { return row }

  runs = with_slivers(first_listed(found), boundary, @tolerance)
  var marked = List<Section>(), from = 0
  for at, section in row {
    invariant length_of(marked) == from == length_of(row[..at])
    invariant unmarked(marked) == unmarked(row[..at])

    end = from + section.length
    while from < end {
      invariant unmarked(marked)
        == unmarked(row[..at]) + unmarked([section])[..from - (end - section.length)]

      (change, keeping) = match first_past(runs, from) {
        some(run) if run.span.from <= from => (run.span.to, @keeping(run, boundary))
        some(run) => (run.span.from, Keeping.free)
        none => (end, Keeping.free)
      }

      to = min(change, end)
      append(edit marked, Section { ..section, length: to - from, keeping })
      from = to
    }
  }

  marked
}

fn Assignments.keeping(self, run: Run, boundary: Boundary) -> Keeping {
  assignment = @listed[run.index]
  side: Side = if assignment.owner == boundary.left { :left } else { :right }
  if assignment.at_own_cost { :at_own_cost(side) } else { :assigned(side) }
}

// The runs of the two neighbors' assignments, in order, and measured from the boundary's start.
fn Assignments.runs_along(self, boundary: Boundary) -> List<Run> {
  claim if @is_empty() { result.is_empty() }

  if @runs.is_empty() { return [] }

  Tape(boundary).runs_along(edge => (@runs.get(edge) else []).filter(run => {
    owner = @listed[run.index].owner
    owner == boundary.left or owner == boundary.right
  }))
}

// A free part between two runs, no longer than the tolerance, joins the one that's listed first.
fn with_slivers(runs: [Run], boundary: Boundary, tolerance: Tolerance) -> List<Run> {
  var slivers = List<Run>()
  for at in 1..runs.size {
    (before, after) = (runs[at - 1], runs[at])
    span = Span { from: before.span.to, to: after.span.from }
    if span.length() <= tolerance.units {
      slivers.push(Run { span, index: min(before.index, after.index) })
    }
  }

  (first, last) = (runs[0], runs[runs.size - 1])
  ends = [Span { from: 0, to: first.span.from }, Span { from: last.span.to, to: boundary.length() }]
  if boundary.is_ring() and ends.sum(span => span.length()) <= tolerance.units {
    for span in ends {
      slivers.push(Run { span, index: min(first.index, last.index) })
    }
  }

  (runs + slivers.filter(run => run.span.length() > 0)).sorted_by(run => run.span.from)
}
