// Refuses fences, or assignments, that are on the same length of an edge. Two may overlap a little,
// but each has to have some length to itself. Neither rule holds along a plot's thin tip, where one
// edge stands for both of its sides.
import ./geometry { Point, Tolerance }
import ./problems { LineKind, Problem }
import ./runs { Placed, each_part }
import ./survey { Survey }

// How many centimeters a line may seem to go past the place where it ends. That place and the
// line's end may be the tolerance apart, and each may have been moved by as much again.
pub fn leeway(survey: Survey) -> Int { 3 * survey.tolerance().units }

// Two lines' overlaps are added up, so that one of many short pieces is judged like any other.
// A line's own steps back aren't, since it may seem to take one at each of its points.
pub fn check_apart(kind: LineKind, placed: Placed, survey: Survey) {
  var overlaps = Map<(Size, Size), Int>()
  for edge, runs in placed {
    if edge.reversed() < edge or survey.is_thin_tip(edge) { continue }
    var furthest = copy runs[0]
    for run in runs[1..] {
      (one, other) = (furthest.index, run.index)
      if run.span.overlap(furthest.span) is some(both) {
        edit overlap = overlaps.get_or_insert((min(one, other), max(one, other)), 0)
        if one == other { overlap = 0 }
        overlap += both.length()
        if overlap > leeway(survey) {
          fail kind.overlap(one + 1, other + 1, edge.point_at(both.from))
        }
      }

      if run.span.to > furthest.span.to { furthest = run }
    }
  }
}

// A line is buried if it lies wholly on others. However short it is, it would be lost under them,
// or would hide part of them, by which is listed first.
pub fn check_none_buried(kind: LineKind, placed: Placed, lines: [List<Point>], survey: Survey) {
  (tolerance, allowed) = (survey.tolerance(), leeway(survey))

  // An assignment that's this short may be a stretch from an earlier settlement.
  slight = if kind == :assignment { tolerance.units } else { 0 }
  for index, line in exposures(placed, survey) {
    if line.alone_and_shared > 0 or geometry.length_along(lines[index]) <= slight { continue }

    // The lines on a thin tip's two sides only seem to be on each other, and long ones may seem to
    // go a little past it.
    if line.off_tips <= (if line.on_tips > allowed { allowed } else { 0 }) { continue }

    // Among a junction's corners, part of a line may only seem to turn off the boundary.
    may_be_astray = line.shared > 0 and line.alone <= allowed
    if line.alone == 0 or (may_be_astray and is_drawn_on_others(index, lines, tolerance)) {
      fail overlap_of(kind, index, placed)
    }
  }
}

// How many centimeters of a line are of each kind. It's alone where no other line is.
data Exposure {
  shared: Int = 0,  // between two owners
  on_tips: Int = 0,
  off_tips: Int = 0,
  alone: Int = 0,
  alone_and_shared: Int = 0,
}

fn exposures(placed: Placed, survey: Survey) -> Map<Size, Exposure> {
  var lines = Map<Size, Exposure>()
  for edge, runs in placed {
    if edge.reversed() < edge { continue }
    (is_shared, is_tip) = (survey.owners_beside(edge) is not none, survey.is_thin_tip(edge))
    each_part(runs, (part, open) => {
      is_alone = open.all(run => run.index == open[0].index)
      for run in open {
        edit line = lines.get_or_insert(run.index, Exposure {})
        if is_shared { line.shared += part.length() }
        if is_tip { line.on_tips += part.length() } else { line.off_tips += part.length() }
        if is_alone { line.alone += part.length() }
        if is_alone and is_shared { line.alone_and_shared += part.length() }
      }
    })
  }

  lines
}

fn is_drawn_on_others(index: Size, lines: [List<Point>], tolerance: Tolerance) -> Bool {
  others = (lines[..index] + lines[index + 1..]).flat_map(line => geometry.segments_along(line))
  lines[index].all(point => others.any(piece => piece.is_near(point, tolerance)))
}

// Names the buried line first.
fn overlap_of(kind: LineKind, index: Size, placed: Placed) -> Problem {
  for edge, runs in placed {
    if edge.reversed() < edge { continue }
    for own in runs.filter(run => run.index == index) {
      for other in runs.filter(run => run.index != index) {
        both = own.span.overlap(other.span) else continue
        return kind.overlap(index + 1, other.index + 1, edge.point_at(both.from))
      }
    }
  }

  panic("a buried line is on another")
}
