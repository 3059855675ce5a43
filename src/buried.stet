// Finds a fence or an assignment that lies wholly on others. However short it is, it would be lost
// under them, or would hide part of them, by which is listed first.
import ./fence_lines { Fault, Run }
import ./geometry { Point, Segment, Tolerance }
import ./survey { Survey }
import ./units { Meters }

// A line that's no longer than `slight` is let be.
pub fn check_none(
  placed: Map<Segment, List<Run>>,
  lines: [List<Point>],
  slight: Meters,
  survey: Survey,
) {
  (tolerance, leeway) = (survey.corners.tolerance, fence_lines.leeway(survey))
  for index, line in exposures(placed, survey) {
    if line.alone_and_shared > 0 or geometry.length_along(lines[index]) <= slight.units { continue }

    // The lines on a thin tip's two sides only seem to be on each other, and long ones may seem to
    // go a little past it.
    if line.off_tips <= (if line.on_tips > leeway { leeway } else { 0 }) { continue }

    // Among a junction's corners, part of a line may only seem to turn off the boundary.
    may_be_astray = line.shared > 0 and line.alone <= leeway
    if line.alone == 0 or (may_be_astray and is_drawn_on_others(index, lines, tolerance)) {
      fail overlap_of(index, placed)
    }
  }
}

// How many centimeters of a line are of each kind. It's alone where no other line is.
data Exposure {
  shared: Int = 0,  // between two owners
  on_tips: Int = 0,
  off_tips: Int = 0,
  alone: Int = 0,
  alone_and_shared: Int = 0,
}

fn exposures(placed: Map<Segment, List<Run>>, survey: Survey) -> Map<Size, Exposure> {
  var lines = Map<Size, Exposure>()
  for edge, runs in placed {
    if edge.reversed() < edge { continue }
    (is_shared, is_tip) = (survey.owners_beside(edge) is not none, survey.thin_tips.has(edge))
    fence_lines.each_part(runs, (from, to, open) => {
      is_alone = open.all(run => run.line == open[0].line)
      for run in open {
        edit line = lines.get_or_insert(run.line, Exposure {})
        if is_shared { line.shared += to - from }
        if is_tip { line.on_tips += to - from } else { line.off_tips += to - from }
        if is_alone { line.alone += to - from }
        if is_alone and is_shared { line.alone_and_shared += to - from }
      }
    })
  }

  lines
}

fn is_drawn_on_others(index: Size, lines: [List<Point>], tolerance: Tolerance) -> Bool {
  others = (lines[..index] + lines[index + 1..]).flat_map(line => geometry.segments_along(line))
  lines[index].all(point => others.any(piece => piece.is_near(point, tolerance)))
}

// Names the buried line first.
fn overlap_of(index: Size, placed: Map<Segment, List<Run>>) -> Fault {
  for edge, runs in placed {
    if edge.reversed() < edge { continue }
    for own in runs.filter(run => run.line == index) {
      other = runs.first_where(run => run.line != index and run.from < own.to and own.from < run.to)
        else continue
      return :overlap(index + 1, other.line + 1, edge.point_at(max(own.from, other.from)))
    }
  }

  panic("a buried line is on another")
}
