// Finds which parts of which edges the existing fences stand on.
import ./corners
import ./geometry { Point }
import ./placement { Placement }
import ./runs { Placed }
import ./survey { Survey }

pub fn place_fences(survey: Survey, lines: [List<Point>]) -> Placed {
  if lines.is_empty() { return Map() }

  // The plots' corners come first, so that a fence moves to them and they stay where they are.
  points = survey.fitted.corners.points + lines.flat_map(line => line).sorted()
  merged = corners.merge_close_points(points, survey.tolerance())

  var placing = Placement(:fence, survey)
  for index, line in lines { placing.add_line(index, corners.moved_points(line, merged)) }

  placing.finish(lines)
}
