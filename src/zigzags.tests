// Two neighbors each measure their boundary, at different points, and agree within the tolerance.
import ./drawing { path, plot, rectangle, upright }
import ./geometry { Coordinate, Point }
import ./report
import ./samples { two_fields }
import ./settlement { settle }
import ./units { Meters }
import ./village { Fence, Grant, Village }

// Points on a line from y = 0 to 100, with the second at `first`. It takes centimeters.
fn walked(x: Int, first: Int, step: Int) -> List<Point> {
  var points: List<Point> = [upright(x, 0)]
  for y in first..10_000 by step { points.push(upright(x, y)) }
  points + [upright(x, 10_000)]
}

fn fields(anns: [Point], bobs: [Point], tolerance: Int) -> Village {
  var village = two_fields([])
  village.plots = [
    plot("Ann", anns + path([(0, 100), (0, 0)])),
    plot("Bob", bobs + path([(100, 100), (100, 0)])),
  ]
  village.rules.tolerance = Meters.units(tolerance)
  village
}

// Bob's line is a little east of Ann's, and his points are halfway between hers.
fn staggered(tolerance: Int, apart: Int, step: Int) -> Village {
  fields(walked(5000, step, step), walked(5000 + apart, step / 2, step), tolerance)
}

test "a straight boundary isn't billed as a zigzag, whichever plot is listed first" {
  (tolerance, apart, step) = each((100, 90, 200), (50, 40, 100), (5, 4, 10))
  village = staggered(tolerance, apart, step)
  settled = settle(village)
  expect settled.cost == 1000 and report.warnings(settled).is_empty()
  expect settle(Village { ..village, plots: village.plots.reversed() }) == settled
}

test "a fence on either line counts, and the grant is for its real length" {
  x: Coordinate = each(50, 50.9)
  var village = staggered(100, 90, 200)
  village.fences = [Fence { line: path([(x, 0), (x, 100)]), standard: "wire" }]
  expect settle(village).cost == 0

  village.fences[0].damage_percent = 100
  village.rules.grant = Grant { total: 5000, household_cap: 5000 }
  expect settle(village).cost == 1000 and settle(village).granted == 1000
}

test "a real bend stays" {
  anns = path([(0, 0)])
    + List.filled_by(25, i => upright(5000, 200 * i))
    + List.filled_by(26, i => upright(5000 + 200 * i, 5000))
    + path([(100, 100), (0, 100)])
  bobs = path([(50.6, 0)])
    + List.filled_by(24, i => upright(5060, 100 + 200 * i))
    + path([(50.6, 49.4)])
    + List.filled_by(24, i => upright(5300 + 200 * i, 4940))
    + path([(100, 49.4), (100, 0)])
  plots = [plot("Ann", anns), plot("Bob", bobs)]
  expect 980 <= settle(Village { ..staggered(100, 90, 200), plots }).cost <= 1010
}

test "so does a zigzag that both outlines have" {
  zigzag = List.filled_by(26, i => upright(5000 + 300 * (i % 2), 400 * i))
  expect settle(fields(zigzag, zigzag, 100)).cost == 1250
}
