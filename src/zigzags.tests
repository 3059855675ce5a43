// Two neighbors each measure their boundary, at different points, and agree within the tolerance.
import random
import ./deals
import ./drawing { Turn, path, plot, upright }
import ./geometry { Coordinate, Point }
import ./next_year
import ./report
import ./samples { two_fields }
import ./settlement { settle }
import ./terrain { Zone }
import ./units { Meters }
import ./village { Assignment, Fence, Grant, Village }

// Points on a line from y = 0 to 100, with the second at `first`. It takes centimeters.
fn walked(x: Int, first: Int, step: Int) -> List<Point> {
  var points: List<Point> = [upright(x, 0)]
  for y in first..10_000 by step { points.push(upright(x, y)) }
  points + [upright(x, 10_000)]
}

fn fields(anns: [Point], bobs: [Point], tolerance: Int) -> Village {
  var village = two_fields([])
  village.plots = [
    plot("Ann", anns + path([(0, 100), (0, 0)])),
    plot("Bob", bobs + path([(100, 100), (100, 0)])),
  ]
  village.rules.tolerance = Meters.units(tolerance)
  village
}

// Bob's line is a little east of Ann's, and his points are halfway between hers.
fn staggered(tolerance: Int, apart: Int, step: Int) -> Village {
  fields(walked(5000, step, step), walked(5000 + apart, step / 2, step), tolerance)
}

test "a straight boundary isn't billed as a zigzag, whichever plot is listed first" {
  (tolerance, apart, step) = each((100, 90, 200), (50, 40, 100), (5, 4, 10))
  village = staggered(tolerance, apart, step)
  settled = settle(village)
  expect settled.cost == 1000 and report.warning_lines(settled.warnings()).is_empty()
  expect settle(Village { ..village, plots: village.plots.reversed() }) == settled
}

test "a fence on either line counts, and the grant is for its real length" {
  x: Coordinate = each(50, 50.9)
  var village = staggered(100, 90, 200)
  village.fences = [Fence { line: path([(x, 0), (x, 100)]), standard: "wire" }]
  expect settle(village).cost == 0

  village.fences[0].damage_percent = 100
  village.rules.grant = Grant { total: 5000, household_cap: 5000 }
  expect settle(village).cost == 1000 and settle(village).granted == 1000
}

test "a fence on one neighbor's line and an assignment on the other's are where they're drawn" {
  var village = staggered(100, 90, 200)
  village.fences = [Fence { ..samples.wire_fence(0, 40, 50), paid_by: "Ann" }]
  line = path([(50.9, 70), (50.9, 100)])
  village.assignments = [Assignment { owner: "Bob", line, at_own_cost: true }]
  expect settle(village).cost == 800 and samples.contributions(village) == [150, 650]
  expect stretches(village).map(stretch => stretch.length) == [35, 65]
}

test "a real bend stays when a zigzag is straightened" {
  anns = path([(0, 0)])
    + List.filled_by(25, i => upright(5000, 200 * i))
    + List.filled_by(26, i => upright(5000 + 200 * i, 5000))
    + path([(100, 100), (0, 100)])
  bobs = path([(50.6, 0)])
    + List.filled_by(24, i => upright(5060, 100 + 200 * i))
    + path([(50.6, 49.4)])
    + List.filled_by(24, i => upright(5300 + 200 * i, 4940))
    + path([(100, 49.4), (100, 0)])
  plots = [plot("Ann", anns), plot("Bob", bobs)]
  expect 980 <= settle(Village { ..staggered(100, 90, 200), plots }).cost <= 1010
}

test "a zigzag that both outlines have isn't straightened" {
  zigzag = List.filled_by(26, i => upright(5000 + 300 * (i % 2), 400 * i))
  expect settle(fields(zigzag, zigzag, 100)).cost == 1250
}

// The rest is about generated boundaries, which are straight, bent or a ring. The tolerance is 1 m,
// and places are in centimeters.
type Place = (Int, Int)

// A walk along a line with these bends. Every point is within 45 cm of the line, so that any two
// walks agree. None crowds an end, where a junction's limits apply (README.md).
fn walk(bends: [Place], edit rng: random.Rng) -> List<Place> {
  step = [40, 120, 200, 300, 900][rng.below(5)]
  noise = [0, 0, 5, 15][rng.below(4)]
  (east, north) = ((31 - noise) * rng.between(-1, 1), (31 - noise) * rng.between(-1, 1))
  var places = List<Place>()
  for at in 1..bends.size {
    (from, to) = (bends[at - 1], bends[at])
    length = (to.0 - from.0).abs() + (to.1 - from.1).abs()
    places.push(from)
    var along = rng.between(1, step) + if at == 1 { 300 } else { 0 }
    while along < length - if at == bends.size - 1 { 300 } else { 0 } {
      places.push(
        (from.0 + (to.0 - from.0) * along / length, from.1 + (to.1 - from.1) * along / length)
      )
      along += rng.between(step * 3 / 4, step * 5 / 4)
    }
  }

  (places + bends.last_items(1)).map(((x, y)) => {
    (x + east + rng.between(-noise, noise), y + north + rng.between(-noise, noise))
  })
}

// A line and the ground to one side of it.
data Walked { line: List<Point>, land: List<Point> }

// `ends` counts the boundary's ends and its junctions with another plot.
data Measured { village: Village, walks: List<Walked>, bends: List<Point>, ends: Int }

fn Measured.new(edit rng: random.Rng) -> Measured {
  shapes: List<List<Place>> = [
    [(0, 0), (0, 6000)],
    [(0, 0), (0, 2000), (1500, 2000), (1500, 4000), (0, 6000)],
    [(0, 0), (0, 2000), (-2000, 2000), (-2000, -1000), (0, -1000), (0, 0)],
  ]
  bends = shapes[rng.below(3)]
  turn: Turn = if rng.chance(0.5) { :slanted } else { :upright }
  var anns = turn.path(walk(bends, edit rng))
  var bobs = turn.path(walk(bends, edit rng))
  var walks = List<Walked>(), bobs_plots = List<List<Point>>(), ends = 0
  if bends.first() == bends.last() {
    (anns[anns.size - 1], bobs[bobs.size - 1]) = (anns[0], bobs[0])
    around =
      turn.path([(5000, 0), (5000, 5000), (-5000, 5000), (-5000, -5000), (5000, -5000), (5000, 0)])
    walks = [
      Walked { line: anns, land: anns },
      Walked { line: bobs, land: bobs.reversed() + around },
    ]
    bobs_plots = [walks[1].land]
  } else {
    west = turn.path([(-5000, 6000), (-5000, 0)])
    east = turn.path([(5000, 6000), (5000, 1000), (5000, 0)])
    walks = [Walked { line: anns, land: anns + west }, Walked { line: bobs, land: bobs + east }]
    (bobs_plots, ends) = ([walks[1].land], 2)
    if rng.chance(0.5) {
      cut = max(1, bobs.size / 8)
      (bobs_plots, ends) = ([bobs[..=cut] + east[1..], bobs[cut..] + east[..2]], 3)
    }
  }

  var village = two_fields([])
  village.plots = [plot("Ann", walks[0].land)] + bobs_plots.map(outline => plot("Bob", outline))
  village.rules.tolerance = 1
  Measured { village, walks, bends: turn.path(bends), ends }
}

fn measured() -> List<Measured> {
  var rng = random.new(1)
  List.filled_by(300, _ => Measured(edit rng))
}

fn exact_length(line: [Point]) -> F64 {
  var length = 0.0
  for i in 1..line.size {
    length += F64((line[i].x - line[i - 1].x).units).hypot(F64((line[i].y - line[i - 1].y).units))
  }

  length
}

fn stretches(village: Village) -> List<deals.Stretch> {
  settled = settle(village)
  expect report.warning_lines(settled.warnings()).is_empty()
  settled.statements().flat_map(statement => statement.stretches)
}

test "no boundary is much longer than its longer line, or loses a bend" {
  for one in measured() {
    billed = F64(stretches(one.village).sum(stretch => stretch.length).units)
    longer = max(exact_length(one.walks[0].line), exact_length(one.walks[1].line))
    expect billed <= 1.01 * longer + 100.0 * F64(one.ends)

    // Corners are merged within the tolerance, which can take that much off each end and bend.
    expect billed >= exact_length(one.bends) - 100.0 * F64(one.bends.size)
  }
}

test "the order of the plots, and of their points, makes no difference" {
  for one in measured() {
    plots = one.village.plots.reversed().map(drawn => plot(drawn.owner, drawn.outline.reversed()))
    expect settle(Village { ..one.village, plots }) == settle(one.village)
  }
}

test "a fence, a rim and an assignment along either line are on all of the boundary" {
  for one in measured() {
    length = stretches(one.village).sum(stretch => stretch.length)
    for walked in one.walks {
      village = Village {
        ..one.village,
        fences: [Fence { line: walked.line, standard: "wire", damage_percent: 50 }],
        terrain: [Zone { outline: walked.land, cost_percent: 300 }],
        assignments: [Assignment { owner: "Bob", line: walked.line }],
      }

      [stretch] = stretches(village) else panic("it's all Bob's")
      expect stretch.assigned == length
      expect stretch.jobs.map(job => (job.task, job.ground_percent, job.length))
        == [(:repair, 300, length)]
    }
  }
}

test "the printed assignments are accepted, and keep the stretches" {
  for one in measured() {
    before = stretches(one.village)
    after = stretches(Village { ..one.village, assignments: next_year.assignments(one.village) })
    expect after.size == before.size
    for i, now in after {
      expect now.assigned == now.length and now.path[0].is_near(before[i].path[0], 2)
    }
  }
}

test "outlines that agree exactly keep both neighbors' points" {
  // Each of these 100 pieces rounds up to 57 cm, and two together would be 113.
  slope = List.filled_by(101, i => upright(40 * i, 40 * i))
  anns = slope.filter(point => point.x.units % 80 == 0) + path([(0, 40)])
  plots = [plot("Ann", anns), plot("Bob", slope + path([(40, 0)]))]
  expect settle(Village { ..two_fields([]), plots }).cost == 570
}

test "a rim narrowly misses a boundary as it's straightened, and not its zigzag" {
  var village = staggered(5, 4, 10)
  village.terrain = [Zone { outline: drawing.rectangle(51, -9, 60, 109), cost_percent: 300 }]
  expect settle(village).warnings().near_misses.map(miss => miss.length) == [100]
}

test "overlaps are measured along the straightened boundary" {
  var village = staggered(100, 90, 200)
  village.assignments = [samples.at_own_cost("Ann", 0, 52), samples.at_own_cost("Bob", 49.5, 100)]
  expect samples.contributions(village) == [520, 480]
}
