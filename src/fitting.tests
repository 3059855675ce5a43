import random
import ./deals { Task }
import ./drawing { path, plot, rectangle, upright }
import ./geometry { Point }
import ./report
import ./samples { beside_ann, cost_and_gaps, row_of_three, statements, tolerance, with_plots }
import ./settlement { settle }
import ./terrain { Zone }
import ./village { Fence, Owner, Village }

// Cy is north of Bob, and has the corner of all three plots 4 cm further west than they do.
fn with_stray_corner(bobs: [Point]) -> Village {
  var village = beside_ann(bobs)
  village.plots.push(plot("Cy", rectangle(49.96, 100, 100, 130)))
  village
}

test "a third owner's corner doesn't part two plots that agree within the tolerance" {
  village = with_stray_corner(rectangle(50, 0, 100, 100) + path([(50.04, 50)]))
  expect cost_and_gaps(village) == (1500.40, [])
}

test "a third owner's corner doesn't take a boundary off a zone's rim" {
  var village = with_stray_corner(rectangle(50, 0, 100, 100))
  village.terrain = [Zone { outline: rectangle(50.03, 0, 70, 100), cost_percent: 300 }]
  expect statements(village)[0].share == 1500
}

test "a third owner's corner doesn't take a boundary out from under its fence" {
  var village = with_stray_corner(rectangle(50, 0, 100, 100))
  village.fences = [Fence { line: path([(50.03, 0), (50.03, 90)]), standard: "wire" }]
  expect statements(village)[0].share == 50
}

// The rest draws maps whose true shape is known, with every place measured within the tolerance,
// and expects the work that's on the true map. Lengths are in centimeters.

// The length of each task on each kind of ground, between two owners.
type Work = Map<((Text, Text), Task, Int), Int>

fn pair(one: Text, other: Text) -> (Text, Text) { (min(one, other), max(one, other)) }

// The village has to be accepted with no warning, and no kind of work may be out by more than this.
fn expect_work(village: Village, take missing: Work, slack: Int) {
  settled = settle(village)
  expect report.warning_lines(settled.warnings()).is_empty()
  for statement in settled.statements() {
    for stretch in statement.stretches {
      for job in stretch.jobs {
        kind = (pair(statement.owner, stretch.neighbor), job.task, job.ground_percent)
        missing.get_or_insert(kind, 0) -= job.length.units
      }
    }
  }

  for _, length in missing { expect length.abs() <= slack }
}

// How far east of a place it was measured.
type Offset = Int where -tolerance <= it <= tolerance

// Ann's east side goes from (0, 0) to (0, 10_000). Bob has one more point halfway along it, and Cy,
// who's north of Bob, has a corner at its end.
fn three_fields(bobs: Offset, cys: Offset) -> Village {
  outlines: List<(Text, List<(Int, Int)>)> = [
    ("Ann", [(0, 0), (0, 10_000), (-5000, 0)]),
    ("Bob", [(0, 0), (5000, 10_000), (0, 10_000), (bobs, 5000)]),
    ("Cy", [(cys, 10_000), (5000, 10_000), (5000, 15_000)]),
  ]
  plots = outlines.map(((owner, corners)) => plot(owner, corners.map(((x, y)) => upright(x, y))))
  with_plots(plots)
}

const beside_cy = ((pair("Bob", "Cy"), Task.build, 100), 5000)

test "a boundary is shared wherever a third owner measured its end" (bobs: Offset, cys: Offset) {
  beside_ann = ((pair("Ann", "Bob"), Task.build, 100), 10_000)
  expect_work(three_fields(bobs, cys), Map.of_pairs([beside_ann, beside_cy]), tolerance)
}

// A line from `south` to `north`, as it might be measured along Ann's east side.
fn along_ann(south: Int, north: Int, offsets: (Offset, Offset)) -> List<Point> {
  [upright(offsets.0, south), upright(offsets.1, north)]
}

test "a boundary is on a rim that follows it, however its corners were moved" (
  bobs: Offset,
  cys: Offset,
  rim: (Offset, Offset),
  is_to_west: Bool,
) {
  var village = three_fields(bobs, cys)
  outline = along_ann(0, 8000, rim) + [upright(if is_to_west { -900 } else { 900 }, 4000)]
  village.terrain = [Zone { outline, cost_percent: 300 }]
  work = [
    ((pair("Ann", "Bob"), Task.build, 300), 8000),
    ((pair("Ann", "Bob"), Task.build, 100), 2000),
    beside_cy,
  ]
  expect_work(village, Map.of_pairs(work), 10 * tolerance)
}

test "a fence is on the boundary that it follows, however its corners were moved" (
  bobs: Offset,
  cys: Offset,
  offsets: (Offset, Offset),
) {
  var village = three_fields(bobs, cys)
  village.fences = [Fence { line: along_ann(1000, 9000, offsets), standard: "wire" }]
  work = [
    ((pair("Ann", "Bob"), Task.keep, 100), 8000),
    ((pair("Ann", "Bob"), Task.build, 100), 2000),
    beside_cy,
  ]
  expect_work(village, Map.of_pairs(work), tolerance)
}

// The rest is about three to five boundaries that meet at the origin. Each goes out for 100 m or so
// along one of these bearings, which are from 26 to 37 degrees apart.
const bearings: List<(Int, Int)> = [
  (2, 0),
  (2, 1),
  (1, 2),
  (0, 2),
  (-1, 2),
  (-2, 1),
  (-2, 0),
  (-2, -1),
  (-1, -2),
  (0, -2),
  (1, -2),
  (2, -1),
]

const steps = 5000

// It's less than half the tolerance from the true place, so any two measurements agree.
fn measured(bearing: Int, step: Int, edit rng: random.Rng) -> Point {
  (east, north) = bearings[bearing % bearings.size]
  loop {
    (x, y) = (rng.below(5) - 2, rng.below(5) - 2)
    if 4 * (x * x + y * y) < tolerance * tolerance {
      return upright(east * step + x, north * step + y)
    }
  }
}

// The points of a line after the origin. Most that aren't its end are from 12 to 50 cm along it.
fn line_out(bearing: Int, edit rng: random.Rng) -> List<Point> {
  var stops: List<Int> = [steps]
  for _ in 0..rng.below(3) {
    stops.push(6 + rng.below(if rng.below(3) > 0 { 18 } else { 4000 }))
  }

  stops.sorted().map(step => measured(bearing, step, edit rng))
}

// The land between two bearings, counterclockwise. If they're opposite, it may have no corner at
// the origin.
fn sector(from: Int, to: Int, edit rng: random.Rng) -> List<Point> {
  var outline = List<Point>()
  if to - from != bearings.size / 2 or rng.below(2) == 0 { outline.push(measured(0, 0, edit rng)) }
  outline.append(line_out(from, edit rng))
  for bearing in from + 1..to { outline.push(measured(bearing, steps, edit rng)) }
  outline + line_out(to, edit rng).reversed()
}

// Owner "0" has the land between the first two bearings, and so on. The last bearing is the first
// again.
pub data Junction { bounds: List<Int>, village: Village }

fn Junction.new(edit rng: random.Rng) -> Junction {
  var all = List.filled_by(bearings.size, i => i)
  rng.shuffle(edit all)
  chosen = all[..3 + rng.below(3)].sorted()
  bounds = chosen + [chosen[0] + bearings.size]
  plots = List.filled_by(chosen.size, i => plot("{i}", sector(bounds[i], bounds[i + 1], edit rng)))
  owners = plots.map(one => Owner { name: one.owner, requires: "wire" })
  Junction { bounds, village: Village { ..row_of_three(), owners, plots } }
}

// `ground` says what's under each boundary, by its number.
fn Junction.expect_work(self, task: Task, ground: fn(Int) -> Int) {
  count = @village.plots.size
  var work: Work = Map()
  for i in 0..count {
    (east, north) = bearings[@bounds[i]]
    kind = (pair("{i}", "{(i + count - 1) % count}"), task, ground(i))
    work[kind] = (steps * steps * (east * east + north * north)).isqrt()
  }

  // A plot's sides may be taken for one line where its tip is under twice the tolerance wide.
  expect_work(@village, work, 10 * tolerance)
}

// These are always the same ones, since about one in 15,000 is still refused (README.md).
pub fn junctions() -> List<Junction> {
  var rng = random.new(1)
  List.filled_by(1000, _ => Junction(edit rng))
}

test "each boundary at a junction is shared, whatever corners there are close to it" {
  for junction in junctions() { junction.expect_work(:build, _ => 100) }
}

test "a zone that's measured around a plot has both of that plot's boundaries" {
  var rng = random.new(2)
  var all = junctions()
  for edit junction in all {
    outline = sector(junction.bounds[0], junction.bounds[1], edit rng)
    junction.village.terrain = [Zone { outline, cost_percent: 300 }]
    junction.expect_work(:build, boundary => if boundary <= 1 { 300 } else { 100 })
  }
}

test "fences that are measured up to a junction are each on their own boundary" {
  var rng = random.new(3), all = junctions()
  for edit junction in all {
    for i, one in copy junction.village.plots {
      line = [measured(0, 0, edit rng)] + line_out(junction.bounds[i], edit rng)
      junction.village.fences.push(Fence { line, standard: "wire", paid_by: one.owner })
    }

    junction.expect_work(:keep, _ => 100)
  }
}
