import ./drawing { Turn, path, plot, point, rectangle }
import ./geometry { Coordinate, Segment }
import ./register { Register }
import ./samples { row_of_three, with_bog }
import ./settlement { settle }
import ./sketches { Sketch }
import ./survey { Survey }
import ./terrain { Zone }
import ./units { Money }
import ./village { Village }

// Ann and Bob's boundary is at x = 50, and Bob and Cy's at x = 100.
fn with_bogs(outlines: [List<Point>]) -> Village {
  Village {
    ..row_of_three(),
    terrain: outlines.map(outline => Zone { outline, cost_percent: 300 }),
  }
}

// What Ann and Bob's boundary costs without Cy's plot, and the lengths that are listed.
fn cost_and_misses(outline: [Point]) -> (Money, List<Meters>) {
  settled = settle(with_bog(outline))
  (settled.cost, settled.warnings().near_misses.map(miss => miss.length))
}

fn leaning_to(x: Coordinate) -> List<Point> { path([(50, 0), (80, 0), (80, 100), (x, 100)]) }

test "a rim that leaves a boundary misses it for as far as it's within a meter" {
  expect cost_and_misses(leaning_to(50.05)) == (3000, [])
  expect cost_and_misses(leaning_to(50.06)) == (1000, [100])
  expect cost_and_misses(leaning_to(52)) == (1000, [50])
  expect cost_and_misses(leaning_to(70)) == (1000, [])
}

test "a near miss is listed if it's more than 10 m" {
  expect cost_and_misses(rectangle(20, 30, 49.5, 42)) == (1000, [12])
  expect cost_and_misses(rectangle(20, 30, 49.5, 40.01)) == (1000, [10.01])
  expect cost_and_misses(rectangle(20, 30, 49.5, 40)) == (1000, [])
}

test "a rim may follow one part of a boundary and miss the rest" {
  outline = path([(50, 0), (80, 0), (80, 100), (50.5, 100), (50.5, 40), (50, 40)])
  expect cost_and_misses(outline) == (1800, [60])
}

test "a zone that covers a boundary, keeps clear of it or crosses it squarely isn't listed" {
  expect cost_and_misses(rectangle(49.5, 0, 80, 100)) == (3000, [])
  expect cost_and_misses(rectangle(20, 0, 48.99, 100)) == (1000, [])
  expect cost_and_misses(rectangle(40, 80, 60, 120)) == (1400, [])
}

test "each zone and pair of owners has its own total, in order" {
  outlines = [
    rectangle(100.5, 0, 120, 20),
    rectangle(50.5, 40, 99.5, 70),
    rectangle(50.5, 80, 99.5, 86),
    rectangle(50.5, 90, 99.5, 96),
  ]
  expect settle(with_bogs(outlines)).warnings().near_misses == [
    NearMiss { zone: 1, owner: "Bob", neighbor: "Cy", length: 20, place: point(100, 10) },
    NearMiss { zone: 2, owner: "Ann", neighbor: "Bob", length: 30, place: point(50, 55) },
    NearMiss { zone: 2, owner: "Bob", neighbor: "Cy", length: 30, place: point(100, 55) },
  ]
}

test "two owners' separate boundaries are added up" {
  var village = with_bogs([path([(50.5, 0), (99.5, 0), (99.5, 6), (70, 6), (70, 5), (50.5, 5)])])
  village.plots[2].owner = "Ann"
  expect settle(village).warnings().near_misses
    == [NearMiss { zone: 1, owner: "Ann", neighbor: "Bob", length: 11, place: point(100, 3) }]
}

test "the longest part may have corners on it" {
  comb =
    path([(49.5, 0), (49.5, 12), (40, 12), (40, 50), (49.5, 50), (49.5, 58), (30, 58), (30, 0)])
  var village = with_bogs([comb])
  village.plots[1].outline += path([(50, 8), (50, 4)])
  expect settle(village).warnings().near_misses.map(miss => (miss.length, miss.place))
    == [(20, point(50, 6))]
}

test "the longest part may go past the start of a ring" {
  // Bob's plot is inside Ann's. The zone misses 5 m and 7 m from their first corner, and 9 m more.
  inner = rectangle(20, 20, 40, 40)
  hole = path([(0, 0), (20, 20), (20, 40), (40, 40), (40, 20), (20, 20)])
  beside_corner = path([(10, 25), (19.5, 25), (19.5, 19.5), (27, 19.5), (27, 15)])
  outline = beside_corner + path([(30, 15), (30, 19.5), (39, 19.5), (39, 10), (10, 10)])
  plots = [plot("Ann", rectangle(0, 0, 50, 50) + hole), plot("Bob", inner)]
  expect settle(Village { ..with_bogs([outline]), plots })
      .warnings().near_misses
      .map(miss => (miss.length, miss.place))
    == [(21, point(21, 20))]
}

test "the village's outer edge, and an edge between one owner's plots, can't be missed" {
  var village = with_bogs([rectangle(0.5, 0.5, 49.5, 99.5)])
  village.plots[1].owner = "Ann"
  expect settle(village).warnings().near_misses.is_empty()
}

test "a rim that's within the village's own tolerance misses nothing" {
  var village = with_bogs([rectangle(50.5, 0, 80, 100)])
  village.rules.tolerance = each(0.5, 2)
  expect settle(village).warnings().near_misses.is_empty()
}

// The rest compares with a slow model, which looks straight out from every centimeter of a
// boundary. It takes a zone to cover what's priced as its ground in a village with no other.
type Place = (F64, F64)

fn place_of(point: Point) -> Place { (F64(point.x.units), F64(point.y.units)) }

// Whether a side crosses the line that goes a meter each way from a place, square to the edge.
fn is_straight_out(side: Segment, place: Place, edge: Segment) -> Bool {
  (east, north) = (F64((edge.to.x - edge.from.x).units), F64((edge.to.y - edge.from.y).units))
  (a, b) = (place_of(side.from), place_of(side.to))
  before = (a.0 - place.0) * east + (a.1 - place.1) * north
  after = (b.0 - place.0) * east + (b.1 - place.1) * north
  if (before < 0.0) == (after < 0.0) { return false }
  along = before / (before - after)
  (a.0 - place.0 + along * (b.0 - a.0)).hypot(a.1 - place.1 + along * (b.1 - a.1)) <= 100.000001
}

// The middle of each centimeter that's missed, in unbroken runs.
fn modeled_runs(boundary: Boundary, outline: [Point], is_covered: [Bool]) -> List<List<Place>> {
  rim = geometry.segments_around(outline)
  var walked = List<Place?>()
  for edge in boundary.edges {
    (from, to) = (place_of(edge.from), place_of(edge.to))
    for centimeter in 0..edge.length() {
      along = (F64(centimeter) + 0.5) / F64(edge.length())
      place = (from.0 + along * (to.0 - from.0), from.1 + along * (to.1 - from.1))
      is_missed =
        not is_covered[walked.size] and rim.any(side => is_straight_out(side, place, edge))
      walked.push(if is_missed { place } else { none })
    }
  }

  // A ring is walked from a place that isn't missed.
  is_ring = boundary.edges[0].from == boundary.edges[boundary.edges.size - 1].to
  start = if is_ring { walked.find_where(place => place is none) else 0 } else { 0 }
  (walked[start..] + walked[..start])
    .chunks_by(place => place is none)
    .map(run => run.filter_map(place => place))
    .filter(run => not run.is_empty())
}

// Compares every total, however short, to within `slack` centimeters.
fn expect_modeled_misses(village: Village, slack: Int) {
  map = Survey(village.plots, village.rules.tolerance)
  (shared, names) = (boundaries.find_boundaries(map), Register(village))
  var modeled = Map<(Int, Text, Text), List<List<Place>>>()
  for i, zone in village.terrain {
    alone = Layout(Village { ..village, terrain: [Zone { ..zone, cost_percent: 300 }] }, map)
    for boundary in shared {
      is_covered = alone.sections(boundary, names)
        .flat_map(section => List.filled(section.length, section.ground == 300))
      modeled.get_or_insert((i + 1, boundary.left, boundary.right), [])
        .append(modeled_runs(boundary, zone.outline, is_covered))
    }
  }

  found = totals(shared, Layout(village, map))
  expect settle(village).warnings().near_misses == found.filter(miss => miss.length > 10)
  expect found.map(miss => (miss.zone, miss.owner, miss.neighbor)).is_sorted()
  for miss in found {
    runs = modeled.swap_remove((miss.zone, miss.owner, miss.neighbor)) else panic("it's repeated")
    expect (miss.length.units - runs.sum(run => run.size)).abs() <= slack

    longest = runs.map(run => run.size).max() else continue
    (x, y) = place_of(miss.place)
    expect runs.any(run => {
      run.size >= longest - slack and run.any(place => (place.0 - x).hypot(place.1 - y) < 2.0)
    })
  }

  for _, runs in modeled { expect runs.sum(run => run.size) <= slack }
}

test "on a grid, the misses are exactly the model's" (sketch: Sketch) {
  // A zone's rim may then be 75 cm from a boundary, or 150 cm.
  expect_modeled_misses(sketch.village(:slanted, scale: 5), slack: 0)
}

// The next corner of a crooked line from west to east, in steps of 10 cm. A zone is `depth` steps
// wide there.
data Bend { east: Steps, height: Height, depth: Steps }
type Steps = Int where 1 <= it <= 40
type Height = Int where -20 <= it <= 20

// In centimeters.
fn crooked(bends: [Bend], north: fn(Bend) -> Int) -> List<(Int, Int)> {
  var x = 0, corners = List<(Int, Int)>()
  for bend in bends {
    x += 50 + 30 * bend.east
    corners.push((x, 10 * north(bend)))
  }

  corners
}

test "beside a crooked boundary, a crooked zone's misses are the model's" (
  border: [Bend; 5],
  band: [Bend; 6],
  turn: Turn,
) {
  line = crooked(border, bend => bend.height)
  outlines = [
    line + [(line[4].0, 900), (line[0].0, 900)],
    line + [(line[4].0, -900), (line[0].0, -900)],
    crooked(band, bend => bend.height) + crooked(band, bend => bend.height + bend.depth).reversed(),
  ].map(corners => turn.path(corners))

  // A part may end at the very middle of a centimeter, which can be rounded either way.
  plots = [plot("Ann", outlines[0]), plot("Bob", outlines[1])]
  expect_modeled_misses(Village { ..with_bogs([outlines[2]]), plots }, slack: 2)
}
