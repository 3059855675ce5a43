import ./drawing { path, plot, point, rectangle }
import ./geometry { Coordinate }
import ./samples { row_of_three }
import ./settlement { settle }
import ./terrain { Zone }
import ./units { Money }
import ./village { Village }

// Ann and Bob's boundary is at x = 50, and Bob and Cy's at x = 100.
fn with_bogs(outlines: [List<Point>]) -> Village {
  Village {
    ..row_of_three(),
    terrain: outlines.map(outline => Zone { outline, cost_percent: 300 }),
  }
}

// What Ann and Bob's boundary costs without Cy's plot, and the lengths that are listed.
fn cost_and_misses(outline: [Point]) -> (Money, List<Meters>) {
  var village = with_bogs([copy outline])
  _ = village.plots.pop()
  settled = settle(village)
  (settled.cost, settled.near_misses.map(miss => miss.length))
}

fn leaning_to(x: Coordinate) -> List<Point> { path([(50, 0), (80, 0), (80, 100), (x, 100)]) }

test "a rim that leaves a boundary misses it for as far as it's within a meter" {
  expect cost_and_misses(leaning_to(50.05)) == (3000, [])
  expect cost_and_misses(leaning_to(50.06)) == (1000, [100])
  expect cost_and_misses(leaning_to(52)) == (1000, [50])
  expect cost_and_misses(leaning_to(70)) == (1000, [])
}

test "a near miss is listed if it's more than 10 m" {
  expect cost_and_misses(rectangle(20, 30, 49.5, 42)) == (1000, [12])
  expect cost_and_misses(rectangle(20, 30, 49.5, 40.01)) == (1000, [10.01])
  expect cost_and_misses(rectangle(20, 30, 49.5, 40)) == (1000, [])
}

test "a rim may follow one part of a boundary and miss the rest" {
  outline = path([(50, 0), (80, 0), (80, 100), (50.5, 100), (50.5, 40), (50, 40)])
  expect cost_and_misses(outline) == (1800, [60])
}

test "a zone that covers a boundary, keeps clear of it or crosses it squarely isn't listed" {
  expect cost_and_misses(rectangle(49.5, 0, 80, 100)) == (3000, [])
  expect cost_and_misses(rectangle(20, 0, 48.99, 100)) == (1000, [])
  expect cost_and_misses(rectangle(40, 80, 60, 120)) == (1400, [])
}

test "each zone and pair of owners has its own total, in order" {
  outlines = [
    rectangle(100.5, 0, 120, 20),
    rectangle(50.5, 40, 99.5, 70),
    rectangle(50.5, 80, 99.5, 86),
    rectangle(50.5, 90, 99.5, 96),
  ]
  expect settle(with_bogs(outlines)).near_misses == [
    NearMiss { zone: 1, owner: "Bob", neighbor: "Cy", length: 20, place: point(100, 10) },
    NearMiss { zone: 2, owner: "Ann", neighbor: "Bob", length: 30, place: point(50, 55) },
    NearMiss { zone: 2, owner: "Bob", neighbor: "Cy", length: 30, place: point(100, 55) },
  ]
}

test "two owners' separate boundaries are added up" {
  var village = with_bogs([path([(50.5, 0), (99.5, 0), (99.5, 6), (70, 6), (70, 5), (50.5, 5)])])
  village.plots[2].owner = "Ann"
  expect settle(village).near_misses
    == [NearMiss { zone: 1, owner: "Ann", neighbor: "Bob", length: 11, place: point(100, 3) }]
}

test "the longest part may have corners on it" {
  comb =
    path([(49.5, 0), (49.5, 12), (40, 12), (40, 50), (49.5, 50), (49.5, 58), (30, 58), (30, 0)])
  var village = with_bogs([comb])
  village.plots[1].outline += path([(50, 8), (50, 4)])
  expect settle(village).near_misses.map(miss => (miss.length, miss.place)) == [(20, point(50, 6))]
}

test "the longest part may go past the start of a ring" {
  // Bob's plot is inside Ann's. The zone misses 5 m and 7 m from their first corner, and 9 m more.
  inner = rectangle(20, 20, 40, 40)
  hole = path([(0, 0), (20, 20), (20, 40), (40, 40), (40, 20), (20, 20)])
  beside_corner = path([(10, 25), (19.5, 25), (19.5, 19.5), (27, 19.5), (27, 15)])
  outline = beside_corner + path([(30, 15), (30, 19.5), (39, 19.5), (39, 10), (10, 10)])
  plots = [plot("Ann", rectangle(0, 0, 50, 50) + hole), plot("Bob", inner)]
  expect settle(Village { ..with_bogs([outline]), plots }).near_misses
      .map(miss => (miss.length, miss.place))
    == [(21, point(21, 20))]
}

test "the village's outer edge, and an edge between one owner's plots, can't be missed" {
  var village = with_bogs([rectangle(0.5, 0.5, 49.5, 99.5)])
  village.plots[1].owner = "Ann"
  expect settle(village).near_misses.is_empty()
}

test "a rim that's within the village's own tolerance misses nothing" {
  var village = with_bogs([rectangle(50.5, 0, 80, 100)])
  village.rules.tolerance = each(0.5, 2)
  expect settle(village).near_misses.is_empty()
}
