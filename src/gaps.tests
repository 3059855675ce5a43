import ./drawing { Turn, path, plot, point, rectangle }
import ./geometry { Coordinate }
import ./samples { beside_ann, cost_and_gaps }
import ./settlement { settle }

fn gaps_beside_ann(owner: Str, outline: [Point]) -> List<Gap> {
  find_gaps(Survey([plot("Ann", rectangle(0, 0, 100, 9)), plot(owner, outline)], 0.05))
}

test "one corner that's just beyond the tolerance leaves a gap along the whole edge" {
  expect gaps_beside_ann("Bob", path([(0, 0), (100, -0.06), (100, -9), (0, -9)]))
    == [Gap { owner: "Ann", neighbor: "Bob", length: 100, place: point(50, 0) }]
}

test "a gap is as long as the part where the plots face each other" {
  expect gaps_beside_ann("Bob", rectangle(80, 10, 200, 20)).map(gap => gap.length) == [20]
}

test "a common boundary, a lane, a near corner and a gap in one owner's land aren't reported" {
  expect gaps_beside_ann("Bob", rectangle(0, 9, 100, 20)).is_empty()
  expect gaps_beside_ann("Bob", rectangle(0, 10.01, 100, 20)).is_empty()
  expect gaps_beside_ann("Bob", rectangle(99, 9.5, 200, 20)).is_empty()
  expect gaps_beside_ann("Ann", rectangle(0, 9.5, 100, 20)).is_empty()
}

fn lengths_beside_ann(outlines: [List<Point>]) -> List<Meters> {
  plots = outlines.map(outline => plot("Bob", outline)) + [plot("Ann", rectangle(0, 0, 100, 9))]
  find_gaps(Survey(plots, 0.05)).map(gap => gap.length)
}

test "a slip of any size leaves a gap as far as it's within a meter" {
  slips: List<(Coordinate, Meters)> = [(-1, 100), (-1.01, 99.01), (-10, 10.05), (-40, 2.69)]
  for (slip, length) in slips {
    expect lengths_beside_ann([path([(0, 0), (100, slip), (100, -50), (0, -50)])]) == [length]
  }
}

test "more corners on the same line don't shorten a gap" {
  detailed = path([(0, 0), (2, -1), (2.2, -1.1), (100, -50), (0, -50)])
  expect lengths_beside_ann([detailed]) == [2.24]
}

test "a gap is listed if its parts come to more than 2 m" {
  expect lengths_beside_ann([rectangle(10, 9.5, 12, 20)]).is_empty()
  expect lengths_beside_ann([rectangle(10, 9.5, 11, 20), rectangle(30, 9.5, 31.01, 20)]) == [2.01]
}

test "a part that faces two of the neighbor's edges is counted once" {
  expect lengths_beside_ann([rectangle(10, 9.2, 40, 9.4), rectangle(30, 9.8, 60, 20)]) == [50]
}

test "edges that are back to back don't face each other" {
  north = plot("Ann", path([(0, 0), (100, 0), (100, each(0.4, 5))]))
  south = plot("Bob", path([(0, 0), (100, 0), (100, -0.4)]))
  expect find_gaps(Survey([north, south], 0.05)).is_empty()
}

test "the place is on the long part of a gap, and not at a corner" {
  outline = path([(0, 0), (5, -5), (60, -5), (60, -0.5), (80, -0.5), (80, -9), (0, -9)])
  expect gaps_beside_ann("Bob", outline)
    == [Gap { owner: "Ann", neighbor: "Bob", length: 21.41, place: point(70, 0) }]
}

test "a mistyped corner leaves a gap, unless somebody owns the sliver" {
  var village = beside_ann(path([(50, 0), (100, 0), (100, 100), (53, 100)]))
  expect cost_and_gaps(village) == (0, [33.35])

  village.plots.push(plot("Cy", path([(50, 0), (53, 100), (50, 100)])))
  expect cost_and_gaps(village) == (2000.40, [])
}

test "a gap may begin where a boundary ends" {
  village = beside_ann(path([(50, 0), (100, 0), (100, 100), (53, 100), (50, 60)]))
  expect cost_and_gaps(village) == (600, [13.37])
}

test "two narrow parts are one gap, whose place is on one of them" {
  village = beside_ann(path([(50, 0), (100, 0), (100, 100), (50, 100), (52, 50)]))
  expect cost_and_gaps(village) == (0, [50.04])

  place = settle(village).warnings().gaps[0].place
  expect place.x == 50 and (place.y < 25.1 or place.y > 74.9)
}

test "plots that never touch have a gap as far as they're within a meter" {
  village = beside_ann(path([(50.5, 0), (100, 0), (100, 100), (51.5, 100)]))
  expect cost_and_gaps(village) == (0, [50])
}

test "a lane and a wide corner aren't gaps" {
  outline = each(rectangle(51.5, 0, 100, 100), path([(50, 0), (150, 0), (150, 100)]))
  expect cost_and_gaps(beside_ann(outline)) == (0, [])
}

// The rest compares gaps with a slow model, which measures from every centimeter of an edge. One
// plot has a straight edge along y = 0, and the plot to its north has a crooked one.
type Steps = Int where 0 <= it <= 30

// A straight part of the crooked edge, drawn as `pieces` equal ones.
data Slope { east: Steps, north: Steps, goes_south: Bool, pieces: Pieces }
type Pieces = Int where 1 <= it <= 4

// In centimeters, from west to east. It comes no further south than `lowest`.
fn crooked_edge(start: Int, slopes: [Slope], lowest: Int) -> List<(Int, Int)> {
  var x = 0, y = lowest + start
  var corners: List<(Int, Int)> = [(x, y)]
  for slope in slopes {
    for _ in 0..slope.pieces {
      x += 10 + 10 * slope.east
      y = max(lowest, y + slope.north * (if slope.goes_south { -10 } else { 10 }))
      corners.push((x, y))
    }
  }

  corners
}

fn distance(place: (F64, F64), a: (Int, Int), b: (Int, Int)) -> F64 {
  (east, north) = (F64(b.0 - a.0), F64(b.1 - a.1))
  (x, y) = (place.0 - F64(a.0), place.1 - F64(a.1))
  along = ((x * east + y * north) / (east * east + north * north)).clamp(0.0, 1.0)
  (x - along * east).hypot(y - along * north)
}

// Expects the gap that's made of these centimeters, however the map is turned.
fn expect_gap(narrow: [(F64, F64)], outlines: [(Str, List<(Int, Int)>)]) {
  turn = each(Turn.all)
  plots = outlines.map(((owner, corners)) => plot(owner, turn.path(corners)))
  found = find_gaps(Survey(plots, 0.05))
  [gap] = found else {
    expect found.is_empty() and narrow.size <= 205
    return
  }

  expect gap.length > 2 and (gap.length.units - narrow.size).abs() <= 5
  expect narrow.any(place => {
    (x, y) = (place.0.round().to_int_clamped(), place.1.round().to_int_clamped())
    gap.place.is_near(turn.point(x, y), 0.03)
  })
}

fn south_plot(west: Int, east: Int) -> List<(Int, Int)> {
  [(west, 0), (west, -900), (east, -900), (east, 0)]
}

fn north_plot(crooked: [(Int, Int)]) -> List<(Int, Int)> {
  crooked + [(crooked[crooked.size - 1].0, 9000), (0, 9000)]
}

test "the gap along a straight edge is every centimeter that faces the neighbor within a meter" (
  start: Steps,
  slopes: [Slope; 4],
  shift: Steps,
  width: Steps,
) {
  crooked = crooked_edge(10 * start, slopes, lowest: 10)
  west = 20 * shift - 300
  east = west + 300 + 100 * width
  var narrow = List<(F64, F64)>()
  for x in max(west, 0)..min(east, crooked[crooked.size - 1].0) {
    place = (F64(x) + 0.5, 0.0)
    if any i in 1..crooked.size { distance(place, crooked[i - 1], crooked[i]) <= 100.0 } {
      narrow.push(place)
    }
  }

  expect_gap(narrow, [("Ann", south_plot(west, east)), ("Bob", north_plot(crooked))])
}

// The ends of the unshared part of the straight edge that this place is on.
fn unshared_around(x: F64, crooked: [(Int, Int)]) -> (Int, Int)? {
  var west = -9000
  for i in 1..crooked.size {
    if crooked[i - 1].1 > 0 or crooked[i].1 > 0 { continue }
    if x < F64(crooked[i - 1].0) { return (west, crooked[i - 1].0) }
    if x < F64(crooked[i].0) { return none }
    west = crooked[i].0
  }

  (west, 9000)
}

test "the gap along a crooked edge is every centimeter that faces the neighbor within a meter" (
  start: Steps,
  slopes: [Slope; 4],
) {
  // Each piece's length is rounded, so there are few of them.
  crooked = crooked_edge(10 * start, slopes.map(slope => Slope { ..slope, pieces: 1 }), lowest: 0)
  var narrow = List<(F64, F64)>()
  for i in 1..crooked.size {
    (x, y) = (F64(crooked[i - 1].0), F64(crooked[i - 1].1))
    (east, north) = (F64(crooked[i].0) - x, F64(crooked[i].1) - y)
    for centimeter in 0..east.hypot(north).round().to_int_clamped() {
      along = (F64(centimeter) + 0.5) / east.hypot(north)
      place = (x + along * east, y + along * north)
      straight_across = place.0 + place.1 * north / east
      (from, to) = unshared_around(straight_across, crooked) else continue
      if distance(place, (from, 0), (to, 0)) <= 100.0 { narrow.push(place) }
    }
  }

  expect_gap(narrow, [("Bob", south_plot(-9000, 9000)), ("Ann", north_plot(crooked))])
}
