import ./drawing { path, plot, point, rectangle, slanted, upright }

fn gaps_beside_ann(owner: Str, outline: [Point]) -> List<Gap> {
  find_gaps(Survey([plot("Ann", rectangle(0, 0, 100, 9)), plot(owner, outline)], 0.05))
}

test "one corner that's just beyond the tolerance leaves a gap along the whole edge" {
  expect gaps_beside_ann("Bob", path([(0, 0), (100, -0.06), (100, -9), (0, -9)]))
    == [Gap { owner: "Ann", neighbor: "Bob", length: 100, place: point(50, 0) }]
}

test "a gap is as long as the part where the plots face each other" {
  expect gaps_beside_ann("Bob", rectangle(80, 10, 200, 20)).map(gap => gap.length) == [20]
}

test "a common boundary, a lane, a near corner and a gap in one owner's land aren't reported" {
  expect gaps_beside_ann("Bob", rectangle(0, 9, 100, 20)).is_empty()
  expect gaps_beside_ann("Bob", rectangle(0, 10.01, 100, 20)).is_empty()
  expect gaps_beside_ann("Bob", rectangle(99, 9.5, 200, 20)).is_empty()
  expect gaps_beside_ann("Ann", rectangle(0, 9.5, 100, 20)).is_empty()
}

// The rest compares gaps with a slow model, which measures from every centimeter of an edge. One
// plot has a straight edge along y = 0, and the plot to its north has a crooked one.
type Steps = Int where 0 <= it <= 30

// A straight part of the crooked edge, drawn as `pieces` equal ones.
data Leg { east: Steps, north: Steps, goes_south: Bool, pieces: Pieces }
type Pieces = Int where 1 <= it <= 4

// In centimeters, from west to east. It comes no further south than `lowest`.
fn crooked_edge(start: Int, legs: [Leg], lowest: Int) -> List<(Int, Int)> {
  var x = 0, y = lowest + start
  var corners: List<(Int, Int)> = [(x, y)]
  for leg in legs {
    for _ in 0..leg.pieces {
      x += 10 + 10 * leg.east
      y = max(lowest, y + leg.north * (if leg.goes_south { -10 } else { 10 }))
      corners.push((x, y))
    }
  }

  corners
}

fn distance(place: (F64, F64), a: (Int, Int), b: (Int, Int)) -> F64 {
  (east, north) = (F64(b.0 - a.0), F64(b.1 - a.1))
  (x, y) = (place.0 - F64(a.0), place.1 - F64(a.1))
  along = ((x * east + y * north) / (east * east + north * north)).clamp(0.0, 1.0)
  (x - along * east).hypot(y - along * north)
}

// Expects the gap that's made of these centimeters, however the map is turned.
fn expect_gap(narrow: [(F64, F64)], outlines: [(Str, List<(Int, Int)>)]) {
  is_slanted = each(false, true)
  plots = outlines.map(((owner, corners)) => {
    plot(owner, corners.map(((x, y)) => if is_slanted { slanted(x, y) } else { upright(x, y) }))
  })

  found = find_gaps(Survey(plots, 0.05))
  [gap] = found else {
    expect found.is_empty() and narrow.size <= 205
    return
  }

  expect gap.length > 2 and (gap.length.units - narrow.size).abs() <= 5
  expect narrow.any(place => {
    (x, y) = (place.0.round().to_int_clamped(), place.1.round().to_int_clamped())
    gap.place.is_near(if is_slanted { slanted(x, y) } else { upright(x, y) }, 0.03)
  })
}

fn south_plot(west: Int, east: Int) -> List<(Int, Int)> {
  [(west, 0), (west, -900), (east, -900), (east, 0)]
}

fn north_plot(crooked: [(Int, Int)]) -> List<(Int, Int)> {
  crooked + [(crooked[crooked.size - 1].0, 9000), (0, 9000)]
}

test "the gap along a straight edge is every centimeter that faces the neighbor within a meter" (
  start: Steps,
  legs: [Leg; 4],
  shift: Steps,
  width: Steps,
) {
  crooked = crooked_edge(10 * start, legs, lowest: 10)
  west = 20 * shift - 300
  east = west + 300 + 100 * width
  var narrow = List<(F64, F64)>()
  for x in max(west, 0)..min(east, crooked[crooked.size - 1].0) {
    place = (F64(x) + 0.5, 0.0)
    if any i in 1..crooked.size { distance(place, crooked[i - 1], crooked[i]) <= 100.0 } {
      narrow.push(place)
    }
  }

  expect_gap(narrow, [("Ann", south_plot(west, east)), ("Bob", north_plot(crooked))])
}

test "the gap along a crooked edge is every unshared centimeter within a meter of the neighbor" (
  start: Steps,
  legs: [Leg; 4],
) {
  // Each piece's length is rounded, so there are few of them.
  crooked = crooked_edge(10 * start, legs.map(leg => Leg { ..leg, pieces: 1 }), lowest: 0)
  var narrow = List<(F64, F64)>()
  for i in 1..crooked.size {
    (x, y) = (F64(crooked[i - 1].0), F64(crooked[i - 1].1))
    (east, north) = (F64(crooked[i].0) - x, F64(crooked[i].1) - y)
    for centimeter in 0..east.hypot(north).round().to_int_clamped() {
      along = (F64(centimeter) + 0.5) / east.hypot(north)
      if 0.0 < y + along * north <= 100.0 { narrow.push((x + along * east, y + along * north)) }
    }
  }

  expect_gap(narrow, [("Bob", south_plot(-9000, 9000)), ("Ann", north_plot(crooked))])
}
