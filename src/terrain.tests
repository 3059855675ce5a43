import ./drawing { line, path, rectangle, run, upright }
import ./samples { refusal, row_of_three, with_bog }
import ./settlement { settle }
import ./village { Village }

const eastward = BilledEdge.as_fitted(Course { edge: line(0, 0, 100, 0) })

fn parts_in(outline: [Point]) -> List<(Int, Int)> {
  terrain = Terrain([Zone { outline: copy outline, cost_percent: 200 }], 0.05)
  terrain.zones_along(eastward).map(part => (part.span.from, part.span.to))
}

test "an edge is in a zone from where it crosses in to where it crosses out" {
  expect parts_in(rectangle(20, -5, 30, 5)) == [(2000, 3000)]
  expect parts_in(path([(10, -5), (30, 15), (50, -5)])) == [(1500, 4500)]
  expect parts_in(rectangle(-9, -9, 200, 9).reversed()) == [(0, 10_000)]
  expect parts_in(rectangle(20, 1, 30, 5)).is_empty()
}

test "an edge may go through a zone twice" {
  arch = path([(10, -5), (20, -5), (20, 5), (30, 5), (30, -5), (40, -5), (40, 9), (10, 9)])
  expect parts_in(arch) == [(1000, 2000), (3000, 4000)]
}

test "an edge along a zone's rim is in it, on either side" {
  outline = each(rectangle(20, 0, 30, 5), rectangle(20, -5, 30, 0), rectangle(20, 0.05, 30, 5))
  expect parts_in(outline) == [(2000, 3000)]
}

test "an edge doesn't follow a rim if either end is beyond the tolerance" {
  ends = each(path([(20, 0.06), (30, 0)]), path([(20, 0), (30, 0.06)]))
  expect parts_in(ends + path([(25, 5)])).is_empty()
}

test "a zone that touches with one corner covers nothing" {
  expect parts_in(path([(50, 0), (60, 9), (40, 9)])).is_empty()
}

// The zone's number, and where each part starts and ends.
fn misses_of(outlines: [List<Point>]) -> List<(Int, Int, Int)> {
  Terrain(outlines.map(outline => Zone { outline, cost_percent: 200 }), 0.05)
    .misses_along(eastward)
    .map(part => (part.index + 1, part.span.from, part.span.to))
}

test "a rim narrowly misses an edge from beyond the tolerance up to a meter, on either side" {
  side = each(1, -1)
  cases: List<(Meters, Bool)> = [(0.05, false), (0.06, true), (1, true), (1.01, false)]
  for (distance, is_missed) in cases {
    expect misses_of([rectangle(20, distance * side, 30, (distance + 9) * side)])
      == if is_missed { [(1, 2000, 3000)] } else { [] }
  }
}

test "a rim that crosses an edge only misses the part that's outside the zone" {
  expect misses_of([path([(10, -2), (50, 2), (10, 9)])]) == [(1, 3000, 4000)]
  expect misses_of([rectangle(20, -0.5, 30, 0.5)]).is_empty()
}

test "a part that has two sides of one zone beside it is missed once" {
  expect misses_of([rectangle(20, 0.2, 30, 0.8)]) == [(1, 2000, 3000)]
}

test "an edge in a hole is missed by the hole's rim" {
  hole = path([(0, -9), (20, -0.5), (20, 0.5), (30, 0.5), (30, -0.5), (20, -0.5)])
  expect misses_of([rectangle(0, -9, 100, 9) + hole]) == [(1, 2000, 3000)]
}

test "a line that's drawn out and back misses nothing" {
  expect misses_of([path([(10, 0.5), (90, 0.5), (10, 0.5), (10, 9), (0, 9), (0, 0.5)])])
    == [(1, 0, 1000)]
}

test "a zone misses an edge whatever other zones cover it or miss it" {
  outlines = [rectangle(0, -9, 100, 9), rectangle(20, 0.5, 30, 9), rectangle(25, -9, 40, -0.5)]
  expect misses_of(outlines) == [(2, 2000, 3000), (3, 2500, 4000)]
}

test "the hardest zone counts, even if it's easier than ordinary ground" {
  zones = [80, 300].map(cost_percent => Zone { outline: rectangle(0, 0, 9, 9), cost_percent })
  (terrain, found) = (Terrain(zones, 0.05), [run(0, 9, 0), run(5, 7, 1)])
  expect [4, 5, 7, 9].map(position => terrain.ground_at(found, position)) == [80, 300, 80, 100]
}

test "a zone needs three corners" {
  zone = Zone { outline: path([(0, 0), (5, 5), (0, 0)]), cost_percent: 200 }
  expect Terrain([zone], 0.05) fails :terrain_has_no_area(1)
}

// A village that has this outline as the second of two zones.
fn with_second_zone(outline: [Point], tolerance: Tolerance = 0.05) -> Village {
  var village = row_of_three()
  village.terrain =
    [rectangle(0, 0, 9, 9), copy outline].map(drawn => Zone { outline: drawn, cost_percent: 200 })
  village.rules.tolerance = tolerance
  village
}

test "a zone that crosses itself at a corner is refused there, wherever it starts" {
  corners = path([(0, 0), (5, 5), (20, 20), (20, -10), (0, 10)])
  start = each(0..corners.size)
  expect refusal(with_second_zone(corners[start..] + corners[..start]))
    == "terrain 2 crosses itself near (5.00, 5.00)"
}

test "a zone may not go around anything twice" {
  square = rectangle(0, 0, 10, 10)
  again = each(square, path([(0, 0), (4, 4), (6, 4), (6, 6), (4, 6), (4, 4)]))
  expect refusal(with_second_zone(square + again)).starts_with("terrain 2 crosses itself")
}

test "corners on a slanted line enclose nothing, though they were rounded" {
  expect refusal(with_second_zone(path([(0, 0), (10, 3.33), (30, 10)]))) == "terrain 2 has no area"
}

test "a zone may be narrower than the tolerance, but may not then cross itself" {
  expect parts_in(rectangle(20, -5, 20.04, 5)) == [(2000, 2004)]
  expect refusal(with_second_zone(path([(0, 0), (1, 0), (0, 9), (1, 9)]), tolerance: 2))
    == "terrain 2 crosses itself near (0.50, 4.50)"
}

test "the lines to a hole and back may cross within the tolerance" {
  hole = path([(0, 0), (4, 4), (4, 6), (6, 6), (6, 4), (3.97, 4.03)])
  expect refusal(with_second_zone(hole + rectangle(0, 0, 10, 10))) == "accepted"
  expect refusal(with_second_zone(hole + rectangle(0, 0, 10, 10), tolerance: 0.02))
    .contains("crosses itself")
}

test "terrain whose corners are listed row by row is refused" {
  expect settle(with_bog(path([(40, 0), (70, 0), (70, 100), (40, 100)]))).cost == 3000
  expect refusal(with_bog(path([(40, 0), (70, 0), (40, 100), (70, 100)])))
    == "terrain 1 crosses itself near (55.00, 50.00)"
}

test "terrain with all its corners on one line is refused" {
  expect refusal(with_bog(path([(50, 0), (50, 50), (50, 100)]))) == "terrain 1 has no area"
}

test "terrain may have a hole" {
  hole = path([(40, 0), (45, 40), (45, 60), (55, 60), (55, 40), (45, 40)])
  expect settle(with_bog(rectangle(40, 0, 70, 100) + hole)).cost == 2600
}

test "a line that a zone goes out and back along has no difficult ground" {
  outline = path([(40, -10), (50, -10), (50, 0), (50, 100), (50, 0), (40, 0)])
  expect settle(with_bog(outline)).cost == 1000
}

test "a rim that starts anywhere within the tolerance of a slanted edge is followed" (
  rise: u8,
  start: u8,
) {
  edge = Segment { from: upright(0, 0), to: upright(10_000, 37 * Int(rise)) }
  middle = edge.point_at(4000 + Int(start))
  for north in 0..8 {
    corner = upright(middle.x.units, middle.y.units + north)
    if not edge.is_near(corner, 0.05) { continue }
    zone = Zone { outline: [corner, edge.to, upright(10_000, 20_000)], cost_percent: 200 }
    terrain = Terrain([zone], 0.05)
    found = terrain.zones_along(BilledEdge.as_fitted(Course { edge }))
    expect terrain.ground_at(found, 8000) == 200
  }
}
