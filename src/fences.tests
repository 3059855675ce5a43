import ./drawing { line, path, plot, point, rectangle, run, upright }

// Ann's east edge is shared with Bob up to y = 4, and with Cy from there on.
fn placed(lines: [List<Point>]) -> Placed {
  plots = [
    plot("Ann", rectangle(0, 0, 10, 10)),
    plot("Bob", rectangle(10, 0, 20, 4)),
    plot("Cy", rectangle(10, 4, 20, 10)),
  ]
  place_fences(Survey(plots, 0.05), lines)
}

test "a fence is cut where it passes from one neighbor to the next" {
  runs = placed([path([(10, 7), (10, 1)])])
  expect runs.size == 4
  expect runs.get(line(10, 0, 10, 4)) == [run(100, 400, 0)]
  expect runs.get(line(10, 4, 10, 0)) == [run(0, 300, 0)]
  expect runs.get(line(10, 4, 10, 10)) == [run(0, 300, 0)]
}

test "fences that were measured a little off still meet each other and the corners" {
  runs = placed([path([(10.02, 2.02), (10.03, 3.97)]), path([(10, -0.04), (9.99, 2.04)])])
  expect runs.get(line(10, 0, 10, 4)) == [run(0, 204, 1), run(204, 400, 0)]
}

test "a fence may go all the way around a plot" {
  around = rectangle(10, 0, 20, 4) + [point(10, 0)]
  expect placed([around]).size == 8
}

test "a fence that strays from the edges is refused" {
  expect placed([path([(10, 0), (10, 2), (10.06, 3)])]) fails :fence_leaves_edges(
    1,
    line(10, 2, 10.06, 3),
  )
  expect placed([path([(0, 0), (10, 10)])]) fails :fence_leaves_edges(1, line(0, 0, 10, 10))
}

test "a length can't have two fences on record" {
  expect placed([path([(10, 0), (10, 3)]), path([(10, 4), (10, 2)])]) fails :fences_overlap(
    1,
    2,
    point(10, 2),
  )
}

test "fences may overlap by three times the tolerance, and no more" {
  first = path([(10, 0), (10, 3)])
  expect placed([first, path([(10, 2.85), (10, 4)])]) succeeds
  expect placed([first, path([(10, 2.84), (10, 4)])]) fails :fences_overlap(1, 2, point(10, 2.84))
}

test "a fence that's on record twice is refused, however short its pieces are" {
  dotted = List.filled_by(20, i => upright(1000, 100 + 6 * i))
  expect placed([dotted, dotted]) fails :fences_overlap(1, 2, point(10, 1.12))
}

test "a fence may step back a little at each point, but not as far as a mistyped one takes it" {
  stumbling = path([(10, 0), (10, 1.1), (10, 1), (10, 2.1), (10, 2), (10, 4)])
  expect placed([stumbling]) succeeds
  expect placed([stumbling, path([(10, 3), (10, 4)])]) fails :fences_overlap(1, 2, point(10, 3))
  expect placed([path([(10, 0), (10, 3), (10, 1)])]) fails :fences_overlap(1, 1, point(10, 1))
}

test "a fence needs two ends" {
  points = each(path([]), path([(10, 1)]), path([(10, 1), (10, 1.02)]))
  expect placed([points]) fails :fence_has_no_length(1)
}

test "fences may meet in the middle of an edge whose length is odd" {
  plots = [
    plot("Ann", path([(0, 0), (30, 30), (0, 30)])),
    plot("Bob", path([(0, 0), (30, 0), (30, 30)])),
  ]
  runs = place_fences(Survey(plots, 0.05), [path([(0, 0), (15, 15)]), path([(15, 15), (30, 30)])])
  expect runs.get(line(0, 0, 30, 30)) == [run(0, 2122, 0), run(2122, 4243, 1)]
}

test "a short fence at a corner is on the edge that it's closer to" {
  runs = placed([path([(10, 0), (10.04, 0.05)])])
  expect runs.get(line(10, 0, 10, 4)) == [run(0, 5, 0)]
  expect runs.size == 2
}

test "a fence that steps across an edge is on it before and after the step" {
  runs = placed([path([(9.96, 1), (9.96, 2), (10.04, 2), (10.04, 3)])])
  expect runs.get(line(10, 0, 10, 4)) == [run(100, 300, 0)]
}
