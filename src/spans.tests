import ./drawing { line }

test "spans that overlap or touch are joined" {
  parts = [(7, 9), (0, 4), (1, 2), (4, 6)].map(((from, to)) => Span { from, to })
  expect joined(parts) == [Span { from: 0, to: 6 }, Span { from: 7, to: 9 }]
}

test "a span without others keeps what's before, between and after them" {
  others = [(0, 1), (3, 4), (4, 5), (7, 8), (11, 12)].map(((from, to)) => Span { from, to })
  expect Span { from: 2, to: 10 }.without(others).map(part => (part.from, part.to))
    == [(2, 3), (5, 7), (8, 10)]
  expect Span { from: 3, to: 5 }.without(others).is_empty()
}

test "a span is cut once at each end of the others that's inside it, even at a single place" {
  others = [(7, 12), (0, 4), (4, 4), (5, 5), (2, 7)].map(((from, to)) => Span { from, to })
  expect Span { from: 2, to: 10 }.cut_by(others).map(part => (part.from, part.to))
    == [(2, 4), (4, 5), (5, 7), (7, 10)]
  expect Span { from: 3, to: 3 }.cut_by(others).is_empty()
}

test "the flanked part is measured straight out, on either side and in either direction" {
  (edge, other) = (line(0, 0, 10, 0), line(2, -3, 8, 3))
  expect flanked_part(edge, each(other, other.reversed()), 1) == Span { from: 400, to: 600 }
  expect flanked_part(edge, line(5, -3, 5, 3), 1) is none
}

test "the near part reaches past the other edge's ends, and the facing part doesn't" {
  (edge, other) = (line(0, 0, 10, 0), line(6, -0.6, 3, -0.6))
  expect near_part(edge, other, 1) == Span { from: 220, to: 680 }
  expect facing_part(edge, other) == Span { from: 300, to: 600 }
}

test "slanted edges that part slowly are measured to the centimeter" {
  // They're 0.95 m apart at the start, and 1.05 m apart 5 km on.
  expect near_part(line(0, 0, 3000, 4000), line(3000.84, 3999.37, 0.76, -0.57), 1)
    == Span { from: 0, to: 250_000 }
}

test "a part is on its edge, anywhere on the map" (edge: Segment, other: Segment) {
  for part in [near_part(edge, other, 1), facing_part(edge, other), flanked_part(edge, other, 1)] {
    if part is some(span) { expect 0 <= span.from and span.to <= edge.length() }
  }

  expect near_part(edge, edge.reversed(), 1) == Span { from: 0, to: edge.length() }
}
