import ./drawing { line }

test "spans that overlap or touch are joined" {
  parts = [(7, 9), (0, 4), (1, 2), (4, 6)].map(((from, to)) => Span { from, to })
  expect joined(parts) == [Span { from: 0, to: 6 }, Span { from: 7, to: 9 }]
}

test "the near part reaches past the other edge's ends, and the facing part doesn't" {
  (edge, other) = (line(0, 0, 10, 0), line(6, -0.6, 3, -0.6))
  expect near_part(edge, other, 1) == Span { from: 220, to: 680 }
  expect facing_part(edge, other) == Span { from: 300, to: 600 }
}

test "slanted edges that part slowly are measured to the centimeter" {
  // They're 0.95 m apart at the start, and 1.05 m apart 5 km on.
  expect near_part(line(0, 0, 3000, 4000), line(3000.84, 3999.37, 0.76, -0.57), 1)
    == Span { from: 0, to: 250_000 }
}

test "a part is on its edge, anywhere on the map" (edge: Segment, other: Segment) {
  for part in [near_part(edge, other, 1), facing_part(edge, other)] {
    if part is some(span) { expect 0 <= span.from and span.to <= edge.length() }
  }

  expect near_part(edge, edge.reversed(), 1) == Span { from: 0, to: edge.length() }
}
