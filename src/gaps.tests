import ./drawing { path, plot, point, rectangle }

fn gaps_beside_ann(owner: Str, outline: [Point]) -> List<Gap> {
  find_gaps(Survey([plot("Ann", rectangle(0, 0, 100, 9)), plot(owner, outline)], 0.05))
}

test "one corner that's just beyond the tolerance leaves a gap along the whole edge" {
  expect gaps_beside_ann("Bob", path([(0, 0), (100, -0.06), (100, -9), (0, -9)]))
    == [Gap { owner: "Ann", neighbor: "Bob", length: 100, place: point(50, 0) }]
}

test "a gap is as long as the part where the plots face each other" {
  expect gaps_beside_ann("Bob", rectangle(80, 10, 200, 20)).map(gap => gap.length) == [20]
}

test "a common boundary, a lane, a near corner and a gap in one owner's land aren't reported" {
  expect gaps_beside_ann("Bob", rectangle(0, 9, 100, 20)).is_empty()
  expect gaps_beside_ann("Bob", rectangle(0, 10.01, 100, 20)).is_empty()
  expect gaps_beside_ann("Bob", rectangle(99, 9.5, 200, 20)).is_empty()
  expect gaps_beside_ann("Ann", rectangle(0, 9.5, 100, 20)).is_empty()
}
