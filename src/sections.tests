fn plain(length: Centimeters, ground: GroundPercent = 100) -> Section { Section { length, ground } }

test "even ground is cut in the middle" {
  expect divide([plain(1000)], 50) == Division { first: [plain(500)], second: [plain(500)] }
}

test "the stretch on difficult ground is shorter" {
  expect divide([plain(600), plain(400, 300)], 50)
    == Division { first: [plain(600), plain(100, 300)], second: [plain(300, 300)] }
}

test "a cut between two sections leaves no empty one" {
  expect divide([plain(600), plain(200, 300)], 50)
    == Division { first: [plain(600)], second: [plain(200, 300)] }
}

test "one neighbor may keep up the whole boundary" {
  whole: List<Section> = [plain(600), plain(200, 300)]
  expect divide(whole, 100) == Division { first: whole, second: [] }
  expect divide(whole, 0) == Division { first: [], second: whole }
}

type Small = Int where 1 <= it <= 40

// Lists the ground under each centimeter.
fn centimeters(sections: [Section]) -> List<Int> {
  sections.flat_map(section => List.filled(section.length, Int(section.ground)))
}

test "the stretches are the boundary in order, and no other cut is fairer" (
  runs: List<(Small, Small)>,
  percent: Percent,
) {
  sections = runs.map(((length, ground)) => plain(length, ground))
  whole = centimeters(sections)
  division = divide(sections, percent)
  first = centimeters(division.first)
  expect first + centimeters(division.second) == whole

  target = percent * whole.sum()
  for other in 0..=whole.size {
    expect (100 * first.sum() - target).abs() <= (100 * whole[..other].sum() - target).abs()
  }
}
