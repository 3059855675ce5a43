import random
import ./division_model { Held, Step, stretches_along }
import ./sections { Keeping }

fn plain(length: Int, keeping: Keeping = :free, ground: Int = 100) -> Section {
  Section { length, ground, keeping }
}

fn outline(portions: [Portion]) -> List<Text> {
  portions.map(portion => {
    end = portion.start + portion.sections.sum(section => section.length)
    "{portion.side.name} {portion.start}-{end}"
  })
}

// The left neighbor's sections and the right one's, on a boundary with nothing assigned.
fn halves(row: [Section], left_percent: Percent) -> (List<Section>, List<Section>) {
  portions = divide(row, left_percent, is_ring: false)
  (sections_of(:left, portions), sections_of(:right, portions))
}

test "even ground is cut in the middle" {
  expect halves([plain(1000)], 50) == ([plain(500)], [plain(500)])
}

test "the stretch on difficult ground is shorter" {
  expect halves([plain(600), plain(400, ground: 300)], 50)
    == ([plain(600), plain(100, ground: 300)], [plain(300, ground: 300)])
}

test "a cut between two sections leaves no empty one" {
  expect halves([plain(600), plain(200, ground: 300)], 50)
    == ([plain(600)], [plain(200, ground: 300)])
}

test "one neighbor may keep up the whole boundary" {
  whole: List<Section> = [plain(600), plain(200, ground: 300)]
  expect halves(whole, 100) == (whole, [])
  expect halves(whole, 0) == ([], whole)
}

test "with nothing assigned the left neighbor goes first, even if that makes more stretches" {
  row = [plain(1, ground: 900), plain(9, ground: 10)]
  expect outline(divide(row, 95, is_ring: each(false, true))) == ["left 0-5", "right 5-10"]
}

type UpToForty = Int where 1 <= it <= 40

// Lists the ground under each centimeter.
fn grounds(row: [Section]) -> List<Int> {
  row.flat_map(section => List.filled(section.length, Int(section.ground)))
}

test "with nothing assigned the stretches are the boundary in order, and no other cut is fairer" (
  runs: List<(UpToForty, UpToForty)>,
  percent: Percent,
) {
  row = runs.map(((length, ground)) => plain(length, ground: ground))
  (left, right) = halves(row, percent)
  (whole, first) = (grounds(row), grounds(left))
  expect first + grounds(right) == whole

  target = percent * whole.sum()
  for other in 0..=whole.size {
    expect (100 * first.sum() - target).abs() <= (100 * whole[..other].sum() - target).abs()
  }
}

test "the left neighbor starts from the far end, if that makes fewer stretches" {
  row = [plain(70), plain(30, :assigned(:left))]
  expect outline(divide(row, 50, is_ring: false)) == ["right 0-50", "left 50-100"]
}

test "a job goes on past an assignment's end, and past a ring's start" {
  row = [plain(5, :assigned(:right)), plain(25), plain(10, :assigned(:right))]
  portions = divide(row, 50, is_ring: true)
  expect outline(portions) == ["left 5-25", "right 25-45"]
  expect portions[1].sections == [plain(20)] and portions[1].assigned == 15
}

test "the odd centimeter goes to the left neighbor, whoever goes first" {
  expect outline(divide([plain(2, :assigned(:left)), plain(9)], 50, is_ring: false))
    == ["left 0-6", "right 6-11"]
  expect outline(divide([plain(2, :assigned(:right)), plain(9)], 50, is_ring: false))
    == ["right 0-5", "left 5-11"]
}

test "a neighbor who has stopped takes no easier ground further on" {
  row = [plain(4, :assigned(:left)), plain(1, ground: 900), plain(9, ground: 10)]
  expect outline(divide(row, 50, is_ring: false)) == ["left 0-4", "right 4-14"]
}

fn compare_with_model(row: [Section], percent: Percent, is_ring: Bool) {
  steps = row.flat_map(section => List.filled(section.length, Step {
    upkeep: if section.keeping is :at_own_cost(_) { 0 } else { section.ground },
    assigned_to: section.keeper().map(side => Int(side)),
  }))

  held = divide(row, percent, is_ring).map(portion => {
    length = portion.sections.sum(section => section.length)
    indexes = List.filled_by(length, i => (portion.start + i) % steps.size)
    expect portion.assigned == indexes.count(i => steps[i].assigned_to is not none)
    Held { keeper: Int(portion.side), steps: indexes }
  })

  expect held == stretches_along(steps, percent, is_ring)
}

type Small = Int where 1 <= it <= 12

test "the portions are those that trying every way gives" (
  runs: List<(Small, Small, Keeping)>,
  percent: Percent,
  is_ring: Bool,
) {
  row = runs.map(((length, ground, keeping)) => plain(length, keeping, ground))
  compare_with_model(row, percent, is_ring)
}

test "on short boundaries, where ties are common, the portions are those of trying every way" {
  var rng = random.new(1)
  keepings: List<Keeping> = [
    :free,
    :free,
    :free,
    :assigned(:left),
    :assigned(:right),
    :at_own_cost(:left),
    :at_own_cost(:right),
  ]
  for _ in 0..20_000 {
    row = List.filled_by(1 + rng.below(7), _ => {
      plain(1 + rng.below(4), keepings[rng.below(keepings.size)], 1 + rng.below(3))
    })

    compare_with_model(row, Percent(25 * rng.below(5)), is_ring: rng.below(2) == 0)
  }
}
