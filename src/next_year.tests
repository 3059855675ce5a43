import random
import ./drawing { Turn, path, plot, rectangle }
import ./fitting
import ./samples { assigned, at_own_cost, enclave, row_of_three, statements, two_fields }
import ./sketches { Deed, Sketch, assignments_for }
import ./terrain { Zone }
import ./units { Meters }
import ./village { Agreement, Owner }

fn a_year_on(village: Village) -> Village {
  Village { ..village, assignments: assignments(village) }
}

test "the list keeps the stretches where they are when the ground changes" {
  village = two_fields([at_own_cost("Ann", 0, 30)])
  var later = a_year_on(village)
  expect later.assignments
    == [at_own_cost("Ann", 0, 30), assigned("Ann", 30, 65), assigned("Bob", 65, 100)]
  expect assignments(later) == later.assignments
  expect statements(later).map(statement => statement.contribution) == [650, 350]

  later.terrain = [Zone { outline: rectangle(40, 80, 60, 120), cost_percent: 200 }]
  [ann, bob] = statements(later) else panic("two owners")
  expect assignments(later) == later.assignments
  expect ann.balancing.get("Bob") == 100 and [ann.contribution, bob.contribution] == [750, 450]
}

test "a length at own cost may be past a ring's start" {
  own = Assignment { owner: "Bob", line: path([(52, 20), (54, 20)]), at_own_cost: true }
  village = enclave([own, Assignment { owner: "Bob", line: path([(50, 30), (50, 20)]) }])

  // Bob's share of the other 38 m is 19 m, and he takes the 9 m that he lacks from the start.
  expect assignments(village)[1..] == [
    Assignment { owner: "Bob", line: path([(50, 30), (50, 20), (52, 20)]) },
    own,
    Assignment { owner: "Bob", line: path([(54, 20), (60, 20), (60, 21)]) },
  ]
}

test "a stretch that's shorter than the tolerance is kept, even at a corner" {
  var village = two_fields([])
  village.plots[0].outline.insert(2, drawing.point(50, 50))

  // Only 6 cm are free, so Bob gets from 1 to 5 cm.
  south = Meters.units(each(0, 3000, 4994, 5000, 9994))
  if south > 0 { village.assignments.push(at_own_cost("Ann", 0, south)) }
  if south < 99.94 {
    village.assignments.push(at_own_cost("Ann", south + 0.06, 100))
  }

  village.rules.agreements = [Agreement { owner: "Bob", neighbor: "Ann", percent: each(20, 80) }]

  later = a_year_on(village)
  expect 0 < statements(later)[1].stretches[0].length <= 0.05
  expect assignments(later) == later.assignments
}

test "a centimeter that has no line is left to the assignments beside it" {
  var village = two_fields([])
  village.plots = [
    plot("Ann", path([(0, 0), (0.71, 0.71), (0, 1)])),
    plot("Bob", path([(0, 0), (0.71, 0.71), (1, 0)])),
  ]
  village.assignments = [
    Assignment { owner: "Ann", line: path([(0, 0), (0.18, 0.18)]), at_own_cost: true },
  ]
  village.rules.agreements = [Agreement { owner: "Ann", neighbor: "Bob", percent: 1 }]
  expect statements(village)[0].stretches[0].jobs.map(job => job.length) == [0.25, 0.01]
  expect assignments(a_year_on(village)).map(one => one.line)
    == [path([(0, 0), (0.18, 0.18)]), path([(0.18, 0.18), (0.71, 0.71)])]
}

test "with nothing at own cost, the list is the statements' stretches" (sketch: Sketch) {
  village = sketch.village(:slanted)
  expect assignments(village) == statements(village).flat_map(statement => {
    statement.stretches.map(stretch => Assignment { owner: statement.owner, line: stretch.path })
  })
}

// Every stretch, after its owner.
fn owners_stretches(village: Village) -> List<(Text, deals.Stretch)> {
  statements(village).flat_map(statement => {
    statement.stretches.map(stretch => (statement.owner, stretch))
  })
}

// Gives a village its own list, and then changes everything that could move a cut.
fn expect_stretches_stay(village: Village) {
  var later = a_year_on(village)
  later.terrain = []
  for edit agreement in later.rules.agreements { agreement.percent = 100 - agreement.percent }

  (before, after) = (owners_stretches(village), owners_stretches(later))
  expect after.size == before.size
  slack = village.rules.tolerance * 2
  for i, (owner, was) in before {
    now = after[i].1
    expect after[i].0 == owner and now.neighbor == was.neighbor and now.assigned == now.length
    expect now.path[0].is_near(was.path[0], slack)
    expect now.path[now.path.size - 1].is_near(was.path[was.path.size - 1], slack)
    expect (now.at_own_cost - was.at_own_cost).abs() <= slack * was.jobs.size
  }
}

test "a village accepts its own list, and its stretches stay" (
  sketch: Sketch,
  deeds: List<Deed>,
  turn: Turn,
) {
  listed = assignments_for(sketch.titles(deeds), turn)
  expect_stretches_stay(Village { ..sketch.village(turn), assignments: listed })
}

test "a village's own list keeps its stretches at crowded junctions, with cuts close to them" {
  var rng = random.new(4)
  for junction in fitting.junctions() {
    var village = copy junction.village
    count = village.owners.size
    village.rules.agreements = List.filled_by(count, i => Agreement {
      owner: "{i}",
      neighbor: "{(i + 1) % count}",
      percent: units.Percent([1, 50, 99][rng.below(3)]),
    })

    expect_stretches_stay(village)
  }
}

test "a village's own list keeps its stretches where a cut is on both sides of a thin tip" {
  // The middle field is 100 m long, and only 7 cm wide at its base.
  names =
    each(["Ann", "Bob", "Cy"], ["Cy", "Bob", "Ann"], ["Bob", "Ann", "Cy"], ["Ann", "Cy", "Bob"])
  var village = row_of_three()
  village.plots = [
    plot(names[0], path([(0, 0), (80, 60), (0, 60)])),
    plot(names[1], path([(0, 0), (80, 60), (80.05, 59.95)])),
    plot(names[2], path([(0, 0), (80.05, 59.95), (80, 0)])),
  ]
  village.rules.agreements = [
    Agreement { owner: names[1], neighbor: names[0], percent: each(2, 3, 97) },
    Agreement { owner: names[1], neighbor: names[2], percent: each(2, 5, 98) },
  ]
  expect_stretches_stay(village)
}
