import ./drawing { path, rectangle, slanted, upright }
import ./samples { assigned, at_own_cost, enclave, row_of_three, two_fields }
import ./settlement { settle }
import ./sketches { Deed, Sketch, assignments_for }
import ./terrain { Zone }

fn a_year_on(village: Village) -> Village {
  Village { ..village, assignments: assignments(village) }
}

test "the list keeps the stretches where they are when the ground changes" {
  village = two_fields([at_own_cost("Ann", 0, 30)])
  var later = a_year_on(village)
  expect later.assignments
    == [at_own_cost("Ann", 0, 30), assigned("Ann", 30, 65), assigned("Bob", 65, 100)]
  expect assignments(later) == later.assignments
  expect settle(later).statements().map(statement => statement.contribution) == [650, 350]

  later.terrain = [Zone { outline: rectangle(40, 80, 60, 120), cost_percent: 200 }]
  [ann, bob] = settle(later).statements() else panic("two owners")
  expect assignments(later) == later.assignments
  expect ann.balancing.get("Bob") == 100 and [ann.contribution, bob.contribution] == [750, 450]
}

test "a length at own cost may be past a ring's start" {
  own = Assignment { owner: "Bob", line: path([(52, 20), (54, 20)]), at_own_cost: true }
  village = enclave([own, Assignment { owner: "Bob", line: path([(50, 30), (50, 20)]) }])

  // Bob's share of the other 38 m is 19 m, and he takes the 9 m that he lacks from the start.
  expect assignments(village)[1..] == [
    Assignment { owner: "Bob", line: path([(50, 30), (50, 20), (52, 20)]) },
    own,
    Assignment { owner: "Bob", line: path([(54, 20), (60, 20), (60, 21)]) },
  ]
}

test "with nothing at own cost, the list is the statements' stretches" (sketch: Sketch) {
  village = sketch.village(slanted)
  expect assignments(village) == settle(village).statements().flat_map(statement => {
    statement.stretches.map(stretch => Assignment { owner: statement.owner, line: stretch.path })
  })
}
