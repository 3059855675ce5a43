import ./drawing { path, plot, rectangle, run, upright }
import ./samples {
  assigned, at_own_cost, contributions, enclave, refusal, row_of_three, statements, two_fields,
  warnings_of,
}
import ./settlement { settle }
import ./terrain { Zone }
import ./units { Money }
import ./village { Agreement, Fence, Grant, Owner, Village }

const bog = Zone { outline: rectangle(40, 80, 60, 120), cost_percent: 200 }

// Says how far north each stretch begins and ends.
fn reaches(village: Village) -> List<Text> {
  statements(village).flat_map(statement => statement.stretches.map(stretch => {
    ends = [stretch.path[0], stretch.path[stretch.path.size - 1]]
    "{statement.owner} " + ends.map(end => end.y.text().without_trailing_zeros()).join("-")
  }))
}

fn bob_pays_ann(village: Village) -> Money? { statements(village)[1].balancing.get("Ann") }

test "an owner who's assigned the far end gets one stretch that includes it" {
  var village = two_fields([assigned("Ann", 70, 100)])
  expect reaches(village) == ["Ann 50-100", "Bob 0-50"] and contributions(village) == [500, 500]

  village.terrain = [bog]
  expect reaches(village) == ["Ann 60-100", "Bob 0-60"] and contributions(village) == [600, 600]
}

test "assignments in the middle make as few stretches as they can" {
  expect reaches(two_fields([assigned("Ann", 40, 60)])) == ["Ann 40-90", "Bob 0-40", "Bob 90-100"]

  village = two_fields([assigned("Bob", 0, 10), assigned("Bob", 20, 30), assigned("Ann", 10, 20)])
  expect reaches(village) == ["Ann 10-20", "Ann 60-100", "Bob 0-10", "Bob 20-60"]
}

test "an owner who's assigned more than their share is paid for it" {
  village = two_fields([assigned("Ann", 0, 40), assigned("Ann", 40.03, 80)])
  expect reaches(village) == ["Ann 0-80", "Bob 80-100"]
  expect statements(village)[0].stretches[0].assigned == 80
  expect bob_pays_ann(village) == 300 and contributions(village) == [500, 500]
}

test "a free part no longer than the tolerance joins the assignment that's listed first" {
  ann = assigned("Ann", 0, 70)
  expect reaches(two_fields([ann, assigned("Bob", 70.05, 100)]))[0] == "Ann 0-70.05"
  expect reaches(two_fields([assigned("Bob", 70.05, 100), ann]))[0] == "Ann 0-70"
  expect reaches(two_fields([ann, assigned("Bob", 70.06, 100)]))[0] == "Ann 0-70"
}

test "where assignments overlap a little, the one that's listed first counts" {
  (ann, bob) = (assigned("Ann", 0, 50.02), assigned("Bob", 50, 100))
  expect reaches(two_fields([ann, bob])) == ["Ann 0-50.02", "Bob 50.02-100"]
  expect reaches(two_fields([bob, ann])) == ["Ann 0-50", "Bob 50-100"]
  expect reaches(two_fields([assigned("Ann", 0, 50.15), bob]))[0] == "Ann 0-50.15"
}

test "a line may be a little off, may go either way, and ends at a corner that it's near" {
  bob = Assignment { owner: "Bob", line: path([(50.04, 70), (49.97, 0.03)]) }
  expect reaches(two_fields([bob])) == ["Ann 70-100", "Bob 0-70"]
}

// Ann's half has fallen down, and Bob's is sound.
fn half_fallen(assignments: [Assignment]) -> Village {
  var village = two_fields(assignments)
  village.fences = [
    Fence { line: path([(50, 0), (50, 50)]), standard: "wire", damage_percent: 100 },
    Fence { line: path([(50, 50), (50, 100)]), standard: "wire" },
  ]
  village.rules.grant = Grant { total: 1000, household_cap: 400 }
  village
}

test "an ordinary assignment leaves the cost and the grant shared" {
  village = half_fallen([assigned("Ann", 0, 50), assigned("Bob", 50, 100)])
  expect bob_pays_ann(village) == 250
  expect statements(village).map(statement => statement.grant) == [250, 250]
}

test "each owner bears the repairs at their own cost, and has the only grant for them" {
  village = half_fallen([at_own_cost("Ann", 0, 50), at_own_cost("Bob", 50, 100)])
  expect bob_pays_ann(village) == 0 and contributions(village) == [100, 0]
  expect statements(village).map(statement => statement.grant) == [400, 0]
}

test "a length at own cost counts toward neither share, whatever they've agreed" {
  var village = two_fields([at_own_cost("Ann", 0, 30)])
  expect reaches(village) == ["Ann 0-65", "Bob 65-100"] and contributions(village) == [650, 350]

  village.rules.agreements = [Agreement { owner: "Ann", neighbor: "Bob", percent: 20 }]
  expect reaches(village) == ["Ann 0-44", "Bob 44-100"] and contributions(village) == [440, 560]
}

test "a job ends at a length at own cost, which takes in the sliver that joins it" {
  village =
    two_fields([at_own_cost("Ann", 10, 20), assigned("Ann", 20.03, 30), at_own_cost("Ann", 5, 10)])
  expect statements(village)[0].stretches[0].jobs.map(job => job.length) == [5, 15.03, 37.49]
}

test "a neighbor who wants better pays the difference on a length at own cost" {
  var village = two_fields([at_own_cost("Ann", 0, 100)])
  village.owners[1].wants = "rail"
  expect reaches(village) == ["Ann 0-100"]
  expect statements(village)[0].work == 2500 and bob_pays_ann(village) == 1500
}

test "at their own cost, an owner owes the whole credit, and gets none for their own fence" {
  var village = two_fields([at_own_cost("Ann", 0, 100)])
  village.fences = [Fence { line: path([(50, 0), (50, 40)]), standard: "wire", paid_by: "Bob" }]
  expect statements(village)[0].work == 600 and bob_pays_ann(village) == -400

  village.fences[0].paid_by = "Ann"
  expect statements(village)[0].work == 600 and bob_pays_ann(village) == 0
}

test "a stretch goes on across a ring's start" {
  village = enclave([Assignment { owner: "Bob", line: path([(50, 30), (50, 20), (55, 20)]) }])
  found = statements(village).flat_map(statement => statement.stretches)
  expect found.map(stretch => stretch.path) == [
    path([(55, 20), (60, 20), (60, 30), (55, 30)]),
    path([(55, 30), (50, 30), (50, 20), (55, 20)]),
  ]
  expect found.all(stretch => stretch.length == 20 and stretch.jobs.size == 1)
}

test "a sliver across a ring's start joins the assignment that's listed first" {
  ring = Boundary { left: "Ann", right: "Bob", edges: geometry.segments_around(bog.outline) }
  runs = [run(2, 50, 1), run(90, 11_997, 0)]
  expect with_slivers(runs, ring, 0.05) == [run(0, 2, 0), runs[0], runs[1], run(11_997, 12_000, 0)]
  expect with_slivers(runs, ring, 0.04) == runs
}

test "a line may cross several boundaries, and is left out where there's none" {
  around = Assignment { owner: "Bob", line: path([(50, 60), (50, 0), (100, 0), (100, 70)]) }
  expect reaches(Village { ..row_of_three(), assignments: [around] })
    == ["Ann 60-100", "Bob 0-60", "Bob 0-70", "Cy 70-100"]

  outer = Assignment { owner: each("Ann", "Bob"), line: path([(0, 0), (0, 100)]) }
  var expected = settle(two_fields([]))
  expected.to_check.value.assignments_without_boundary = [1]
  expect settle(two_fields([outer])) == expected
}

test "a mistaken assignment is refused by its number" {
  ann = assigned("Ann", 0, 60)
  expect refusal(two_fields([ann, assigned("Bob", 50, 100)]))
    == "assignments 1 and 2 overlap near (50.00, 50.00)"
  expect refusal(two_fields([ann, assigned("Bob", 59.84, 100)]))
    == "assignments 1 and 2 overlap near (50.00, 59.84)"
  expect refusal(two_fields([Assignment { owner: "Ann", line: path([(40, 0), (40, 100)]) }]))
    == "assignment 1 follows no plot's edge from (40.00, 0.00) to (40.00, 100.00)"
  expect refusal(two_fields([assigned("Di", 0, 50)]))
    == `assignment 1 is for "Di", who isn't one of the owners`

  line = each(path([]), path([(50, 60)]), path([(50, 60), (50, 60)]), assigned("", 70, 70.05).line)
  expect refusal(two_fields([ann, Assignment { owner: "Bob", line }]))
    == "assignment 2 has no length"
}

test "a short line is accepted if it ends just where another does" {
  ann = assigned("Ann", 0, 99.98)
  expect reaches(two_fields([ann, assigned("Bob", 99.98, 100)])) == ["Ann 0-99.98", "Bob 99.98-100"]
  expect refusal(two_fields([ann, assigned("Bob", 99.99, 100)])) == "assignment 2 has no length"
}

test "a line between two other owners is refused, but within the allowance that part is free" {
  var village = Village { ..row_of_three(), assignments: [assigned("Cy", 0, 50)] }
  village.plots[2] = plot("Cy", rectangle(100, 0, 140, 30))
  village.rules.credit_earlier_work = each(true, false)
  expect refusal(village) == "assignment 1 runs between Ann and Bob, but is for someone else"

  village.assignments = [assigned("Cy", 0, 0.15)]
  expect settle(village) == settle(Village { ..village, assignments: [] })

  village.assignments.push(assigned("Bob", 0, 70))
  expect refusal(village) == "assignments 1 and 2 overlap near (50.00, 0.00)"

  // If only its end is there, it takes nothing from a neighbor's assignment that's listed after it.
  village.assignments[0].line.insert(0, drawing.point(100, 0))
  expect reaches(village)[..2] == ["Ann 70-100", "Bob 0-70"]
}

// Each line is 10 m of one of the four sides that run north, in a row of three fields.
type Upright = Int where 0 <= it <= 3
type Uprights = List<Upright> where it.size <= 10

test "every assignment is either in a statement or warned of, in order and after other warnings" (
  sides: Uprights,
  is_third_bobs: Bool,
) {
  var village = row_of_three()
  village.owners.push(Owner { name: "Di", requires: "wire" })
  if is_third_bobs { village.plots[2].owner = "Bob" }
  before = warnings_of(village)

  var expected = copy before
  for i, side in sides {
    line = [upright(5000 * side, 1000 * i), upright(5000 * side, 1000 * (i + 1))]
    village.assignments.push(Assignment { owner: "Bob", line })
    kept = statements(village)[1].stretches.sum(stretch => stretch.assigned)
    if kept.units < 1000 * (i + 1 - (expected.size - before.size)) {
      expected.push("assignment {i + 1} is on no shared boundary, so it's left out")
    }
  }

  expect warnings_of(village) == expected
}
