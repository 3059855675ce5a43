import ./samples { rail, row_of_three, stone, wire }
import ./village { Agreement, Fence }

const ann_and_bob = Boundary { left: "Ann", right: "Bob", edges: [] }
const bob_and_cy = Boundary { left: "Bob", right: "Cy", edges: [] }
const all_wire = Terms { required: wire, left_wants: wire, right_wants: wire, left_percent: 50 }

fn register_after(change: fn(edit Village)) -> Register {
  var village = row_of_three()
  change(edit village)
  Register(village)
}

test "neighbors share the higher of their standards, unless the rules say the lower" {
  var village = row_of_three()
  village.owners[1].requires = "rail"
  expect Register(village).terms(ann_and_bob)
    == Terms { required: rail, left_wants: rail, right_wants: rail, left_percent: 50 }

  village.rules.shared_standard = :lower
  expect Register(village).terms(ann_and_bob) == Terms { ..all_wire, right_wants: rail }
}

test "a wish beside one neighbor takes the place of a general one" {
  register = register_after(village => {
    village.owners[1].wants = "stone"
    village.owners[1].wants_beside["Cy"] = "wire"
  })

  expect register.terms(ann_and_bob) == Terms { ..all_wire, right_wants: stone }
  expect register.terms(bob_and_cy) == all_wire
}

test "an agreement holds for its two owners, whichever it names first" {
  register = register_after(village => {
    village.rules.agreements = [Agreement { owner: "Bob", neighbor: "Ann", percent: 70 }]
  })

  expect register.terms(ann_and_bob).left_percent == 30
  expect register.terms(bob_and_cy).left_percent == 50
}

test "a name that isn't listed is refused, wherever it's used" {
  fence = Fence { line: [], standard: "wire" }
  agreement = Agreement { owner: "Ann", neighbor: "Di", percent: 70 }
  expect register_after(v => v.owners[0].requires = "x") fails :unknown_standard("x")
  expect register_after(v => v.owners[0].wants = "x") fails :unknown_standard("x")
  expect register_after(v => v.owners[0].wants_beside["Bob"] = "x") fails :unknown_standard("x")
  expect register_after(v => v.fences = [Fence { ..fence, standard: "x" }]) fails :unknown_standard(
    "x"
  )
  expect register_after(v => v.owners[0].wants_beside["Di"] = "wire") fails :unknown_owner("Di")
  expect register_after(v => v.plots[0].owner = "Di") fails :unknown_owner("Di")
  expect register_after(v => v.fences = [Fence { ..fence, paid_by: "Di" }]) fails :unknown_owner(
    "Di"
  )
  expect register_after(v => v.rules.agreements = [agreement]) fails :unknown_owner("Di")
}

test "nothing may be listed twice" {
  expect register_after(v => v.standards.push(wire)) fails :repeated_standard("wire")
  expect register_after(v => v.owners[2].name = "ANN ") fails :repeated_owner("ANN ")
  expect register_after(village => {
    village.rules.agreements = [
      Agreement { owner: "Ann", neighbor: "Bob", percent: 70 },
      Agreement { owner: "Bob", neighbor: "Ann", percent: 30 },
    ]
  }) fails :repeated_agreement("Bob", "Ann")
}

test "two owners' names may not differ only in their spacing" {
  expect register_after(village => {
    village.owners.push(Owner { name: "Cy Lee", requires: "wire" })
    village.owners.push(Owner { name: "Cy  Lee", requires: "wire" })
  }) fails :repeated_owner("Cy  Lee")
}

test "a wish or an agreement has to be between neighbors" {
  found = [ann_and_bob, bob_and_cy]
  agreement = Agreement { owner: "Cy", neighbor: "Ann", percent: 70 }
  register_after(v => v.owners[2].wants_beside["Bob"] = "rail").check_neighbors(found)
  expect register_after(v => v.owners[0].wants_beside["Cy"] = "rail")
    .check_neighbors(found) fails :not_neighbors("Ann", "Cy")
  expect register_after(v => v.rules.agreements = [agreement])
    .check_neighbors(found) fails :not_neighbors("Cy", "Ann")
}
