import ./drawing { path }
import ./samples { row_of_three, statements, two_fields, warnings_of }
import ./settlement { settle }
import ./sketches { Deed, Sketch, assignments_for }
import ./village { Agreement, Fence, Grant, Village }
import ./geometry

const plenty: Amount = 1000
const large = Repairs { routine: 500 }

// Each owner is a household, and the cap is never reached.
fn apart(voucher: Voucher, total: Amount, owners: [(Amount, Repairs)]) -> List<Amount> {
  exact = owners.map(((grant, _)) => List.filled(1, grant))
  needs = owners.map(((_, need)) => List.filled(1, need))
  round_grants(voucher, total, plenty, exact, needs).map(members => members[0])
}

test "a grant goes to the nearest voucher, and halfway goes up" {
  expect apart(10, plenty, [(24.99, large), (25, large), (30, large), (4.99, large), (0, large)])
    == [20, 30, 30, 0, 0]
  expect apart(0.03, plenty, [(0.04, large), (0.05, large)]) == [0.03, 0.06]
  expect apart(10, plenty, []).is_empty()
}

test "a grant doesn't go up past the owner's repairs" {
  expect apart(50, plenty, [(130, Repairs { soon: 149.99 })]) == [100]
  expect apart(50, plenty, [(130, Repairs { soon: 130, routine: 20 })]) == [150]
}

test "as many grants go up as the total has room for, the largest remainder first, and then in order" {
  owners: List<(Amount, Repairs)> = [(25, large), (25, large), (27, large)]
  expect apart(10, 77, owners) == [20, 20, 30]
  expect apart(10, 89.99, owners) == [30, 20, 30]
  expect apart(10, 90, owners) == [30, 30, 30]
}

test "what one owner leaves is room for another, but isn't shared out" {
  expect apart(10, 50, [(26, large), (24, large)]) == [30, 20]
  expect apart(10, 72, [(24, large), (24, large), (24, large)]) == [20, 20, 20]
}

test "a household at the cap doesn't hold back another" {
  needs: List<List<Repairs>> = [[large, large], [large]]
  expect round_grants(10, plenty, 55, [[27, 28], [25]], needs) == [[20, 30], [30]]
}

test "a voucher that one owner can't have is left for the next" {
  expect apart(10, 54, [(29, Repairs { urgent: 29 }), (25, large)]) == [20, 30]
}

test "the last voucher goes where it pays most toward the more urgent repairs" {
  (less, more) = each(
    (large, Repairs { urgent: 21, routine: 50 }),
    (large, Repairs { soon: 21, routine: 50 }),
    (Repairs { soon: 50 }, Repairs { urgent: 21, routine: 50 }),
    (Repairs { urgent: 29, soon: 50 }, Repairs { urgent: 30 }),
    (Repairs { urgent: 20, routine: 50 }, Repairs { soon: 30 }),
  )
  expect apart(10, 54, [(29, less), (25, more)]) == [20, 30]
}

test "the size of an urgent repair doesn't count, beyond the voucher" {
  expect apart(10, 54, [(25, Repairs { urgent: 900 }), (29, Repairs { urgent: 30 })]) == [20, 30]
}

test "the largest voucher rounds a grant to nothing" {
  expect apart(Money.units(Int.max_value()), plenty, [(500, large)]) == [0]
}

fn damaged_wire(x: geometry.Coordinate, damage_percent: units.Percent) -> Fence {
  Fence { line: path([(x, 0), (x, 100)]), standard: "wire", damage_percent }
}

// Ann and Bob's 100 m of wire is down, and Ann bears this much of it.
fn fence_down(percent: units.Percent, grant: Grant) -> Village {
  var village = Village { ..two_fields([]), fences: [damaged_wire(50, 100)] }
  village.rules.agreements = [Agreement { owner: "Ann", neighbor: "Bob", percent }]
  village.rules.grant = grant
  village
}

fn grants_and_contributions(village: Village) -> List<(Amount, Money)> {
  statements(village).map(statement => (statement.grant, statement.contribution))
}

test "the owners make up the difference, and the village keeps what's left" {
  var village = fence_down(50, Grant { total: 1000, household_cap: 1000, voucher: 50 })
  village.fences[0].damage_percent = 24
  expect grants_and_contributions(village) == [(100, 20), (100, 20)]
  expect settle(village).granted == 200

  // Bob's upgrade, and his payment for it, are as they'd be without vouchers.
  village.owners[1].wants = "rail"
  expect grants_and_contributions(village) == [(100, 20), (100, 2280)]
  expect statements(village)[1].balancing.get("Ann") == 1130
  village.rules.grant.voucher = none
  expect statements(village)[1].balancing.get("Ann") == 1130
}

test "one grant goes down and the other up, unless a voucher is a cent" {
  var village = fence_down(37, Grant { total: 200, household_cap: 1000, voucher: 10 })
  expect grants_and_contributions(village) == [(70, 300), (130, 500)]

  village.rules.grant.voucher = each(0.01, none)
  expect grants_and_contributions(village) == [(74, 296), (126, 504)]
}

test "a household is listed with its members' rounded grants, and stays within the cap" {
  var village = fence_down(37, Grant { total: 1000, household_cap: 200, voucher: 25 })
  for edit owner in village.owners { owner.household = "Mill Farm" }
  expect grants_and_contributions(village) == [(75, 295), (125, 505)]
  expect settle(village).households.map(household => (household.name, household.grant))
    == [("Mill Farm", 200)]

  // Both are now halfway, at 112.50, and the cap has room for only one to go up.
  village.rules.agreements.clear()
  village.rules.grant.household_cap = 225
  expect grants_and_contributions(village) == [(125, 375), (100, 400)]
}

test "a small grant may round to nothing" {
  village = fence_down(10, Grant { total: 100, household_cap: 1000, voucher: 25 })
  expect grants_and_contributions(village) == [(0, 100), (100, 800)]
}

test "a grant is rounded once, for all of an owner's boundaries" {
  var village = Village {
    ..row_of_three(),
    fences: [damaged_wire(50, 100), damaged_wire(100, 100)],
  }

  village.rules.agreements = [Agreement { owner: "Cy", neighbor: "Bob", percent: 64 }]
  village.rules.grant = Grant { total: 100, household_cap: 1000 }
  expect statements(village).map(statement => statement.grant) == [25, 43, 32]

  village.rules.grant.voucher = 10
  expect grants_and_contributions(village) == [(30, 470), (40, 820), (30, 610)]
}

test "the village doesn't give out vouchers that it hasn't got" {
  village = fence_down(50, Grant { total: 50, household_cap: 1000, voucher: 10 })
  expect grants_and_contributions(village) == [(30, 470), (20, 480)]
}

test "a voucher never pays for an upgrade" {
  var village = fence_down(50, Grant { total: 1000, household_cap: 1000, voucher: 50 })
  village.fences[0].damage_percent = 26
  village.owners[1].wants = "rail"
  expect grants_and_contributions(village) == [(100, 30), (100, 2270)]
}

test "a voucher that's worth more than the cap gives nobody anything, with no warning" {
  village = fence_down(50, Grant { total: 1000, household_cap: 200, voucher: 250 })
  expect grants_and_contributions(village) == [(0, 500), (0, 500)]
  expect warnings_of(village).is_empty()
}

test "Zoe sorts before Émile, and so gets the only voucher" {
  var village = Village { ..two_fields([]), fences: [damaged_wire(50, 100)] }
  village.rules.grant = Grant { total: 50, household_cap: 1000, voucher: 50 }
  (village.owners[0].name, village.owners[1].name) = ("Émile", "Zoe")
  (village.plots[0].owner, village.plots[1].owner) = ("Émile", "Zoe")
  expect statements(village).map(statement => (statement.owner, statement.grant))
    == [("Zoe", 50), ("Émile", 0)]
}

test "vouchers move each grant by less than one of them, and change nothing else" (
  sketch: Sketch,
  deeds: List<Deed>,
  cents: u8,
) {
  voucher = Money.units(1 + Int(cents))
  var village = sketch.village(:upright)
  village.assignments = assignments_for(sketch.titles(deeds), :upright)
  var expected = settle(village)
  village.rules.grant.voucher = voucher
  settled = settle(village)

  for h, edit household in expected.households {
    for m, edit statement in household.statements {
      grant = settled.households[h].statements[m].grant
      expect grant.units % voucher.units == 0 and -voucher < grant - statement.grant < voucher
      statement.contribution += statement.grant - grant
      statement.grant = grant
    }

    household.grant = household.statements.sum(statement => statement.grant)
  }

  expected.granted = expected.households.sum(household => household.grant)
  expect settled == expected
}
