import ./bills { Terms }
import ./boundaries { Boundary }
import ./drawing { line }
import ./portions
import ./samples { wire }
import ./sections { OldFence, Section }

// Twenty meters of wire. The left neighbor's half is down, at a cost of 100.00, and the rest is
// sound.
fn half_down(left: Str, right: Str, urgency: grants.Urgency) -> Deal {
  down = Section {
    length: 1000,
    ground: 100,
    fence: OldFence { standard: wire, damage: 100, urgency },
  }

  sound = Section { ..down, fence: OldFence { standard: wire, damage: 0, urgency } }
  terms = Terms { required: wire, left_wants: wire, right_wants: wire, left_percent: 50 }
  boundary = Boundary { left, right, edges: [line(0, 0, 20, 0)] }
  deals.make_deal(deals.SharedFence {
    boundary,
    portions: portions.divide([down, sound], 50, is_ring: false),
    terms,
  })
}

fn owner(name: Str, take household: Text? = none) -> Owner {
  Owner { name, requires: "wire", household }
}

test "an owner's boundaries add up, with one payment for each neighbor" {
  var ledger = Ledger([owner("Cy"), owner("Bob"), owner("Ann"), owner("Di")])
  ledger.post(half_down("Ann", "Bob", :routine))
  ledger.post(half_down("Ann", "Bob", :routine))
  ledger.post(half_down("Bob", "Cy", :urgent))
  expect ledger.cost == 300

  households = ledger.close(Grant { total: 120, household_cap: 500 })
  expect households.map(household => "{household.name} {household.grant}")
    == ["Ann 10.00", "Bob 60.00", "Cy 50.00", "Di 0.00"]

  bob = households[1].statements[0]
  expect bob.stretches.map(stretch => stretch.neighbor) == ["Ann", "Ann", "Cy"]
  expect bob.balancing.size == 2
    and bob.balancing.get("Ann") == 100
    and bob.balancing.get("Cy") == -50
  expect bob.work == 100 and bob.share == 150 and bob.contribution == 90
}

test "a household has one cap, however its name is spelled" {
  var ledger = Ledger([owner("Ann"), owner("Bob", " ANN"), owner("Cy")])
  ledger.post(half_down("Ann", "Cy", :soon))
  ledger.post(half_down("Bob", "Cy", :soon))

  [family, cy] = ledger.close(Grant { total: 500, household_cap: 70 }) else panic("two households")
  expect family.name == "Ann" and family.statements.map(statement => statement.grant) == [35, 35]
  expect cy.grant == 70
}
