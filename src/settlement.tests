import ./drawing { path, plot, rectangle }
import ./geometry { Point }
import ./samples { refusal, row_of_three, statements, two_fields }
import ./sections { Standard }
import ./terrain { Zone }
import ./units { Meters, Money }
import ./village { Agreement, Assignment, Fence, Grant }

test "each owner has the half on their right as they face the fence" {
  [ann, bob, cy] = statements(row_of_three()) else panic("three owners")
  expect ann.stretches.map(stretch => stretch.path) == [path([(50, 0), (50, 50)])]
  expect bob.stretches.map(stretch => stretch.path)
    == [path([(50, 50), (50, 100)]), path([(100, 0), (100, 50)])]
  expect cy.stretches.map(stretch => stretch.path) == [path([(100, 50), (100, 100)])]
  expect [ann.contribution, bob.contribution, cy.contribution] == [500, 1000, 500]
}

test "difficult ground, existing work, an upgrade and a grant together" {
  var village = row_of_three()
  village.terrain = [Zone { outline: rectangle(40, 80, 60, 120), cost_percent: 200 }]
  village.fences = [
    Fence {
      line: path([(50, 0), (50, 40)]),
      standard: "wire",
      damage_percent: 50,
      urgency: :urgent,
      paid_by: "Ann",
    },
    Fence { line: path([(100, 0), (100, 100)]), standard: "wire", damage_percent: 20 },
  ]
  village.owners[2].wants = "rail"
  village.rules.grant = Grant { total: 300, household_cap: 150 }
  [ann, bob, cy] = statements(village) else panic("three owners")

  // Ann and Bob's 100 m count as 120 m. Mending the old wire costs 200, and the gap costs 800.
  expect ann.stretches[0].length == 60 and bob.stretches[0].length == 40
  expect ann.work == 400 and ann.share == 500 and ann.credit == 100

  // Mending Bob and Cy's wire would cost 200, and Cy's rails cost 2,500.
  expect bob.work == 600 + 1250 and bob.share == 500 + 100 and bob.upgrade == 0
  expect cy.work == 1250 and cy.share == 100 and cy.upgrade == 2300
  expect cy.balancing.get("Bob") == 1150 and ann.balancing.get("Bob") == 0

  // The urgent repair takes 200. Bob can ask for 50 of the last 100, and Cy for 100.
  expect [ann.grant, bob.grant, cy.grant] == [100, 133.33, 66.67]
  expect [ann.contribution, bob.contribution, cy.contribution] == [300, 566.67, 2333.33]
  expect settle(village).cost == 3500 and settle(village).granted == 300
}

test "a village with no neighbors costs nothing" {
  expect settle(Village { standards: [], owners: [], plots: [] }) == Settlement {
    cost: 0,
    granted: 0,
    households: [],
    gaps: [],
    near_misses: [],
    owners_without_boundary: [],
    assignments_without_boundary: [],
  }

  alone = Village { ..row_of_three(), plots: [plot("Ann", rectangle(0, 0, 9, 9))] }
  expect statements(alone).map(statement => statement.contribution) == [0, 0, 0]
}

test "amounts that wouldn't fit are refused" {
  most = Money.units(Int.max_value())
  expect settle(Village {
    ..row_of_three(),
    standards: [Standard { name: "wire", price: most }],
  }) fails :too_large

  cliff = Zone { outline: rectangle(0, 0, 200, 200), cost_percent: Int.max_value() }
  expect settle(Village { ..row_of_three(), terrain: [cliff] }) fails :too_large
}

test "boundaries that each fit are refused if their total wouldn't" {
  var village = row_of_three()
  village.standards[0].price = 150_000_000_000_000
  expect settle(village) fails :too_large

  _ = village.plots.pop()
  expect settle(village).cost == 15_000_000_000_000_000
}

test "an agreement between owners who don't meet is refused" {
  var village = row_of_three()
  village.rules.agreements = [Agreement { owner: "Ann", neighbor: "Cy", percent: 70 }]
  expect settle(village) fails :not_neighbors("Ann", "Cy")
}

test "mistakes are reported in the order of names, plots, terrain, fences and assignments" {
  astray = Assignment { owner: "Ann", line: path([(30, 0), (30, 100)]), at_own_cost: true }
  var village = two_fields([astray])
  village.fences = [Fence { line: path([(40, 0), (40, 100)]), standard: "wire" }]
  expect refusal(village) == "fence 1 follows no plot's edge from (40.00, 0.00) to (40.00, 100.00)"

  village.terrain = [Zone { outline: path([(0, 0), (1, 1), (2, 2)]), cost_percent: 300 }]
  expect refusal(village) == "terrain 1 has no area"

  village.plots[1].outline = rectangle(40, 0, 100, 100)
  expect refusal(village) == "plot 1 (Ann) and plot 2 (Bob) overlap near (40.00, 0.00)"

  village.assignments[0].owner = "Di"
  expect refusal(village) == `assignment 1 is for "Di", who isn't one of the owners`
}

test "no price, ground or grant makes it panic" (
  price_bits: u8,
  ground_bits: u8,
  damage_percent: units.Percent,
  grant: Grant,
) {
  var village = row_of_three()
  village.standards[0].price = Money.units(Int.max_value() >> (price_bits % 63))
  village.terrain = [
    Zone { outline: rectangle(0, 0, 200, 70), cost_percent: Int.max_value() >> (ground_bits % 63) },
  ]
  village.fences = [
    Fence {
      line: rectangle(100, 0, 50, 100).reversed() + path([(100, 100)]),
      standard: "wire",
      damage_percent,
      paid_by: "Bob",
    },
  ]
  village.rules.grant = grant
  _ = settle(village) catch :too_large {}
}

// Ann's east edge goes from (50, 0) to (50, 100), and Bob's plot has this outline.
fn beside_ann(outline: [Point]) -> Village {
  Village { ..row_of_three(), plots: [plot("Ann", rectangle(0, 0, 50, 100)), plot("Bob", outline)] }
}

fn cost_and_gaps(village: Village) -> (Money, List<Meters>) {
  settled = settle(village)
  (settled.cost, settled.gaps.map(gap => gap.length))
}

test "a mistyped corner leaves a gap, unless somebody owns the sliver" {
  var village = beside_ann(path([(50, 0), (100, 0), (100, 100), (53, 100)]))
  expect cost_and_gaps(village) == (0, [33.35])

  village.plots.push(plot("Cy", path([(50, 0), (53, 100), (50, 100)])))
  expect cost_and_gaps(village) == (2000.40, [])
}

test "a gap may begin where a boundary ends" {
  village = beside_ann(path([(50, 0), (100, 0), (100, 100), (53, 100), (50, 60)]))
  expect cost_and_gaps(village) == (600, [13.37])
}

test "two narrow parts are one gap, whose place is on one of them" {
  village = beside_ann(path([(50, 0), (100, 0), (100, 100), (50, 100), (52, 50)]))
  expect cost_and_gaps(village) == (0, [50.04])

  place = settle(village).gaps[0].place
  expect place.x == 50 and (place.y < 25.1 or place.y > 74.9)
}

test "plots that never touch have a gap as far as they're within a meter" {
  village = beside_ann(path([(50.5, 0), (100, 0), (100, 100), (51.5, 100)]))
  expect cost_and_gaps(village) == (0, [50])
}

test "a lane and a wide corner aren't gaps" {
  outline = each(rectangle(51.5, 0, 100, 100), path([(50, 0), (150, 0), (150, 100)]))
  expect cost_and_gaps(beside_ann(outline)) == (0, [])
}

fn cost_and_lone_owners(village: Village) -> (Money, List<Text>) {
  settled = settle(village)
  (settled.cost, settled.owners_without_boundary)
}

test "owners whose plots part too sharply for a gap are listed, in order of their names" {
  var village = beside_ann(path([(50, 0), (200, 0), (200, 100), (150, 100)]))
  village.owners = [village.owners[1], village.owners[0]]
  expect cost_and_lone_owners(village) == (0, ["Ann", "Bob"])
}

test "an owner with no plot, or one that only touches, is listed, and one with no stretch isn't" {
  var village = beside_ann(rectangle(50, 0, 100, 100))
  if each(false, true) {
    village.plots.push(plot("Cy", rectangle(100, 100, 140, 130)))
  }

  if each(false, true) {
    village.rules.agreements = [Agreement { owner: "Ann", neighbor: "Bob", percent: 100 }]
    expect statements(village)[1].stretches.is_empty()
  }

  expect cost_and_lone_owners(village) == (1000, ["Cy"])
}

test "an owner whose plots only meet each other is listed" {
  var village = beside_ann(rectangle(50, 0, 100, 100))
  village.plots += [plot("Cy", rectangle(200, 0, 210, 9)), plot("Cy", rectangle(210, 0, 220, 9))]
  expect cost_and_lone_owners(village) == (1000, ["Cy"])
}

fn with_bog(outline: [Point]) -> Village {
  bog = Zone { outline: copy outline, cost_percent: 300 }
  Village { ..beside_ann(rectangle(50, 0, 100, 100)), terrain: [bog] }
}

test "terrain whose corners are listed row by row is refused" {
  expect settle(with_bog(path([(40, 0), (70, 0), (70, 100), (40, 100)]))).cost == 3000
  expect refusal(with_bog(path([(40, 0), (70, 0), (40, 100), (70, 100)])))
    == "terrain 1 crosses itself near (55.00, 50.00)"
}

test "terrain with all its corners on one line is refused" {
  expect refusal(with_bog(path([(50, 0), (50, 50), (50, 100)]))) == "terrain 1 has no area"
}

test "the village's own tolerance holds for plots, terrain and fences" {
  var village = beside_ann(rectangle(50.2, 0, 100, 100))
  village.terrain = [Zone { outline: rectangle(50.2, 0, 70, 50), cost_percent: 300 }]
  expect cost_and_gaps(village) == (0, [100])

  village.rules.tolerance = 0.2
  village.fences = [Fence { line: path([(49.8, 60), (49.8, 90)]), standard: "wire" }]
  expect cost_and_gaps(village) == (1500 + 200, [])
}

test "terrain may have a hole" {
  hole = path([(40, 0), (45, 40), (45, 60), (55, 60), (55, 40), (45, 40)])
  expect settle(with_bog(rectangle(40, 0, 70, 100) + hole)).cost == 2600
}

test "a plot is refused if it goes out through its own side and back" {
  outline = path([(50, 0), (100, 0), (100, 100), (60, -100), (100, 100), (50, 100)])
  expect refusal(beside_ann(outline)) == "plot 2 (Bob) crosses itself near (80.00, 0.00)"
}

// Cy is north of Bob, and has the corner of all three plots 4 cm further west than they do.
fn with_stray_corner(bobs: [Point]) -> Village {
  var village = beside_ann(bobs)
  village.plots.push(plot("Cy", rectangle(49.96, 100, 100, 130)))
  village
}

test "a third owner's corner doesn't part two plots that agree within the tolerance" {
  village = with_stray_corner(rectangle(50, 0, 100, 100) + path([(50.04, 50)]))
  expect cost_and_gaps(village) == (1500.40, [])
}

test "a third owner's corner doesn't take a boundary off a zone's rim" {
  var village = with_stray_corner(rectangle(50, 0, 100, 100))
  village.terrain = [Zone { outline: rectangle(50.03, 0, 70, 100), cost_percent: 300 }]
  expect statements(village)[0].share == 1500
}

test "a third owner's corner doesn't take a boundary out from under its fence" {
  var village = with_stray_corner(rectangle(50, 0, 100, 100))
  village.fences = [Fence { line: path([(50.03, 0), (50.03, 90)]), standard: "wire" }]
  expect statements(village)[0].share == 50
}

// Bob's field comes to a point between Ann's and Cy's, and Cy has a corner 11 cm short of it.
fn with_sharp_tip(fences: [Fence]) -> Village {
  plots = [
    plot("Ann", rectangle(0, -50, 100, 0)),
    plot("Bob", path([(0, 0), (100, 0), (100, 50)])),
    plot("Cy", path([(0, 0), (0.10, 0.05), (100, 50), (0, 50)])),
  ]
  Village { ..row_of_three(), plots, fences: copy fences }
}

test "a field with a sharp tip may be fenced on both sides" {
  south = Fence { line: path([(100, 0), (0, 0)]), standard: "wire" }
  north = Fence { line: path([(0, 0), (100, 50)]), standard: "wire" }
  around = Fence { ..south, line: south.line + north.line }
  expect settle(with_sharp_tip([south, north])).cost == 0
  expect settle(with_sharp_tip([around])).cost == 0
}

test "an owner may have paid for a fence that goes to the tip of their field" {
  fence = Fence { line: path([(0, 0), (100, 0)]), standard: "wire", paid_by: "Bob" }
  expect statements(with_sharp_tip([fence])).map(statement => statement.credit)
    == [-499.50, 499.50, 0]
}

test "a line that a zone goes out and back along has no difficult ground" {
  outline = path([(40, -10), (50, -10), (50, 0), (50, 100), (50, 0), (40, 0)])
  expect settle(with_bog(outline)).cost == 1000
}
