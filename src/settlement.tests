import ./drawing { path, plot, rectangle }
import ./geometry { Point }
import ./samples { beside_ann, cost_and_gaps, refusal, row_of_three, statements, two_fields }
import ./sections { Standard }
import ./sketches { Deed, Needs, Sketch, Spot, Three, Titles, Wall, assignments_for, names }
import ./terrain { Zone }
import ./units { Money }
import ./village { Agreement, Assignment, Fence, Grant }

test "each owner has the half on their right as they face the fence" {
  [ann, bob, cy] = statements(row_of_three()) else panic("three owners")
  expect ann.stretches.map(stretch => stretch.path) == [path([(50, 0), (50, 50)])]
  expect bob.stretches.map(stretch => stretch.path)
    == [path([(50, 50), (50, 100)]), path([(100, 0), (100, 50)])]
  expect cy.stretches.map(stretch => stretch.path) == [path([(100, 50), (100, 100)])]
  expect [ann.contribution, bob.contribution, cy.contribution] == [500, 1000, 500]
}

test "difficult ground, existing work, an upgrade and a grant are billed together" {
  var village = row_of_three()
  village.terrain = [Zone { outline: rectangle(40, 80, 60, 120), cost_percent: 200 }]
  village.fences = [
    Fence {
      line: path([(50, 0), (50, 40)]),
      standard: "wire",
      damage_percent: 50,
      urgency: :urgent,
      paid_by: "Ann",
    },
    Fence { line: path([(100, 0), (100, 100)]), standard: "wire", damage_percent: 20 },
  ]
  village.owners[2].wants = "rail"
  village.rules.grant = Grant { total: 300, household_cap: 150 }
  [ann, bob, cy] = statements(village) else panic("three owners")

  // Ann and Bob's 100 m count as 120 m. Mending the old wire costs 200, and the gap costs 800.
  expect ann.stretches[0].length == 60 and bob.stretches[0].length == 40
  expect ann.work == 400 and ann.share == 500 and ann.credit == 100

  // Mending Bob and Cy's wire would cost 200, and Cy's rails cost 2,500.
  expect bob.work == 600 + 1250 and bob.share == 500 + 100 and bob.upgrade == 0
  expect cy.work == 1250 and cy.share == 100 and cy.upgrade == 2300
  expect cy.balancing.get("Bob") == 1150 and ann.balancing.get("Bob") == 0

  // The urgent repair takes 200. Bob can ask for 50 of the last 100, and Cy for 100.
  expect [ann.grant, bob.grant, cy.grant] == [100, 133.33, 66.67]
  expect [ann.contribution, bob.contribution, cy.contribution] == [300, 566.67, 2333.33]
  expect settle(village).cost == 3500 and settle(village).granted == 300
}

test "a village with no neighbors costs nothing" {
  expect settle(Village { standards: [], owners: [], plots: [] }) == Settlement {
    cost: 0,
    granted: 0,
    households: [],
    to_check: Flat(Warnings {
      gaps: [],
      near_misses: [],
      owners_without_boundary: [],
      assignments_without_boundary: [],
    }),
  }

  alone = Village { ..row_of_three(), plots: [plot("Ann", rectangle(0, 0, 9, 9))] }
  expect statements(alone).map(statement => statement.contribution) == [0, 0, 0]
}

test "amounts that wouldn't fit are refused" {
  most = Money.units(Int.max_value())
  expect settle(Village {
    ..row_of_three(),
    standards: [Standard { name: "wire", price: most }],
  }) fails :too_large

  cliff = Zone { outline: rectangle(0, 0, 200, 200), cost_percent: Int.max_value() }
  expect settle(Village { ..row_of_three(), terrain: [cliff] }) fails :too_large
}

test "boundaries that each fit are refused if their total wouldn't" {
  var village = row_of_three()
  village.standards[0].price = 150_000_000_000_000
  expect settle(village) fails :too_large

  _ = village.plots.pop()
  expect settle(village).cost == 15_000_000_000_000_000
}

test "an agreement between owners who don't meet is refused" {
  var village = row_of_three()
  village.rules.agreements = [Agreement { owner: "Ann", neighbor: "Cy", percent: 70 }]
  expect settle(village) fails :not_neighbors("Ann", "Cy")
}

test "mistakes are reported in the order of names, plots, terrain, fences and assignments" {
  astray = Assignment { owner: "Ann", line: path([(30, 0), (30, 100)]), at_own_cost: true }
  var village = two_fields([astray])
  village.fences = [Fence { line: path([(40, 0), (40, 100)]), standard: "wire" }]
  expect refusal(village) == "fence 1 follows no plot's edge from (40.00, 0.00) to (40.00, 100.00)"

  village.terrain = [Zone { outline: path([(0, 0), (1, 1), (2, 2)]), cost_percent: 300 }]
  expect refusal(village) == "terrain 1 has no area"

  village.plots[1].outline = rectangle(40, 0, 100, 100)
  expect refusal(village) == "plot 1 (Ann) and plot 2 (Bob) overlap near (40.00, 0.00)"

  village.assignments[0].owner = "Di"
  expect refusal(village) == `assignment 1 is for "Di", who isn't one of the owners`
}

test "no price, ground or grant makes it panic" (
  price_bits: u8,
  ground_bits: u8,
  damage_percent: units.Percent,
  grant: Grant,
) {
  var village = row_of_three()
  village.standards[0].price = Money.units(Int.max_value() >> (price_bits % 63))
  village.terrain = [
    Zone { outline: rectangle(0, 0, 200, 70), cost_percent: Int.max_value() >> (ground_bits % 63) },
  ]
  village.fences = [
    Fence {
      line: rectangle(100, 0, 50, 100).reversed() + path([(100, 100)]),
      standard: "wire",
      damage_percent,
      paid_by: "Bob",
    },
  ]
  village.rules.grant = grant
  _ = settle(village) catch :too_large {}
}

test "the village's own tolerance holds for plots, terrain and fences" {
  var village = beside_ann(rectangle(50.2, 0, 100, 100))
  village.terrain = [Zone { outline: rectangle(50.2, 0, 70, 50), cost_percent: 300 }]
  expect cost_and_gaps(village) == (0, [100])

  village.rules.tolerance = 0.2
  village.fences = [Fence { line: path([(49.8, 60), (49.8, 90)]), standard: "wire" }]
  expect cost_and_gaps(village) == (1500 + 200, [])
}

// Names each centimeter of a path by its west or south end, and whether it goes north from there.
fn centimeters_of(path: [Point]) -> List<((Int, Int), Bool)> {
  var found = List<((Int, Int), Bool)>()
  for i in 1..path.size {
    (from, to) = (min(path[i - 1], path[i]), max(path[i - 1], path[i]))
    expect (from.x == to.x) != (from.y == to.y)
    for x in from.x.units..to.x.units { found.push(((x, from.y.units), false)) }
    for y in from.y.units..to.y.units { found.push(((from.x.units, y), true)) }
  }

  found
}

// Follows the stretches' paths along the sketch's walls.
fn Sketch.expect_one_keeper_each(self, titles: Titles) {
  var unclaimed = Map<((Int, Int), Bool), (Wall, Spot)>()
  for wall in @walls() {
    for along, spot in @spots_on(wall, titles) {
      unclaimed[(wall.place(along), wall.is_east)] = (wall, spot)
    }
  }

  village = Village { ..@village(:upright), assignments: assignments_for(titles, :upright) }
  for owner, statement in statements(village) {
    for stretch in statement.stretches {
      var length = 0, upkeep = 0
      for centimeter in centimeters_of(stretch.path) {
        (wall, spot) =
          unclaimed.swap_remove(centimeter) else panic("it isn't shared, or was given twice")
        other = wall.owner + wall.neighbor - owner
        expect (wall.owner == owner or wall.neighbor == owner) and names[other] == stretch.neighbor
        expect spot.title is none or spot.title?.owner == owner
        length += 1
        upkeep += spot.ground
      }

      expect (stretch.length.units, stretch.upkeep.units) == (length, (upkeep + 50) / 100)
    }
  }

  expect unclaimed.is_empty()
}

test "every shared centimeter is in one stretch, of an owner beside it" (sketch: Sketch) {
  sketch.expect_one_keeper_each(Map())
}

test "with assignments, every shared centimeter is in one stretch, and what's assigned stays" (
  sketch: Sketch,
  deeds: List<Deed>,
) {
  sketch.expect_one_keeper_each(sketch.titles(deeds))
}

test "the order of the lists, and of the points in them, changes nothing" (sketch: Sketch) {
  village = sketch.village(:slanted)
  var backward = copy village
  backward.standards.reverse()
  backward.owners.reverse()
  backward.plots.reverse()
  backward.terrain.reverse()
  backward.fences.reverse()
  for edit plot in backward.plots { plot.outline.reverse() }
  for edit zone in backward.terrain { zone.outline.reverse() }
  for edit fence in backward.fences { fence.line.reverse() }
  expect settle(backward) == settle(village)
}

test "wanting better changes nobody's grant, and costs no other owner more" (sketch: Sketch) {
  var keener = copy sketch
  dearest = [0, 1, 2].find_max_by(standard => sketch.price(standard)) else panic("there are three")
  keener.needs[1] = Needs { ..sketch.needs[1], wants: Three(dearest), beside_next: none }
  (before, after) = (statements(sketch.village(:upright)), statements(keener.village(:upright)))
  expect after.map(statement => statement.grant) == before.map(statement => statement.grant)
  expect after[0].contribution <= before[0].contribution
  expect after[2].contribution <= before[2].contribution
}
