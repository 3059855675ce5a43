// Small villages for tests to start from, and short ways to ask how one is settled.
import random
import ./drawing { path, plot, rectangle }
import ./geometry { Coordinate, Point }
import ./ledger { Statement }
import ./report
import ./sections { Standard }
import ./settlement { settle }
import ./survey { Plot }
import ./terrain { Zone }
import ./units { Meters, Money, Percent }
import ./village { Assignment, Fence, Owner, Village }

pub const wire = Standard { name: "wire", price: 10 }
pub const rail = Standard { name: "rail", price: 25 }
pub const stone = Standard { name: "stone", price: 80 }

pub const tolerance = 5  // the default, in centimeters

// Ann, Bob and Cy are in a row from west to east, with boundaries of 100 m at x = 50 and x = 100.
pub fn row_of_three() -> Village {
  Village {
    standards: [wire, rail, stone],
    owners: [
      Owner { name: "Ann", requires: "wire" },
      Owner { name: "Bob", requires: "wire" },
      Owner { name: "Cy", requires: "wire" },
    ],
    plots: [
      plot("Ann", rectangle(0, 0, 50, 100)),
      plot("Bob", rectangle(50, 0, 100, 100)),
      plot("Cy", rectangle(100, 0, 150, 100)),
    ],
  }
}

// Only Ann and Bob are left, with these assignments.
pub fn two_fields(assignments: [Assignment]) -> Village {
  var village = Village { ..row_of_three(), assignments: copy assignments }
  village.owners.truncate(2)
  village.plots.truncate(2)
  village
}

// A part of the boundary between Ann and Bob.
pub fn assigned(owner: Str, south: Coordinate, north: Coordinate) -> Assignment {
  Assignment { owner, line: path([(50, south), (50, north)]) }
}

pub fn at_own_cost(owner: Str, south: Coordinate, north: Coordinate) -> Assignment {
  Assignment { ..assigned(owner, south, north), at_own_cost: true }
}

pub fn wire_fence(south: Coordinate, north: Coordinate, damage_percent: Percent = 0) -> Fence {
  Fence { line: path([(50, south), (50, north)]), standard: "wire", damage_percent }
}

// Ann has only a hole in Bob's plot, so their boundary is a ring of 40 m from (50, 20).
pub fn enclave(assignments: [Assignment]) -> Village {
  hole = path([(0, 0), (50, 20), (50, 30), (60, 30), (60, 20), (50, 20)])
  plots = [plot("Ann", rectangle(50, 20, 60, 30)), plot("Bob", hole + rectangle(0, 0, 100, 100))]
  Village { ..two_fields(assignments), plots }
}

// The owners are still Ann, Bob and Cy.
pub fn with_plots(plots: [Plot]) -> Village { Village { ..row_of_three(), plots: copy plots } }

// Ann's east edge goes from (50, 0) to (50, 100), and Bob's plot has this outline.
pub fn beside_ann(outline: [Point]) -> Village {
  with_plots([plot("Ann", rectangle(0, 0, 50, 100)), plot("Bob", outline)])
}

// Only Ann and Bob have plots.
pub fn with_bog(outline: [Point]) -> Village {
  bog = Zone { outline: copy outline, cost_percent: 300 }
  Village { ..beside_ann(rectangle(50, 0, 100, 100)), terrain: [bog] }
}

pub fn statements(village: Village) -> List<Statement> { settle(village).statements() }

pub fn contributions(village: Village) -> List<Money> {
  statements(village).map(statement => statement.contribution)
}

pub fn warnings_of(village: Village) -> List<Text> {
  report.warning_lines(settle(village).warnings())
}

pub fn cost_and_gaps(village: Village) -> (Money, List<Meters>) {
  settled = settle(village)
  (settled.cost, settled.warnings().gaps.map(gap => gap.length))
}

// The message that the village is refused with, or else "accepted".
pub fn refusal(village: Village) -> Text {
  _ = settle(village) catch problem { return "{problem}" }
  "accepted"
}

pub fn one_of<T: Copy>(choices: [T], edit rng: random.Rng) -> T { choices[rng.below(choices.size)] }
