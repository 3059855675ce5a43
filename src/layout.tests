import ./boundaries
import ./drawing { path, plot, rectangle }
import ./samples { rail, row_of_three }
import ./terrain { Zone }

// The sections of the boundary between Ann and Bob, which goes north from (50, 0).
fn first_sections(village: Village) -> List<Section> {
  survey = Survey(village.plots, 0.05)
  Layout(village, survey).sections(boundaries.find_boundaries(survey)[0], Register(village))
}

const rails = Fence {
  line: path([(50, 30), (50, 70)]),
  standard: "rail",
  damage_percent: 25,
  urgency: :soon,
  paid_by: "Bob",
}

test "a section ends wherever the ground or the fence changes" {
  marsh = Zone { outline: rectangle(40, 60, 60, 90), cost_percent: 200 }
  fence = OldFence { standard: rail, damage: 25, urgency: :soon, paid_by: :right }
  expect first_sections(Village { ..row_of_three(), terrain: [marsh], fences: [rails] }) == [
    Section { length: 3000, ground: 100 },
    Section { length: 3000, ground: 100, fence },
    Section { length: 1000, ground: 200, fence },
    Section { length: 2000, ground: 200 },
    Section { length: 1000, ground: 100 },
  ]
}

test "a section carries on past a plot's corner" {
  var village = row_of_three()
  village.plots[0] = plot("Ann", rectangle(0, 0, 50, 40))
  village.plots.push(plot("Ann", rectangle(0, 40, 50, 100)))
  expect first_sections(village) == [Section { length: 10_000, ground: 100 }]
}

test "who paid for a fence only counts if the rules credit earlier work" {
  var village = Village { ..row_of_three(), fences: [Fence { ..rails, paid_by: "Cy" }] }
  expect first_sections(village) fails :fence_paid_by_stranger(1, "Ann", "Bob")

  village.rules.credit_earlier_work = false
  expect first_sections(village)[1].fence == OldFence { standard: rail, damage: 25, urgency: :soon }
}

test "a stranger's fence may reach three times the tolerance into a boundary, with no credit" {
  var village = Village { ..row_of_three(), fences: [Fence { ..rails, paid_by: "Cy" }] }
  village.fences[0].line = path([(100, 0), (50, 0), (50, 0.15)])
  expect first_sections(village)[0].fence == OldFence { standard: rail, damage: 25, urgency: :soon }

  village.fences[0].line = path([(100, 0), (50, 0), (50, 0.08), (50, 0.16)])
  expect first_sections(village) fails :fence_paid_by_stranger(1, "Ann", "Bob")
}

test "where two fences are on the same centimeters, the one that's listed first counts" {
  sound = Fence { line: path([(50, 0), (50, 30.10)]), standard: "rail" }
  expect first_sections(Village { ..row_of_three(), fences: [sound, rails] })[0].length == 3010
  expect first_sections(Village { ..row_of_three(), fences: [rails, sound] })[0].length == 3000
}
