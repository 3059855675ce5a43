import ./drawing { line, path }
import ./samples { rail, wire }
import ./sections { OldFence }

const corner = Boundary {
  left: "Ann",
  right: "Bob",
  edges: [line(0, 0, 30, 0), line(30, 0, 30, 30)],
}

const rails = Terms { required: rail, left_wants: rail, right_wants: rail, left_percent: 50 }

fn fenced(standard: Standard, damage: units.Percent) -> Section {
  Section { length: 1000, ground: 100, fence: OldFence { standard, damage, urgency: :soon } }
}

const mixed: List<Section> = [
  fenced(rail, 0),
  fenced(rail, 40),
  fenced(wire, 0),
  Section { length: 3000, ground: 200 },
]

fn mixed_deal(terms: Terms) -> Deal {
  make_deal(SharedFence {
    boundary: corner,
    portions: portions.divide(mixed, terms.left_percent, is_ring: false),
    terms,
  })
}

test "each neighbor gets a path, and the jobs along it" {
  deal = mixed_deal(rails)
  expect deal.left.stretches == [
    Stretch {
      neighbor: "Bob",
      path: path([(0, 0), (30, 0), (30, 7.5)]),
      length: 37.5,
      upkeep: 45,
      assigned: 0,
      at_own_cost: 0,
      required: "rail",
      standard: "rail",
      cost: 725,
      jobs: [
        Job { task: :keep, length: 10, ground_percent: 100, cost: 0 },
        Job { task: :repair, length: 10, ground_percent: 100, cost: 100 },
        Job { task: :replace, length: 10, ground_percent: 100, cost: 250 },
        Job { task: :build, length: 7.5, ground_percent: 200, cost: 375 },
      ],
    },
  ]

  expect deal.right.stretches == [
    Stretch {
      neighbor: "Ann",
      path: path([(30, 7.5), (30, 30)]),
      length: 22.5,
      upkeep: 45,
      assigned: 0,
      at_own_cost: 0,
      required: "rail",
      standard: "rail",
      cost: 1125,
      jobs: [Job { task: :build, length: 22.5, ground_percent: 200, cost: 1125 }],
    },
  ]

  expect deal.left.part.balancing() == 200
}

test "a neighbor who bears nothing has no stretch" {
  deal = mixed_deal(Terms { ..rails, left_percent: 0 })
  expect deal.left.stretches.is_empty() and deal.left.part == Part {}
  expect deal.right.stretches.map(stretch => stretch.path) == [path([(0, 0), (30, 0), (30, 30)])]
}
