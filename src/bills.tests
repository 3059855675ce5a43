import ./samples { rail, stone, wire }
import ./sections { OldFence }

const plain_terms = Terms { required: wire, left_wants: wire, right_wants: wire, left_percent: 50 }
const gap = Section { length: 1000, ground: 100 }

fn fenced(take fence: OldFence) -> Section { Section { ..gap, fence } }

test "the neighbor with the sound stretch pays toward the broken one" {
  sound = fenced(OldFence { standard: wire, damage: 0, urgency: :routine })
  broken = fenced(OldFence { standard: wire, damage: 60, urgency: :urgent })
  Bill { left, right } = bill([sound], [broken], plain_terms)
  expect left == Part { work: 0, share: 30, repairs: Repairs { urgent: 30 } }
  expect right == Part { work: 60, share: 30, repairs: Repairs { urgent: 30 } }
  expect left.balancing() == 30 and right.balancing() == -30
}

test "one who wants better pays the difference on both stretches" {
  Bill { left, right } = bill([gap], [gap], Terms { ..plain_terms, right_wants: stone })
  expect left == Part { work: 800, share: 100 }
  expect right == Part { work: 800, share: 100, upgrade: 1400 }
  expect right.balancing() == 700
}

test "neighbors halve the upgrade that both want, even if their shares aren't equal" {
  terms = Terms { required: wire, left_wants: stone, right_wants: rail, left_percent: 20 }
  Bill { left, right } = bill([gap], [gap], terms)
  expect left.share == 40 and left.upgrade == 150 + 1100
  expect right.share == 160 and right.upgrade == 150
}

test "earlier work is credited at the required standard, less its damage" {
  wall = fenced(OldFence { standard: stone, damage: 20, urgency: :soon, paid_by: :left })
  strands = fenced(OldFence { standard: wire, damage: 90, urgency: :soon, paid_by: :right })
  terms = Terms { ..plain_terms, left_percent: 30 }
  Bill { left, right } = bill([strands], [wall], terms)

  // The left neighbor is owed 70% of 80.00, and owes 30% of 10.00.
  expect left.credit == 53 and right.credit == -53
}

test "odd cents of each urgency don't pile up on one neighbor" {
  cents = Repairs { urgent: 0.01, soon: 0.01, routine: 0.01 }
  expect split_repairs(cents, 50)
    == (Repairs { urgent: 0.01, routine: 0.01 }, Repairs { soon: 0.01 })
}
