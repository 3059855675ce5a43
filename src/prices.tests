import ./samples { rail, stone, wire }
import ./sections { OldFence }

// Ten meters of ground that costs half as much again.
const bare = Section { length: 1000, ground: 150 }

fn fenced(standard: Standard, damage: Percent) -> Section {
  Section { ..bare, fence: OldFence { standard, damage, urgency: :soon } }
}

test "a gap is built new, which is no repair" {
  expect cost(bare, rail) == 375
  expect repairs(bare, rail) == Repairs {}
  expect saving(bare, rail) == 0
}

test "a fence that meets the standard only needs its damage mended" {
  expect cost(fenced(rail, 20), rail) == 75
  expect repairs(fenced(rail, 20), rail) == Repairs { soon: 75 }
  expect saving(fenced(rail, 20), rail) == 300
  expect cost(fenced(rail, 0), rail) == 0
}

test "a fence above the standard is priced as one that just meets it" {
  expect cost(fenced(stone, 20), rail) == 75
  expect repairs(fenced(stone, 20), rail) == Repairs { soon: 75 }
  expect saving(fenced(stone, 20), rail) == 300
  expect cost(fenced(stone, 20), stone) == 240
}

test "a fence below the standard is replaced, and only its own damage is a repair" {
  expect cost(fenced(wire, 20), rail) == 375
  expect repairs(fenced(wire, 20), rail) == Repairs { soon: 30 }
  expect saving(fenced(wire, 20), rail) == 0
}

test "half a cent rounds up" {
  centimeter = Section { length: 1, ground: 100 }
  expect cost(centimeter, Standard { name: "string", price: 0.49 }) == 0
  expect cost(centimeter, Standard { name: "string", price: 0.50 }) == 0.01
}
