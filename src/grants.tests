fn grants_for(grant: Amount, cap: Amount, households: [List<Repairs>]) -> List<Money> {
  share_grant(grant, cap, households)
    .flat_map(paid => paid.map(one => Money.units(one.total().units)))
}

test "a grant that's enough pays every repair, and no more" {
  expect grants_for(500, 500, [[Repairs { urgent: 30, routine: 5 }], [Repairs { soon: 20 }]])
    == [35, 20]
}

test "urgent repairs come first, and the next are paid in proportion" {
  households: List<List<Repairs>> = [
    [Repairs { routine: 90 }],
    [Repairs { soon: 60 }],
    [Repairs { urgent: 70, soon: 30 }],
  ]
  expect grants_for(100, 100, households) == [0, 20, 80]
}

test "what the cap holds back goes to less urgent repairs" {
  expect grants_for(100, 60, [[Repairs { urgent: 900 }], [Repairs { routine: 90 }]]) == [60, 40]
}

test "the members of a household share one cap, by urgency" {
  family: List<Repairs> = [Repairs { soon: 40 }, Repairs { urgent: 45 }, Repairs { soon: 20 }]
  expect grants_for(500, 60, [family]) == [10, 45, 5]
}

test "an odd cent goes to the earliest of those that tie" {
  need: List<Repairs> = [Repairs { soon: 5 }]
  expect grants_for(1, 9, [need, need, need]) == [0.34, 0.33, 0.33]
}

test "there may be no grant, no cap to speak of, or nobody to ask" {
  expect grants_for(0, 9, [[Repairs { urgent: 5 }]]) == [0]
  expect grants_for(9, 0, [[Repairs { urgent: 5 }]]) == [0]
  expect grants_for(9, 9, []).is_empty()
}

type Cents = Int where 0 <= it <= 60

fn Repairs.tiers(self) -> [Money; 3] { [@urgent, @soon, @routine] }

test "nobody is passed over for a less urgent repair, unless their household is at the cap" (
  grant: u8,
  cap: Cents,
  drawn: List<List<(Cents, Cents, Cents)>>,
) {
  households = drawn.map(members => members.map(((urgent, soon, routine)) => {
    Repairs { urgent: Money.units(urgent), soon: Money.units(soon), routine: Money.units(routine) }
  }))

  grants = share_grant(Money.units(grant), Money.units(cap), households)
  for tier in 0..2 {
    if not grants.any(paid => paid.any(one => one.tiers()[tier + 1..].sum() > 0)) { continue }
    for h, paid in grants {
      is_paid = paid.sum(one => one.tiers()[tier]) == households[h].sum(need => need.tiers()[tier])
      expect is_paid or paid.sum(one => one.tiers()[..tier + 1].sum()) == Money.units(cap)
    }
  }
}
