const plenty: Amount = 1000
const large = Repairs { routine: 500 }

// Each owner is a household, and the cap is never reached.
fn apart(voucher: Voucher, total: Amount, owners: [(Amount, Repairs)]) -> List<Amount> {
  exact = owners.map(((grant, _)) => List.filled(1, grant))
  needs = owners.map(((_, need)) => List.filled(1, need))
  round_grants(voucher, total, plenty, exact, needs).map(members => members[0])
}

test "a grant goes to the nearest voucher, and halfway goes up" {
  expect apart(10, plenty, [(24.99, large), (25, large), (30, large), (4.99, large), (0, large)])
    == [20, 30, 30, 0, 0]
  expect apart(0.03, plenty, [(0.04, large), (0.05, large)]) == [0.03, 0.06]
  expect apart(10, plenty, []).is_empty()
}

test "a grant doesn't go up past the owner's repairs" {
  expect apart(50, plenty, [(130, Repairs { soon: 149.99 })]) == [100]
  expect apart(50, plenty, [(130, Repairs { soon: 130, routine: 20 })]) == [150]
}

test "as many go up as the total has room for, the largest remainder first, and then in order" {
  owners: List<(Amount, Repairs)> = [(25, large), (25, large), (27, large)]
  expect apart(10, 77, owners) == [20, 20, 30]
  expect apart(10, 89.99, owners) == [30, 20, 30]
  expect apart(10, 90, owners) == [30, 30, 30]
}

test "what one owner leaves is room for another, but isn't shared out" {
  expect apart(10, 50, [(26, large), (24, large)]) == [30, 20]
  expect apart(10, 72, [(24, large), (24, large), (24, large)]) == [20, 20, 20]
}

test "a household at the cap doesn't hold back another" {
  needs: List<List<Repairs>> = [[large, large], [large]]
  expect round_grants(10, plenty, 55, [[27, 28], [25]], needs) == [[20, 30], [30]]
}

test "a voucher that one owner can't have is left for the next" {
  expect apart(10, 54, [(29, Repairs { urgent: 29 }), (25, large)]) == [20, 30]
}

test "the last voucher goes where it pays most toward the more urgent repairs" {
  (less, more) = each(
    (large, Repairs { urgent: 21, routine: 50 }),
    (large, Repairs { soon: 21, routine: 50 }),
    (Repairs { soon: 50 }, Repairs { urgent: 21, routine: 50 }),
    (Repairs { urgent: 29, soon: 50 }, Repairs { urgent: 30 }),
    (Repairs { urgent: 20, routine: 50 }, Repairs { soon: 30 }),
  )
  expect apart(10, 54, [(29, less), (25, more)]) == [20, 30]
}

test "the size of an urgent repair doesn't count, beyond the voucher" {
  expect apart(10, 54, [(25, Repairs { urgent: 900 }), (29, Repairs { urgent: 30 })]) == [20, 30]
}

test "the largest voucher rounds a grant to nothing" {
  expect apart(Money.units(Int.max_value()), plenty, [(500, large)]) == [0]
}
