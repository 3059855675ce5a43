// Rounds the owners' grants to whole vouchers, without passing the limits that they were within.
import ./grants { Repairs, Urgency, down_to, worth }
import ./units { Amount, Money }

// The value of one.
pub type Voucher = Money where it > 0, "must be more than zero"

// Whether it's a whole number of vouchers, and less than one away from the grant to the cent.
pub spec fn is_rounded_from(paid: Money, exact: Money, voucher: Money) -> Bool {
  voucher > 0 and paid.units % voucher.units == 0 and -voucher < paid - exact < voucher
}

// Whether it's at most half a voucher above the grant to the cent, and less than half below it, or
// is only further below because there's no room for another.
pub spec fn is_nearest_in(room: Money, paid: Money, exact: Money, voucher: Money) -> Bool {
  (paid - exact) * 2 <= voucher and ((exact - paid) * 2 < voucher or room < voucher)
}

// Whether the cap or the total kept a grant from going up, for a repair that's at least this
// urgent.
spec fn is_held_back(
  urgency: Urgency,
  paid: Money,
  exact: Money,
  need: Repairs,
  voucher: Money,
) -> Bool {
  not is_nearest_in(worth(need) - paid, paid, exact, voucher) and paid < down_to(urgency, need)
}

// Whether a grant went up by a voucher that's all for repairs less urgent than this.
spec fn goes_up_beyond(
  urgency: Urgency,
  paid: Money,
  exact: Money,
  need: Repairs,
  voucher: Money,
) -> Bool {
  paid > exact and paid - voucher >= down_to(urgency, need)
}

// While a grant is held back, another only goes up for a less urgent repair if it's in another
// household, and the first one's own has no room under the cap.
spec fn is_by_urgency(
  paid: [List<Amount>],
  exact: [List<Amount>],
  needs: [List<Repairs>],
  voucher: Money,
  cap: Money,
) -> Bool {
  is_within_repairs(paid, needs) and is_within_repairs(exact, needs) and every urgency: Urgency {
    every h, members in paid {
      every m, grant in members {
        every g, others in paid {
          every i, other in others {
            if is_held_back(urgency, grant, exact[h][m], needs[h][m], voucher)
                and goes_up_beyond(urgency, other, exact[g][i], needs[g][i], voucher) {
              g != h and cap - members.sum() < voucher
            }
          }
        }
      }
    }
  }
}

pub spec fn is_within_repairs(grants: [List<Amount>], needs: [List<Repairs>]) -> Bool {
  grants.size == needs.size and every h, members in grants {
    members.size == needs[h].size and every m, grant in members { grant <= worth(needs[h][m]) }
  }
}

pub spec fn given_out(grants: [List<Amount>]) -> Money { grants.sum(members => members.sum()) }

// Takes each household's grants to the cent, and the repairs that they're for. Each grant goes to
// the nearest whole number of vouchers, unless that's up and a limit leaves no room for it.
pub fn round_grants(
  voucher: Voucher,
  total: Amount,
  cap: Amount,
  exact: [List<Amount>],
  needs: [List<Repairs>],
) -> List<List<Amount>> {
  proved require is_within_repairs(exact, needs) and given_out(exact) <= total
  proved require every members in exact { members.sum() <= cap }

  claim is_within_repairs(result, needs) and given_out(result) <= total
  claim every members in result { members.sum() <= cap }
  claim every h, members in result {
    every m, grant in members { is_rounded_from(grant, exact[h][m], voucher) }
  }

  claim every h, members in result {
    every m, grant in members {
      room = min(worth(needs[h][m]) - grant, min(cap - members.sum(), total - given_out(result)))
      is_nearest_in(room, grant, exact[h][m], voucher)
    }
  }

  claim is_by_urgency(result, exact, needs, voucher, cap)

  // All go down first, since what one owner leaves may be the room for another to go up.
  var paid = exact.map(members => members.map(grant => rounded_down(grant, voucher)))
  var under_cap = paid.map(members => cap - members.sum())
  var unspent = total - paid.sum(members => members.sum())

  order = turns(voucher, exact, needs)
  for at, (h, m) in order {
    invariant is_within_repairs(paid, needs) and 0 <= unspent == total - given_out(paid)
    invariant is_by_urgency(paid, exact, needs, voucher, cap)
    invariant under_cap.size == paid.size
    invariant every g, members in paid { 0 <= under_cap[g] == cap - members.sum() }
    invariant every g, members in paid {
      every i, grant in members {
        is_rounded_from(grant, exact[g][i], voucher) and (grant - exact[g][i]) * 2 <= voucher
      }
    }

    invariant every (g, i) in order[..at] {
      room = min(worth(needs[g][i]) - paid[g][i], min(under_cap[g], unspent))
      is_nearest_in(room, paid[g][i], exact[g][i], voucher)
    }

    if paid[h][m] < nearest(exact[h][m], voucher)
        and voucher <= needs[h][m].total() - paid[h][m]
        and voucher <= under_cap[h]
        and voucher <= unspent {
      // Whoever is short for a more urgent repair has had their turn, and only the cap stopped
      // them.
      prove paid[h][m] == rounded_down(exact[h][m], voucher)
      prove every urgency: Urgency {
        every g, members in paid {
          every i, grant in members {
            if is_held_back(urgency, grant, exact[g][i], needs[g][i], voucher)
                and paid[h][m] >= down_to(urgency, needs[h][m]) {
              grant == rounded_down(exact[g][i], voucher)
                and rank(exact[g][i], needs[g][i], voucher)
                  < rank(exact[h][m], needs[h][m], voucher)
                and order[..at].has((g, i))
                and under_cap[g] < voucher
            }
          }
        }
      }

      paid[h][m] += voucher
      under_cap[h] -= voucher
      unspent -= voucher
    }
  }

  paid
}

fn rounded_down(grant: Amount, voucher: Voucher) -> Amount {
  grant - Money.units(grant.units % voucher.units)
}

fn nearest(grant: Amount, voucher: Voucher) -> Amount {
  down = rounded_down(grant, voucher)
  if grant - down < voucher - (grant - down) { down } else { down + voucher }
}

// Each owner's household and place in it, in the order that they may go up. A tie keeps its order.
fn turns(voucher: Voucher, exact: [List<Amount>], needs: [List<Repairs>]) -> List<(Int, Int)> {
  proved require is_within_repairs(exact, needs)

  claim every (h, m) in result { 0 <= h < exact.size and 0 <= m < exact[h].size }
  claim every h, members in exact {
    every m in 0..members.size { result.has((h, m)) }
  }

  claim every i, (h, m) in result {
    every (g, n) in result[i..] {
      rank(exact[h][m], needs[h][m], voucher) <= rank(exact[g][n], needs[g][n], voucher)
    }
  }

  var places = List<(Int, Int)>()
  for h, members in exact {
    for m in 0..members.size { places.push((h, m)) }
  }

  places.sorted_by(((h, m)) => rank(exact[h][m], needs[h][m], voucher))
}

// It's lowest where going up pays most toward urgent repairs, then toward those that are needed
// soon, and then for the largest remainder.
fn rank(grant: Amount, need: Repairs, voucher: Voucher) -> (Money, Money, Money) {
  down = rounded_down(grant, voucher)
  urgent = min(voucher, max(need.urgent - down, 0))
  soon_paid = max(down - need.urgent, 0)
  soon = min(voucher - urgent, max(need.soon - soon_paid, 0))
  (-urgent, -soon, down - grant)
}
