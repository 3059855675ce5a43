// Rounds the owners' grants to whole vouchers, without passing the limits that they were within.
import ./grants { Repairs }
import ./units { Amount, Money }

// The value of one.
pub type Voucher = Money where it > 0, "must be more than zero"

// Takes each household's grants to the cent, and the repairs that they're for. Each grant goes to
// the nearest whole number of vouchers, unless that's up and a limit leaves no room for it.
pub fn round_grants(
  voucher: Voucher,
  total: Amount,
  cap: Amount,
  exact: [List<Amount>],
  needs: [List<Repairs>],
) -> List<List<Amount>> {
  // All go down first, since what one owner leaves may be the room for another to go up.
  var paid = exact.map(members => members.map(grant => rounded_down(grant, voucher)))
  var under_cap = paid.map(members => cap - members.sum())
  var unspent = total - paid.sum(members => members.sum())

  for (h, m) in turns(voucher, exact, needs) {
    if paid[h][m] < nearest(exact[h][m], voucher)
        and voucher <= needs[h][m].total() - paid[h][m]
        and voucher <= under_cap[h]
        and voucher <= unspent {
      paid[h][m] += voucher
      under_cap[h] -= voucher
      unspent -= voucher
    }
  }

  paid
}

fn rounded_down(grant: Amount, voucher: Voucher) -> Amount {
  grant - Money.units(grant.units % voucher.units)
}

fn nearest(grant: Amount, voucher: Voucher) -> Amount {
  down = rounded_down(grant, voucher)
  if grant - down < voucher - (grant - down) { down } else { down + voucher }
}

// Each owner's household and place in it, in the order that they may go up. A tie keeps its order.
fn turns(voucher: Voucher, exact: [List<Amount>], needs: [List<Repairs>]) -> List<(Int, Int)> {
  var places = List<(Int, Int)>()
  for h, members in exact {
    for m in 0..members.size { places.push((h, m)) }
  }

  places.sorted_by(((h, m)) => rank(exact[h][m], needs[h][m], voucher))
}

// It's lowest where going up pays most toward urgent repairs, then toward those that are needed
// soon, and then for the largest remainder.
fn rank(grant: Amount, need: Repairs, voucher: Voucher) -> (Money, Money, Money) {
  down = rounded_down(grant, voucher)
  urgent = min(voucher, max(need.urgent - down, 0))
  urgent_or_soon = min(voucher, max(need.urgent + need.soon - down, 0))
  (-urgent, -urgent_or_soon, down - grant)
}
