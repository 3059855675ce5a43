// Shares the village's repair grant, by urgency and within the cap for each household.
import ./units { Amount, Money }

pub type Urgency = urgent | soon | routine

// Money for repairs, by how urgent they are.
pub data Repairs { urgent: Amount = 0, soon: Amount = 0, routine: Amount = 0 }

pub fn Repairs.total(self) -> Amount { @urgent + @soon + @routine }

pub fn Repairs.plus(self, other: Repairs) -> Repairs {
  Repairs {
    urgent: @urgent + other.urgent,
    soon: @soon + other.soon,
    routine: @routine + other.routine,
  }
}

pub spec fn worth(repairs: Repairs) -> Money { repairs.urgent + repairs.soon + repairs.routine }

// The money for repairs that are at least this urgent.
pub spec fn down_to(urgency: Urgency, repairs: Repairs) -> Money {
  match urgency {
    :urgent => repairs.urgent
    :soon => repairs.urgent + repairs.soon
    :routine => worth(repairs)
  }
}

pub spec fn total_of(all: [Repairs]) -> Money { all.sum(repairs => worth(repairs)) }

pub spec fn is_within(paid: Repairs, need: Repairs) -> Bool {
  paid.urgent <= need.urgent and paid.soon <= need.soon and paid.routine <= need.routine
}

// Whether someone gets less than their repairs that are at least this urgent.
pub spec fn falls_short(urgency: Urgency, payments: [Repairs], needs: [Repairs]) -> Bool {
  any i, paid in payments { i < needs.size and worth(paid) < down_to(urgency, needs[i]) }
}

// Whether someone gets money for repairs that are less urgent than this.
pub spec fn goes_beyond(urgency: Urgency, payments: [Repairs], needs: [Repairs]) -> Bool {
  any i, paid in payments { i < needs.size and worth(paid) > down_to(urgency, needs[i]) }
}

// Takes what each member of each household has to pay for repairs, and returns each one's grant.
pub fn share_grant(grant: Amount, cap: Amount, households: [List<Repairs>]) -> List<List<Repairs>> {
  claim result.size == households.size
  claim every h, paid in result { paid.size == households[h].size and total_of(paid) <= cap }
  claim every h, paid in result {
    every m, one in paid { is_within(one, households[h][m]) }
  }

  // All of the grant is given out, unless every household has its repairs paid or is at the cap.
  claim result.sum(paid => total_of(paid))
    == min(grant, households.sum(members => min(cap, total_of(members))))

  // While one member is short for a repair, a less urgent one only gets money if it's in another
  // household, and that member's own is at the cap.
  claim every urgency: Urgency {
    every h, paid in result {
      every other, other_paid in result {
        if falls_short(urgency, paid, households[h])
            and goes_beyond(urgency, other_paid, households[other]) {
          other != h and total_of(paid) == cap
        }
      }
    }
  }

  // The cap can be applied first, since a household only gets money for a less urgent repair once
  // it has had all that it can for its more urgent ones.
  requests = households.map(members => request_of(members, cap))
  prove total_of(requests) == households.sum(members => min(cap, total_of(members)))
  awards = pay_by_urgency(grant, requests)
  var grants = List<List<Repairs>>()
  for h, members in households {
    invariant grants.size == h and grants.sum(paid => total_of(paid)) == total_of(awards[..h])
    invariant every g, paid in grants {
      total_of(paid) == worth(awards[g]) and is_by_urgency(worth(awards[g]), paid, households[g])
    }

    grants.push(pay_by_urgency(awards[h].total(), members))
  }

  grants
}

// What a household asks for: its members' most urgent repairs, up to the cap.
fn request_of(members: [Repairs], cap: Amount) -> Repairs {
  claim worth(result) == min(cap, total_of(members))
  claim every urgency: Urgency {
    down_to(urgency, result) == min(cap, total_down_to(urgency, members))
  }

  urgent = min(cap, members.sum(need => need.urgent))
  soon = min(cap - urgent, members.sum(need => need.soon))
  routine = min(cap - urgent - soon, members.sum(need => need.routine))
  Repairs { urgent, soon, routine }
}

spec fn total_down_to(urgency: Urgency, all: [Repairs]) -> Money {
  all.sum(repairs => down_to(urgency, repairs))
}

// Nobody falls short at an urgency that the pot covers, or goes beyond one that uses it up.
spec fn is_by_urgency(pot: Money, payments: [Repairs], needs: [Repairs]) -> Bool {
  every urgency: Urgency {
    needed = total_down_to(urgency, needs)
    (pot < needed or not falls_short(urgency, payments, needs))
      and (pot > needed or not goes_beyond(urgency, payments, needs))
  }
}

// Pays the needs from the pot, the most urgent first, until it runs out.
fn pay_by_urgency(pot: Amount, needs: [Repairs]) -> List<Repairs> {
  claim result.size == needs.size
  claim every i, paid in result { is_within(paid, needs[i]) }
  claim total_of(result) == min(pot, total_of(needs))

  // Nothing is paid while a more urgent need is short.
  claim is_by_urgency(pot, result, needs)
  claim if any paid in result { paid.soon > 0 or paid.routine > 0 } {
    every i, paid in result { paid.urgent == needs[i].urgent }
  }

  claim if any paid in result { paid.routine > 0 } {
    every i, paid in result { paid.soon == needs[i].soon }
  }

  urgent = ration(pot, needs.map(need => need.urgent))
  soon = ration(pot - urgent.sum(), needs.map(need => need.soon))
  routine = ration(pot - urgent.sum() - soon.sum(), needs.map(need => need.routine))
  proof totals_by_urgency(needs)

  // These steps make the proof much quicker.
  prove urgent.sum() == min(pot, total_down_to(:urgent, needs))
  prove urgent.sum() + soon.sum() == min(pot, total_down_to(:soon, needs))
  prove urgent.sum() + soon.sum() + routine.sum() == min(pot, total_of(needs))
  prove if urgent.sum() == pot { soon.sum() == 0 and routine.sum() == 0 }
  prove every paid in soon { paid <= soon.sum() }
  prove every paid in routine { paid <= routine.sum() }

  var payments = List<Repairs>()
  for i in 0..needs.size {
    invariant payments.size == i
    invariant total_of(payments) == urgent[..i].sum() + soon[..i].sum() + routine[..i].sum()
    invariant every j, paid in payments {
      paid.urgent == urgent[j] and paid.soon == soon[j] and paid.routine == routine[j]
    }

    payments.push(Repairs { urgent: urgent[i], soon: soon[i], routine: routine[i] })
  }

  // These make the proof much quicker.
  prove every i, paid in payments { is_within(paid, needs[i]) }
  prove if pot >= total_down_to(:urgent, needs) {
    every i, paid in payments { paid.urgent == needs[i].urgent }
  }

  prove if pot >= total_down_to(:soon, needs) {
    every i, paid in payments { paid.soon == needs[i].soon }
  }

  prove if pot >= total_of(needs) {
    every i, paid in payments { paid.routine == needs[i].routine }
  }

  prove if pot <= total_down_to(:urgent, needs) {
    every paid in payments { paid.soon == 0 }
  }

  prove if pot <= total_down_to(:soon, needs) {
    every paid in payments { paid.routine == 0 }
  }

  payments
}

proof fn totals_by_urgency(all: [Repairs]) {
  spec urgent = all.sum(repairs => repairs.urgent)
  spec soon = all.sum(repairs => repairs.soon)
  spec routine = all.sum(repairs => repairs.routine)
  claim total_down_to(:urgent, all) == urgent and total_down_to(:soon, all) == urgent + soon
  claim total_down_to(:routine, all) == total_of(all) == urgent + soon + routine
}

// Pays every need in full if the pot is enough, and otherwise the same fraction of each.
fn ration(pot: Amount, needs: [Amount]) -> List<Money> {
  claim result.size == needs.size
  claim every i, paid in result { 0 <= paid <= needs[i] }
  claim result.sum() == min(pot, needs.sum())
  claim if needs.sum() <= pot {
    every i, paid in result { paid == needs[i] }
  }

  if needs.sum() <= pot { return needs.map(need => need) }
  pot.split_by_weights(needs.map(need => need.units)) else panic("the needs exceed the pot")
}
