// Terms for claims: what's promised of a settlement's statements and households.
import ./bills { stretch_cost }
import ./deals { SharedFence, Stretch }
import ./duties { Duty, are_payments_for, are_stretches_for, duties_of, repairs_on, whole_row }
import ./grants { Urgency }
import ./ledger { Household, Statement }
import ./register { owner_in, price_asked }
import ./sections { Standard }
import ./spelling
import ./units { Money }
import ./village { Owner, Village }
import ./vouchers { is_rounded_from }

pub spec fn adds_up(statement: Statement) -> Bool {
  statement.work == statement.stretches.sum(stretch => stretch.cost)
    and statement.contribution + statement.grant
      == statement.work + statement.balancing.values().sum()
    and statement.contribution + statement.grant
      == statement.share + statement.upgrade - statement.credit
}

pub spec fn is_granted_only_repairs(statement: Statement) -> Bool {
  statement.grant <= statement.repairs <= statement.share
}

// Whether a household's statements add up, and its grant is for repairs and within the cap.
pub spec fn is_in_order(household: Household, cap: Money) -> Bool {
  household.grant == household.statements.sum(statement => statement.grant)
    and household.grant <= cap
    and every statement in household.statements {
      adds_up(statement) and is_granted_only_repairs(statement)
    }
}

// Whether a statement has the stretches and the amounts of these duties, and of no others.
pub spec fn is_statement_of(statement: Statement, own: [Duty]) -> Bool {
  opaque
  are_stretches_for(statement.stretches, own)
    and are_payments_for(statement.balancing, own)
    and statement.share == own.sum(duty => duty.share())
    and statement.upgrade == own.sum(duty => duty.upgrade())
    and statement.credit == own.sum(duty => duty.credit())
    and statement.repairs == repairs_on(own, :routine)
}

pub spec fn has_statements_of(household: Household, all: [Duty]) -> Bool {
  every statement in household.statements {
    is_statement_of(statement, duties_of(statement.owner, all))
  }
}

// Whether, by the village's own lists, an owner asks for a better fence than the one that's
// required.
pub spec fn asks_for_better(
  village: Village,
  name: Text,
  neighbor: Text,
  required: Standard,
) -> Bool {
  owner_in(village.owners, name) is some(owner)
    and price_asked(village, owner, neighbor) > required.price
}

// An owner who asks for nothing better pays for no upgrade, whatever their neighbors want. One
// whose neighbors ask for nothing better pays the whole difference on each of their boundaries.
pub spec fn pays_for_own_wishes(statement: Statement, own: [Duty], village: Village) -> Bool {
  opaque
  wants_better = own.any(
    duty => asks_for_better(village, duty.owner(), duty.neighbor(), duty.fence.terms.required)
  )
  neighbor_does = own.any(
    duty => asks_for_better(village, duty.neighbor(), duty.owner(), duty.fence.terms.required)
  )
  (wants_better or statement.upgrade == 0)
    and (neighbor_does or statement.upgrade == own.sum(duty => whole_difference(duty.fence)))
}

pub spec fn whole_difference(fence: SharedFence) -> Money {
  stretch_cost(whole_row(fence), fence.terms.built())
    - stretch_cost(whole_row(fence), fence.terms.required)
}

// While an owner is short for a repair, a less urgent one only gets money if it's in another
// household, and that owner's own is at the cap.
pub spec fn is_granted_by_urgency(households: [Household], all: [Duty], cap: Money) -> Bool {
  every urgency: Urgency {
    every h, household in households {
      if is_short(household, all, urgency) {
        every other_h, other in households {
          if has_more(other, all, urgency) { other_h != h and household.grant == cap }
        }
      }
    }
  }
}

pub spec fn is_short(household: Household, all: [Duty], urgency: Urgency) -> Bool {
  opaque
  any statement in household.statements { surplus(statement, all, urgency) < 0 }
}

pub spec fn has_more(household: Household, all: [Duty], urgency: Urgency) -> Bool {
  opaque
  any statement in household.statements { surplus(statement, all, urgency) > 0 }
}

// An owner's grant, less their repairs that are at least this urgent.
pub spec fn surplus(statement: Statement, all: [Duty], urgency: Urgency) -> Money {
  statement.grant - repairs_on(duties_of(statement.owner, all), urgency)
}

pub spec fn is_paid_in_vouchers(household: Household, voucher: Money) -> Bool {
  voucher > 0
    and every statement in household.statements { statement.grant.units % voucher.units == 0 }
}

// Whether a statement is the exact one with its grant rounded, and the owner makes up the
// difference.
pub spec fn is_rounded_statement(statement: Statement, exact: Statement, voucher: Money) -> Bool {
  is_rounded_from(statement.grant, exact.grant, voucher)
    and statement.contribution + statement.grant == exact.contribution + exact.grant
    and identical(exact, Statement {
      ..statement,
      grant: exact.grant,
      contribution: exact.contribution,
    })
}

// The most that a household could be granted.
pub spec fn most_for(household: Household, cap: Money) -> Money {
  min(cap, household.statements.sum(statement => statement.repairs))
}

// Whether each statement is in the household that its owner named, and no two households are
// spellings of one name, which would give it a second cap.
pub spec fn are_households_of(households: [Household], owners: [Owner]) -> Bool {
  every h, household in households {
    key = spelling.name_key(household.name)
    every statement in household.statements { is_member(statement.owner, key, owners) }
      and every other in households[..h] { spelling.name_key(other.name) != key }
  }
}

pub spec fn is_member(name: Text, household_key: Text, owners: [Owner]) -> Bool {
  opaque
  any owner in owners {
    owner.name == name and spelling.name_key(owner.household else owner.name) == household_key
  }
}

// How many statements in the household are for an owner of this name.
pub spec fn statements_for(name: Text, household: Household) -> Int {
  household.statements.count(statement => statement.owner == name)
}

pub spec fn length_kept_by(household: Household) -> Int {
  household.statements.sum(statement => total_length(statement.stretches))
}

pub spec fn total_length(stretches: [Stretch]) -> Int {
  stretches.sum(stretch => stretch.length.units)
}

pub spec fn paid_in(household: Household) -> Money {
  household.statements.sum(statement => statement.contribution + statement.grant)
}

pub spec fn work_of(household: Household) -> Money {
  household.statements.sum(statement => statement.work)
}
