// The library's entry point: `settle` takes a village, and says who keeps up and pays for what.
part proofs/settlement

import format { Flat }
import json { Json }
import ./bills
import ./deals { SharedFence }
import ./duties { Duty, duties_of, duties_on, length_due }
import ./gaps
import ./inspection { has_no_boundary, inspect, shared_length }
import ./ledger { Household, Ledger, Statement }
import ./problems { Problem }
import ./promises {
  are_households_of, asks_for_better, has_statements_of, is_granted_by_urgency, is_in_order,
  is_paid_in_vouchers, is_statement_of, length_kept_by, most_for, paid_in, pays_for_own_wishes,
  statements_for, whole_difference, work_of,
}
import ./register { are_terms_in }
import ./survey { Survey }
import ./units { Amount }
import ./village { Village }
import ./warnings { Warnings }

pub data Settlement is Json {
  cost: Amount,  // of all the work on all the shared boundaries
  granted: Amount,
  households: List<Household>,
  to_check: Flat<Warnings>,  // in JSON, its lists are the settlement's own fields
}

pub fn Settlement.warnings(self) -> read Warnings { @to_check.value }

// Every owner's statement, in order of their names.
pub fn Settlement.statements(self) -> List<Statement> {
  @households
    .flat_map(household => household.statements)
    .sorted_by(statement => statement.owner[..])
}

pub fn settle(village: Village) -> Settlement fails Problem {
  spec grant = village.rules.grant

  // Each statement has its owner's stretches of each of their fences, and what they owe for those.
  claim if succeeds {
    all = duties_on(inspect(village).fences)
    every household in result.households { has_statements_of(household, all) }
  }

  // Each owner has one statement, so no stretch is lost or given out twice.
  claim if succeeds {
    every name: Text {
      result.households.sum(household => statements_for(name, household))
        == if village.owners.any(owner => owner.name == name) { 1 } else { 0 }
    }
  }

  claim if succeeds {
    result.households.sum(household => length_kept_by(household))
      == inspect(village).fences.sum(fence => shared_length(fence))
  }

  // Nobody pays for a neighbor's wish, or leaves a neighbor to pay for their own.
  claim if succeeds {
    all = duties_on(inspect(village).fences)
    every household in result.households {
      every statement in household.statements {
        pays_for_own_wishes(statement, duties_of(statement.owner, all), village)
      }
    }
  }

  // The cost is that of the owners' stretches, and contributions and grants meet it to the cent.
  claim if succeeds {
    result.households.sum(household => work_of(household)) == result.cost
  }

  claim if succeeds {
    result.households.sum(household => paid_in(household)) == result.cost
  }

  claim if succeeds {
    result.granted == result.households.sum(household => household.grant) <= grant.total
  }

  claim if succeeds {
    every household in result.households { is_in_order(household, grant.household_cap) }
  }

  claim if succeeds { are_households_of(result.households, village.owners) }

  // The grant goes to the most urgent repairs, and is only left over if nobody can be given more.
  // Vouchers round the grants that this is true of.
  claim if succeeds and grant.voucher is none {
    is_granted_by_urgency(
      result.households,
      duties_on(inspect(village).fences),
      grant.household_cap,
    )
  }

  claim if succeeds and grant.voucher is none {
    result.granted == min(
      grant.total,
      result.households.sum(household => most_for(household, grant.household_cap)),
    )
  }

  claim if succeeds and grant.voucher is some(voucher) {
    every household in result.households { is_paid_in_vouchers(household, voucher) }
  }

  // Every gap, near miss and assignment on no boundary that was found is listed.
  claim if succeeds { result.warnings() == inspect(village).warnings }
  claim if succeeds {
    result.warnings().gaps == gaps.find_gaps(Survey(village.plots, village.rules.tolerance))
  }

  // Every owner who shares no fence is listed, and nobody else is.
  claim if succeeds {
    every name: Text {
      result.warnings().owners_without_boundary.has(name)
        == has_no_boundary(name, village, inspect(village).fences)
    }
  }

  found = inspect(village)
  var accounts = Ledger(village.owners)
  for at, fence in found.fences {
    invariant identical(accounts.duties, duties_on(found.fences[..at]))
    invariant length_due(accounts.duties) == found.fences[..at].sum(done => shared_length(done))

    accounts.post(deals.make_deal(fence))
  }

  households = accounts.close(village.rules.grant)
  proof wishes_are_paid_for(households, found.fences, village)
  Settlement {
    cost: accounts.cost,
    granted: households.sum(household => household.grant),
    households,
    to_check: Flat(found.warnings),
  }
}
