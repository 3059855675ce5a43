// The library's entry point: `settle` takes a village, and says who keeps up and pays for what.
import json { Json }
import ./bills { Terms }
import ./boundaries
import ./deals
import ./gaps { Gap }
import ./layout { Layout }
import ./ledger { Household, Ledger, Statement, is_in_order, paid_in, work_of }
import ./problems { Problem }
import ./register { Register }
import ./sections { Section }
import ./survey { Survey }
import ./units { Amount }
import ./village { Village }

pub data Settlement is Json {
  cost: Amount,  // of all the work on all the shared boundaries
  granted: Amount,
  households: List<Household>,
  gaps: List<Gap>,  // where plots nearly meet, for the clerk to check
}

// Every owner's statement, in order of their names.
pub fn Settlement.statements(self) -> List<Statement> {
  @households
    .flat_map(household => household.statements)
    .sorted_by(statement => statement.owner[..])
}

pub fn settle(village: Village) -> Settlement fails Problem {
  spec grant = village.rules.grant

  // The cost is that of the owners' stretches, and contributions and grants meet it to the cent.
  claim if succeeds {
    result.households.sum(household => work_of(household)) == result.cost
  }

  claim if succeeds {
    result.households.sum(household => paid_in(household)) == result.cost
  }

  claim if succeeds {
    result.granted == result.households.sum(household => household.grant) <= grant.total
  }

  claim if succeeds {
    every household in result.households { is_in_order(household, grant.household_cap) }
  }

  names = Register(village)
  map = Survey(village.plots, village.rules.tolerance)
  ground = Layout(village, map)
  shared = boundaries.find_boundaries(map)
  names.check_neighbors(shared)

  var accounts = Ledger(village.owners), new_price = i128(0)
  for boundary in shared {
    row = ground.sections(boundary, names)
    terms = names.terms(boundary)
    new_price += price_if_all_new(row, terms)
    if new_price > max_cents { fail Problem.too_large }
    accounts.post(deals.make_deal(boundary, row, terms))
  }

  households = accounts.close(village.rules.grant)
  Settlement {
    cost: accounts.cost,
    granted: households.sum(household => household.grant),
    households,
    gaps: gaps.find_gaps(map),
  }
}

// No cost, share, upgrade or credit is more than the price of building everything new. These limits
// leave room in an Int to add a few of those, and to take a percentage of a boundary's upkeep.
const max_cents = Int.max_value() / 4
const max_upkeep = Int.max_value() / 200

// In cents, with one to spare for each time that a price is rounded.
fn price_if_all_new(row: [Section], terms: Terms) -> i128 {
  upkeep = row.sum(section => i128(section.length) * section.ground)
  if upkeep > max_upkeep { fail Problem.too_large }
  upkeep * terms.built().price.units / (100 * units.ordinary_ground) + row.size + 2
}
