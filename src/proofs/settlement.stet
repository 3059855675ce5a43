// Lemmas that only the proof of `settle` uses.
part of settlement

proof fn wishes_are_paid_for(households: [Household], fences: [SharedFence], village: Village) {
  spec all = duties_on(fences)

  require every household in households { has_statements_of(household, all) }
  require every fence in fences { are_terms_in(village, fence.boundary, fence.terms) }

  claim every household in households {
    every statement in household.statements {
      pays_for_own_wishes(statement, duties_of(statement.owner, all), village)
    }
  } by {
    upgrades_follow_wishes(statement, fences, village)
  }
}

proof fn upgrades_follow_wishes(statement: Statement, fences: [SharedFence], village: Village) {
  spec own = duties_of(statement.owner, duties_on(fences))

  require is_statement_of(statement, own)
  require every fence in fences { are_terms_in(village, fence.boundary, fence.terms) }

  claim pays_for_own_wishes(statement, own, village)

  prove every duty in own { is_own_wish(duty, village) } by { upgrade_follows_wish(duty, village) }
  prove statement.upgrade == own.sum(duty => duty.upgrade())
  if own.all(duty => duty.upgrade() == 0) { sum_bounds(own, duty => duty.upgrade().units, 0, 0) }
  if own.all(duty => duty.upgrade() == whole_difference(duty.fence)) {
    sum_same(own, duty => duty.upgrade().units, duty => whole_difference(duty.fence).units)
  }
}

spec fn is_own_wish(duty: Duty, village: Village) -> Bool {
  opaque
  required = duty.fence.terms.required
  (asks_for_better(village, duty.owner(), duty.neighbor(), required) or duty.upgrade() == 0)
    and (asks_for_better(village, duty.neighbor(), duty.owner(), required)
      or duty.upgrade() == whole_difference(duty.fence))
}

proof fn upgrade_follows_wish(duty: Duty, village: Village) {
  require are_terms_in(village, duty.fence.boundary, duty.fence.terms)

  claim is_own_wish(duty, village)

  (row, terms) = (duties.whole_row(duty.fence), duty.fence.terms)
  bills.costs_rise(row, terms.required, terms.left_wants)
  bills.costs_rise(row, terms.required, terms.right_wants)
}
