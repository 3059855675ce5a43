// Terms and lemmas that only the ledger's own proofs use.
part of ledger

spec fn due(part: Part) -> Money { part.share + part.upgrade - part.credit }

spec fn are_accounts_for(accounts: Map<Text, Account>, all: [Duty]) -> Bool {
  every name, account in accounts {
    account.owner == name and identical(account.duties, duties_of(name, all))
  }
}

spec fn are_posted(members: [Account], all: [Duty]) -> Bool {
  every account in members { identical(account.duties, duties_of(account.owner, all)) }
}

spec fn is_household_of(household: Household, members: [Account]) -> Bool {
  members.size > 0
    and household.name == members[0].household
    and household.statements.size == members.size
    and every m, statement in household.statements { statement.owner == members[m].owner }
}

spec fn is_drawn_from(household: Household, members: [Account], awards: [Amount]) -> Bool {
  is_household_of(household, members)
    and awards.size == members.size
    and every m, statement in household.statements {
      is_copied_from(statement, members[m], awards[m])
    }
}

spec fn is_copied_from(statement: Statement, account: Account, grant: Money) -> Bool {
  statement.grant == grant
    and statement.contribution + grant == due(account.part)
    and identical(statement.stretches, account.stretches)
    and identical(statement.balancing, account.balancing)
    and statement.work == account.part.work
    and statement.share == account.part.share
    and statement.repairs == worth(account.part.repairs)
    and statement.upgrade == account.part.upgrade
    and statement.credit == account.part.credit
}

spec fn is_awarded(household: Household, awards: [Amount], needs: [Repairs], all: [Duty]) -> Bool {
  household.grant == awards.sum() and every urgency: Urgency {
    is_short(household, all, urgency) == pays_less(urgency, awards, needs)
      and has_more(household, all, urgency) == pays_more(urgency, awards, needs)
  }
}

// Whether someone's grant is less than their repairs that are at least this urgent.
spec fn pays_less(urgency: Urgency, awards: [Amount], needs: [Repairs]) -> Bool {
  any i, paid in awards { i < needs.size and paid < down_to(urgency, needs[i]) }
}

spec fn pays_more(urgency: Urgency, awards: [Amount], needs: [Repairs]) -> Bool {
  any i, paid in awards { i < needs.size and paid > down_to(urgency, needs[i]) }
}

spec fn are_families_of(families: [List<Account>], owners: [Owner]) -> Bool {
  every members in families { members.size > 0 } and every h, members in families {
    key = members[0].household_key
    every account in members { is_member(account.owner, key, owners) }
      and every other in families[..h] { other[0].household_key != key }
  }
}

spec fn accounts_for(name: Text, members: [Account]) -> Int {
  members.count(account => account.owner == name)
}

spec fn length_in(members: [Account]) -> Int {
  members.sum(account => total_length(account.stretches))
}

spec fn due_from(members: [Account]) -> Money { members.sum(account => due(account.part)) }
spec fn work_by(members: [Account]) -> Money { members.sum(account => account.part.work) }

proof fn one_account_each(accounts: Map<Text, Account>, name: Text) {
  require every key, account in accounts { account.owner == key }

  claim accounts_for(name, accounts.values()) == if accounts.has(name) { 1 } else { 0 }
}

proof fn groups_add_up(accounts: [Account], families: Map<Text, List<Account>>) {
  require every account in accounts { families.has(account.household_key) }
  require every key, members in families {
    identical(members, accounts.filter(account => account.household_key == key))
  }

  claim families.values().sum(members => due_from(members)) == due_from(accounts) by {
    sum_by_groups(
      accounts,
      account => account.household_key,
      families,
      account => due(account.part).units,
    )
  }

  claim families.values().sum(members => work_by(members)) == work_by(accounts) by {
    sum_by_groups(
      accounts,
      account => account.household_key,
      families,
      account => account.part.work.units,
    )
  }

  claim families.values().sum(members => length_in(members)) == length_in(accounts) by {
    sum_by_groups(
      accounts,
      account => account.household_key,
      families,
      account => total_length(account.stretches),
    )
  }

  claim every name: Text {
    families.values().sum(members => accounts_for(name, members)) == accounts_for(name, accounts)
  } by {
    sum_by_groups(
      accounts,
      account => account.household_key,
      families,
      account => if account.owner == name { 1 } else { 0 },
    )
  }
}
