// Adds up each owner's boundaries, and closes with the grant into a statement for each of them.
import json { Json }
import unicode
import ./bills { Part }
import ./deals { Deal, Entry, Stretch, is_balanced, is_faithful, is_sound }
import ./duties { Duty, are_payments_for, are_stretches_for, duties_of, repairs_on }
import ./grants { Repairs, Urgency, down_to, total_of, worth }
import ./units { Amount, Money }
import ./village { Grant, Owner }

// All that one owner is told.
pub data Statement is Json {
  owner: Text,
  stretches: List<Stretch>,

  // Where their money goes: the work, plus the payments, less the grant.
  work: Amount,                 // the cost of their stretches
  balancing: Map<Text, Money>,  // what they pay each neighbor, or get from them if it's negative
  grant: Amount,
  contribution: Money,  // what it all costs them, which a credit can make negative

  // Why it's that much: the share, plus the upgrade, less the credit and the grant.
  share: Amount,    // their share of the cost at the required standard
  repairs: Amount,  // the part of that share that a grant may pay for
  upgrade: Amount,
  credit: Money,  // what they're owed for earlier work, less what they owe for it
}

pub data Household { name: Text, grant: Amount, statements: List<Statement> }

pub spec fn adds_up(statement: Statement) -> Bool {
  statement.work == statement.stretches.sum(stretch => stretch.cost)
    and statement.contribution + statement.grant
      == statement.work + statement.balancing.values().sum()
    and statement.contribution + statement.grant
      == statement.share + statement.upgrade - statement.credit
}

pub spec fn is_granted_only_repairs(statement: Statement) -> Bool {
  statement.grant <= statement.repairs <= statement.share
}

// Whether a household's statements add up, and its grant is for repairs and within the cap.
pub spec fn is_in_order(household: Household, cap: Money) -> Bool {
  household.grant == household.statements.sum(statement => statement.grant)
    and household.grant <= cap
    and every statement in household.statements {
      adds_up(statement) and is_granted_only_repairs(statement)
    }
}

// Whether a statement has the stretches and the amounts of these duties, and of no others.
pub spec fn is_statement_of(statement: Statement, own: [Duty]) -> Bool {
  opaque
  are_stretches_for(statement.stretches, own)
    and are_payments_for(statement.balancing, own)
    and statement.share == own.sum(duty => duty.share())
    and statement.upgrade == own.sum(duty => duty.upgrade())
    and statement.credit == own.sum(duty => duty.credit())
    and statement.repairs == repairs_on(own, :routine)
}

pub spec fn has_statements_of(household: Household, all: [Duty]) -> Bool {
  every statement in household.statements {
    is_statement_of(statement, duties_of(statement.owner, all))
  }
}

pub spec fn paid_in(household: Household) -> Money {
  household.statements.sum(statement => statement.contribution + statement.grant)
}

pub spec fn work_of(household: Household) -> Money {
  household.statements.sum(statement => statement.work)
}

type Account {
  owner: Text,
  household: Text,
  part: Part = Part {},
  stretches: List<Stretch> = [],
  balancing: Map<Text, Money> = Map(),
  duties: ProofOnly<List<Duty>> = proof_only([]),
}
  claim are_stretches_for(@stretches, @duties)
  claim are_payments_for(@balancing, @duties)
  claim @part.share == @duties.sum(duty => duty.share())
  claim @part.upgrade == @duties.sum(duty => duty.upgrade())
  claim @part.credit == @duties.sum(duty => duty.credit())
  claim every urgency: Urgency {
    down_to(urgency, @part.repairs) == repairs_on(@duties, urgency)
  }
  claim worth(@part.repairs) <= @part.share
  claim @part.work == @stretches.sum(stretch => stretch.cost)
  claim @balancing.values().sum() == due(@part) - @part.work

spec fn due(part: Part) -> Money { part.share + part.upgrade - part.credit }

pub type Ledger {
  accounts: Map<Text, Account>,
  pub readonly cost: Amount,
  pub readonly duties: ProofOnly<List<Duty>>,
}
  claim are_accounts_for(@accounts, @duties)
  claim @accounts.values().sum(account => account.part.work) == @cost
  claim @accounts.values().sum(account => due(account.part)) == @cost

spec fn are_accounts_for(accounts: Map<Text, Account>, all: [Duty]) -> Bool {
  every name, account in accounts {
    account.owner == name and identical(account.duties, duties_of(name, all))
  }
}

pub fn Ledger.new(owners: [Owner]) -> Ledger {
  claim result.duties.is_empty()

  var accounts = Map<Text, Account>()
  for owner in owners.sorted_by(owner => owner.name[..]) {
    invariant every _, account in accounts { account.part.work == 0 and due(account.part) == 0 }
    invariant are_accounts_for(accounts, [])

    accounts[owner.name] = Account { owner: owner.name, household: owner.household else owner.name }
  }

  Ledger { accounts, cost: 0, duties: proof_only([]) }
}

pub fn Ledger.post(edit self, deal: Deal) {
  proved require is_sound(deal.left) and is_sound(deal.right) and is_balanced(deal)
  proved require is_faithful(deal.left) and is_faithful(deal.right)

  claim identical(@duties, old @duties + [deal.left.duty, deal.right.duty])

  post_entry(edit @accounts, deal.left, @duties)
  @duties = proof_only(@duties + [deal.left.duty])
  post_entry(edit @accounts, deal.right, @duties)
  @duties = proof_only(@duties + [deal.right.duty])
  @cost += deal.left.part.work + deal.right.part.work
}

fn post_entry(edit accounts: Map<Text, Account>, entry: Entry, posted: ProofOnly<List<Duty>>) {
  proved require is_sound(entry) and is_faithful(entry) and are_accounts_for(accounts, posted)

  claim are_accounts_for(accounts, posted + [entry.duty])
  claim accounts.values().sum(account => account.part.work)
    == (old accounts).values().sum(account => account.part.work) + entry.part.work
  claim accounts.values().sum(account => due(account.part))
    == (old accounts).values().sum(account => due(account.part)) + due(entry.part)

  edit account = accounts.get(entry.owner) else panic("every plot's owner has an account")
  account.add(entry)
}

fn Account.add(edit self, entry: Entry) {
  proved require is_sound(entry) and is_faithful(entry)

  @duties = proof_only(@duties + [entry.duty])
  @part = @part.plus(entry.part)
  @balancing.get_or_insert(entry.neighbor, 0) += entry.part.balancing()
  if entry.stretch is some(stretch) { @stretches.push(stretch) }
}

// Returns the households in order of their names.
pub fn Ledger.close(self, grant: Grant) -> List<Household> {
  claim every household in result { has_statements_of(household, @duties) }
  claim every household in result { is_in_order(household, grant.household_cap) }
  claim result.sum(household => household.grant) <= grant.total
  claim result.sum(household => paid_in(household)) == @cost
  claim result.sum(household => work_of(household)) == @cost

  families = @families()
  needs = families.map(members => members.map(account => account.part.repairs))
  awards = grants.share_grant(grant.total, grant.household_cap, needs)

  var households = List<Household>()
  for h, members in families {
    invariant every household in households { has_statements_of(household, @duties) }
    invariant every household in households { is_in_order(household, grant.household_cap) }
    invariant households.sum(household => household.grant)
      == awards[..h].sum(paid => total_of(paid))
    invariant households.sum(household => paid_in(household))
      == families[..h].sum(done => due_from(done))
    invariant households.sum(household => work_of(household))
      == families[..h].sum(done => work_by(done))

    households.push(close_household(members, awards[h], @duties))
  }

  households
}

spec fn are_posted(members: [Account], all: [Duty]) -> Bool {
  every account in members { identical(account.duties, duties_of(account.owner, all)) }
}

spec fn due_from(members: [Account]) -> Money { members.sum(account => due(account.part)) }
spec fn work_by(members: [Account]) -> Money { members.sum(account => account.part.work) }

// Groups the accounts by household. Spelling its name another way doesn't get it a second cap.
fn Ledger.families(self) -> List<List<Account>> {
  claim every members in result { are_posted(members, @duties) }
  claim result.sum(members => due_from(members)) == @cost
  claim result.sum(members => work_by(members)) == @cost

  var families = Map<Text, List<Account>>()
  accounts = @accounts.values().sorted_by(account => unicode.name_key(account.household))
  for at, account in accounts {
    invariant every _, members in families { are_posted(members, @duties) }
    invariant families.values().sum(members => due_from(members)) == due_from(accounts[..at])
    invariant families.values().sum(members => work_by(members)) == work_by(accounts[..at])

    families.get_or_insert(unicode.name_key(account.household), []).push(account)
  }

  families.values()
}

fn close_household(
  members: [Account],
  awards: [Repairs],
  posted: ProofOnly<List<Duty>>,
) -> Household {
  proved require awards.size == members.size and are_posted(members, posted)
  proved require every m, award in awards { grants.is_within(award, members[m].part.repairs) }

  claim has_statements_of(result, posted)
  claim is_in_order(result, result.grant) and result.grant == total_of(awards)
  claim paid_in(result) == due_from(members) and work_of(result) == work_by(members)

  var statements = List<Statement>()
  for m, account in members {
    invariant every statement in statements {
      is_statement_of(statement, duties_of(statement.owner, posted))
    }

    invariant every statement in statements {
      adds_up(statement) and is_granted_only_repairs(statement)
    }

    invariant statements.sum(statement => statement.grant) == total_of(awards[..m])
    invariant statements.sum(statement => statement.contribution + statement.grant)
      == due_from(members[..m])

    statements.push(account.statement(awards[m].total()))
  }

  Household {
    name: members[0].household,
    grant: statements.sum(statement => statement.grant),
    statements,
  }
}

fn Account.statement(self, grant: Amount) -> Statement {
  claim is_statement_of(result, @duties)

  Statement {
    owner: @owner,
    stretches: @stretches,
    work: @part.work,
    balancing: @balancing,
    grant,
    contribution: @part.work + @part.balancing() - grant,
    share: @part.share,
    repairs: @part.repairs.total(),
    upgrade: @part.upgrade,
    credit: @part.credit,
  }
}
