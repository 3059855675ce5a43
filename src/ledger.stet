// Adds up each owner's boundaries, and closes with the grant into a statement for each of them.
part proofs/ledger

import json { Json }
import ./bills { Part }
import ./deals { Deal, Entry, Stretch, is_balanced, is_faithful, is_sound }
import ./duties { Duty, are_payments_for, are_stretches_for, duties_of, length_due, repairs_on }
import ./grants { Repairs, Urgency, down_to, total_of, worth }
import ./promises {
  adds_up, are_households_of, has_more, has_statements_of, is_granted_by_urgency,
  is_granted_only_repairs, is_in_order, is_member, is_paid_in_vouchers, is_rounded_statement,
  is_short, is_statement_of, length_kept_by, most_for, paid_in, statements_for, surplus,
  total_length, work_of,
}
import ./spelling
import ./units { Amount, Money }
import ./village { Grant, Owner }
import ./vouchers { Voucher, given_out, is_rounded_from, is_within_repairs }

// All that one owner is told.
pub data Statement is Json {
  owner: Text,
  stretches: List<Stretch>,

  // Where their money goes: the work, plus the payments, less the grant.
  work: Amount,                 // the cost of their stretches
  balancing: Map<Text, Money>,  // what they pay each neighbor, or get from them if it's negative
  grant: Amount,
  contribution: Money,  // what it all costs them, which a credit can make negative

  // Why it's that much: the share, plus the upgrade, less the credit and the grant.
  share: Amount,    // their share of the cost at the required standard
  repairs: Amount,  // the part of that share that a grant may pay for
  upgrade: Amount,
  credit: Money,  // what they're owed for earlier work, less what they owe for it
}

pub data Household { name: Text, grant: Amount, statements: List<Statement> }

type Account {
  owner: Text,
  household: Text,
  household_key: Text,  // the same for every spelling of the household's name
  part: Part = Part {},
  stretches: List<Stretch> = [],
  balancing: Map<Text, Money> = Map(),
  duties: ProofOnly<List<Duty>> = proof_only([]),
}
  claim @household_key == spelling.name_key(@household)
  claim are_stretches_for(@stretches, @duties)
  claim are_payments_for(@balancing, @duties)
  claim @part.share == @duties.sum(duty => duty.share())
  claim @part.upgrade == @duties.sum(duty => duty.upgrade())
  claim @part.credit == @duties.sum(duty => duty.credit())
  claim every urgency: Urgency {
    down_to(urgency, @part.repairs) == repairs_on(@duties, urgency)
  }
  claim worth(@part.repairs) <= @part.share
  claim @part.work == @stretches.sum(stretch => stretch.cost)
  claim @balancing.values().sum() == due(@part) - @part.work

pub type Ledger {
  accounts: Map<Text, Account>,
  pub readonly cost: Amount,
  pub readonly owners: ProofOnly<List<Owner>>,
  pub readonly duties: ProofOnly<List<Duty>>,
}
  claim every name: Text {
    @accounts.has(name) == @owners.any(owner => owner.name == name)
  }
  claim every name, account in @accounts { is_member(name, account.household_key, @owners) }
  claim are_accounts_for(@accounts, @duties)
  claim length_in(@accounts.values()) == length_due(@duties)
  claim @accounts.values().sum(account => account.part.work) == @cost
  claim @accounts.values().sum(account => due(account.part)) == @cost

pub fn Ledger.new(owners: [Owner]) -> Ledger {
  claim identical(result.owners, owners) and result.duties.is_empty()

  var accounts = Map<Text, Account>()
  sorted = owners.sorted_by(owner => owner.name[..])
  for at, owner in sorted {
    invariant every name: Text {
      accounts.has(name) == sorted[..at].any(done => done.name == name)
    }

    invariant every _, account in accounts { account.stretches.is_empty() }
    invariant every _, account in accounts { account.part.work == 0 and due(account.part) == 0 }
    invariant are_accounts_for(accounts, [])
    invariant every name, account in accounts { is_member(name, account.household_key, owners) }

    household = owner.household else owner.name
    accounts[owner.name] = Account {
      owner: owner.name,
      household,
      household_key: spelling.name_key(household),
    }
  }

  Ledger { accounts, cost: 0, owners: proof_only(owners), duties: proof_only([]) }
}

pub fn Ledger.post(edit self, deal: Deal) {
  proved require is_sound(deal.left) and is_sound(deal.right) and is_balanced(deal)
  proved require is_faithful(deal.left) and is_faithful(deal.right)

  claim identical(@duties, old @duties + [deal.left.duty, deal.right.duty])
  claim identical(@owners, old @owners)

  post_entry(edit @accounts, deal.left, @duties)
  @duties = proof_only(@duties + [deal.left.duty])
  post_entry(edit @accounts, deal.right, @duties)
  @duties = proof_only(@duties + [deal.right.duty])
  @cost += deal.left.part.work + deal.right.part.work
}

fn post_entry(edit accounts: Map<Text, Account>, entry: Entry, posted: ProofOnly<List<Duty>>) {
  proved require is_sound(entry) and is_faithful(entry) and are_accounts_for(accounts, posted)

  claim are_accounts_for(accounts, posted + [entry.duty])
  claim every name: Text {
    accounts.get(name)?.household_key == (old accounts).get(name)?.household_key
  }

  claim length_in(accounts.values())
    == length_in((old accounts).values()) + length_due([entry.duty])
  claim accounts.values().sum(account => account.part.work)
    == (old accounts).values().sum(account => account.part.work) + entry.part.work
  claim accounts.values().sum(account => due(account.part))
    == (old accounts).values().sum(account => due(account.part)) + due(entry.part)

  edit account = accounts.get(entry.owner) else panic("every plot's owner has an account")
  account.add(entry)
}

fn Account.add(edit self, entry: Entry) {
  proved require is_sound(entry) and is_faithful(entry)

  @duties = proof_only(@duties + [entry.duty])
  @part = @part.plus(entry.part)
  @balancing.get_or_insert(entry.neighbor, 0) += entry.part.balancing()
  @stretches.extend(entry.stretches)
}

// Returns the households in order of their names.
pub fn Ledger.close(self, grant: Grant) -> List<Household> {
  claim if grant.voucher is none { is_granted_by_urgency(result, @duties, grant.household_cap) }
  claim if grant.voucher is none {
    result.sum(household => household.grant)
      == min(grant.total, result.sum(household => most_for(household, grant.household_cap)))
  }

  claim are_households_of(result, @owners)
  claim every name: Text {
    result.sum(household => statements_for(name, household))
      == if @owners.any(owner => owner.name == name) { 1 } else { 0 }
  }

  claim result.sum(household => length_kept_by(household)) == length_due(@duties)
  claim every household in result { has_statements_of(household, @duties) }
  claim every household in result { is_in_order(household, grant.household_cap) }
  claim result.sum(household => household.grant) <= grant.total
  claim result.sum(household => paid_in(household)) == @cost
  claim result.sum(household => work_of(household)) == @cost

  claim if grant.voucher is some(voucher) {
    every household in result { is_paid_in_vouchers(household, voucher) }
  }

  // The grant has no part in a statement, other than through `pay_out`.
  claim result.size == @families().size and every h, household in result {
    is_drawn_from(household, @families()[h], pay_out(grant, needs_of(@families()))[h])
  }

  families = @families()
  needs = needs_of(families)
  awards = pay_out(grant, needs)

  var households = List<Household>()
  for h, members in families {
    invariant households.size == h
    invariant every g, household in households {
      is_awarded(household, awards[g], needs[g], @duties)
    }

    invariant households.sum(household => most_for(household, grant.household_cap))
      == needs[..h].sum(done => min(grant.household_cap, total_of(done)))
    invariant every g, household in households { is_household_of(household, families[g]) }
    invariant every g, household in households { is_drawn_from(household, families[g], awards[g]) }
    invariant every name: Text {
      households.sum(household => statements_for(name, household))
        == families[..h].sum(done => accounts_for(name, done))
    }

    invariant households.sum(household => length_kept_by(household))
      == families[..h].sum(done => length_in(done))
    invariant every household in households { has_statements_of(household, @duties) }
    invariant every household in households { is_in_order(household, grant.household_cap) }
    invariant households.sum(household => household.grant) == given_out(awards[..h])
    invariant households.sum(household => paid_in(household))
      == families[..h].sum(done => due_from(done))
    invariant households.sum(household => work_of(household))
      == families[..h].sum(done => work_by(done))

    households.push(close_household(members, awards[h], @duties))
  }

  households
}

// Vouchers move each owner's grant by less than one of them, and the contribution makes up the
// difference. No stretch, cost or payment between neighbors changes.
pub proof fn vouchers_only_round_grants(accounts: Ledger, grant: Grant, voucher: Voucher) {
  spec to_the_cent = Grant { ..grant, voucher: none }
  spec in_vouchers = Grant { ..grant, voucher }

  // The calls before `close` are ones that it makes itself, so naming them leaves no case out.
  claim if accounts.families() returns families
      and needs_of(families) returns needs
      and pay_out(to_the_cent, needs) returns _
      and pay_out(in_vouchers, needs) returns _
      and grants.share_grant(grant.total, grant.household_cap, needs) returns _
      and accounts.close(to_the_cent) returns exact
      and accounts.close(in_vouchers) returns rounded {
    rounded.size == exact.size and every h, household in rounded {
      household.name == exact[h].name
        and household.statements.size == exact[h].statements.size
        and every m, statement in household.statements {
          is_rounded_statement(statement, exact[h].statements[m], voucher)
        }
    }
  }
}

fn needs_of(families: [List<Account>]) -> List<List<Repairs>> {
  families.map(members => members.map(account => account.part.repairs))
}

// Takes the repairs of each household's members, and returns each one's grant.
fn pay_out(grant: Grant, needs: [List<Repairs>]) -> List<List<Amount>> {
  claim is_within_repairs(result, needs) and given_out(result) <= grant.total
  claim every paid in result { paid.sum() <= grant.household_cap }
  claim if grant.voucher is none {
    given_out(result)
      == min(grant.total, needs.sum(members => min(grant.household_cap, total_of(members))))
  }

  claim if grant.voucher is none {
    every urgency: Urgency {
      every h, paid in result {
        every other, other_paid in result {
          if pays_less(urgency, paid, needs[h]) and pays_more(urgency, other_paid, needs[other]) {
            other != h and paid.sum() == grant.household_cap
          }
        }
      }
    }
  }

  // Each is the grant to the cent, or is rounded from it.
  claim every h, members in result {
    every m, paid in members {
      to_the_cent = worth(grants.share_grant(grant.total, grant.household_cap, needs)[h][m])
      if grant.voucher is some(value) {
        is_rounded_from(paid, to_the_cent, value)
      } else {
        paid == to_the_cent
      }
    }
  }

  awards = grants.share_grant(grant.total, grant.household_cap, needs)
  exact = awards.map(members => members.map(award => award.total()))
  prove every h, paid in exact { paid.sum() == total_of(awards[h]) }

  voucher = grant.voucher else return exact
  vouchers.round_grants(voucher, grant.total, grant.household_cap, exact, needs)
}

// Groups the accounts by household. Spelling its name another way doesn't get it a second cap.
fn Ledger.families(self) -> List<List<Account>> {
  claim are_families_of(result, @owners)
  claim every name: Text {
    result.sum(members => accounts_for(name, members)) == if @accounts.has(name) { 1 } else { 0 }
  }

  claim result.sum(members => length_in(members)) == length_due(@duties)
  claim every members in result { are_posted(members, @duties) }
  claim result.sum(members => due_from(members)) == @cost
  claim result.sum(members => work_by(members)) == @cost

  accounts = @accounts.values().sorted_by(account => account.household_key[..])
  prove are_posted(accounts, @duties)
  prove every account in accounts { is_member(account.owner, account.household_key, @owners) }
  prove every name: Text {
    accounts_for(name, accounts) == if @accounts.has(name) { 1 } else { 0 }
  } by {
    one_account_each(@accounts, name)
  }

  families = accounts.group_by(account => account.household_key)
  proof groups_add_up(accounts, families)
  prove every _, members in families { are_posted(members, @duties) }
  prove every key, members in families {
    every account in members {
      account.household_key == key and is_member(account.owner, key, @owners)
    }
  }

  families.values()
}

fn close_household(
  members: [Account],
  awards: [Amount],
  posted: ProofOnly<List<Duty>>,
) -> Household {
  proved require awards.size == members.size and are_posted(members, posted)
  proved require every m, award in awards { award <= worth(members[m].part.repairs) }

  spec needs = members.map(account => account.part.repairs)
  claim is_household_of(result, members) and is_awarded(result, awards, needs, posted)
  claim is_drawn_from(result, members, awards)
  claim result.statements.sum(statement => statement.repairs) == total_of(needs)
  claim has_statements_of(result, posted) and length_kept_by(result) == length_in(members)
  claim every name: Text { statements_for(name, result) == accounts_for(name, members) }
  claim is_in_order(result, result.grant) and result.grant == awards.sum()
  claim paid_in(result) == due_from(members) and work_of(result) == work_by(members)

  var statements = List<Statement>()
  for m, account in members {
    invariant statements.size == m
    invariant every i, statement in statements { is_copied_from(statement, members[i], awards[i]) }
    invariant every i, statement in statements { statement.owner == members[i].owner }
    invariant every name: Text {
      statements.count(statement => statement.owner == name) == accounts_for(name, members[..m])
    }

    invariant statements.sum(statement => total_length(statement.stretches))
      == length_in(members[..m])
    invariant statements.sum(statement => statement.work) == work_by(members[..m])
    invariant statements.sum(statement => statement.repairs) == total_of(needs[..m])
    invariant every i, statement in statements {
      every urgency: Urgency {
        surplus(statement, posted, urgency) == awards[i] - down_to(urgency, needs[i])
      }
    }

    invariant every statement in statements {
      is_statement_of(statement, duties_of(statement.owner, posted))
    }

    invariant every statement in statements {
      adds_up(statement) and is_granted_only_repairs(statement)
    }

    invariant statements.sum(statement => statement.grant) == awards[..m].sum()
    invariant statements.sum(statement => statement.contribution + statement.grant)
      == due_from(members[..m])

    statements.push(account.statement(awards[m]))
  }

  Household {
    name: members[0].household,
    grant: statements.sum(statement => statement.grant),
    statements,
  }
}

fn Account.statement(self, grant: Amount) -> Statement {
  claim is_statement_of(result, @duties)

  Statement {
    owner: @owner,
    stretches: @stretches,
    work: @part.work,
    balancing: @balancing,
    grant,
    contribution: @part.work + @part.balancing() - grant,
    share: @part.share,
    repairs: @part.repairs.total(),
    upgrade: @part.upgrade,
    credit: @part.credit,
  }
}
