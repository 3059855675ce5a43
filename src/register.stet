// Checks the names in a village, and says what terms hold between two neighbors.
import ./bills { Terms }
import ./boundaries { Boundary }
import ./problems { Problem }
import ./sections { Standard }
import ./spelling
import ./units { Money, Percent }
import ./village { Agreement, Owner, SharedStandard, Village }

// Every name in the village that it was made from is known to it.
pub type Register {
  standards: Map<Text, Standard>,
  owners: Map<Text, Owner>,
  agreed_percents: Map<(Text, Text), Percent>,  // by the owner who bears it, and their neighbor
  shared_standard: SharedStandard,
}

// Whether these are the terms that the village's own lists give for a boundary.
pub spec fn are_terms_in(village: Village, boundary: Boundary, terms: Terms) -> Bool {
  left = owner_in(village.owners, boundary.left) else return false
  right = owner_in(village.owners, boundary.right) else return false
  (left_needs, right_needs) = (price_in(village, left.requires), price_in(village, right.requires))
  required = match village.rules.shared_standard {
    :higher => max(left_needs, right_needs)
    :lower => min(left_needs, right_needs)
  }

  terms.required.price == required
    and terms.left_wants.price == max(required, price_asked(village, left, boundary.right))
    and terms.right_wants.price == max(required, price_asked(village, right, boundary.left))
    and terms.left_percent
      == (percent_in(village.rules.agreements, boundary.left, boundary.right) else 50)
}

// The price of the best standard that an owner requires or wants beside this neighbor.
pub spec fn price_asked(village: Village, owner: Owner, neighbor: Text) -> Money {
  wish = owner.wants_beside.get(neighbor) else owner.wants else owner.requires
  max(price_in(village, owner.requires), price_in(village, wish))
}

pub spec fn price_in(village: Village, name: Text) -> Money {
  if standard_in(village.standards, name) is some(standard) { standard.price } else { 0 }
}

spec fn standard_in(standards: [Standard], name: Text) -> Standard? {
  standards.last_where(standard => standard.name == name)
}

pub spec fn owner_in(owners: [Owner], name: Text) -> Owner? {
  owners.last_where(owner => owner.name == name)
}

// What an owner has agreed to bear beside a neighbor, whichever of them the agreement names first.
spec fn percent_in(agreements: [Agreement], owner: Text, neighbor: Text) -> Int? {
  last = agreements.last() else return none
  if last.neighbor == owner and last.owner == neighbor { return 100 - last.percent }
  if last.owner == owner and last.neighbor == neighbor { return last.percent }
  percent_in(agreements[..agreements.size - 1], owner, neighbor)
}

pub spec fn Register.is_for(self, village: Village) -> Bool {
  @shared_standard == village.rules.shared_standard
    and every name: Text { @standards.get(name) == standard_in(village.standards, name) }
    and every name: Text { identical(@owners.get(name), owner_in(village.owners, name)) }
    and every pair: (Text, Text) {
      @agreed_percents.get(pair) == percent_in(village.rules.agreements, pair.0, pair.1)
    }
}

pub fn Register.new(village: Village) -> Register {
  claim if succeeds { result.is_for(village) }

  var register = Register {
    standards: Map(),
    owners: Map(),
    agreed_percents: Map(),
    shared_standard: village.rules.shared_standard,
  }

  for at, standard in village.standards {
    invariant every name: Text {
      register.standards.get(name) == standard_in(village.standards[..at], name)
    }

    if register.standards.has(standard.name) { fail Problem.repeated_standard(standard.name) }
    register.standards[standard.name] = standard
  }

  // An owner who was listed as both "Ann" and "ann" would have a fence with herself.
  var spellings = Set<Text>()
  for at, owner in village.owners {
    invariant every name: Text {
      identical(register.owners.get(name), owner_in(village.owners[..at], name))
    }

    if not spellings.add(spelling.name_key(owner.name)) { fail Problem.repeated_owner(owner.name) }
    register.owners[owner.name] = owner
  }

  for at, agreement in village.rules.agreements {
    invariant every pair: (Text, Text) {
      register.agreed_percents.get(pair)
        == percent_in(village.rules.agreements[..at], pair.0, pair.1)
    }

    (owner, neighbor) = (agreement.owner, agreement.neighbor)
    if register.agreed_percents.has((owner, neighbor)) {
      fail Problem.repeated_agreement(owner, neighbor)
    }

    register.agreed_percents[(owner, neighbor)] = agreement.percent
    register.agreed_percents[(neighbor, owner)] = 100 - agreement.percent
  }

  register.check_names(village)
  register
}

fn Register.check_names(self, village: Village) {
  for owner in village.owners {
    @check_standard(owner.requires)
    if owner.wants is some(standard) { @check_standard(standard) }
    for neighbor, standard in owner.wants_beside {
      @check_owner(neighbor)
      @check_standard(standard)
    }
  }

  for plot in village.plots { @check_owner(plot.owner) }
  for (owner, _), _ in @agreed_percents { @check_owner(owner) }
  for fence in village.fences {
    @check_standard(fence.standard)
    if fence.paid_by is some(owner) { @check_owner(owner) }
  }

  for i, assignment in village.assignments {
    if not @owners.has(assignment.owner) {
      fail Problem.assigned_to_unknown_owner(i + 1, assignment.owner)
    }
  }
}

fn Register.check_standard(self, name: Str) {
  if not @standards.has(name) { fail Problem.unknown_standard(name) }
}

fn Register.check_owner(self, name: Str) {
  if not @owners.has(name) { fail Problem.unknown_owner(name) }
}

// A wish or an agreement that applies nowhere means that a name or an outline is wrong.
pub fn Register.check_neighbors(self, boundaries: [Boundary]) {
  var pairs = Set.of(boundaries.map(boundary => (boundary.left, boundary.right)))
  pairs.extend(boundaries.map(boundary => (boundary.right, boundary.left)))

  var named = @agreed_percents.keys()
  for name, owner in @owners {
    for neighbor, _ in owner.wants_beside { named.push((name, neighbor)) }
  }

  for pair in named {
    if not pairs.has(pair) { fail Problem.not_neighbors(pair.0, pair.1) }
  }
}

pub fn Register.standard(self, name: Str) -> Standard {
  @standards.get(name) else panic("the standards' names were checked")
}

pub fn Register.terms(self, boundary: Boundary) -> Terms {
  claim every village: Village {
    if @is_for(village) { are_terms_in(village, boundary, result) }
  }

  (left, right) = (boundary.left, boundary.right)
  left_percent = @agreed_percents.get((left, right)) else 50
  terms_between(@position(left, right), @position(right, left), @shared_standard, left_percent)
}

// What one owner needs and wishes for on a boundary.
data Position { requires: Standard, wants: Standard? = none }

fn Register.position(self, name: Str, neighbor: Str) -> Position {
  owner = @owners.get(name) else panic("the owners' names were checked")
  wish = owner.wants_beside.get(neighbor) else owner.wants
  Position { requires: @standard(owner.requires), wants: wish.map(wanted => @standard(wanted)) }
}

fn terms_between(
  left: Position,
  right: Position,
  shared: SharedStandard,
  left_percent: Percent,
) -> Terms {
  // No wish changes what's shared.
  claim result.required.price == match shared {
    :higher => max(left.requires.price, right.requires.price)
    :lower => min(left.requires.price, right.requires.price)
  }

  // Nobody is taken to want more than they asked for, or is left with less.
  claim result.left_wants.price == max(result.required.price, asked_for(left))
  claim result.right_wants.price == max(result.required.price, asked_for(right))

  required = match shared {
    :higher => better_of(left.requires, right.requires)
    :lower => if right.requires.price < left.requires.price {
      right.requires
    } else {
      left.requires
    }
  }

  Terms {
    required,
    left_wants: better_of(required, left.best()),
    right_wants: better_of(required, right.best()),
    left_percent,
  }
}

spec fn asked_for(position: Position) -> Money {
  if position.wants is some(wish) {
    max(wish.price, position.requires.price)
  } else {
    position.requires.price
  }
}

fn Position.best(self) -> Standard {
  if @wants is some(wish) { better_of(@requires, wish) } else { @requires }
}

// Of two with the same price, this is the first.
fn better_of(first: Standard, second: Standard) -> Standard {
  if second.price > first.price { second } else { first }
}
