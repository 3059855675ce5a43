// Works out what each of two neighbors owes for one boundary.
import ./grants { Repairs, Urgency, down_to, worth }
import ./prices { cost_of, damage_of, saving_of }
import ./sections { Section, Side, Standard }
import ./units { Amount, Money, Percent }

// What holds between two neighbors. One who wants nothing better wants the required standard.
pub data Terms {
  required: Standard,
  left_wants: Standard,
  right_wants: Standard,
  left_percent: Percent,  // the left neighbor's share of the upkeep and of the required cost
} where required.price <= left_wants.price and required.price <= right_wants.price

// The standard that the fence is brought to.
pub fn Terms.built(self) -> Standard {
  claim result.price == max(@left_wants.price, @right_wants.price)

  if @left_wants.price >= @right_wants.price { @left_wants } else { @right_wants }
}

// One neighbor's part in a boundary, or an owner's parts in several added up.
pub data Part {
  work: Amount = 0,  // the cost of their own stretch, which they pay in the first place
  share: Amount = 0,  // their share of the cost at the required standard
  upgrade: Amount = 0,  // what they pay for wanting more than that
  credit: Money = 0,  // what they're owed for earlier work, less what they owe for it
  repairs: Repairs = Repairs {},  // the part of their share that a grant may pay for
}

// What they have to pay their neighbors to even things out. If it's negative, they're paid.
pub fn Part.balancing(self) -> Money { @share + @upgrade - @credit - @work }

pub fn Part.plus(self, other: Part) -> Part {
  Part {
    work: @work + other.work,
    share: @share + other.share,
    upgrade: @upgrade + other.upgrade,
    credit: @credit + other.credit,
    repairs: @repairs.plus(other.repairs),
  }
}

pub data Bill { left: Part, right: Part }

fn Bill.plus(self, other: Bill) -> Bill {
  Bill { left: @left.plus(other.left), right: @right.plus(other.right) }
}

pub spec fn stretch_cost(stretch: [Section], standard: Standard) -> Money {
  stretch.sum(section => cost_of(section, standard))
}

// One neighbor's share of an amount, to the nearest cent. Half a cent falls to the left one.
spec fn share_of(side: Side, amount: Money, left_percent: Int) -> Money {
  left = Money.units((amount.units * left_percent + 50) / 100)
  if side == :left { left } else { amount - left }
}

// The sections whose cost the neighbors share.
pub spec fn shared_in(row: [Section]) -> [Section] {
  row.filter(section => section.keeping is not :at_own_cost(_))
}

// The sections that are at this neighbor's own cost.
pub spec fn own_in(side: Side, row: [Section]) -> [Section] {
  row.filter(section => section.keeping == :at_own_cost(side))
}

pub spec fn share_owed(side: Side, row: [Section], terms: Terms) -> Money {
  share_of(side, stretch_cost(shared_in(row), terms.required), terms.left_percent)
    + stretch_cost(own_in(side, row), terms.required)
}

// What the standard that this neighbor wants would cost, over the required one.
pub spec fn extra_wanted(side: Side, row: [Section], terms: Terms) -> Money {
  wanted = if side == :left { terms.left_wants } else { terms.right_wants }
  stretch_cost(row, wanted) - stretch_cost(row, terms.required)
}

// They owe all of the extra that they want, less their neighbor's half of what they both want.
pub spec fn upgrade_owed(side: Side, row: [Section], terms: Terms) -> Money {
  both_want = min(extra_wanted(:left, row, terms), extra_wanted(:right, row, terms))
  extra_wanted(side, row, terms) - share_of(side.opposite(), both_want, 50)
}

// The required work that's saved by the fences that this neighbor paid for alone.
spec fn saved_by(side: Side, stretch: [Section], required: Standard) -> Money {
  stretch.sum(section => if is_paid_by(side, section) { saving_of(section, required) } else { 0 })
}

spec fn is_paid_by(side: Side, section: Section) -> Bool {
  section.fence is some(fence) and fence.paid_by == side
}

// Their neighbor's share of what their fences save, less their own share of what the neighbor's do.
// On a length at own cost, its owner's share is all of it.
pub spec fn credit_due(side: Side, row: [Section], terms: Terms) -> Money {
  other = side.opposite()
  shared_credit(side, shared_in(row), terms.required, terms.left_percent)
    + saved_by(side, own_in(other, row), terms.required)
    - saved_by(other, own_in(side, row), terms.required)
}

spec fn shared_credit(side: Side, row: [Section], required: Standard, left_percent: Int) -> Money {
  other = side.opposite()
  share_of(other, saved_by(side, row, required), left_percent)
    - share_of(side, saved_by(other, row, required), left_percent)
}

// Their share of the repairs that are at least this urgent.
pub spec fn repairs_owed(side: Side, row: [Section], terms: Terms, urgency: Urgency) -> Money {
  share_of(side, stretch_damage(shared_in(row), terms.required, urgency), terms.left_percent)
    + stretch_damage(own_in(side, row), terms.required, urgency)
}

spec fn stretch_damage(stretch: [Section], required: Standard, urgency: Urgency) -> Money {
  stretch.sum(section => damage_of(section, required, urgency))
}

// A neighbor owes no more for the required work, and can claim no more for repairs, than if the
// lengths at this owner's own cost weren't there at all.
pub proof fn own_cost_spares_neighbor(owner: Side, row: [Section], terms: Terms) {
  spec neighbor = owner.opposite()
  spec rest = row.filter(section => section.keeping != :at_own_cost(owner))

  claim share_owed(neighbor, row, terms) == share_owed(neighbor, rest, terms)
  claim credit_due(neighbor, row, terms) >= credit_due(neighbor, rest, terms)
  claim every urgency: Urgency {
    repairs_owed(neighbor, row, terms, urgency) == repairs_owed(neighbor, rest, terms, urgency)
  }

  prove shared_in(rest) == shared_in(row) and own_in(neighbor, rest) == own_in(neighbor, row)
  prove own_in(owner, rest).is_empty()
}

pub spec fn is_part_of(side: Side, part: Part, row: [Section], terms: Terms) -> Bool {
  part.share == share_owed(side, row, terms)
    and part.upgrade == upgrade_owed(side, row, terms)
    and part.credit == credit_due(side, row, terms)
    and every urgency: Urgency {
      down_to(urgency, part.repairs) == repairs_owed(side, row, terms, urgency)
    }
}

// Takes the sections that each neighbor keeps.
pub fn bill(by_left: [Section], by_right: [Section], terms: Terms) -> Bill {
  spec row = by_left + by_right
  spec required_cost = stretch_cost(row, terms.required)
  spec built_cost = stretch_cost(row, terms.built())

  claim is_part_of(:left, result.left, row, terms)
  claim is_part_of(:right, result.right, row, terms)

  claim result.left.work == stretch_cost(by_left, terms.built())
  claim result.right.work == stretch_cost(by_right, terms.built())

  // The shares cover the required standard, to the nearest cent, whatever anybody wants.
  claim result.left.share + result.right.share == required_cost
  spec shared_cost = stretch_cost(shared_in(row), terms.required)
  spec left_alone = stretch_cost(own_in(:left, row), terms.required)
  claim (
    100 * (result.left.share - left_alone).units - terms.left_percent * shared_cost.units
  ).abs() <= 50

  // The whole difference is paid, and nobody pays for more than they wanted.
  claim result.left.upgrade + result.right.upgrade == built_cost - required_cost
  claim result.left.upgrade <= stretch_cost(row, terms.left_wants) - required_cost
  claim result.right.upgrade <= stretch_cost(row, terms.right_wants) - required_cost
  claim if terms.left_wants.price == terms.required.price { result.left.upgrade == 0 }
  claim if terms.right_wants.price == terms.required.price { result.right.upgrade == 0 }

  // Two who want the same pay the same for it, to the cent, whatever shares they've agreed.
  claim if terms.left_wants.price == terms.right_wants.price {
    0 <= (result.left.upgrade - result.right.upgrade).units <= 1
  }

  // Nobody is credited unless they paid for a fence, or with more than their fences save.
  claim if not row.any(section => is_paid_by(:left, section)) { result.left.credit <= 0 }
  claim if not row.any(section => is_paid_by(:right, section)) { result.right.credit <= 0 }
  claim result.left.credit <= saved_by(:left, row, terms.required)
  claim result.right.credit <= saved_by(:right, row, terms.required)

  // What one neighbor pays, the other gets.
  claim result.left.credit + result.right.credit == 0
  claim result.left.balancing() + result.right.balancing() == 0

  // So no grant can reach an upgrade.
  claim worth(result.left.repairs) <= result.left.share
  claim worth(result.right.repairs) <= result.right.share

  whole = by_left + by_right
  proof costs_rise(whole, terms.left_wants, terms.right_wants)
  proof costs_rise(whole, terms.right_wants, terms.left_wants)

  required = total_cost(whole, terms.required)
  (left_upgrade, right_upgrade) = split_upgrade(
    total_cost(whole, terms.left_wants) - required,
    total_cost(whole, terms.right_wants) - required,
  )
  proof parts_add_up(whole, terms.required)
  own = Bill {
    left: Part { work: total_cost(by_left, terms.built()), upgrade: left_upgrade },
    right: Part { work: total_cost(by_right, terms.built()), upgrade: right_upgrade },
  }

  own
    .plus(split_required(borne_by(none, whole), terms.required, terms.left_percent))
    .plus(split_required(borne_by(:left, whole), terms.required, 100))
    .plus(split_required(borne_by(:right, whole), terms.required, 0))
}

fn borne_by(bearer: Side?, row: [Section]) -> List<Section> {
  claim identical(result, if bearer is some(side) { own_in(side, row) } else { shared_in(row) })

  row.filter(section => section.bearer() == bearer)
}

spec fn is_required_part(
  side: Side,
  part: Part,
  row: [Section],
  required: Standard,
  left_percent: Int,
) -> Bool {
  part.work == 0
    and part.upgrade == 0
    and part.share == share_of(side, stretch_cost(row, required), left_percent)
    and part.credit == shared_credit(side, row, required, left_percent)
    and worth(part.repairs) <= part.share
    and every urgency: Urgency {
      down_to(urgency, part.repairs)
        == share_of(side, stretch_damage(row, required, urgency), left_percent)
    }
}

// Each neighbor's share of the required cost of some sections, of their repairs and of the credit.
fn split_required(row: [Section], required: Standard, left_percent: Percent) -> Bill {
  claim is_required_part(:left, result.left, row, required, left_percent)
  claim is_required_part(:right, result.right, row, required, left_percent)

  cost = total_cost(row, required)
  (left_share, right_share) = split(cost, left_percent)
  (left_repairs, right_repairs) = split_repairs(total_repairs(row, required), left_percent)

  // The repairs are part of the cost, so each neighbor's are within their share of it.
  proof shares_rise(worth(left_repairs) + worth(right_repairs), cost, left_percent)

  (_, owed_to_left) = split(saving_by(:left, row, required), left_percent)
  (owed_to_right, _) = split(saving_by(:right, row, required), left_percent)

  Bill {
    left: Part { share: left_share, credit: owed_to_left - owed_to_right, repairs: left_repairs },
    right: Part {
      share: right_share,
      credit: owed_to_right - owed_to_left,
      repairs: right_repairs,
    },
  }
}

pub fn total_cost(stretch: [Section], standard: Standard) -> Amount {
  claim result == stretch_cost(stretch, standard)

  stretch.sum(section => prices.cost(section, standard))
}

fn total_repairs(stretch: [Section], required: Standard) -> Repairs {
  claim worth(result) <= stretch_cost(stretch, required)
  claim every urgency: Urgency {
    down_to(urgency, result) == stretch_damage(stretch, required, urgency)
  }

  var total = Repairs {}
  for at, section in stretch {
    invariant worth(total) <= stretch_cost(stretch[..at], required)

    // Each urgency has the damage so far that's at least that urgent.
    invariant every urgency: Urgency {
      down_to(urgency, total) == stretch_damage(stretch[..at], required, urgency)
    }

    total = total.plus(prices.repairs(section, required))
  }

  total
}

// How much of the required work is saved by the fences that one neighbor paid for alone.
fn saving_by(side: Side, stretch: [Section], required: Standard) -> Amount {
  claim result == saved_by(side, stretch, required)

  stretch
    .filter(section => section.fence is some(fence) and fence.paid_by == side)
    .sum(section => prices.saving(section, required))
}

// Takes the extra cost of what each neighbor wants. They pay half each for as much as they both
// want, and the one who wants more pays the rest.
fn split_upgrade(left_extra: Amount, right_extra: Amount) -> (Amount, Amount) {
  common = min(left_extra, right_extra)
  (left_half, right_half) = split(common, 50)
  (left_extra - common + left_half, right_extra - common + right_half)
}

// Running totals are split, since rounding each urgency apart could add up to more than a share.
fn split_repairs(repairs: Repairs, left_percent: Percent) -> (Repairs, Repairs) {
  claim every urgency: Urgency {
    down_to(urgency, result.0) == share_of(:left, down_to(urgency, repairs), left_percent)
      and down_to(urgency, result.1) == share_of(:right, down_to(urgency, repairs), left_percent)
  }

  claim worth(result.0) == share_of(:left, worth(repairs), left_percent)
  claim worth(result.0) + worth(result.1) == worth(repairs)

  urgent = split(repairs.urgent, left_percent)
  pressing = split(repairs.urgent + repairs.soon, left_percent)
  all = split(repairs.total(), left_percent)
  (
    Repairs { urgent: urgent.0, soon: pressing.0 - urgent.0, routine: all.0 - pressing.0 },
    Repairs { urgent: urgent.1, soon: pressing.1 - urgent.1, routine: all.1 - pressing.1 },
  )
}

// Returns the left and right shares of an amount. Half a cent falls to the left neighbor.
fn split(amount: Amount, left_percent: Percent) -> (Amount, Amount) {
  claim result.0 == share_of(:left, amount, left_percent) and result.0 + result.1 == amount

  left = Money.units(Int((i128(amount.units) * left_percent + 50) / 100))
  (left, amount - left)
}

proof fn shares_rise(less: Money, more: Money, left_percent: Percent) {
  require 0 <= less <= more

  claim share_of(:left, less, left_percent) <= share_of(:left, more, left_percent)
  claim share_of(:right, less, left_percent) <= share_of(:right, more, left_percent)
}

proof fn parts_add_up(row: [Section], required: Standard) {
  spec shared = shared_in(row)
  spec left = own_in(:left, row)
  spec right = own_in(:right, row)

  claim stretch_cost(row, required)
    == stretch_cost(shared, required) + stretch_cost(left, required) + stretch_cost(right, required)
  claim every side: Side {
    saved_by(side, row, required)
      == saved_by(side, shared, required)
        + saved_by(side, left, required)
        + saved_by(side, right, required)
  }
}

proof fn savings_are_bounded(side: Side, row: [Section], required: Standard) {
  about saved_by
  claim saved_by(side, row, required) >= 0
  claim if not row.any(section => is_paid_by(side, section)) { saved_by(side, row, required) == 0 }
}

pub proof fn costs_rise(stretch: [Section], lesser: Standard, better: Standard) {
  claim if lesser.price <= better.price {
    stretch_cost(stretch, lesser) <= stretch_cost(stretch, better)
  }
}
