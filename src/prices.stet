// What the work on one section costs. Each price is rounded to the nearest cent.
import ./grants { Repairs, Urgency, down_to, worth }
import ./sections { Section, Standard }
import ./units { Amount, Money, Percent }

// Centimeters in a meter, times the hundreds of the ground's percentage and of the work's.
const price_scale = 100 * 100 * 100

// The cost of having a sound fence of this standard on a section. A fence that's at least as good
// is repaired, and anything else is built new.
pub spec fn cost_of(section: Section, standard: Standard) -> Money {
  percent = if section.fence is some(fence) and fence.standard.price >= standard.price {
    fence.damage
  } else {
    100
  }

  priced(section, standard.price, percent)
}

// What the section would cost if it had no fence, less what it does cost.
pub spec fn saving_of(section: Section, required: Standard) -> Money {
  priced(section, required.price, 100) - cost_of(section, required)
}

// What mending the section's fence would cost, if that's at least this urgent.
pub spec fn damage_of(section: Section, required: Standard, urgency: Urgency) -> Money {
  fence = section.fence else return 0
  if not (urgency == :routine or fence.urgency == :urgent or fence.urgency == urgency) { return 0 }
  priced(section, min(fence.standard.price, required.price), fence.damage)
}

spec fn priced(section: Section, per_meter: Money, percent: Int) -> Money {
  Money.units((per_meter.units * section.length * section.ground * percent + 500_000) / 1_000_000)
}

pub fn cost(section: Section, standard: Standard) -> Amount {
  claim result == cost_of(section, standard)

  price_for(section, standard, damage_if_kept(section, standard) else 100)
}

// A better fence never costs less, so no upgrade is a way to pay less.
pub proof fn better_costs_more(section: Section, lesser: Standard, better: Standard) {
  require lesser.price <= better.price

  claim 0 <= cost_of(section, lesser) <= cost_of(section, better)
}

// The part of a section's required work that a grant may pay for: the damage to the fence that's
// there, priced at its own standard or the required one, whichever is lower.
pub fn repairs(section: Section, required: Standard) -> Repairs {
  claim every urgency: Urgency {
    down_to(urgency, result) == damage_of(section, required, urgency)
  }

  claim worth(result) <= cost_of(section, required)
  claim if section.fence is none { worth(result) == 0 }

  fence = section.fence else return Repairs {}
  standard = if fence.standard.price < required.price { fence.standard } else { required }
  amount = price_for(section, standard, fence.damage)
  match fence.urgency {
    :urgent => Repairs { urgent: amount }
    :soon => Repairs { soon: amount }
    :routine => Repairs { routine: amount }
  }
}

// How much of the required work the fence that's there saves.
pub fn saving(section: Section, required: Standard) -> Amount {
  claim result == saving_of(section, required)

  price_for(section, required, 100) - cost(section, required)
}

// Returns none if there's no fence that meets the standard.
pub fn damage_if_kept(section: Section, standard: Standard) -> Percent? {
  fence = try section.fence
  if fence.standard.price >= standard.price { fence.damage } else { none }
}

// A percentage of the price of a new fence on this section.
fn price_for(section: Section, standard: Standard, percent: Percent) -> Amount {
  exact = i128(standard.price.units) * section.upkeep() * percent
  Money.units(Int((exact + price_scale / 2) / price_scale))
}
