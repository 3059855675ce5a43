// Reads a village's map and rules, and finds every fence that two neighbors share.
import ./assignments { Assignments }
import ./bills { Terms }
import ./boundaries
import ./deals { SharedFence }
import ./duties { whole_row }
import ./gaps
import ./layout { Layout }
import ./near_misses
import ./portions { is_cut_in_two, is_divided_into }
import ./problems { Problem }
import ./register { Register, are_terms_in }
import ./sections { Section, length_of }
import ./survey { Survey }
import ./village { Village }
import ./units
import ./warnings { Warnings }

pub data Findings { fences: List<SharedFence>, warnings: Warnings }

pub spec fn shared_length(fence: SharedFence) -> Int {
  fence.boundary.edges.sum(edge => edge.length())
}

// Whether the portions are as long as the boundary, and are a fair division of these sections.
pub spec fn is_fairly_divided(fence: SharedFence, row: [Section]) -> Bool {
  length_of(whole_row(fence)) == shared_length(fence)
    and is_divided_into(fence.portions, row, fence.terms.left_percent, fence.boundary.is_ring())
}

pub spec fn has_no_boundary(name: Text, village: Village, fences: [SharedFence]) -> Bool {
  village.owners.any(owner => owner.name == name)
    and not fences.any(fence => fence.boundary.is_beside(name))
}

pub fn inspect(village: Village) -> Findings fails Problem {
  // There's one fence for each boundary, divided with the ground, the old fences and the
  // assignments that are on it.
  claim if succeeds {
    surveyed = Survey(village.plots, village.rules.tolerance)
    found = boundaries.find_boundaries(surveyed)
    result.fences.map(fence => fence.boundary) == found and every fence in result.fences {
      laid_out = Layout(village, surveyed).sections(fence.boundary, Register(village))
      recorded = Assignments(village.assignments, surveyed, found)
      is_fairly_divided(fence, recorded.mark(laid_out, fence.boundary))
    }
  }

  // A village that assigns nothing has each of its boundaries cut once.
  claim if succeeds and village.assignments.is_empty() {
    surveyed = Survey(village.plots, village.rules.tolerance)
    every fence in result.fences {
      laid_out = Layout(village, surveyed).sections(fence.boundary, Register(village))
      is_cut_in_two(fence.portions, laid_out, fence.terms.left_percent)
    }
  }

  claim if succeeds {
    every fence in result.fences { are_terms_in(village, fence.boundary, fence.terms) }
  }

  claim if succeeds {
    result.warnings.gaps == gaps.find_gaps(Survey(village.plots, village.rules.tolerance))
  }

  claim if succeeds {
    surveyed = Survey(village.plots, village.rules.tolerance)
    result.warnings.near_misses == near_misses.find_near_misses(
      boundaries.find_boundaries(surveyed),
      Layout(village, surveyed),
    )
  }

  claim if succeeds {
    every name: Text {
      result.warnings.owners_without_boundary.has(name)
        == has_no_boundary(name, village, result.fences)
    }
  }

  claim if succeeds {
    surveyed = Survey(village.plots, village.rules.tolerance)
    found = boundaries.find_boundaries(surveyed)
    result.warnings.assignments_without_boundary
      == Assignments(village.assignments, surveyed, found).without_boundary(found)
  }

  names = Register(village)
  map = Survey(village.plots, village.rules.tolerance)
  ground = Layout(village, map)
  shared = boundaries.find_boundaries(map)
  assigned = Assignments(village.assignments, map, shared)
  names.check_neighbors(shared)

  var fences = List<SharedFence>(), new_price = i128(0)
  for at, boundary in shared {
    invariant fences.map(fence => fence.boundary) == shared[..at]

    // Each fence so far was divided with its own boundary's sections.
    invariant every fence in fences {
      is_fairly_divided(
        fence,
        assigned.mark(ground.sections(fence.boundary, names), fence.boundary),
      )
    }

    row = assigned.mark(ground.sections(boundary, names), boundary)
    terms = names.terms(boundary)
    new_price += price_if_all_new(row, terms)
    if new_price > max_cents { fail Problem.too_large }
    divided = portions.divide(row, terms.left_percent, boundary.is_ring())
    fences.push(SharedFence { boundary, portions: divided, terms })
  }

  to_check = Warnings {
    gaps: gaps.find_gaps(map),
    near_misses: near_misses.find_near_misses(shared, ground),
    owners_without_boundary: boundaries.owners_without(
      shared,
      village.owners.map(owner => owner.name),
    ),
    assignments_without_boundary: assigned.without_boundary(shared),
  }

  Findings { fences, warnings: to_check }
}

// No cost, share, upgrade or credit is more than the price of building everything new. These limits
// leave room in an Int to add a few of those, and to take a percentage of a boundary's upkeep.
const max_cents = Int.max_value() / 4
const max_upkeep = Int.max_value() / 200

// In cents, with one to spare for each time that a price is rounded.
fn price_if_all_new(row: [Section], terms: Terms) -> i128 {
  upkeep = row.sum(section => i128(section.length) * section.ground)
  if upkeep > max_upkeep { fail Problem.too_large }
  upkeep * terms.built().price.units / (100 * units.ordinary_ground) + row.size + 2
}
