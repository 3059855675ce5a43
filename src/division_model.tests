// A slow model of how a boundary is divided. It tries every way and every stop, a centimeter at a
// time, and shares no code with the library.

// One centimeter. Of its neighbors, 0 is the name that sorts first, and 1 is the other. One
// that's at own cost has no upkeep to share.
pub data Step { upkeep: Int, assigned_to: Int? }

// A stretch, as the indexes of its centimeters.
pub data Held { keeper: Int, steps: List<Int> }

// Returns the stretches in order. `percent` is neighbor 0's share.
pub fn stretches_along(steps: [Step], percent: Int, is_ring: Bool) -> List<Held> {
  if steps.all(step => step.assigned_to is none) {
    return stretches_kept(fairest(steps, percent, 0, 0), is_ring: false)
  }

  var tried = List<List<Held>>()
  for start in 0..=steps.size {
    if start > 0 and not is_far_end(steps, start) { continue }
    for first in 0..2 {
      tried.push(stretches_kept(fairest(steps, percent, start, first), is_ring))
    }
  }

  tried.first_where(way => tried.all(other => way.size <= other.size)) else panic("there's a way")
}

fn is_far_end(steps: [Step], at: Int) -> Bool {
  steps[at - 1].assigned_to is not none and steps.get(at)?.assigned_to != steps[at - 1].assigned_to
}

// Who keeps each centimeter, if this neighbor goes first from this place.
fn fairest(steps: [Step], percent: Int, start: Int, first: Int) -> List<Int> {
  var keepers = steps.map(step => step.assigned_to else (1 - first))
  free = List
    .filled_by(steps.size, i => (start + i) % steps.size)
    .filter(i => steps[i].assigned_to is none)

  // How far neighbor 0 is over their share, for each place where the first might stop.
  var excess = -percent * steps.sum(step => step.upkeep)
  for i, step in steps {
    if keepers[i] == 0 { excess += 100 * step.upkeep }
  }

  var excesses: List<Int> = [excess]
  for i in free {
    excess += (if first == 0 { 100 } else { -100 }) * steps[i].upkeep
    excesses.push(excess)
  }

  stop = excesses.find_min_by(over => (over.abs(), -over)) else panic("they may take none")
  for i in free[..stop] { keepers[i] = first }
  keepers
}

fn stretches_kept(keepers: [Int], is_ring: Bool) -> List<Held> {
  var stretches = List<Held>()
  for i, keeper in keepers {
    if stretches.last()?.keeper != keeper { stretches.push(Held { keeper, steps: [] }) }
    stretches[stretches.size - 1].steps.push(i)
  }

  if is_ring and stretches.size > 1 and keepers.first() == keepers.last() {
    carried = stretches.remove(0)
    stretches[stretches.size - 1].steps += carried.steps
  }

  stretches
}
