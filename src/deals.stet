// Settles one boundary: who keeps up which stretch, and what each of them owes.
import ./bills { Bill, Part, Terms, stretch_cost }
import ./boundaries { Boundary, Tape }
import ./duties { Duty, Holding, are_stretches_for, holdings_in, is_job_on }
import ./geometry { Point }
import ./grants
import ./portions { Portion, kept_by }
import ./prices
import ./sections { Section, Side, Standard, length_of }
import ./units { Amount, GroundPercent, Meters, Money }

// A boundary that has been divided, and the terms between its neighbors.
pub data SharedFence { boundary: Boundary, portions: List<Portion>, terms: Terms }

// An unbroken part of a boundary that one owner is responsible for.
pub data Stretch {
  neighbor: Text,
  path: List<Point>,
  length: Meters,
  upkeep: Meters,       // the length on ordinary ground that would be as much work to keep up
  assigned: Meters,     // how much of its length was already theirs to keep
  at_own_cost: Meters,  // the part of that whose required cost they bear alone
  required: Text,       // the standard that the neighbors share the cost of
  standard: Text,       // the standard that the fence is brought to
  cost: Amount,
  jobs: List<Job>,  // in order along the path
}

pub data Job { task: Task, length: Meters, ground_percent: GroundPercent, cost: Amount }

pub type Task = keep | repair | replace | build

// What a boundary means for one of its owners. They have no stretch if it all fell to the other.
pub data Entry {
  owner: Text,
  neighbor: Text,
  part: Part,
  stretches: List<Stretch>,
  duty: ProofOnly<Duty>,
}

pub data Deal { left: Entry, right: Entry }

pub spec fn length_kept(entry: Entry) -> Int {
  entry.stretches.sum(stretch => stretch.length.units)
}

pub spec fn cost_kept(entry: Entry) -> Money { entry.stretches.sum(stretch => stretch.cost) }

// An entry that charges its owner for their own stretches, and asks no grant for an upgrade.
pub spec fn is_sound(entry: Entry) -> Bool {
  entry.part.work == cost_kept(entry) and grants.worth(entry.part.repairs) <= entry.part.share
}

// An entry that gives its duty's owner the right amounts, and a stretch for each portion.
pub spec fn is_faithful(entry: Entry) -> Bool {
  duty = entry.duty
  entry.owner == duty.owner()
    and entry.neighbor == duty.neighbor()
    and bills.is_part_of(duty.side, entry.part, duties.whole_row(duty.fence), duty.fence.terms)
    and entry.part.work == stretch_cost(duty.row(), duty.fence.terms.built())
    and are_stretches_for(entry.stretches, [duty])
    and length_kept(entry) == length_of(duty.row())
}

pub spec fn is_balanced(deal: Deal) -> Bool {
  (left, right) = (deal.left.part, deal.right.part)
  left.share + left.upgrade + right.share + right.upgrade == left.work + right.work
    and left.credit + right.credit == 0
}

pub fn make_deal(fence: SharedFence) -> Deal {
  claim identical(result.left.duty, Duty { fence, side: :left }) and is_faithful(result.left)
  claim identical(result.right.duty, Duty { fence, side: :right }) and is_faithful(result.right)

  claim is_sound(result.left) and is_sound(result.right) and is_balanced(result)
  claim if fence.terms.left_wants.price == fence.terms.required.price {
    result.left.part.upgrade == 0
  }

  claim if fence.terms.right_wants.price == fence.terms.required.price {
    result.right.part.upgrade == 0
  }

  // What's claimed of `bill` holds of the deal too.
  claim result.left.part == fence.bill().left
  claim result.right.part == fence.bill().right

  bill = fence.bill()
  Deal {
    left: Entry {
      owner: fence.boundary.left,
      neighbor: fence.boundary.right,
      part: bill.left,
      stretches: stretches_of(fence, :left),
      duty: proof_only(Duty { fence, side: :left }),
    },
    right: Entry {
      owner: fence.boundary.right,
      neighbor: fence.boundary.left,
      part: bill.right,
      stretches: stretches_of(fence, :right),
      duty: proof_only(Duty { fence, side: :right }),
    },
  }
}

fn SharedFence.bill(self) -> Bill {
  bills.bill(
    portions.sections_of(:left, @portions),
    portions.sections_of(:right, @portions),
    @terms,
  )
}

fn stretches_of(fence: SharedFence, side: Side) -> List<Stretch> {
  spec duty = Duty { fence, side }
  claim are_stretches_for(result, [duty])
  claim result.sum(stretch => stretch.length.units) == length_of(duty.row())
  claim result.sum(stretch => stretch.cost) == stretch_cost(duty.row(), fence.terms.built())

  tape = Tape(fence.boundary)
  var stretches = List<Stretch>()
  for at, portion in fence.portions {
    invariant stretches.size == holdings_in(duty, fence.portions[..at]).size
    invariant every i, stretch in stretches {
      holdings_in(duty, fence.portions[..at])[i].is_described_by(stretch)
    }

    invariant stretches.sum(stretch => stretch.length.units)
      == length_of(kept_by(side, fence.portions[..at]))
    invariant stretches.sum(stretch => stretch.cost)
      == stretch_cost(kept_by(side, fence.portions[..at]), fence.terms.built())

    if portion.side == side { stretches.push(describe(fence, portion, tape)) }
  }

  stretches
}

fn describe(fence: SharedFence, portion: Portion, tape: Tape) -> Stretch {
  proved require identical(tape, Tape(fence.boundary))

  claim Holding { duty: Duty { fence, side: portion.side }, portion }.is_described_by(result)
  claim result.length.units == length_of(portion.sections)
  claim result.cost == stretch_cost(portion.sections, fence.terms.built())

  (boundary, terms) = (fence.boundary, fence.terms)
  (side, start, row) = (portion.side, portion.start, portion.sections[..])
  length = row.sum(section => section.length)
  built = terms.built()
  Stretch {
    neighbor: if side == :left { boundary.right } else { boundary.left },
    path: tape.path(start, start + length),
    length: Meters.units(length),
    upkeep: Meters.units(row.sum(section => section.upkeep())).div(units.ordinary_ground, :half_up),
    assigned: Meters.units(portion.assigned),
    at_own_cost: Meters.units(row.sum(section => if section.bearer() is none {
      0
    } else {
      section.length
    })),
    required: terms.required.name,
    standard: built.name,
    cost: bills.total_cost(row, built),
    jobs: row.map(section => job_on(section, built)),
  }
}

fn job_on(section: Section, standard: Standard) -> Job {
  claim is_job_on(result, section, standard)

  task: Task = match prices.damage_if_kept(section, standard) {
    some(0) => :keep
    some(_) => :repair
    none => if section.fence is none { :build } else { :replace }
  }

  Job {
    task,
    length: Meters.units(section.length),
    ground_percent: section.ground,
    cost: prices.cost(section, standard),
  }
}
