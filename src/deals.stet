// Settles one boundary: who keeps up which stretch, and what each of them owes.
import ./bills { Part, Terms, stretch_cost }
import ./boundaries { Boundary }
import ./duties { Duty, is_job_on }
import ./geometry { Point }
import ./grants
import ./prices
import ./sections { Division, Section, Side, Standard, length_of }
import ./units { Amount, GroundPercent, Meters, Money }

// A boundary that has been cut in two, and the terms between its neighbors.
pub data SharedFence { boundary: Boundary, division: Division, terms: Terms }

// The unbroken part of a boundary that one owner is responsible for.
pub data Stretch {
  neighbor: Text,
  path: List<Point>,
  length: Meters,
  upkeep: Meters,  // the length on ordinary ground that would be as much work to keep up
  required: Text,  // the standard that the neighbors share the cost of
  standard: Text,  // the standard that the fence is brought to
  cost: Amount,
  jobs: List<Job>,  // in order along the path
}

pub data Job { task: Task, length: Meters, ground_percent: GroundPercent, cost: Amount }

pub type Task = keep | repair | replace | build

// What a boundary means for one of its owners. They have no stretch if it all fell to the other.
pub data Entry { owner: Text, neighbor: Text, part: Part, stretch: Stretch?, duty: ProofOnly<Duty> }

pub data Deal { left: Entry, right: Entry }

pub spec fn length_kept(entry: Entry) -> Int {
  if entry.stretch is some(stretch) { stretch.length.units } else { 0 }
}

pub spec fn cost_kept(entry: Entry) -> Money {
  if entry.stretch is some(stretch) { stretch.cost } else { 0 }
}

// An entry that charges its owner for their own stretch, and asks no grant for an upgrade.
pub spec fn is_sound(entry: Entry) -> Bool {
  entry.part.work == cost_kept(entry) and grants.worth(entry.part.repairs) <= entry.part.share
}

// An entry that gives its duty's owner the right amounts, and a stretch unless they have no
// section.
pub spec fn is_faithful(entry: Entry) -> Bool {
  duty = entry.duty
  entry.owner == duty.owner()
    and entry.neighbor == duty.neighbor()
    and bills.is_part_of(duty.side, entry.part, duty.fence.division, duty.fence.terms)
    and entry.part.work == stretch_cost(duty.row(), duty.fence.terms.built())
    and (entry.stretch is none) == duty.row().is_empty()
    and if entry.stretch is some(stretch) { duty.is_described_by(stretch) }
}

pub spec fn is_balanced(deal: Deal) -> Bool {
  (left, right) = (deal.left.part, deal.right.part)
  left.share + left.upgrade + right.share + right.upgrade == left.work + right.work
    and left.credit + right.credit == 0
}

// The left neighbor gets the start of the boundary. So each of them, standing on their own land and
// facing the fence, has the stretch on their right.
pub fn make_deal(fence: SharedFence) -> Deal {
  claim identical(result.left.duty, Duty { fence, side: :left }) and is_faithful(result.left)
  claim identical(result.right.duty, Duty { fence, side: :right }) and is_faithful(result.right)

  claim length_kept(result.left) == length_of(fence.division.first)
  claim length_kept(result.right) == length_of(fence.division.second)
  claim is_sound(result.left) and is_sound(result.right) and is_balanced(result)
  claim if fence.terms.left_wants.price == fence.terms.required.price {
    result.left.part.upgrade == 0
  }

  claim if fence.terms.right_wants.price == fence.terms.required.price {
    result.right.part.upgrade == 0
  }

  // What's claimed of `bill` holds of the deal too.
  claim result.left.part == bills.bill(fence.division, fence.terms).left
  claim result.right.part == bills.bill(fence.division, fence.terms).right

  bill = bills.bill(fence.division, fence.terms)
  Deal {
    left: Entry {
      owner: fence.boundary.left,
      neighbor: fence.boundary.right,
      part: bill.left,
      stretch: describe(fence, :left),
      duty: proof_only(Duty { fence, side: :left }),
    },
    right: Entry {
      owner: fence.boundary.right,
      neighbor: fence.boundary.left,
      part: bill.right,
      stretch: describe(fence, :right),
      duty: proof_only(Duty { fence, side: :right }),
    },
  }
}

fn describe(fence: SharedFence, side: Side) -> Stretch? {
  spec duty = Duty { fence, side }
  claim (result is none) == duty.row().is_empty()
  claim if result is some(stretch) { duty.is_described_by(stretch) }
  claim if result is some(stretch) {
    stretch.length.units == length_of(duty.row())
      and stretch.cost == stretch_cost(duty.row(), fence.terms.built())
  }

  SharedFence { boundary, division, terms } = fence
  row = if side == :left { division.first[..] } else { division.second[..] }
  if row.is_empty() { return none }

  start = if side == :left { 0 } else { division.first.sum(section => section.length) }
  length = row.sum(section => section.length)
  built = terms.built()
  Stretch {
    neighbor: if side == :left { boundary.right } else { boundary.left },
    path: boundary.path(start, start + length),
    length: Meters.units(length),
    upkeep: Meters.units(row.sum(section => section.upkeep())).div(units.ordinary_ground, :half_up),
    required: terms.required.name,
    standard: built.name,
    cost: bills.total_cost(row, built),
    jobs: row.map(section => job_on(section, built)),
  }
}

fn job_on(section: Section, standard: Standard) -> Job {
  claim is_job_on(result, section, standard)

  task: Task = match prices.damage_if_kept(section, standard) {
    some(0) => :keep
    some(_) => :repair
    none => if section.fence is none { :build } else { :replace }
  }

  Job {
    task,
    length: Meters.units(section.length),
    ground_percent: section.ground,
    cost: prices.cost(section, standard),
  }
}
