// Terms for claims: what each owner should be given and charged, on the fences that they share.
import ./bills
import ./boundaries { Boundary, Tape }
import ./deals { Job, SharedFence, Stretch }
import ./geometry { Point }
import ./grants { Urgency }
import ./portions { Portion, kept_by }
import ./prices { cost_of }
import ./sections { Section, Side, Standard, length_of, upkeep_of }
import ./units { Money }

// One neighbor's side of a shared fence.
pub spec data Duty { fence: SharedFence, side: Side }

pub spec fn Duty.owner(self) -> Text {
  if @side == :left { @fence.boundary.left } else { @fence.boundary.right }
}

pub spec fn Duty.neighbor(self) -> Text {
  if @side == :left { @fence.boundary.right } else { @fence.boundary.left }
}

// The sections that they keep up.
pub spec fn Duty.row(self) -> [Section] { kept_by(@side, @fence.portions) }

// The sections that either neighbor keeps up.
pub spec fn whole_row(fence: SharedFence) -> [Section] {
  kept_by(:left, fence.portions) + kept_by(:right, fence.portions)
}

pub spec fn Duty.share(self) -> Money { bills.share_owed(@side, whole_row(@fence), @fence.terms) }

pub spec fn Duty.upgrade(self) -> Money {
  bills.upgrade_owed(@side, whole_row(@fence), @fence.terms)
}

pub spec fn Duty.credit(self) -> Money { bills.credit_due(@side, whole_row(@fence), @fence.terms) }

pub spec fn Duty.repairs(self, urgency: Urgency) -> Money {
  bills.repairs_owed(@side, whole_row(@fence), @fence.terms, urgency)
}

// What they pay their neighbor, for what they owe beyond the work on their own stretches.
pub spec fn Duty.balancing(self) -> Money {
  @share() + @upgrade() - @credit() - bills.stretch_cost(@row(), @fence.terms.built())
}

// Both sides of every fence.
pub spec fn duties_on(fences: [SharedFence]) -> [Duty] {
  fences.flat_map(fence => [Duty { fence, side: :left }, Duty { fence, side: :right }])
}

pub spec fn duties_of(owner: Text, all: [Duty]) -> [Duty] {
  all.filter(duty => duty.owner() == owner)
}

pub spec fn length_due(all: [Duty]) -> Int { all.sum(duty => length_of(duty.row())) }

pub spec fn repairs_on(own: [Duty], urgency: Urgency) -> Money {
  own.sum(duty => duty.repairs(urgency))
}

pub spec fn are_payments_for(balancing: Map<Text, Money>, own: [Duty]) -> Bool {
  every neighbor: Text {
    (balancing.get(neighbor) else 0)
      == own.sum(duty => if duty.neighbor() == neighbor { duty.balancing() } else { 0 })
  }
}

// One of the portions that a duty's owner keeps.
pub spec data Holding { duty: Duty, portion: Portion }

pub spec fn holdings_in(duty: Duty, portions: [Portion]) -> [Holding] {
  portions.filter(portion => portion.side == duty.side).map(portion => Holding { duty, portion })
}

// Whether there's one stretch for each portion that these duties' owner keeps, and no other.
pub spec fn are_stretches_for(stretches: [Stretch], own: [Duty]) -> Bool {
  kept = own.flat_map(duty => holdings_in(duty, duty.fence.portions))
  stretches.size == kept.size and every i, stretch in stretches { kept[i].is_described_by(stretch) }
}

// Whether this is its stretch: its part of the boundary, and a job for each of its sections.
pub spec fn Holding.is_described_by(self, stretch: Stretch) -> Bool {
  opaque
  (row, start, terms) = (@portion.sections, @portion.start, @duty.fence.terms)
  stretch.neighbor == @duty.neighbor()
    and is_path_along(stretch.path, @duty.fence.boundary, start, start + length_of(row))
    and stretch.length.units == length_of(row)
    and (100 * stretch.upkeep.units - upkeep_of(row)).abs() <= 50
    and stretch.assigned.units == @portion.assigned
    and stretch.at_own_cost.units == length_of(row) - length_of(bills.shared_in(row))
    and stretch.required == terms.required.name
    and stretch.standard == terms.built().name
    and stretch.cost == bills.stretch_cost(row, terms.built())
    and stretch.jobs.size == row.size
    and every i, job in stretch.jobs { is_job_on(job, row[i], terms.built()) }
}

pub spec fn is_path_along(path: [Point], boundary: Boundary, from: Int, to: Int) -> Bool {
  Int.min_value() <= from <= to <= Int.max_value()
    and Tape(boundary).path(from, to) returns _
    and path == Tape(boundary).path(from, to)
}

pub spec fn is_job_on(job: Job, section: Section, standard: Standard) -> Bool {
  job.length.units == section.length
    and job.ground_percent == section.ground
    and job.cost == cost_of(section, standard)
    and match section.fence {
      none => job.task == :build
      some(fence) if fence.standard.price < standard.price => job.task == :replace
      some(fence) => if fence.damage > 0 { job.task == :repair } else { job.task == :keep }
    }
}
