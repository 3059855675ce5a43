// A boundary as a row of sections, each of which is alike all the way along.
import ./grants { Urgency }
import ./units { Amount, GroundPercent, Percent }

pub type Centimeters = Int where it >= 1

// The two neighbors of a boundary, as seen by someone who walks along it.
pub type Side = left | right

pub fn Side.opposite(self) -> Side {
  claim result != self

  if self == :left { :right } else { :left }
}

// A kind of fence, with its price for a meter on ordinary ground. A dearer standard is a better
// one.
pub data Standard { name: Text, price: Amount }

// A fence that's already there. `paid_by` is the neighbor who paid for it alone, if one did.
pub data OldFence { standard: Standard, damage: Percent, urgency: Urgency, paid_by: Side? = none }

// Whether it's already on record who keeps a length, and whether they also bear its cost alone.
pub type Keeping = free | assigned(Side) | at_own_cost(Side)

// A length of boundary that's alike all the way along.
pub data Section {
  length: Centimeters,
  ground: GroundPercent,
  fence: OldFence? = none,
  keeping: Keeping = :free,
}

pub fn Section.is_free(self) -> Bool { @keeping is :free }

// The neighbor that it's assigned to.
pub fn Section.keeper(self) -> Side? {
  match @keeping {
    :free => none
    :assigned(side) | :at_own_cost(side) => side
  }
}

// The neighbor who bears its required cost alone, or none if they share it.
pub fn Section.bearer(self) -> Side? {
  if @keeping is :at_own_cost(side) { side } else { none }
}

// The effort of keeping a section up. A centimeter on ordinary ground counts for 100.
pub fn Section.upkeep(self) -> Int { @length * @ground }

pub spec fn length_of(sections: [Section]) -> Int { sections.sum(section => section.length) }

pub spec fn upkeep_of(sections: [Section]) -> Int {
  sections.sum(section => section.length * section.ground)
}

// A row as sections of one centimeter, so that it doesn't matter where it was broken.
pub spec fn centimeters_of(row: [Section]) -> [Section] {
  row.flat_map(section => range_list(0, section.length).map(_ => Section { ..section, length: 1 }))
}

pub fn Section.is_like(self, other: Section) -> Bool {
  @ground == other.ground and @fence == other.fence and @keeping == other.keeping
}

// Whether each section differs from the next.
pub spec fn is_joined_up(row: [Section]) -> Bool {
  every i in 1..row.size {
    Section { ..row[i - 1], length: 1 } != Section { ..row[i], length: 1 }
  }
}

// Adds a section, or lengthens the last one if they're alike.
pub fn append(edit row: List<Section>, take section: Section) {
  claim length_of(row) == length_of(old row) + (old section).length
  claim centimeters_of(row) == centimeters_of(old row) + centimeters_of([old section])
  claim if is_joined_up(old row) { is_joined_up(row) }
  claim if (old section).is_free() and (old row).all(one => one.is_free()) {
    row.all(one => one.is_free())
  }

  if row.last() is some(last) and last.is_like(section) {
    spec before = row
    row[row.size - 1].length += section.length

    // The longer section has the centimeters of both.
    proof pieces_add_up(before[before.size - 1], section, row[row.size - 1])
    prove row == before[..before.size - 1] + [row[row.size - 1]]
    prove before == before[..before.size - 1] + [before[before.size - 1]]
  } else {
    row.push(section)
  }
}

pub proof fn pieces_add_up(one: Section, other: Section, whole: Section) {
  require one.length + other.length == whole.length and one.is_like(whole) and other.is_like(whole)

  claim centimeters_of([one]) + centimeters_of([other]) == centimeters_of([whole])
}

pub proof fn counts_centimeters(row: [Section]) { claim centimeters_of(row).size == length_of(row) }
