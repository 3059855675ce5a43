// A boundary as a row of sections, and how one with nothing assigned is cut in two.
import ./grants { Urgency }
import ./units { Amount, GroundPercent, Percent }

pub type Centimeters = Int where it >= 1

// The two neighbors of a boundary, as seen by someone who walks along it.
pub type Side = left | right

pub fn Side.opposite(self) -> Side {
  claim result != self

  if self == :left { :right } else { :left }
}

// A kind of fence, with its price for a meter on ordinary ground. A dearer standard is a better
// one.
pub data Standard { name: Text, price: Amount }

// A fence that's already there. `paid_by` is the neighbor who paid for it alone, if one did.
pub data OldFence { standard: Standard, damage: Percent, urgency: Urgency, paid_by: Side? = none }

// Whether it's already on record who keeps a length, and whether they also bear its cost alone.
pub type Keeping = free | assigned(Side) | at_own_cost(Side)

// A length of boundary that's alike all the way along.
pub data Section {
  length: Centimeters,
  ground: GroundPercent,
  fence: OldFence? = none,
  keeping: Keeping = :free,
}

pub fn Section.is_free(self) -> Bool { @keeping is :free }

// The neighbor that it's assigned to.
pub fn Section.keeper(self) -> Side? {
  match @keeping {
    :free => none
    :assigned(side) | :at_own_cost(side) => side
  }
}

// The neighbor who bears its required cost alone, or none if they share it.
pub fn Section.bearer(self) -> Side? {
  if @keeping is :at_own_cost(side) { side } else { none }
}

// The effort of keeping a section up. A centimeter on ordinary ground counts for 100.
pub fn Section.upkeep(self) -> Int { @length * @ground }

pub spec fn length_of(sections: [Section]) -> Int { sections.sum(section => section.length) }

pub spec fn upkeep_of(sections: [Section]) -> Int {
  sections.sum(section => section.length * section.ground)
}

// A row as sections of one centimeter, so that it doesn't matter where it was broken.
pub spec fn centimeters_of(row: [Section]) -> [Section] {
  row.flat_map(section => range_list(0, section.length).map(_ => Section { ..section, length: 1 }))
}

pub fn Section.is_like(self, other: Section) -> Bool {
  @ground == other.ground and @fence == other.fence and @keeping == other.keeping
}

// Whether each section differs from the next.
pub spec fn is_joined_up(row: [Section]) -> Bool {
  every i in 1..row.size {
    Section { ..row[i - 1], length: 1 } != Section { ..row[i], length: 1 }
  }
}

// Adds a section, or lengthens the last one if they're alike.
pub fn append(edit row: List<Section>, take section: Section) {
  claim length_of(row) == length_of(old row) + (old section).length
  claim centimeters_of(row) == centimeters_of(old row) + centimeters_of([old section])
  claim if is_joined_up(old row) { is_joined_up(row) }
  claim if (old section).is_free() and (old row).all(one => one.is_free()) {
    row.all(one => one.is_free())
  }

  if row.last() is some(last) and last.is_like(section) {
    spec before = row
    row[row.size - 1].length += section.length

    // The longer section has the centimeters of both.
    proof pieces_add_up(before[before.size - 1], section, row[row.size - 1])
    prove row == before[..before.size - 1] + [row[row.size - 1]]
    prove before == before[..before.size - 1] + [before[before.size - 1]]
  } else {
    row.push(section)
  }
}

// The two stretches of a boundary, in order along it. Either may be empty.
pub data Division { first: List<Section>, second: List<Section> }

// Whether the stretches, end to end, are this row of sections, with its ground and its fences. One
// section may have been cut, to end the first stretch and start the second.
pub spec fn is_division_of(first: [Section], second: [Section], row: [Section]) -> Bool {
  if first + second == row { return true }
  at = first.size - 1
  0 <= at < row.size
    and second.size > 0
    and first[..at] == row[..at]
    and are_pieces_of(first[at], second[0], row[at])
    and second[1..] == row[at + 1..]
}

spec fn are_pieces_of(one: Section, other: Section, whole: Section) -> Bool {
  one.length + other.length == whole.length
    and one.ground == whole.ground == other.ground
    and one.fence == whole.fence == other.fence
    and one.keeping == whole.keeping == other.keeping
}

// Whether the cut is at the centimeter that brings the first stretch closest to its share of the
// upkeep. Moving it one centimeter toward that share would bring it no closer.
pub spec fn is_fairest_cut(first: [Section], second: [Section], first_percent: Int) -> Bool {
  excess = 100 * upkeep_of(first) - first_percent * (upkeep_of(first) + upkeep_of(second))
  (excess <= 0 or (first.last() is some(last) and excess <= 50 * last.ground))
    and (excess >= 0 or (second.first() is some(next) and -excess <= 50 * next.ground))
}

// Cuts a boundary in two, at the centimeter that brings the first stretch closest to
// `first_percent` of the upkeep.
pub fn divide(sections: [Section], first_percent: Percent) -> Division {
  claim is_division_of(result.first, result.second, sections)
  claim is_fairest_cut(result.first, result.second, first_percent)

  // No length is lost or given out twice.
  claim length_of(result.first) + length_of(result.second) == length_of(sections)
  claim upkeep_of(result.first) + upkeep_of(result.second) == upkeep_of(sections)

  // The first stretch misses its share by at most half a centimeter of the hardest ground.
  spec miss = 100 * upkeep_of(result.first) - first_percent * upkeep_of(sections)
  claim miss == 0 or any section in sections { miss.abs() <= 50 * section.ground }

  // This is in hundredths, so that a percentage needs no rounding.
  var wanted = first_percent * sections.sum(section => section.upkeep())
  for at, section in sections {
    invariant wanted == first_percent * upkeep_of(sections) - 100 * upkeep_of(sections[..at])
    invariant wanted >= 0

    if wanted < 100 * section.upkeep() {
      return cut(sections, at, (wanted + 50 * section.ground) / (100 * section.ground))
    }

    wanted -= 100 * section.upkeep()
  }

  Division { first: copy sections, second: [] }
}

// Cuts `offset` centimeters into the section at index `at`.
fn cut(sections: [Section], at: Size, offset: Size) -> Division {
  require at < sections.size and offset <= sections[at].length

  claim is_division_of(result.first, result.second, sections)
  claim if offset > 0 {
    result.first.last() is some(last) and last.ground == sections[at].ground
  }

  claim if offset < sections[at].length {
    result.second.first() is some(next) and next.ground == sections[at].ground
  }

  claim length_of(result.first) + length_of(result.second) == length_of(sections)
  claim upkeep_of(result.first) + upkeep_of(result.second) == upkeep_of(sections)
  claim upkeep_of(result.first) == upkeep_of(sections[..at]) + offset * sections[at].ground

  section = sections[at]
  var first = copy sections[..at], second = List<Section>()
  if offset > 0 { first.push(Section { ..section, length: offset }) }
  if offset < section.length {
    second.push(Section { ..section, length: section.length - offset })
  }

  second.extend(sections[at + 1..])
  Division { first, second }
}

pub proof fn pieces_add_up(one: Section, other: Section, whole: Section) {
  require one.length + other.length == whole.length and one.is_like(whole) and other.is_like(whole)

  claim centimeters_of([one]) + centimeters_of([other]) == centimeters_of([whole])
}

pub proof fn counts_centimeters(row: [Section]) { claim centimeters_of(row).size == length_of(row) }
