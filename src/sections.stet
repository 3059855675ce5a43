// A boundary as a row of sections, and its division into a stretch for each neighbor.
import ./grants { Urgency }
import ./units { Amount, GroundPercent, Percent }

pub type Centimeters = Int where it >= 1

// The two neighbors of a boundary, as seen by someone who walks along it.
pub type Side = left | right

// A kind of fence, with its price for a meter on ordinary ground. A dearer standard is a better
// one.
pub data Standard { name: Text, price: Amount }

// A fence that's already there. `paid_by` is the neighbor who paid for it alone, if one did.
pub data OldFence { standard: Standard, damage: Percent, urgency: Urgency, paid_by: Side? = none }

// A length of boundary that's alike all the way along.
pub data Section { length: Centimeters, ground: GroundPercent, fence: OldFence? = none }

// The effort of keeping a section up. A centimeter on ordinary ground counts for 100.
pub fn Section.upkeep(self) -> Int { @length * @ground }

pub spec fn length_of(sections: [Section]) -> Int { sections.sum(section => section.length) }

pub spec fn upkeep_of(sections: [Section]) -> Int {
  sections.sum(section => section.length * section.ground)
}

// The two stretches of a boundary, in order along it. Either may be empty.
pub data Division { first: List<Section>, second: List<Section> }

// Cuts a boundary in two, at the centimeter that brings the first stretch closest to
// `first_percent` of the upkeep.
pub fn divide(sections: [Section], first_percent: Percent) -> Division {
  // No length is lost or given out twice.
  claim length_of(result.first) + length_of(result.second) == length_of(sections)
  claim upkeep_of(result.first) + upkeep_of(result.second) == upkeep_of(sections)

  // The first stretch misses its share by at most half a centimeter of the hardest ground.
  spec miss = 100 * upkeep_of(result.first) - first_percent * upkeep_of(sections)
  claim miss == 0 or any section in sections { miss.abs() <= 50 * section.ground }

  // This is in hundredths, so that a percentage needs no rounding.
  var wanted = first_percent * sections.sum(section => section.upkeep())
  for at, section in sections {
    invariant wanted == first_percent * upkeep_of(sections) - 100 * upkeep_of(sections[..at])
    invariant wanted >= 0

    if wanted < 100 * section.upkeep() {
      return cut(sections, at, (wanted + 50 * section.ground) / (100 * section.ground))
    }

    wanted -= 100 * section.upkeep()
  }

  Division { first: copy sections, second: [] }
}

// Cuts `offset` centimeters into the section at index `at`.
fn cut(sections: [Section], at: Size, offset: Size) -> Division {
  require at < sections.size and offset <= sections[at].length

  claim length_of(result.first) + length_of(result.second) == length_of(sections)
  claim upkeep_of(result.first) + upkeep_of(result.second) == upkeep_of(sections)
  claim upkeep_of(result.first) == upkeep_of(sections[..at]) + offset * sections[at].ground

  section = sections[at]
  var first = copy sections[..at], second = List<Section>()
  if offset > 0 { first.push(Section { ..section, length: offset }) }
  if offset < section.length {
    second.push(Section { ..section, length: section.length - offset })
  }

  second.extend(sections[at + 1..])
  Division { first, second }
}
