// Gives out a boundary's sections, as unbroken portions for its two neighbors to keep.
import ./sections { Division, Section, Side, is_division_of, is_fairest_cut, length_of }

// It starts this many centimeters along its boundary.
pub data Portion { side: Side, start: Int, sections: List<Section> }

pub spec fn kept_by(side: Side, portions: [Portion]) -> [Section] {
  portions.filter(portion => portion.side == side).flat_map(portion => portion.sections)
}

// Whether the row is cut once, as fairly as it can be, with the left neighbor's portion first.
pub spec fn is_cut_in_two(portions: [Portion], row: [Section], left_percent: Int) -> Bool {
  (first, second) = (kept_by(:left, portions), kept_by(:right, portions))
  is_division_of(first, second, row)
    and is_fairest_cut(first, second, left_percent)
    and every portion in portions {
      portion.sections == kept_by(portion.side, portions)
        and not portion.sections.is_empty()
        and portion.start == if portion.side == :left { 0 } else { length_of(first) }
    }
}

// All the sections that one neighbor keeps.
pub fn sections_of(side: Side, portions: [Portion]) -> List<Section> {
  claim result == kept_by(side, portions)

  portions.filter(portion => portion.side == side).flat_map(portion => portion.sections)
}

// The left neighbor gets the start of the boundary. So each of them, standing on their own land and
// facing the fence, has the stretch on their right.
pub fn end_to_end(take division: Division) -> List<Portion> {
  Division { first, second } = take division
  cut = first.sum(section => section.length)
  var portions = List<Portion>()
  if not first.is_empty() {
    portions.push(Portion { side: :left, start: 0, sections: first })
  }

  if not second.is_empty() {
    portions.push(Portion { side: :right, start: cut, sections: second })
  }

  portions
}
