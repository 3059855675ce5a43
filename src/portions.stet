// Gives out a boundary's sections, as unbroken portions for its two neighbors to keep.
import ./sections { Division, Section, Side, is_division_of, is_fairest_cut, length_of }
import ./units { Percent }
import ./ways { Way }

pub type Portion {
  pub readonly side: Side,
  pub readonly start: Int,               // in centimeters along the boundary
  pub readonly sections: List<Section>,  // one for each job
  pub readonly assigned: Int,            // how many of its centimeters were assigned
}

fn Portion.new(side: Side, start: Int, parts: [Section]) -> Portion {
  var jobs = List<Section>()
  for part in parts { sections.append(edit jobs, as_job(part)) }

  assigned = parts.sum(part => if part.is_free() { 0 } else { part.length })
  Portion { side, start, sections: jobs, assigned }
}

// An ordinary assignment only decides who does the work, so a job goes on past its ends.
fn as_job(part: Section) -> Section {
  Section { ..part, keeping: if part.keeping is :assigned(_) { :free } else { part.keeping } }
}

pub spec fn kept_by(side: Side, portions: [Portion]) -> [Section] {
  portions.filter(portion => portion.side == side).flat_map(portion => portion.sections)
}

// Whether the row is cut once, as fairly as it can be, with the left neighbor's portion first.
pub spec fn is_cut_in_two(portions: [Portion], row: [Section], left_percent: Int) -> Bool {
  (first, second) = (kept_by(:left, portions), kept_by(:right, portions))
  is_division_of(first, second, row)
    and is_fairest_cut(first, second, left_percent)
    and every portion in portions {
      portion.sections == kept_by(portion.side, portions)
        and not portion.sections.is_empty()
        and portion.start == if portion.side == :left { 0 } else { length_of(first) }
    }
}

// All the sections that one neighbor keeps.
pub fn sections_of(side: Side, portions: [Portion]) -> List<Section> {
  claim result == kept_by(side, portions)

  portions.filter(portion => portion.side == side).flat_map(portion => portion.sections)
}

// Returns the portions in order of where they start. On a ring, the last may go on past the start.
pub fn divide(row: [Section], left_percent: Percent, is_ring: Bool) -> List<Portion> {
  if row.all(section => section.is_free()) { return end_to_end(sections.divide(row, left_percent)) }

  pieces = give_out(row, ways.with_fewest_stretches(row, left_percent, is_ring), left_percent)
  carried = if is_ring {
    pieces.find_where(piece => piece.side != pieces.last()?.side)
  } else {
    0
  }

  join_from(carried else 0, pieces)
}

// The left neighbor gets the start of the boundary. So each of them, standing on their own land and
// facing the fence, has the stretch on their right.
fn end_to_end(division: Division) -> List<Portion> {
  Division { first, second } = division
  cut = first.sum(section => section.length)
  var portions = List<Portion>()
  if not first.is_empty() { portions.push(Portion(:left, 0, first)) }

  if not second.is_empty() { portions.push(Portion(:right, cut, second)) }

  portions
}

// A section, or a part of one, and the neighbor who's to keep it.
data Piece { side: Side, section: Section }

// Returns the pieces in order along the boundary.
fn give_out(row: [Section], way: Way, left_percent: Percent) -> List<Piece> {
  var wanted = ways.upkeep_wanted(row, way.first, left_percent)
  onward = take_along(row[way.start..], way.first, edit wanted)
  take_along(row[..way.start], way.first, edit wanted) + onward
}

// One neighbor takes free ground for as long as that brings them closer to what they want.
fn take_along(row: [Section], first: Side, edit wanted: Int) -> List<Piece> {
  var pieces = List<Piece>()
  for section in row {
    if section.keeper() is some(side) {
      pieces.push(Piece { side, section })
      continue
    }

    taken = min(section.length, ways.centimeters_for(wanted, section.ground, first))
    if taken > 0 {
      pieces.push(Piece { side: first, section: Section { ..section, length: taken } })
    }

    if taken == section.length {
      wanted -= 100 * section.upkeep()
    } else {
      rest = Section { ..section, length: section.length - taken }
      pieces.push(Piece { side: first.opposite(), section: rest })
      wanted = 0  // They've stopped, and don't start again on easier ground.
    }
  }

  pieces
}

// Joins each neighbor's pieces that touch. Those before the index `first` come last.
fn join_from(first: Size, pieces: [Piece]) -> List<Portion> {
  in_order = pieces[first..] + pieces[..first]
  var portions = List<Portion>(), start = pieces[..first].sum(piece => piece.section.length)
  for run in in_order.chunks_by(piece => piece.side) {
    portions.push(Portion(run[0].side, start, run.map(piece => piece.section)))
    start += run.sum(piece => piece.section.length)
  }

  portions
}
