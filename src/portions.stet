// Gives out a boundary's sections, as unbroken portions for its two neighbors to keep.
part portion_rules, proofs/portions

import ./sections {
  Division, Section, Side, centimeters_of, is_division_of, is_fairest_cut, is_joined_up, length_of,
}
import ./units { Percent }
import ./ways { Way, shortfall, upkeep_where }

pub type Portion {
  pub readonly side: Side,
  pub readonly start: Int,                       // in centimeters along the boundary
  pub readonly sections: List<Section>,          // one for each job
  pub readonly assigned: Int,                    // how many of its centimeters were assigned
  pub readonly parts: ProofOnly<List<Section>>,  // as they were before they were joined into jobs
}
  claim length_of(@sections) == length_of(@parts)
  claim centimeters_of(@sections) == centimeters_of(@parts.map(part => job_for(part)))
  claim is_joined_up(@sections)
  claim @assigned == @parts.sum(part => if part.keeping is :free { 0 } else { part.length })

fn Portion.new(side: Side, start: Int, parts: [Section]) -> Portion {
  claim result.side == side and result.start == start and result.parts == parts

  var jobs = List<Section>()
  for at, part in parts {
    invariant length_of(jobs) == length_of(parts[..at]) and is_joined_up(jobs)

    // Joining parts into jobs changes no centimeter.
    invariant centimeters_of(jobs) == centimeters_of(parts[..at].map(done => job_for(done)))

    sections.append(edit jobs, as_job(part))
  }

  assigned = parts.sum(part => if part.is_free() { 0 } else { part.length })
  Portion { side, start, sections: jobs, assigned, parts: proof_only(parts) }
}

// An ordinary assignment only decides who does the work, so a job goes on past its ends.
fn as_job(part: Section) -> Section {
  Section { ..part, keeping: if part.keeping is :assigned(_) { :free } else { part.keeping } }
}

// All the sections that one neighbor keeps.
pub fn sections_of(side: Side, portions: [Portion]) -> List<Section> {
  claim result == kept_by(side, portions)

  portions.filter(portion => portion.side == side).flat_map(portion => portion.sections)
}

// Returns the portions in order of where they start. On a ring, the last may go on past the start.
pub fn divide(row: [Section], left_percent: Percent, is_ring: Bool) -> List<Portion> {
  claim is_divided_into(result, row, left_percent, is_ring)
  claim length_of(kept_by(:left, result) + kept_by(:right, result)) == length_of(row)

  if row.all(section => section.is_free()) { return cut_in_two(row, left_percent) }

  pieces = give_out(row, ways.with_fewest_stretches(row, left_percent, is_ring), left_percent)
  carried = if is_ring {
    pieces.find_where(piece => piece.side != pieces.last()?.side)
  } else {
    0
  }

  portions = join_from(carried else 0, pieces)
  proof turning_keeps_row(pieces, carried else 0, row)
  prove every side: Side {
    is_not_given_too_much(side, pieces_in(portions), shortfall(row, side, left_percent))
  } by {
    turning_keeps_shares(pieces, carried else 0, side, shortfall(row, side, left_percent))
  }

  proof lengths_add_up(portions)
  proof ends_are_those_of_pieces(portions)
  portions
}

// The left neighbor gets the start of the boundary. So each of them, standing on their own land and
// facing the fence, has the stretch on their right.
fn cut_in_two(row: [Section], left_percent: Percent) -> List<Portion> {
  claim is_cut_in_two(result, row, left_percent)
  claim length_of(kept_by(:left, result) + kept_by(:right, result)) == length_of(row)

  Division { first, second } = sections.divide(row, left_percent)
  cut = first.sum(section => section.length)
  var portions = List<Portion>()
  if not first.is_empty() { portions.push(Portion(:left, 0, first)) }

  if not second.is_empty() { portions.push(Portion(:right, cut, second)) }

  prove parts_of(:left, portions) == first and parts_of(:right, portions) == second
  portions
}

// A section, or a part of one, and the neighbor who's to keep it.
data Piece { side: Side, section: Section }

// Returns the pieces in order along the boundary.
fn give_out(row: [Section], way: Way, left_percent: Percent) -> List<Piece> {
  claim centimeters_of(row_of(result)) == centimeters_of(row) and are_with_their_keepers(result)
  claim every side: Side {
    is_not_given_too_much(side, result, shortfall(row, side, left_percent))
  }

  var wanted = ways.upkeep_wanted(row, way.first, left_percent)
  onward = take_along(row[way.start..], way.first, edit wanted)
  pieces = take_along(row[..way.start], way.first, edit wanted) + onward
  prove row == row[..way.start] + row[way.start..]
  prove given_to(:left, pieces) + given_to(:right, pieces) == 100 * upkeep_where(:free, row)
  prove shortfall(row, :left, left_percent) + shortfall(row, :right, left_percent)
    == 100 * upkeep_where(:free, row)
  pieces
}

// One neighbor takes free ground for as long as that brings them closer to what they want.
fn take_along(row: [Section], first: Side, edit wanted: Int) -> List<Piece> {
  claim centimeters_of(row_of(result)) == centimeters_of(row) and are_with_their_keepers(result)
  claim given_to(:left, result) + given_to(:right, result) == 100 * upkeep_where(:free, row)
  claim has_taken(first, result, old wanted, wanted)

  spec at_first = wanted
  var pieces = List<Piece>()
  for at, section in row {
    invariant centimeters_of(row_of(pieces)) == centimeters_of(row[..at])
    invariant are_with_their_keepers(pieces)
    invariant given_to(:left, pieces) + given_to(:right, pieces)
      == 100 * upkeep_where(:free, row[..at])
    invariant has_taken(first, pieces, at_first, wanted)

    if section.keeper() is some(side) {
      pieces.push(Piece { side, section })
      continue
    }

    taken = min(section.length, ways.centimeters_for(wanted, section.ground, first))
    if taken > 0 {
      pieces.push(Piece { side: first, section: Section { ..section, length: taken } })
    }

    if taken == section.length {
      wanted -= 100 * section.upkeep()
    } else {
      rest = Section { ..section, length: section.length - taken }
      proof if taken > 0 {
        sections.pieces_add_up(Section { ..section, length: taken }, rest, section)
      }

      pieces.push(Piece { side: first.opposite(), section: rest })
      wanted = 0  // They've stopped, and don't start again on easier ground.
    }
  }

  pieces
}

// Joins each neighbor's pieces that touch. Those before the index `first` come last.
fn join_from(first: Size, pieces: [Piece]) -> List<Portion> {
  claim pieces_in(result) == pieces[first..] + pieces[..first]
  claim are_end_to_end(result, length_of(row_of(pieces[..first])))

  in_order = pieces[first..] + pieces[..first]
  var portions = List<Portion>(), start = pieces[..first].sum(piece => piece.section.length)
  runs = in_order.chunks_by(piece => piece.side)
  proof runs_alternate(in_order)
  spec beginning = start
  for at, run in runs {
    invariant portions.size == at and are_end_to_end(portions, beginning)
    invariant pieces_in(portions) == runs[..at].flat_map(done => done)
    invariant if portions.last() is some(last) {
      start == last.start + length_of(last.parts) and last.side == runs[at - 1][0].side
    } else {
      start == beginning
    }

    portions.push(Portion(run[0].side, start, run.map(piece => piece.section)))
    start += run.sum(piece => piece.section.length)
  }

  portions
}
