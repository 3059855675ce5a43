// Gives out a boundary's sections, as unbroken portions for its two neighbors to keep.
part portion_rules, proofs/portions

import ./sections { Section, Side, centimeters_of, is_joined_up, length_of, upkeep_of }
import ./units { Percent }
import ./ways { Way, shortfall, upkeep_where }

pub type Portion {
  pub readonly side: Side,
  pub readonly start: Int,                       // in centimeters along the boundary
  pub readonly sections: List<Section>,          // one for each job
  pub readonly assigned: Int,                    // how many of its centimeters were assigned
  pub readonly parts: ProofOnly<List<Section>>,  // as they were before they were joined into jobs
}
  claim length_of(@sections) == length_of(@parts)
  claim centimeters_of(@sections) == centimeters_of(@parts.map(part => job_for(part)))
  claim is_joined_up(@sections)
  claim @assigned == @parts.sum(part => if part.keeping is :free { 0 } else { part.length })

fn Portion.new(side: Side, start: Int, parts: [Section]) -> Portion {
  claim result.side == side and result.start == start and result.parts == parts

  var jobs = List<Section>()
  for at, part in parts {
    // The jobs so far are as long as their parts, and each differs from the next.
    invariant length_of(jobs) == length_of(parts[..at]) and is_joined_up(jobs)

    // Joining parts into jobs changes no centimeter.
    invariant centimeters_of(jobs) == centimeters_of(parts[..at].map(done => job_for(done)))

    sections.append(edit jobs, as_job(part))
  }

  assigned = parts.sum(part => if part.is_free() { 0 } else { part.length })
  Portion { side, start, sections: jobs, assigned, parts: proof_only(parts) }
}

// An ordinary assignment only decides who does the work, so a job goes on past its ends.
fn as_job(part: Section) -> Section {
  Section { ..part, keeping: if part.keeping is :assigned(_) { :free } else { part.keeping } }
}

// All the sections that one neighbor keeps.
pub fn sections_of(side: Side, portions: [Portion]) -> List<Section> {
  claim result == kept_by(side, portions)

  portions.filter(portion => portion.side == side).flat_map(portion => portion.sections)
}

// Returns the portions in order of where they start. On a ring, the last may go on past the start.
pub fn divide(row: [Section], left_percent: Percent, is_ring: Bool) -> List<Portion> {
  claim is_divided_into(result, row, left_percent, is_ring)
  claim length_of(kept_by(:left, result) + kept_by(:right, result)) == length_of(row)

  // With nothing assigned, the left neighbor misses their share of the upkeep by at most half a
  // centimeter of the hardest ground.
  claim if is_all_free(row) {
    (first, second) = (parts_of(:left, result), parts_of(:right, result))
    miss = 100 * upkeep_of(first) - left_percent * upkeep_of(row)
    upkeep_of(first) + upkeep_of(second) == upkeep_of(row)
      and (miss == 0 or any section in row { miss.abs() <= 50 * section.ground })
  }

  pieces = give_out(row, ways.choose(row, left_percent, is_ring), left_percent)
  carried = if is_ring {
    pieces.find_where(piece => piece.side != pieces.last()?.side)
  } else {
    0
  }

  portions = join_from(carried else 0, pieces)
  proof turning_keeps_row(pieces, carried else 0, row)
  prove every side: Side {
    is_not_given_too_much(side, pieces_in(portions), shortfall(row, side, left_percent))
  } by {
    turning_keeps_shares(pieces, carried else 0, side, shortfall(row, side, left_percent))
  }

  // With nothing assigned, the pieces are already cut in two, and joining them keeps that.
  proof if is_all_free(row) {
    prove (carried else 0) == 0
    prove pieces_in(portions) == pieces
    joining_keeps_sections(portions, :left)
    joining_keeps_sections(portions, :right)
    joining_keeps_left_first(portions)
    prove is_cut_in_two(portions, row, left_percent)
    cut_is_on_ground_of_row(parts_of(:left, portions), parts_of(:right, portions), row)
  }

  proof lengths_add_up(portions)
  proof ends_are_those_of_pieces(portions)
  portions
}

// A section, or a part of one, and the neighbor who's to keep it.
data Piece { side: Side, section: Section }

// Returns the pieces in order along the boundary.
fn give_out(row: [Section], way: Way, left_percent: Percent) -> List<Piece> {
  claim centimeters_of(row_of(result)) == centimeters_of(row) and are_with_their_keepers(result)
  claim every side: Side {
    is_not_given_too_much(side, result, shortfall(row, side, left_percent))
  }

  claim if is_all_free(row) and way == Way { start: 0, first: :left } {
    is_fairly_cut(result, row, left_percent)
  }

  var wanted = ways.upkeep_wanted(row, way.first, left_percent)
  spec at_first = wanted
  onward = take_along(row[way.start..], way.first, edit wanted)
  proof if is_all_free(row) and way == Way { start: 0, first: :left } {
    prove at_first == left_percent * upkeep_of(row) and upkeep_of(row) >= 0
    prove row[way.start..] == row
    cut_is_fairest(onward, row, left_percent, wanted)
  }

  pieces = take_along(row[..way.start], way.first, edit wanted) + onward
  prove row == row[..way.start] + row[way.start..]
  prove given_to(:left, pieces) + given_to(:right, pieces) == 100 * upkeep_where(:free, row)
  prove shortfall(row, :left, left_percent) + shortfall(row, :right, left_percent)
    == 100 * upkeep_where(:free, row)
  pieces
}

// One neighbor takes free ground for as long as that brings them closer to what they want.
fn take_along(row: [Section], first: Side, edit wanted: Int) -> List<Piece> {
  claim centimeters_of(row_of(result)) == centimeters_of(row) and are_with_their_keepers(result)
  claim given_to(:left, result) + given_to(:right, result) == 100 * upkeep_where(:free, row)
  claim has_taken(first, result, old wanted, wanted)
  claim if row.is_empty() { result.is_empty() }
  claim if first == :left and is_all_free(row) and old wanted >= 0 {
    has_cut_once(result, row, old wanted, wanted)
  }

  spec at_first = wanted
  var pieces = List<Piece>()
  for at, section in row {
    invariant centimeters_of(row_of(pieces)) == centimeters_of(row[..at])
    invariant are_with_their_keepers(pieces)
    invariant given_to(:left, pieces) + given_to(:right, pieces)
      == 100 * upkeep_where(:free, row[..at])
    invariant has_taken(first, pieces, at_first, wanted)
    invariant if first == :left and is_all_free(row) and at_first >= 0 {
      has_cut_once(pieces, row[..at], at_first, wanted)
    }

    if section.keeper() is some(side) {
      pieces.push(Piece { side, section })
      continue
    }

    taken = min(section.length, ways.centimeters_for(wanted, section.ground, first))
    proof if first == :left and is_all_free(row) and at_first >= 0 {
      cut_goes_on(pieces, row[..at], section, taken, at_first, wanted)
      prove row[..at + 1] == row[..at] + [section]
    }

    if taken > 0 {
      pieces.push(Piece { side: first, section: Section { ..section, length: taken } })
    }

    if taken == section.length {
      wanted -= 100 * section.upkeep()
    } else {
      rest = Section { ..section, length: section.length - taken }
      proof if taken > 0 {
        sections.pieces_add_up(Section { ..section, length: taken }, rest, section)
      }

      pieces.push(Piece { side: first.opposite(), section: rest })
      wanted = 0  // They've stopped, and don't start again on easier ground.
    }
  }

  pieces
}

// Joins each neighbor's pieces that touch. Those before the index `first` come last.
fn join_from(first: Size, pieces: [Piece]) -> List<Portion> {
  claim pieces_in(result) == pieces[first..] + pieces[..first]
  claim are_end_to_end(result, length_of(row_of(pieces[..first])))

  in_order = pieces[first..] + pieces[..first]
  var portions = List<Portion>(), start = pieces[..first].sum(piece => piece.section.length)
  runs = in_order.chunks_by(piece => piece.side)
  proof runs_alternate(in_order)
  spec beginning = start
  for at, run in runs {
    invariant portions.size == at and are_end_to_end(portions, beginning)
    invariant pieces_in(portions) == runs[..at].flat_map(done => done)
    invariant if portions.last() is some(last) {
      start == last.start + length_of(last.parts) and last.side == runs[at - 1][0].side
    } else {
      start == beginning
    }

    portions.push(Portion(run[0].side, start, run.map(piece => piece.section)))
    start += run.sum(piece => piece.section.length)
  }

  portions
}
