// Terms and lemmas that only the proof of `divide` uses.
part of portions

// Whether the first neighbor, who wanted `before`, has taken what they should of these pieces.
spec fn has_taken(first: Side, pieces: [Piece], before: Int, after: Int) -> Bool {
  (other, left) = (first.opposite(), before - given_to(first, pieces))
  (before > 0 or given_to(first, pieces) == 0)
    and (given_to(first, pieces) == 0 or is_within_half_a_centimeter(-left, first, pieces))
    and if given_to(other, pieces) == 0 {
      after == left
    } else {
      after == 0 and is_within_half_a_centimeter(left, other, pieces)
    }
}

spec fn sections_given(side: Side, pieces: [Piece]) -> [Section] {
  pieces.filter(piece => piece.side == side).map(piece => piece.section)
}

spec fn is_left_first(pieces: [Piece]) -> Bool {
  every i, piece in pieces {
    (piece.side == :left) == (i < sections_given(:left, pieces).size)
  }
}

// Whether the left neighbor, who wanted `before`, has the start of a free row and stopped fairly.
spec fn has_cut_once(pieces: [Piece], row: [Section], before: Int, after: Int) -> Bool {
  opaque
  (first, second) = (sections_given(:left, pieces), sections_given(:right, pieces))
  excess = 100 * upkeep_of(first) - before
  is_left_first(pieces)
    and is_division_of(first, second, row)
    and upkeep_of(first) + upkeep_of(second) == upkeep_of(row)
    and (excess <= 0 or (first.last() is some(last) and excess <= 50 * last.ground))
    and if second.first() is some(next) {
      after == 0 and -excess <= 50 * next.ground
    } else {
      after == -excess and first == row
    }
}

spec fn is_fairly_cut(pieces: [Piece], row: [Section], left_percent: Int) -> Bool {
  (first, second) = (sections_given(:left, pieces), sections_given(:right, pieces))
  is_left_first(pieces)
    and is_division_of(first, second, row)
    and upkeep_of(first) + upkeep_of(second) == upkeep_of(row)
    and is_fairest_cut(first, second, left_percent)
}

// The left neighbor takes this much of the next section, and the right one has the rest.
proof fn cut_goes_on(
  done: [Piece],
  row: [Section],
  next: Section,
  taken: Int,
  before: Int,
  wanted: Int,
) {
  spec head = Piece { side: :left, section: Section { ..next, length: taken } }
  spec tail = Piece { side: :right, section: Section { ..next, length: next.length - taken } }
  spec pieces = if taken == 0 {
    done + [tail]
  } else if taken == next.length {
    done + [head]
  } else {
    done + [head] + [tail]
  }

  spec left = wanted - 100 * taken * next.ground

  require has_cut_once(done, row, before, wanted) and 0 <= taken <= next.length
  require taken == 0 or (wanted > 0 and -left <= 50 * next.ground)
  require taken == next.length or left <= 50 * next.ground

  claim has_cut_once(pieces, row + [next], before, if taken == next.length { left } else { 0 })

  (first, second) = (sections_given(:left, done), sections_given(:right, done))
  if taken == 0 {
    prove sections_given(:left, pieces) == first
      and sections_given(:right, pieces) == second + [next]
    prove is_left_first(pieces)
    prove is_division_of(first, second + [next], row + [next])
  } else if taken == next.length {
    prove second.is_empty() and first.size == done.size
    prove sections_given(:left, pieces) == first + [next]
      and sections_given(:right, pieces).is_empty()
    prove is_left_first(pieces)
  } else {
    prove second.is_empty() and first.size == done.size
    prove sections_given(:left, pieces) == first + [head.section]
    prove sections_given(:right, pieces) == [tail.section]
    prove is_left_first(pieces)
    prove is_division_of(first + [head.section], [tail.section], row + [next])
  }
}

proof fn cut_is_fairest(pieces: [Piece], row: [Section], left_percent: Percent, after: Int) {
  require has_cut_once(pieces, row, left_percent * upkeep_of(row), after)

  claim is_fairly_cut(pieces, row, left_percent)
}

proof fn cut_is_on_ground_of_row(first: [Section], second: [Section], row: [Section]) {
  require is_division_of(first, second, row)

  claim if first.last() is some(last) {
    any section in row { section.ground == last.ground }
  }

  claim if second.first() is some(next) {
    any section in row { section.ground == next.ground }
  }
}

proof fn joining_keeps_sections(portions: [Portion], side: Side) {
  claim parts_of(side, portions) == sections_given(side, pieces_in(portions))

  if not portions.is_empty() { joining_keeps_sections(portions[..portions.size - 1], side) }
}

proof fn joining_keeps_left_first(portions: [Portion]) {
  require are_end_to_end(portions, 0) and is_left_first(pieces_in(portions))

  claim every i in 1..portions.size { portions[i].side == :right } by {
    ends_are_those_of_pieces(portions[..i])
    ends_are_those_of_pieces(portions[i..])
  }
}

proof fn turning_keeps_row(pieces: [Piece], at: Int, row: [Section]) {
  require 0 <= at <= pieces.size and centimeters_of(row_of(pieces)) == centimeters_of(row)

  claim is_row_from(length_of(row_of(pieces[..at])), pieces[at..] + pieces[..at], row)
  claim length_of(row_of(pieces[at..] + pieces[..at])) == length_of(row)

  sections.counts_centimeters(row_of(pieces[..at]))
  prove centimeters_of(row)
    == centimeters_of(row_of(pieces[..at])) + centimeters_of(row_of(pieces[at..]))
}

proof fn turning_keeps_shares(pieces: [Piece], at: Int, side: Side, wanted: Int) {
  require 0 <= at <= pieces.size and is_not_given_too_much(side, pieces, wanted)

  claim is_not_given_too_much(side, pieces[at..] + pieces[..at], wanted)
}

proof fn runs_alternate(pieces: [Piece]) {
  spec runs = pieces.chunks_by(piece => piece.side)

  claim runs.flat_map(run => run) == pieces
  claim every run in runs {
    every piece in run { piece.side == run[0].side }
  }

  claim every i in 1..runs.size { runs[i][0].side != runs[i - 1][0].side }
}

proof fn lengths_add_up(portions: [Portion]) {
  claim length_of(kept_by(:left, portions) + kept_by(:right, portions))
    == length_of(row_of(pieces_in(portions)))
}

proof fn ends_are_those_of_pieces(portions: [Portion]) {
  require every portion in portions { not portion.parts.is_empty() }

  claim portions.first()?.side == pieces_in(portions).first()?.side
  claim portions.last()?.side == pieces_in(portions).last()?.side
  claim if portions.size > 1 {
    pieces_in(portions).any(piece => piece.side == portions[1].side)
  }
}
