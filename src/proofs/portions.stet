// Terms and lemmas that only the proof of `divide` uses.
part of portions

// Whether the first neighbor, who wanted `before`, has taken what they should of these pieces.
spec fn has_taken(first: Side, pieces: [Piece], before: Int, after: Int) -> Bool {
  (other, left) = (first.opposite(), before - given_to(first, pieces))
  (before > 0 or given_to(first, pieces) == 0)
    and (given_to(first, pieces) == 0 or is_within_half_a_centimeter(-left, first, pieces))
    and if given_to(other, pieces) == 0 {
      after == left
    } else {
      after == 0 and is_within_half_a_centimeter(left, other, pieces)
    }
}

proof fn turning_keeps_row(pieces: [Piece], at: Int, row: [Section]) {
  require 0 <= at <= pieces.size and centimeters_of(row_of(pieces)) == centimeters_of(row)

  claim is_row_from(length_of(row_of(pieces[..at])), pieces[at..] + pieces[..at], row)
  claim length_of(row_of(pieces[at..] + pieces[..at])) == length_of(row)

  sections.counts_centimeters(row_of(pieces[..at]))
  prove centimeters_of(row)
    == centimeters_of(row_of(pieces[..at])) + centimeters_of(row_of(pieces[at..]))
}

proof fn turning_keeps_shares(pieces: [Piece], at: Int, side: Side, wanted: Int) {
  require 0 <= at <= pieces.size and is_not_given_too_much(side, pieces, wanted)

  claim is_not_given_too_much(side, pieces[at..] + pieces[..at], wanted)
}

proof fn runs_alternate(pieces: [Piece]) {
  spec runs = pieces.chunks_by(piece => piece.side)

  claim runs.flat_map(run => run) == pieces
  claim every run in runs {
    every piece in run { piece.side == run[0].side }
  }

  claim every i in 1..runs.size { runs[i][0].side != runs[i - 1][0].side }
}

proof fn lengths_add_up(portions: [Portion]) {
  claim length_of(kept_by(:left, portions) + kept_by(:right, portions))
    == length_of(row_of(pieces_in(portions)))
}

proof fn ends_are_those_of_pieces(portions: [Portion]) {
  require every portion in portions { not portion.parts.is_empty() }

  claim portions.first()?.side == pieces_in(portions).first()?.side
  claim portions.last()?.side == pieces_in(portions).last()?.side
  claim if portions.size > 1 {
    pieces_in(portions).any(piece => piece.side == portions[1].side)
  }
}
