// Terms for claims: what's promised of a boundary's portions.
part of portions

// The sections that one neighbor keeps, one for each job.
pub spec fn kept_by(side: Side, portions: [Portion]) -> [Section] {
  portions.filter(portion => portion.side == side).flat_map(portion => portion.sections)
}

spec fn job_for(part: Section) -> Section {
  if part.keeping is :at_own_cost(_) { part } else { Section { ..part, keeping: :free } }
}

spec fn is_all_free(row: [Section]) -> Bool { row.all(section => section.keeping is :free) }

// Whether these portions are the right ones for a boundary with this row of sections.
pub spec fn is_divided_into(
  portions: [Portion],
  row: [Section],
  left_percent: Int,
  is_ring: Bool,
) -> Bool {
  opaque
  if is_all_free(row) { return is_cut_in_two(portions, row, left_percent) }

  pieces = pieces_in(portions)
  start = portions.first()?.start else 0
  (is_ring or start == 0)
    and are_end_to_end(portions, start)
    and not (is_ring and portions.size > 1 and portions.first()?.side == portions.last()?.side)
    and is_row_from(start, pieces, row)
    and are_with_their_keepers(pieces)
    and every side: Side {
      is_not_given_too_much(side, pieces, shortfall(row, side, left_percent))
    }
}

// Whether the row is cut once, as fairly as it can be, with the left neighbor's portion first.
pub spec fn is_cut_in_two(portions: [Portion], row: [Section], left_percent: Int) -> Bool {
  (first, second) = (parts_of(:left, portions), parts_of(:right, portions))
  is_division_of(first, second, row)
    and is_fairest_cut(first, second, left_percent)
    and are_end_to_end(portions, 0)
    and every i in 1..portions.size { portions[i].side == :right }
}

// Whether the stretches, end to end, are this row of sections, with its ground and its fences. One
// section may have been cut, to end the first stretch and start the second.
spec fn is_division_of(first: [Section], second: [Section], row: [Section]) -> Bool {
  if first + second == row { return true }
  at = first.size - 1
  0 <= at < row.size
    and second.size > 0
    and first[..at] == row[..at]
    and are_pieces_of(first[at], second[0], row[at])
    and second[1..] == row[at + 1..]
}

spec fn are_pieces_of(one: Section, other: Section, whole: Section) -> Bool {
  one.length + other.length == whole.length
    and one.ground == whole.ground == other.ground
    and one.fence == whole.fence == other.fence
    and one.keeping == whole.keeping == other.keeping
}

// Whether the cut is at the centimeter that brings the first stretch closest to its share of the
// upkeep. Moving it one centimeter toward that share would bring it no closer.
spec fn is_fairest_cut(first: [Section], second: [Section], first_percent: Int) -> Bool {
  excess = 100 * upkeep_of(first) - first_percent * (upkeep_of(first) + upkeep_of(second))
  (excess <= 0 or (first.last() is some(last) and excess <= 50 * last.ground))
    and (excess >= 0 or (second.first() is some(next) and -excess <= 50 * next.ground))
}

spec fn parts_of(side: Side, portions: [Portion]) -> [Section] {
  portions.filter(portion => portion.side == side).flat_map(portion => portion.parts)
}

// Whether each has some length, begins where the one before it ends, and is the other neighbor's.
spec fn are_end_to_end(portions: [Portion], start: Int) -> Bool {
  every portion in portions { not portion.parts.is_empty() }
    and (portions.first()?.start else start) == start
    and every i in 1..portions.size {
      portions[i].start == portions[i - 1].start + length_of(portions[i - 1].parts)
        and portions[i].side != portions[i - 1].side
    }
}

spec fn pieces_in(portions: [Portion]) -> [Piece] {
  portions.flat_map(portion => portion.parts.map(section => Piece { side: portion.side, section }))
}

spec fn row_of(pieces: [Piece]) -> [Section] { pieces.map(piece => piece.section) }

// Whether the pieces have each centimeter of the row once, in order from this place.
spec fn is_row_from(start: Int, pieces: [Piece], row: [Section]) -> Bool {
  all = centimeters_of(row)
  0 <= start <= all.size and centimeters_of(row_of(pieces)) == all[start..] + all[..start]
}

spec fn are_with_their_keepers(pieces: [Piece]) -> Bool {
  every piece in pieces {
    match piece.section.keeping {
      :free => true
      :assigned(side) | :at_own_cost(side) => piece.side == side
    }
  }
}

// A neighbor who's given any free ground is over their share by at most half a centimeter of it.
spec fn is_not_given_too_much(side: Side, pieces: [Piece], wanted: Int) -> Bool {
  opaque
  given = given_to(side, pieces)
  given == 0 or given <= wanted or is_within_half_a_centimeter(given - wanted, side, pieces)
}

// The upkeep of the free ground that a neighbor is given, in hundredths.
spec fn given_to(side: Side, pieces: [Piece]) -> Int {
  100 * pieces.sum(piece => if is_given_to(side, piece) {
    piece.section.length * piece.section.ground
  } else {
    0
  })
}

spec fn is_given_to(side: Side, piece: Piece) -> Bool {
  piece.side == side and piece.section.keeping is :free
}

spec fn is_within_half_a_centimeter(excess: Int, side: Side, pieces: [Piece]) -> Bool {
  pieces.any(piece => is_given_to(side, piece) and excess <= 50 * piece.section.ground)
}
