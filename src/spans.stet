// Parts of an edge: how they're joined and cut, and which are near another edge, face it, or are
// beside it.
import ./geometry { Point, Segment }
import ./units { Meters }

// A part of an edge, or of a boundary, in centimeters from its start. It may be a single place, as
// where another line crosses.
pub data Span { from: Int, to: Int } where from <= to

pub fn whole(edge: Segment) -> Span { Span { from: 0, to: edge.length() } }

// The part of an edge that a piece of another line is beside.
pub fn extent(piece: Segment, edge: Segment) -> Span {
  (a, b) = (edge.position_of(piece.from), edge.position_of(piece.to))
  Span { from: min(a, b), to: max(a, b) }
}

// Returns none unless it has some length.
pub fn between(from: Int, to: Int) -> Span? {
  if from < to { Span { from, to } } else { none }
}

pub fn Span.length(self) -> Int { @to - @from }

// The same part, measured from the other end of an edge of this length.
pub fn Span.reversed(self, length: Int) -> Span { Span { from: length - @to, to: length - @from } }

// Whether it has the centimeter that starts at this position.
pub fn Span.has(self, position: Int) -> Bool { @from <= position < @to }

pub fn Span.overlap(self, other: Span) -> Span? {
  between(max(@from, other.from), min(@to, other.to))
}

// Cuts a span wherever one of the others begins or ends, and returns its parts in order.
pub fn Span.cut_by(self, others: [Span]) -> List<Span> {
  claim result.sum(part => part.to - part.from) == @to - @from

  var marks = List<Int>()
  for other in others { marks.extend([other.from, other.to]) }
  marks.sort()

  var parts = List<Span>(), from = @from
  for mark in marks {
    invariant parts.sum(part => part.to - part.from) == from - @from and from <= @to

    if from < mark < @to {
      parts.push(Span { from, to: mark })
      from = mark
    }
  }

  if from < @to { parts.push(Span { from, to: @to }) }
  parts
}

// Joins the spans that overlap or touch, and returns them in order.
pub fn joined(spans: [Span]) -> List<Span> {
  var apart = List<Span>()
  for span in spans.sorted_by(span => span.from) {
    if apart.last() is some(last) and span.from <= last.to {
      apart[apart.size - 1] = Span { from: last.from, to: max(last.to, span.to) }
    } else {
      apart.push(span)
    }
  }

  apart
}

// The same, on a ring of this length. A span that ends there goes on with one that starts at 0.
pub fn joined_around(spans: [Span], length: Int) -> List<Span> {
  var apart = joined(spans)
  if apart.size > 1 and apart[0].from == 0 and apart[apart.size - 1].to == length {
    first = apart.remove(0)
    apart[apart.size - 1].to += first.length()
  }

  apart
}

// What's left of a span without the others, which have to be in order and not overlap.
pub fn Span.without(self, others: [Span]) -> List<Span> {
  var left = List<Span>(), from = @from
  for other in others {
    removed = @overlap(other) else continue
    if between(from, removed.from) is some(part) { left.push(part) }
    from = removed.to
  }

  if between(from, @to) is some(part) { left.push(part) }
  left
}

// The rest measures with floats, and not from the points of `point_at`. Where two edges part
// slowly, moving a point to the nearest centimeter would move the end of the near part by meters.

// The part of an edge that has the other straight out from it within this distance, on either side.
// There's none if they're at a right angle.
pub fn flanked_part(edge: Segment, other: Segment, distance: Meters) -> Span? {
  across = extent(other, edge)
  if across.length() == 0 { return none }

  // Each centimeter straight out from the edge changes `other.leftward` by this much.
  rate = F64((edge.forward(other.to) - edge.forward(other.from)).abs()) / exact_length(edge)
  reach = rate * F64(distance.units)
  across.overlap(try part_where(edge, -reach, reach, point => other.leftward(point)))
}

// The part of an edge that has the other straight across on its right, going the opposite way.
pub fn facing_part(edge: Segment, other: Segment) -> Span? {
  across = try between(edge.position_of(other.to), edge.position_of(other.from))
  across.overlap(try part_where(edge, -F64.infinity(), 0.0, point => other.leftward(point)))
}

// The part of an edge that's within this distance of the other.
pub fn near_part(edge: Segment, other: Segment, distance: Meters) -> Span? {
  reach = F64(distance.units)
  parts = [
    part_around(edge, other.from, reach),
    part_beside(edge, other, reach),
    part_around(edge, other.to, reach),
  ].filter_map(part => part)
  between(try parts.map(part => part.from).min(), try parts.map(part => part.to).max())
}

fn part_around(edge: Segment, center: Point, reach: F64) -> Span? {
  length = exact_length(edge)
  (along, aside) = (F64(edge.forward(center)) / length, F64(edge.leftward(center)) / length)
  if aside.abs() > reach { return none }
  half = (reach * reach - aside * aside).sqrt()
  part_by_fractions(edge, (along - half) / length, (along + half) / length)
}

fn part_beside(edge: Segment, other: Segment, reach: F64) -> Span? {
  length = exact_length(other)
  abreast = try part_where(edge, 0.0, length * length, point => other.forward(point))
  close = try part_where(edge, -reach * length, reach * length, point => other.leftward(point))
  abreast.overlap(close)
}

// The part of an edge where a measure, which changes evenly along it, is from `low` to `high`.
fn part_where(edge: Segment, low: F64, high: F64, measure: fn(Point) -> i128) -> Span? {
  start = F64(measure(edge.from))
  change = F64(measure(edge.to) - measure(edge.from))
  if change == 0.0 {
    return if low <= start <= high { whole(edge) } else { none }
  }

  (a, b) = ((low - start) / change, (high - start) / change)
  part_by_fractions(edge, min(a, b), max(a, b))
}

// What's beyond the edge's ends, which are at 0 and 1, is left out.
fn part_by_fractions(edge: Segment, from: F64, to: F64) -> Span? {
  length = edge.length()
  between(
    (from * F64(length)).round().to_int_clamped(0, length),
    (to * F64(length)).round().to_int_clamped(0, length),
  )
}

fn exact_length(edge: Segment) -> F64 { F64(edge.forward(edge.to)).sqrt() }
