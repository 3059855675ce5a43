// Finds where a zone runs beside a boundary without covering it. The fence there isn't priced as
// that zone's ground, which may be right, or may mean that a corner was written down wrong.
import ./boundaries { Boundary }
import ./geometry { Point }
import ./layout { Layout }
import ./spans { Span }
import ./units { Meters }

// A zone that crosses a boundary at a slant can be close beside it for this far.
const max_crossing_length: Meters = 10

// All that one zone narrowly misses between two owners, with a place on the longest part. Zones are
// numbered from 1.
pub data NearMiss { zone: Int, owner: Text, neighbor: Text, length: Meters, place: Point }

// An unbroken part of a boundary, in centimeters from its start. On a ring, it may go on past the
// boundary's end.
data Part { zone: Int, boundary: read Boundary, span: Span }

// Returns them in order of the zones' numbers, and then of the owners' names.
pub fn find_near_misses(boundaries: [Boundary], ground: Layout) -> List<NearMiss> {
  misses_longer_than(max_crossing_length, boundaries, ground)
}

fn misses_longer_than(limit: Meters, boundaries: [Boundary], ground: Layout) -> List<NearMiss> {
  var parts = List<Part>()
  for boundary in boundaries { parts.append(missed_parts(boundary, ground)) }

  parts.sort_by(part => part.key())
  parts.chunks_by(part => part.key()).filter_map(alike => {
    length = Meters.units(alike.sum(part => part.span.length()))
    if length <= limit { return none }
    longest = alike.max_by(part => part.span.length()) else panic("a chunk isn't empty")
    (zone, owner, neighbor) = longest.key()
    NearMiss { zone, owner, neighbor, length, place: longest.middle() }
  })
}

fn missed_parts(boundary: Boundary, ground: Layout) -> List<Part> {
  var by_zone = Map<Int, List<Span>>(), start = 0
  for edge in boundary.edges {
    for (zone, span) in ground.misses_along(edge) {
      by_zone.get_or_insert(zone, []).push(Span { from: start + span.from, to: start + span.to })
    }

    start += edge.length()
  }

  is_ring = boundary.edges.first()?.from == boundary.edges.last()?.to
  var parts = List<Part>()
  for zone, missed in by_zone {
    unbroken = if is_ring { spans.joined_around(missed, start) } else { spans.joined(missed) }
    for span in unbroken { parts.push(Part { zone, boundary, span }) }
  }

  parts
}

fn Part.key(self) -> (Int, Str, Str) { (@zone, @boundary.left, @boundary.right) }

fn Part.middle(self) -> Point {
  position = (@span.from + @span.to) / 2 % @boundary.length()
  @boundary.path(position, position + 1)[0]
}
