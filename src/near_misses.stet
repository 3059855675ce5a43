// Finds where a zone runs beside a boundary without covering it. The fence there isn't priced as
// that zone's ground, which may be right, or may mean that a corner was written down wrong.
import ./boundaries { Boundary }
import ./geometry { Point }
import ./layout { Layout }
import ./spans { Span }
import ./units { Meters }

// A zone that crosses a boundary at a slant can be close beside it for this far.
const max_crossing_length: Meters = 10

// All that one zone narrowly misses between two owners, with a place on the longest part. Zones are
// numbered from 1.
pub data NearMiss { zone: Int, owner: Text, neighbor: Text, length: Meters, place: Point }

// Returns them in order of the zones' numbers, and then of the owners' names.
pub fn find_near_misses(boundaries: [Boundary], ground: Layout) -> List<NearMiss> {
  totals(boundaries, ground).filter(miss => miss.length > max_crossing_length)
}

fn totals(boundaries: [Boundary], ground: Layout) -> List<NearMiss> {
  boundaries
    .flat_map(boundary => missed_parts(boundary, ground))
    .group_by(part => (part.zone, part.owner, part.neighbor))
    .map((_, parts) => total(parts))
    .sorted_by(miss => (miss.zone, miss.owner[..], miss.neighbor[..]))
}

fn total(parts: [NearMiss]) -> NearMiss {
  longest = parts.max_by(part => part.length) else panic("a group isn't empty")
  NearMiss { ..longest, length: parts.sum(part => part.length) }
}

// Each is unbroken, and goes on around the boundary's corners. Its place is its middle.
fn missed_parts(boundary: Boundary, ground: Layout) -> List<NearMiss> {
  // These are all in centimeters from the boundary's start.
  var by_zone = Map<Int, List<Span>>(), starts = List<Int>(), end = 0
  for edge in boundary.edges {
    for run in ground.misses_along(edge) {
      (zone, span) = (run.index + 1, run.span)
      by_zone.get_or_insert(zone, []).push(Span { from: end + span.from, to: end + span.to })
    }

    starts.push(end)
    end += edge.length()
  }

  is_ring = boundary.is_ring()
  var parts = List<NearMiss>()
  for zone, missed in by_zone {
    unbroken = if is_ring { spans.joined_around(missed, end) } else { spans.joined(missed) }
    for span in unbroken {
      middle = (span.from + span.to) / 2 % end
      at = starts.partition_point(start => start <= middle) - 1
      parts.push(NearMiss {
        zone,
        owner: boundary.left,
        neighbor: boundary.right,
        length: Meters.units(span.length()),
        place: boundary.edges[at].point_at(middle - starts[at]),
      })
    }
  }

  parts
}
