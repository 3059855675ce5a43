// Finds where a zone runs beside a boundary without covering it. The fence there isn't priced as
// that zone's ground, which may be right, or may mean that a corner was written down wrong.
import ./boundaries { Boundary, Tape }
import ./geometry { Point }
import ./layout { Layout }
import ./spans
import ./units { Meters }

// A zone that crosses a boundary at a slant can be close beside it for this far.
const max_crossing_length: Meters = 10

// All that one zone narrowly misses between two owners, with a place on the longest part. Zones are
// numbered from 1.
pub data NearMiss { zone: Int, owner: Text, neighbor: Text, length: Meters, place: Point }

// Returns them in order of the zones' numbers, and then of the owners' names.
pub fn find_near_misses(boundaries: [Boundary], ground: Layout) -> List<NearMiss> {
  totals(boundaries, ground).filter(miss => miss.length > max_crossing_length)
}

fn totals(boundaries: [Boundary], ground: Layout) -> List<NearMiss> {
  boundaries
    .flat_map(boundary => missed_parts(boundary, ground))
    .group_by(part => (part.zone, part.owner, part.neighbor))
    .map((_, parts) => total(parts))
    .sorted_by(miss => (miss.zone, miss.owner[..], miss.neighbor[..]))
}

fn total(parts: [NearMiss]) -> NearMiss {
  longest = parts.max_by(part => part.length) else panic("a group isn't empty")
  NearMiss { ..longest, length: parts.sum(part => part.length) }
}

// Each is unbroken, and goes on around the boundary's corners. Its place is its middle.
fn missed_parts(boundary: Boundary, ground: Layout) -> List<NearMiss> {
  tape = Tape(boundary)
  missed = tape.runs_along(edge => ground.misses_along(edge))
  var parts = List<NearMiss>()
  for index, runs in missed.group_by(run => run.index) {
    found = runs.map(run => run.span)
    unbroken = if boundary.is_ring() {
      spans.joined_around(found, tape.length)
    } else {
      spans.joined(found)
    }

    for span in unbroken {
      parts.push(NearMiss {
        zone: index + 1,
        owner: boundary.left,
        neighbor: boundary.right,
        length: Meters.units(span.length()),
        place: tape.point_at((span.from + span.to) / 2),
      })
    }
  }

  parts
}
