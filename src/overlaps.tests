import ./drawing { path, point, upright }
import ./geometry { Point }
import ./samples { assigned, refusal, two_fields, wire_fence }
import ./settlement { settle }
import ./village { Assignment, Fence, Village }

// At this tolerance, two lines may overlap by 3 m.
fn surveyed_roughly(fences: [Fence], assignments: [Assignment] = []) -> Village {
  var village = Village { ..two_fields(assignments), fences: copy fences }
  village.rules.tolerance = 1
  village
}

const panel = wire_fence(41, 43.5, 100)

test "a panel that's recorded over sound fences is refused, in any order" {
  sound = wire_fence(0, 100)
  expect refusal(surveyed_roughly([sound, panel])) == "fences 2 and 1 overlap near (50.00, 41.00)"
  expect refusal(surveyed_roughly([panel, sound])) == "fences 1 and 2 overlap near (50.00, 41.00)"
  expect refusal(surveyed_roughly([wire_fence(0, 42.25), wire_fence(42.25, 100), panel]))
    == "fences 3 and 1 overlap near (50.00, 41.00)"
}

test "a panel that's recorded over a sound fence is refused on the village's outer edge" {
  sound = Fence { line: path([(0, 0), (0, 100)]), standard: "wire" }
  outer = Fence { ..panel, line: path([(0, 41), (0, 43.5)]) }
  expect refusal(surveyed_roughly([sound, outer])) == "fences 2 and 1 overlap near (0.00, 41.00)"
}

test "an assignment that lies wholly on another is refused, in either order" {
  (ann, bob) = (assigned("Ann", 0, 100), assigned("Bob", 41, 43.5))
  expect refusal(surveyed_roughly([], [ann, bob]))
    == "assignments 2 and 1 overlap near (50.00, 41.00)"
  expect refusal(surveyed_roughly([], [bob, ann]))
    == "assignments 1 and 2 overlap near (50.00, 41.00)"
}

test "a panel between sound fences is paid for, and a small overlap is allowed" {
  expect settle(surveyed_roughly([wire_fence(0, 41), wire_fence(43.5, 100), panel])).cost == 25
  expect settle(surveyed_roughly([wire_fence(0, 52), wire_fence(50, 100, 100)])).cost == 480
}

// The rest is about short lines between pegs, which are just over the tolerance apart. Two steps
// are within the allowance for an overlap. The outlines have a corner at one peg.
const step = 110

type Peg = Int where 0 <= it <= 6
data Line { start: Peg, is_double: Bool, is_southward: Bool }
type Lines = List<Line> where it.size <= 5

fn Line.end(self) -> Int {
  @start + if @is_double { 2 } else { 1 }
}

fn Line.covers(self, peg: Int) -> Bool { @start <= peg < @end() }

fn Line.points(self) -> List<Point> {
  ends = [@start, @end()].map(peg => upright(5000, 4000 + step * peg))
  if @is_southward { ends.reversed() } else { ends }
}

fn has_own_length(lines: [Line], index: Int) -> Bool {
  any peg in lines[index].start..lines[index].end() { lines.count(line => line.covers(peg)) == 1 }
}

test "every line has a length to itself, or one that hasn't is refused with one that it's on" (
  lines: Lines,
  corner: Peg,
  are_fences: Bool,
) {
  var village = if are_fences {
    surveyed_roughly(lines.map(line => Fence { line: line.points(), standard: "wire" }))
  } else {
    surveyed_roughly([], lines.map(line => Assignment { owner: "Ann", line: line.points() }))
  }

  village.plots[0].outline.insert(2, upright(5000, 4000 + step * corner))

  said = refusal(village)
  are_sound = every index in 0..lines.size { has_own_length(lines, index) }
  expect (said == "accepted") == are_sound
  if said == "accepted" { return }

  [lost, other] = said.words().filter_map(word => word.to_int()) else panic("two numbers")
  expect lost != other and not has_own_length(lines, lost - 1)
  expect any peg in 0..8 { lines[lost - 1].covers(peg) and lines[other - 1].covers(peg) }
}

test "an assignment that's no longer than the tolerance may lie on another" {
  (ann, bob) = (assigned("Ann", 0, 50), assigned("Bob", 50, 100))
  expect refusal(surveyed_roughly([], [ann, bob, assigned("Bob", 49, 50)])) == "accepted"
  expect refusal(surveyed_roughly([], [ann, bob, assigned("Bob", 48.99, 50)]))
    == "assignments 3 and 1 overlap near (50.00, 48.99)"
}

test "a line isn't buried if it turns off the boundary, unless it only seems to" {
  var village = surveyed_roughly([wire_fence(0, 100), panel])
  village.plots[1].outline.insert(1, point(51.1, 0))
  village.fences[1].line = path([(48, 0), (50, 0), (50, 2.5)])
  expect refusal(village) == "accepted"

  // Its first point is on the sound fence, but is taken to be at Bob's corner on the outer edge.
  village.fences[1].line = path([(50.9, 0.6), (50.4, 0.6), (50.4, 2.5)])
  expect refusal(village) == "fences 2 and 1 overlap near (50.00, 0.00)"
}
