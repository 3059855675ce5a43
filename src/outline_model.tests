// Draws any outline on a small grid, as a plot and as terrain, and compares what's refused with a
// slow model that shares no code with the library.
import math { tau }
import ./drawing { Turn, plot, rectangle, upright }
import ./samples { refusal, row_of_three }
import ./settlement { settle }
import ./terrain { Zone }
import ./village { Village }

type Line = Int where 0 <= it <= 3
type Peg = (Line, Line)
type Pegs = List<Peg> where it.size <= 10
type Verdict = sound | no_area | crosses_itself

// How many times the outline goes around a place, by adding up the angles of its sides.
fn turns_around(x: F64, y: F64, pegs: [Peg]) -> Int {
  var angle = 0.0
  for i, peg in pegs {
    next = pegs[(i + 1) % pegs.size]
    (ax, ay, bx, by) = (F64(peg.0) - x, F64(peg.1) - y, F64(next.0) - x, F64(next.1) - y)
    angle += (ax * by - ay * bx).atan2(ax * bx + ay * by)
  }

  (angle / tau).round().to_int_clamped()
}

// Whether the line of the side that starts at `side` passes between the ends of the other.
fn passes_between(pegs: [Peg], side: Int, other: Int) -> Bool {
  (a, b) = (pegs[side], pegs[(side + 1) % pegs.size])
  hands = [pegs[other], pegs[(other + 1) % pegs.size]].map(
    c => (b.0 - a.0) * (c.1 - a.1) - (b.1 - a.1) * (c.0 - a.0)
  )
  hands[0] * hands[1] < 0
}

fn is_in_line(pegs: [Peg], side: Int, c: Peg) -> Bool {
  (a, b) = (pegs[side], pegs[(side + 1) % pegs.size])
  (b.0 - a.0) * (c.1 - a.1) == (b.1 - a.1) * (c.0 - a.0)
}

fn crosses_between_corners(pegs: [Peg]) -> Bool {
  for i in 0..pegs.size {
    for j in 0..i {
      is_at_corner = pegs.any(peg => is_in_line(pegs, i, peg) and is_in_line(pegs, j, peg))
      if passes_between(pegs, i, j) and passes_between(pegs, j, i) and not is_at_corner {
        return true
      }
    }
  }

  false
}

// An outline is sound if it goes around something, only once and only one way, and no sides cross.
fn flaws(pegs: [Peg]) -> List<Verdict> {
  // The middle of any triangle of pegs is at some thirds, and these places are just off those.
  var turns = Set<Int>()
  for x in 0..9 {
    for y in 0..9 {
      turns.add(turns_around(F64(x) / 3.0 + 0.001, F64(y) / 3.0 + 0.007, pegs))
    }
  }

  around = turns.keys().filter(count => count != 0)
  var found = List<Verdict>()
  if around.is_empty() { found.push(:no_area) }
  if around.sum(count => count.abs()) > 1 or crosses_between_corners(pegs) {
    found.push(:crosses_itself)
  }

  found
}

fn verdict(village: Village) -> Verdict {
  said = refusal(village)
  if said == "accepted" { return :sound }
  if said.ends_with("has no area") { return :no_area }
  expect said.contains("crosses itself near")
  :crosses_itself
}

test "an outline is refused just when it crosses itself or encloses nothing" (
  pegs: Pegs,
  turn: Turn,
) {
  outline = turn.path(pegs.map(((x, y)) => (4000 * x, 4000 * y)))
  as_plot = verdict(Village { ..row_of_three(), plots: [plot("Ann", outline)] })
  as_terrain = verdict(Village { ..row_of_three(), terrain: [Zone { outline, cost_percent: 300 }] })
  expected = flaws(pegs)
  expect as_terrain == as_plot
  expect if as_plot == :sound { expected.is_empty() } else { expected.has(as_plot) }
}

test "a boundary is on a zone's ground just where the zone has land beside it" (
  pegs: [Peg; 4],
  spur: [Peg; 2],
) {
  // It starts with a loop, which is a line out and back if the three pegs are in a row.
  drawn = [pegs[0], spur[0], spur[1]][..] + pegs[..]
  if not flaws(drawn).is_empty() { return }

  // The boundary goes north through the pegs whose x is 1.
  outline = drawn.map(((x, y)) => upright(4000 * x, 4000 * y))
  plots = [plot("Ann", rectangle(0, 0, 40, 120)), plot("Bob", rectangle(40, 0, 120, 120))]
  settled =
    settle(Village { ..row_of_three(), plots, terrain: [Zone { outline, cost_percent: 200 }] })

  // A side can only cross it at a half or a third of the way from one peg to the next.
  var sixths = 0
  for sixth in 0..18 {
    y = (F64(sixth) + 0.5) / 6.0
    if [0.999, 1.001].any(x => turns_around(x, y, drawn) != 0) { sixths += 1 }
  }

  expect (settled.cost.units - 120_000 - 40_000 * sixths / 6).abs() <= 40
}
