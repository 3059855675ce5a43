// Writes a settlement's stretches down as assignments, so that a later one leaves them as they are.
import ./boundaries { Tape }
import ./deals { SharedFence }
import ./inspection { inspect }
import ./problems { Problem }
import ./tracing { Tracer }
import ./village { Assignment, Village }

// Assigns every stretch to its owner, in the statements' order. Each length at own cost has an
// entry to itself. It fails where `settle` does.
pub fn assignments(village: Village) -> List<Assignment> fails Problem {
  assignments_along(inspect(village).fences)
}

// The same, for a village that's already been inspected.
pub fn assignments_along(fences: [SharedFence]) -> List<Assignment> {
  tracer = Tracer(fences.map(fence => fence.boundary))
  fences
    .flat_map(fence => assignments_on(fence, tracer))
    .sorted_by(assignment => assignment.owner[..])
}

fn assignments_on(fence: SharedFence, tracer: Tracer) -> List<Assignment> {
  tape = Tape(fence.boundary)
  var found = List<Assignment>()
  for portion in fence.portions {
    owner = if portion.side == :left { fence.boundary.left } else { fence.boundary.right }
    var from = Int(portion.start)
    for run in portion.sections.chunks_by(section => section.bearer()) {
      to = from + run.sum(section => section.length)
      at_own_cost = run[0].bearer() is not none
      var line = tape.path(from, to)
      from = to

      // On a slant, a centimeter's two ends may round to one point, which no line can be drawn for.
      if line.all(point => point == line[0]) { continue }

      // It's only sure to be read back on this boundary if it has its owner's land on its left.
      if portion.side == :right and tracer.depends_on_direction(line, owner) { line.reverse() }
      found.push(Assignment { owner, line, at_own_cost })
    }
  }

  found
}
