// Refuses a line that's in one owner's name, but runs between two others.
import ./overlaps
import ./problems { LineKind }
import ./runs { Placed }
import ./survey { Survey }

// `owners` has the name that each line is in, if any. A line has to be beside that owner's land,
// except where it may only seem to go on past it.
pub fn check_none(kind: LineKind, placed: Placed, owners: [Text?], survey: Survey) {
  var strayed = Map<Size, Int>()
  for edge, runs in placed {
    (left, right) = survey.owners_beside(edge) else continue
    if left > right or survey.is_thin_tip(edge) { continue }
    for run in runs {
      owner = owners[run.index] else continue
      if owner == left or owner == right { continue }
      edit length = strayed.get_or_insert(run.index, 0)
      length += run.span.length()
      if length > overlaps.leeway(survey) { fail kind.stranger(run.index + 1, left, right) }
    }
  }
}
