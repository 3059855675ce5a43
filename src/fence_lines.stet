// Finds which parts of which edges the existing fences stand on, or other lines follow.
import ./box_tree { Bounds, BoxTree }
import ./buried
import ./corners { Corners }
import ./geometry { Point, Segment, Tolerance }
import ./problems { Problem }
import ./survey { Survey }
import ./units { Meters }
import ./zigzags { Leg }

// A part of an edge, in centimeters from the edge's start, and the index of the line that's on it.
pub data Run { from: Int, to: Int, line: Size }

// Why some lines can't be placed. They're numbered from 1.
pub type Fault =
  | no_length(number: Int)
  | leaves_edges(number: Int, Segment)
  | overlap(one: Int, other: Int, Point)

// Returns the runs on each edge that has any, in order. A fence that's on no edge is refused, since
// it was probably drawn wrong, and its owners would be charged for building it again.
pub fn place_fences(survey: Survey, lines: [List<Point>]) -> Map<Segment, List<Run>> {
  // The plots' corners come first, so that a fence moves to them and they stay where they are.
  points = survey.corners.points + lines.flat_map(line => line).sorted()
  merged = corners.merge_close_points(points, survey.corners.tolerance)

  var placement = Placement(survey)
  {
    for index, line in lines { placement.add_line(index, line, merged) }
    placement.finish(lines)
  } catch fault {
    fail match fault {
      :no_length(number) => Problem.fence_has_no_length(number)
      :leaves_edges(number, piece) => Problem.fence_leaves_edges(number, piece)
      :overlap(one, other, place) => Problem.fences_overlap(one, other, place)
    }
  }
}

// The lines that have been placed so far.
pub type Placement {
  survey: read Survey,
  edges: List<Segment>,  // as they were fitted
  tree: BoxTree,
  replaced: Map<Segment, (Segment, Leg)>,  // what each edge of a zigzag is now a leg of
  placed: Map<Segment, List<Run>> = Map(),
}

pub fn Placement.new(survey: Survey) -> Placement {
  var replaced = Map<Segment, (Segment, Leg)>()
  for edge, legs in survey.straightened {
    for leg in legs { replaced[leg.course.edge] = (edge, leg) }
  }

  fitted = survey.edges.keys().filter(edge => not survey.straightened.has(edge)) + replaced.keys()

  // Each edge is measured from one end only. From the other, half a centimeter would round the
  // other way, and two fences that meet there would overlap.
  edges = Set.of(fitted.map(edge => min(edge, edge.reversed()))).keys().sorted()
  tree = BoxTree(edges.map(edge => Bounds.of_segment(edge)))
  Placement { survey, edges, tree, replaced }
}

// `merged` says where each of the line's points is taken to be.
pub fn Placement.add_line(edit self, index: Size, line: [Point], merged: Map<Point, Point>) {
  reach = @survey.corners.tolerance * 4  // the most that `is_on` can allow
  var to_place = @survey.corners.route(line, merged).reversed()
  if to_place.is_empty() { fail Fault.no_length(index + 1) }
  while to_place.pop() is some(piece) {
    nearby = @tree.touching(Bounds.of_point(piece.from).grown(reach))
      .map(i => @edges[i])
      .filter(edge => edge.distance_to(piece.to) <= reach)
    edge = edge_under(piece, nearby, @survey.corners) else {
      stop = @survey.corners.detour_from(piece) else fail Fault.leaves_edges(index + 1, piece)
      to_place.push(Segment { from: stop, to: piece.to })
      to_place.push(Segment { from: piece.from, to: stop })
      continue
    }

    @add_piece(index, piece, edge)
  }
}

// Puts a piece of a line on this edge, which may be given in either direction.
pub fn Placement.add_piece(edit self, line: Size, piece: Segment, under: Segment) {
  edge = min(under, under.reversed())
  (from, to) = extent(piece, edge)
  if @replaced.get(edge) is some((straight, leg)) {
    @add_run(line, straight, leg.place(from), leg.place(to))
  } else {
    @add_run(line, edge, from, to)
  }
}

fn Placement.add_run(edit self, line: Size, edge: Segment, from: Int, to: Int) {
  if from == to { return }  // It steps across the edge.

  @placed.get_or_insert(edge, []).push(Run { from, to, line })
  @placed.get_or_insert(edge.reversed(), [])
    .push(Run { from: edge.length() - to, to: edge.length() - from, line })
}

// Returns the runs on each edge that has any, in order. Of the lines that were placed, only those
// that are no longer than `slight` may lie wholly on others.
pub fn Placement.finish(
  take self,
  lines: [List<Point>],
  slight: Meters = 0,
) -> Map<Segment, List<Run>> {
  var placed = take @placed
  for _, edit runs in placed { runs.sort_by(run => run.from) }

  check_apart(placed, @survey)
  for _, edit runs in placed { runs = joined(runs) }

  buried.check_none(placed, lines, slight, @survey)
  placed
}

// A line has a run on each of an edge's legs, and there may be very many of those.
fn joined(runs: [Run]) -> List<Run> {
  var fewer = List<Run>()
  for run in runs {
    if edit fewer.last() is some(last) and last.line == run.line and run.from <= last.to {
      last.to = max(last.to, run.to)
    } else {
      fewer.push(run)
    }
  }

  fewer
}

// A short piece at a corner is near two edges, so this picks the closer, and in a tie the one that
// it covers more of.
fn edge_under(piece: Segment, edges: [Segment], fitted: Corners) -> Segment? {
  edges
    .filter(edge => is_on(edge, piece.from, fitted) and is_on(edge, piece.to, fitted))
    .min_by(edge => {
      (from, to) = extent(piece, edge)
      (edge.distance_to(piece.from) + edge.distance_to(piece.to), from - to)
    })
}

// The edge may have been moved from where it was drawn, and so may a fence that stops at a corner.
fn is_on(edge: Segment, point: Point, fitted: Corners) -> Bool {
  moved = fitted.course_of(edge).drift() + if fitted.has(point) { fitted.tolerance } else { 0 }
  edge.distance_to(point) <= fitted.tolerance + moved
}

fn extent(piece: Segment, edge: Segment) -> (Int, Int) {
  (a, b) = (edge.position_of(piece.from), edge.position_of(piece.to))
  (min(a, b), max(a, b))
}

// How many centimeters a fence may seem to go past the place where it ends. That place and the
// fence's end may be the tolerance apart, and each may have been moved by as much again.
pub fn leeway(survey: Survey) -> Int { 3 * survey.corners.tolerance.units }

// Two fences' overlaps are added up, so that a line of many short pieces is judged like any other.
// A fence's own steps back aren't, since it may seem to take one at each of its points.
fn check_apart(placed: Map<Segment, List<Run>>, survey: Survey) {
  var overlaps = Map<(Size, Size), Int>()
  for edge, runs in placed {
    if edge.reversed() < edge or survey.thin_tips.has(edge) { continue }
    var furthest = copy runs[0]
    for run in runs[1..] {
      (one, other) = (furthest.line, run.line)
      if run.from < furthest.to {
        edit overlap = overlaps.get_or_insert((min(one, other), max(one, other)), 0)
        if one == other { overlap = 0 }
        overlap += min(furthest.to, run.to) - run.from
        if overlap > leeway(survey) {
          fail Fault.overlap(one + 1, other + 1, edge.point_at(run.from))
        }
      }

      if run.to > furthest.to { furthest = run }
    }
  }
}

// Cuts some runs, which are in order, wherever one begins or ends. Visits each part that any of
// them is on, with its two ends and those runs.
pub fn each_part(runs: [Run], visit: fn(Int, Int, [Run])) {
  var marks = runs.flat_map(run => [run.from, run.to]).sorted()
  marks.dedup()

  var open = List<Run>(), next = 0
  for at in 1..marks.size {
    (from, to) = (marks[at - 1], marks[at])
    while runs.get(next) is some(run) and run.from == from {
      open.push(run)
      next += 1
    }

    open.retain(run => run.to > from)
    if not open.is_empty() { visit(from, to, open) }
  }
}

// A line, by its number, and the owners that it runs between.
pub data Stray { number: Int, left: Text, right: Text }

// A line that's in one owner's name has to be beside their land, except where it may only seem to
// go on past it. Returns one that isn't.
pub fn find_stray(placed: Map<Segment, List<Run>>, survey: Survey, owners: [Text?]) -> Stray? {
  var strayed = Map<Size, Int>()
  for edge, runs in placed {
    (left, right) = survey.owners_beside(edge) else continue
    if left > right or survey.thin_tips.has(edge) { continue }
    for run in runs {
      owner = owners[run.line] else continue
      if owner == left or owner == right { continue }
      edit length = strayed.get_or_insert(run.line, 0)
      length += run.to - run.from
      if length > leeway(survey) { return Stray { number: run.line + 1, left, right } }
    }
  }

  none
}
