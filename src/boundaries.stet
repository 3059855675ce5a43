// Finds the boundaries that owners have in common.
import ./geometry { Point, Segment }
import ./survey { Survey }

// An unbroken line between two owners' land. The one whose name sorts first is on its left.
pub data Boundary { left: Text, right: Text, edges: List<Segment> }

// Returns them in order of their owners' names. Two owners may have several.
pub fn find_boundaries(survey: Survey) -> List<Boundary> {
  var shared = List<(Text, Text, Segment)>()
  for edge, left in survey.edges {
    right = survey.edges.get(edge.reversed()) else continue
    if left < right { shared.push((left, right, edge)) }
  }

  shared.sort()
  var boundaries = List<Boundary>()
  for run in shared.chunks_by(((left, right, _)) => (left, right)) {
    (left, right, _) = run[0]
    for edges in join_edges(run.map(((_, _, edge)) => edge)) {
      boundaries.push(Boundary { left, right, edges })
    }
  }

  boundaries
}

// Joins edges end to end into lines, using each edge once.
fn join_edges(edges: [Segment]) -> List<List<Segment>> {
  var unused = edges.group_by(edge => edge.from)

  // How many more edges leave each point than arrive at it, which is how many lines start there.
  var starts = Map<Point, Int>()
  for edge in edges {
    starts.get_or_insert(edge.from, 0) += 1
    starts.get_or_insert(edge.to, 0) -= 1
  }

  var lines = List<List<Segment>>()
  for start, count in starts {
    for _ in 0..count { lines.push(follow(start, edit unused)) }
  }

  // What's left goes around in rings, such as the boundary of a plot that another surrounds.
  for edge in edges {
    ring = follow(edge.from, edit unused)
    if not ring.is_empty() { lines.push(ring) }
  }

  lines
}

// Uses up edges from this point on, until there's none to go on with.
fn follow(start: Point, edit unused: Map<Point, List<Segment>>) -> List<Segment> {
  var line = List<Segment>(), place = start
  loop {
    edit onward = unused.get(place) else return line
    edge = onward.pop() else return line
    line.push(edge)
    place = edge.to
  }
}

pub fn Boundary.length(self) -> Int { @edges.sum(edge => edge.length()) }

// The points along the part of the boundary between two distances from its start, in centimeters.
pub fn Boundary.path(self, from: Int, to: Int) -> List<Point> {
  var points = List<Point>(), start = 0
  for edge in @edges {
    end = start + edge.length()
    if start <= from < end { points.push(edge.point_at(from - start)) }
    if from < end and start < to { points.push(edge.point_at(min(to, end) - start)) }
    start = end
  }

  points
}
