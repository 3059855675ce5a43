// Finds the boundaries that owners have in common.
part proofs/boundaries

import ./geometry { Point, Segment }
import ./runs { Run }
import ./spans { Span }
import ./survey { Survey }

// An unbroken line between two owners' land. The one whose name sorts first is on its left.
pub data Boundary { left: Text, right: Text, edges: List<Segment> }

// Whether two owners' land meets at this edge. Of its two directions, this is the one that has the
// first name on its left.
pub spec fn is_shared(survey: Survey, edge: Segment) -> Bool {
  survey.billed_edges.get(edge) is some(left)
    and survey.billed_edges.get(edge.reversed()) is some(right)
    and left < right
}

pub spec fn is_between_its_owners(boundary: Boundary, survey: Survey) -> Bool {
  every edge in boundary.edges {
    survey.billed_edges.get(edge) == boundary.left
      and survey.billed_edges.get(edge.reversed()) == boundary.right
  }
}

pub spec fn Boundary.is_beside(self, owner: Text) -> Bool { @left == owner or @right == owner }

pub spec fn is_unbroken(line: [Segment]) -> Bool {
  every i in 1..line.size { line[i - 1].to == line[i].from }
}

pub spec fn times_in(boundaries: [Boundary], edge: Segment) -> Int {
  boundaries.sum(boundary => boundary.edges.count_of(edge))
}

// Returns them in order of their owners' names. Two owners may have several.
pub fn find_boundaries(survey: Survey) -> List<Boundary> {
  // Every shared edge is in exactly one boundary, and no other edge is in any.
  claim every edge: Segment {
    times_in(result, edge) == if is_shared(survey, edge) { 1 } else { 0 }
  }

  claim every boundary in result {
    is_unbroken(boundary.edges) and is_between_its_owners(boundary, survey)
  }

  shared = shared_edges(survey)
  runs = shared.chunks_by(((left, right, _)) => (left, right))
  var boundaries = List<Boundary>()
  for at, run in runs {
    invariant every edge: Segment {
      times_in(boundaries, edge) == runs[..at].sum(done => listings_of(edge, done))
    }

    boundaries.append(join_run(run, proof_only(survey)))
  }

  prove every edge: Segment {
    runs.sum(run => listings_of(edge, run)) == listings_of(edge, shared)
  } by {
    runs_add_up(shared, edge)
  }

  boundaries
}

// An edge, after the owners on its left and right.
type SharedEdge = (Text, Text, Segment)

fn shared_edges(survey: Survey) -> List<SharedEdge> {
  claim every edge: Segment {
    listings_of(edge, result) == if is_shared(survey, edge) { 1 } else { 0 }
  }

  claim every item in result { is_listed_rightly(item, survey) }

  var shared = List<SharedEdge>()
  for edge, left in survey.billed_edges {
    invariant every item in shared { is_listed_rightly(item, survey) }
    invariant every done: Segment {
      listings_of(done, shared)
        == if is_shared(survey, done) and not _rest.has(done) { 1 } else { 0 }
    }

    right = survey.billed_edges.get(edge.reversed()) else continue
    if left < right { shared.push((left, right, edge)) }
  }

  shared.sort()
  shared
}

// Joins the edges that are between one pair of owners.
fn join_run(run: [SharedEdge], survey: ProofOnly<Survey>) -> List<Boundary> {
  proved require every item in run {
    item.0 == run[0].0 and item.1 == run[0].1 and is_listed_rightly(item, survey)
  }

  claim every edge: Segment { times_in(result, edge) == listings_of(edge, run) }
  claim every boundary in result {
    is_unbroken(boundary.edges) and is_between_its_owners(boundary, survey)
  }

  (left, right, _) = run[0]
  join_edges(run.map(((_, _, edge)) => edge)).map(edges => Boundary { left, right, edges })
}

// Joins edges end to end into lines, using each edge once.
fn join_edges(edges: [Segment]) -> List<List<Segment>> {
  claim every edge: Segment { uses_of(edge, result) == edges.count_of(edge) }
  claim every line in result { is_unbroken(line) }
  claim every line in result {
    every edge in line { edges.has(edge) }
  }

  var unused = edges.group_by(edge => edge.from)

  // How many more edges leave each point than arrive at it, which is how many lines start there.
  var starts = Map<Point, Int>()
  for edge in edges {
    starts.get_or_insert(edge.from, 0) += 1
    starts.get_or_insert(edge.to, 0) -= 1
  }

  var lines = List<List<Segment>>()
  for start, count in starts {
    invariant is_partly_joined(edges, lines, unused)

    for _ in 0..count {
      invariant is_partly_joined(edges, lines, unused)

      lines.push(follow(start, edit unused))
    }
  }

  // What's left goes around in rings, such as the boundary of a plot that another surrounds.
  for at, edge in edges {
    invariant is_partly_joined(edges, lines, unused)
    invariant every point: Point {
      leaving(point, unused).size <= edges[at..].count(later => later.from == point)
    }

    ring = follow(edge.from, edit unused)
    if not ring.is_empty() { lines.push(ring) }
  }

  lines
}

// Uses up edges from this point on, until there's none to go on with.
fn follow(start: Point, edit unused: Map<Point, List<Segment>>) -> List<Segment> {
  proved require is_by_start(unused)

  claim is_by_start(unused) and is_unbroken(result)
  claim every edge: Segment {
    result.count_of(edge) + leaving(edge.from, unused).count_of(edge)
      == leaving(edge.from, old unused).count_of(edge)
  }

  claim every point: Point {
    leaving(point, unused).size <= leaving(point, old unused).size
  }

  claim leaving(start, unused).size <= max(0, leaving(start, old unused).size - 1)

  var line = List<Segment>(), place = start
  loop {
    invariant is_by_start(unused) and is_unbroken(line)
    invariant place == if line.last() is some(last) { last.to } else { start }
    invariant every edge: Segment {
      line.count_of(edge) + leaving(edge.from, unused).count_of(edge)
        == leaving(edge.from, old unused).count_of(edge)
    }

    invariant every point: Point {
      leaving(point, unused).size <= leaving(point, old unused).size
    }

    invariant line.is_empty() or leaving(start, unused).size < leaving(start, old unused).size

    edit onward = unused.get(place) else return line
    edge = onward.pop() else return line
    line.push(edge)
    place = edge.to
  }
}

// Those of these owners who are on neither side of any boundary, in order of their names.
pub fn owners_without(boundaries: [Boundary], owners: [Text]) -> List<Text> {
  claim every name: Text {
    result.has(name)
      == (owners.has(name) and not boundaries.any(boundary => boundary.is_beside(name)))
  }

  neighbors = Set.of(boundaries.flat_map(boundary => [boundary.left, boundary.right]))
  owners.filter(owner => not neighbors.has(owner)).sorted()
}

pub fn Boundary.length(self) -> Int { @edges.sum(edge => edge.length()) }

pub fn Boundary.is_ring(self) -> Bool { @edges.first()?.from == @edges.last()?.to }

// Finds places by their distance from a boundary's start, without walking it again for each one.
pub type Tape { edges: List<Segment>, starts: List<Int>, pub readonly length: Int }

pub fn Tape.new(boundary: Boundary) -> Tape {
  var starts = List<Int>(), end = 0
  for edge in boundary.edges {
    starts.push(end)
    end += edge.length()
  }

  Tape { edges: boundary.edges, starts, length: end }
}

// Gathers the runs on each edge, and measures them from the boundary's start.
pub fn Tape.runs_along(self, on_edge: fn(Segment) -> List<Run>) -> List<Run> {
  var found = List<Run>()
  for at, edge in @edges {
    start = @starts[at]
    for run in on_edge(edge) {
      found.push(Run { ..run, span: Span { from: start + run.span.from, to: start + run.span.to } })
    }
  }

  found
}

// The point at a distance, in centimeters. On a ring, it may be past the start again.
pub fn Tape.point_at(self, distance: Int) -> Point {
  at = @edge_at(distance)
  @edges[at].point_at(distance % @length - @starts[at])
}

fn Tape.edge_at(self, distance: Int) -> Int {
  @starts.partition_point(start => start <= distance % @length) - 1
}

// The points between two distances, in centimeters. On a ring, they may be past the start again.
pub fn Tape.path(self, from: Int, to: Int) -> List<Point> {
  var at = @edge_at(from)
  var start = from - from % @length + @starts[at]
  var points: List<Point> = [@edges[at].point_at(from - start)]
  while start < to {
    edge = @edges[at]
    end = start + edge.length()
    points.push(edge.point_at(min(to, end) - start))
    start = end
    at = (at + 1) % @edges.size
  }

  points
}
