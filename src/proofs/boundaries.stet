// Terms and lemmas that only the proof of `find_boundaries` uses.
part of boundaries

spec fn listings_of(edge: Segment, shared: [SharedEdge]) -> Int {
  shared.count(item => item.2 == edge)
}

spec fn is_listed_rightly(item: SharedEdge, survey: Survey) -> Bool {
  survey.billed_edges.get(item.2) == item.0 and survey.billed_edges.get(item.2.reversed()) == item.1
}

proof fn runs_add_up(shared: [SharedEdge], edge: Segment) {
  decreases shared.size

  spec runs = shared.chunks_by(((left, right, _)) => (left, right))
  claim runs.sum(run => listings_of(edge, run)) == listings_of(edge, shared)

  if runs.first() is some(first) { runs_add_up(shared[first.size..], edge) }
}

spec fn uses_of(edge: Segment, lines: [List<Segment>]) -> Int {
  lines.sum(line => line.count_of(edge))
}

spec fn leaving(point: Point, unused: Map<Point, List<Segment>>) -> [Segment] {
  unused.get(point) else []
}

spec fn is_by_start(unused: Map<Point, List<Segment>>) -> Bool {
  every point, edges in unused {
    every edge in edges { edge.from == point }
  }
}

spec fn is_partly_joined(
  edges: [Segment],
  lines: [List<Segment>],
  unused: Map<Point, List<Segment>>,
) -> Bool {
  is_by_start(unused)
    and every point: Point {
      leaving(point, unused).size <= edges.count(edge => edge.from == point)
    }
    and every line in lines { is_unbroken(line) }
    and every edge: Segment {
      uses_of(edge, lines) + leaving(edge.from, unused).count_of(edge) == edges.count_of(edge)
    }
}
