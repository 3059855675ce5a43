// Finds the things that are close to a place on the map, without looking at all of them.
import ./geometry { Point, Segment }
import ./units { Meters }

// A rectangle, which includes its edges.
pub data Bounds { west: Meters, south: Meters, east: Meters, north: Meters }

pub fn Bounds.of_point(point: Point) -> Bounds {
  Bounds { west: point.x, south: point.y, east: point.x, north: point.y }
}

pub fn Bounds.of_segment(segment: Segment) -> Bounds {
  Bounds.of_point(segment.from).joined(Bounds.of_point(segment.to))
}

pub fn Bounds.grown(self, margin: Meters) -> Bounds {
  Bounds {
    west: @west - margin,
    south: @south - margin,
    east: @east + margin,
    north: @north + margin,
  }
}

fn Bounds.joined(self, other: Bounds) -> Bounds {
  Bounds {
    west: min(@west, other.west),
    south: min(@south, other.south),
    east: max(@east, other.east),
    north: max(@north, other.north),
  }
}

fn Bounds.touches(self, other: Bounds) -> Bool {
  @west <= other.east and other.west <= @east and @south <= other.north and other.south <= @north
}

// `subtree` covers this node's own box and those of all the nodes below it.
type Node { index: Size, own: Bounds, subtree: Bounds }

// The middle node of any run of nodes is the parent of the runs on either side of it.
pub type BoxTree { nodes: List<Node> }

pub fn BoxTree.new(boxes: [Bounds]) -> BoxTree {
  var nodes = List.filled_by(boxes.size, i => Node { index: i, own: boxes[i], subtree: boxes[i] })
  arrange(edit nodes)
  BoxTree { nodes }
}

// What the tree's boxes cover between them, or none if it has none.
pub fn BoxTree.bounds(self) -> Bounds? { @nodes.get(@nodes.size / 2)?.subtree }

// Returns the indexes of the boxes that touch this one, in order.
pub fn BoxTree.touching(self, area: Bounds) -> List<Size> {
  var found = List<Size>()
  search(@nodes, area, edit found)
  found.sort()
  found
}

fn arrange(edit nodes: [Node]) {
  if nodes.size < 2 { return }
  var all = nodes[0].own
  for node in nodes { all = all.joined(node.own) }
  if all.east - all.west >= all.north - all.south {
    nodes.sort_by_int(node => (node.own.west + node.own.east).units)
  } else {
    nodes.sort_by_int(node => (node.own.south + node.own.north).units)
  }

  middle = nodes.size / 2
  nodes[middle].subtree = all
  arrange(edit nodes[..middle])
  arrange(edit nodes[middle + 1..])
}

fn search(nodes: [Node], area: Bounds, edit found: List<Size>) {
  middle = nodes.size / 2
  node = nodes.get(middle) else return
  if not node.subtree.touches(area) { return }
  if node.own.touches(area) { found.push(node.index) }
  search(nodes[..middle], area, edit found)
  search(nodes[middle + 1..], area, edit found)
}
