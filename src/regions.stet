// An area of the map, given by the segments around it.
import ./box_tree { Bounds, BoxTree }
import ./geometry { Point, Segment, Tolerance }

pub type Region { pub readonly sides: List<Segment>, tree: BoxTree, pub readonly bounds: Bounds }

// Returns none if there are no sides.
pub fn Region.of(take sides: List<Segment>) -> Region? {
  tree = BoxTree(sides.map(side => Bounds.of_segment(side)))
  bounds = try tree.bounds()
  Region { sides, tree, bounds }
}

// The sides that may touch this area. It includes all of those that do.
pub fn Region.sides_around(self, area: Bounds) -> List<Segment> {
  @tree.touching(area).map(i => @sides[i])
}

// How many times the sides go counterclockwise around the place halfway between two points. It's 0
// outside the region. A place that's on a side counts as being just east of it, or just north of a
// side that runs east or west.
pub fn Region.winding_between(self, a: Point, b: Point) -> Int {
  twice_y = a.y + b.y
  eastward = Bounds {
    west: (a.x + b.x).div(2, :floor),
    south: twice_y.div(2, :floor),
    east: @bounds.east,
    north: twice_y.div(2, :ceiling),
  }

  var winding = 0
  for side in @sides_around(eastward) {
    leftward = side.leftward(a) + side.leftward(b)
    if side.from.y * 2 <= twice_y < side.to.y * 2 and leftward > 0 { winding += 1 }
    if side.to.y * 2 <= twice_y < side.from.y * 2 and leftward < 0 { winding -= 1 }
  }

  winding
}

// Whether `winding_between` a side's own ends is about the land on that side's left.
pub fn is_wound_on_left(side: Segment) -> Bool {
  if side.from.y == side.to.y { side.from.x < side.to.x } else { side.from.y > side.to.y }
}
