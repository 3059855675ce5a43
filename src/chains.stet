// Finds the lines along which just two plots meet, from one junction to the next.
import ./fitting { Fitting }
import ./geometry { Point, Segment }

// How the fitted edges meet at each corner.
pub type Joints { fitted: read Fitting, leaving: Map<Point, List<Segment>> }

pub fn Joints.new(fitted: Fitting) -> Joints {
  Joints { fitted, leaving: fitted.edges.keys().group_by(edge => edge.from) }
}

// How many of the edges at a corner have a plot on both sides.
pub fn Joints.shared_at(self, corner: Point) -> Int {
  (@leaving.get(corner) else []).count(edge => @fitted.edges.has(edge.reversed()))
}

// The corners along each line that has more than one edge. A ring starts and ends at its
// westernmost, and the end of a thin tip is a junction. The plots' order makes no difference.
pub fn Joints.chains(self) -> List<List<Point>> {
  // Each corner that's in the middle of a chain, with those on either side of it.
  var between = Map<Point, (Point, Point)>()
  for corner, leaving in @leaving {
    [one, other] = leaving else continue
    if @shared_at(corner) == 2 and @fitted.thin_tips.has(one) == @fitted.thin_tips.has(other) {
      between[corner] = (min(one.to, other.to), max(one.to, other.to))
    }
  }

  var found = List<List<Point>>()
  for corner in @fitted.corners.points {
    (before, after) = between.swap_remove(corner) else continue
    var chain = follow(corner, after, edit between)
    if chain.last() != corner {
      chain = follow(corner, before, edit between).reversed() + chain[1..]
    }

    found.push(chain)
  }

  found
}

// Goes from one corner by way of the next, and uses up those that it passes.
fn follow(start: Point, next: Point, edit between: Map<Point, (Point, Point)>) -> List<Point> {
  var line: List<Point> = [start, next]
  while between.swap_remove(line[line.size - 1]) is some((one, other)) {
    line.push(if one == line[line.size - 2] { other } else { one })
  }

  line
}
