import ./drawing { line, path, plot, rectangle }
import ./samples { beside_ann, statements }
import ./settlement { settle }
import ./survey { Plot }
import ./units { Money }
import ./village { Agreement, Village }

fn boundaries_of(plots: [Plot]) -> List<Boundary> { find_boundaries(Survey(plots, 0.05)) }

fn lengths(plots: [Plot]) -> List<Text> {
  boundaries_of(plots).map(boundary => "{boundary.left}-{boundary.right} {boundary.length()}")
}

const ann = plot("Ann", rectangle(0, 0, 10, 10))

test "each pair of neighbors has its own boundary" {
  plots = [plot("Cy", rectangle(10, 4, 20, 12)), plot("Bob", rectangle(10, 0, 20, 4)), ann]
  expect lengths(plots) == ["Ann-Bob 400", "Ann-Cy 600", "Bob-Cy 1000"]
}

test "a boundary carries on around a corner, and past the plots of one owner" {
  plots = [ann, plot("Bob", rectangle(10, 0, 20, 10)), plot("Bob", rectangle(0, 10, 20, 20))]
  expect boundaries_of(plots)
    == [Boundary { left: "Ann", right: "Bob", edges: [line(10, 0, 10, 10), line(10, 10, 0, 10)] }]
}

test "owners who meet in two places have two boundaries" {
  plots = [ann, plot("Bob", rectangle(10, 0, 20, 3)), plot("Bob", rectangle(10, 6, 20, 10))]
  expect lengths(plots) == ["Ann-Bob 300", "Ann-Bob 400"]
}

test "a plot that's surrounded has one boundary all the way around" {
  farm = plot("Ann", path([(0, 0), (4, 4), (4, 6), (6, 6), (6, 4), (4, 4)]) + ann.outline)
  expect lengths([farm, plot("Bob", rectangle(4, 4, 6, 6))]) == ["Ann-Bob 800"]
}

test "where two boundaries meet at a point, each edge is in one of them" {
  plots = [
    ann,
    plot("Ann", rectangle(10, 10, 20, 20)),
    plot("Bob", rectangle(10, 0, 20, 10)),
    plot("Bob", rectangle(0, 10, 10, 20)),
  ]
  expect lengths(plots) == ["Ann-Bob 2000", "Ann-Bob 2000"]
}

test "a path has its two ends and the corners between them" {
  boundary = Boundary { left: "Ann", right: "Bob", edges: [line(0, 0, 10, 0), line(10, 0, 10, 10)] }
  expect Tape(boundary).path(250, 1400) == path([(2.5, 0), (10, 0), (10, 4)])
  expect Tape(boundary).path(0, 1000) == path([(0, 0), (10, 0)])
  expect Tape(boundary).path(1000, 2000) == path([(10, 0), (10, 10)])
}

test "a path may go on past a ring's start" {
  ring = Boundary { left: "Ann", right: "Bob", edges: geometry.segments_around(ann.outline) }
  expect ring.is_ring()
  expect Tape(ring).path(2500, 4300) == path([(5, 10), (0, 10), (0, 0), (3, 0)])
}

test "two boundaries that start at one point are each in one piece" {
  plots = [
    plot("Ann", path([(0, 0), (-10, 0), (-20, 0), (-20, -10)])),
    plot("Bob", path([(0, 0), (-20, 0), (-20, 10)])),
    plot("Ann", path([(0, 0), (-10, 10), (-20, 20), (-20, 15)])),
    plot("Bob", path([(0, 0), (-20, 20), (-10, 20)])),
  ]
  expect lengths(plots).sorted() == ["Ann-Bob 2000", "Ann-Bob 2828"]
}

fn cost_and_lone_owners(village: Village) -> (Money, List<Text>) {
  settled = settle(village)
  (settled.cost, settled.warnings().owners_without_boundary)
}

test "owners whose plots part too sharply for a gap are listed, in order of their names" {
  var village = beside_ann(path([(50, 0), (200, 0), (200, 100), (150, 100)]))
  village.owners = [village.owners[1], village.owners[0]]
  expect cost_and_lone_owners(village) == (0, ["Ann", "Bob"])
}

test "an owner with no plot, or one that only touches, is listed, and one with no stretch isn't" {
  var village = beside_ann(rectangle(50, 0, 100, 100))
  if each(false, true) {
    village.plots.push(plot("Cy", rectangle(100, 100, 140, 130)))
  }

  if each(false, true) {
    village.rules.agreements = [Agreement { owner: "Ann", neighbor: "Bob", percent: 100 }]
    expect statements(village)[1].stretches.is_empty()
  }

  expect cost_and_lone_owners(village) == (1000, ["Cy"])
}

test "an owner whose plots only meet each other is listed" {
  var village = beside_ann(rectangle(50, 0, 100, 100))
  village.plots += [plot("Cy", rectangle(200, 0, 210, 9)), plot("Cy", rectangle(210, 0, 220, 9))]
  expect cost_and_lone_owners(village) == (1000, ["Cy"])
}
