// An outline may go out and back along a boundary. Records that contradict each other are refused
// there too, unless it's a plot's thin tip.
import ./drawing { Turn, path, plot, rectangle, upright }
import ./geometry { Point }
import ./samples {
  at_own_cost, contributions, refusal, row_of_three, statements, warnings_of, wire_fence,
  with_plots,
}
import ./settlement { settle }
import ./survey { Plot }
import ./village { Assignment, Fence, Village }

fn own(owner: Str, line: [Point]) -> Assignment {
  Assignment { owner, line: copy line, at_own_cost: true }
}

// What's said of each of four mistakes on a line between Ann and Bob.
fn refusals(village: Village, line: [Point]) -> List<Text> {
  sound = Fence { line: copy line, standard: "wire" }
  [
    Village { ..village, assignments: [own("Ann", line), own("Bob", line)] },
    Village { ..village, fences: [sound, Fence { ..sound, damage_percent: 100 }] },
    Village { ..village, assignments: [own("Cy", line)] },
    Village { ..village, fences: [Fence { ..sound, paid_by: "Cy" }] },
  ].map(mistaken => refusal(mistaken))
}

fn refused_at(place: Point) -> List<Text> {
  [
    "assignments 1 and 2 overlap near {place.label()}",
    "fences 1 and 2 overlap near {place.label()}",
    "assignment 1 runs between Ann and Bob, but is for someone else",
    "fence 1 runs between Ann and Bob, but someone else paid for it",
  ]
}

test "mistakes are refused where two of an outline's points are out of order" {
  var village = row_of_three()
  village.plots[0].outline = path([(0, 0), (50, 0), (50, 80), (50, 20), (50, 100), (0, 100)])
  line = path([(50, 20), (50, 80)])
  expect contributions(Village { ..village, assignments: [own("Ann", line)] }) == [800, 700, 500]
  expect refusals(village, line) == refused_at(line[0])
}

test "mistakes are refused where the line to one hole runs along another" {
  farm = path([(0, 0), (140, 0), (140, 80), (0, 80), (0, 20)])
    + path([(20, 20), (20, 60), (60, 60), (60, 20), (20, 20)])
    + path([(80, 20), (80, 60), (120, 60), (120, 20), (80, 20), (0, 20)])
  plots = [
    plot("Ann", farm),
    plot("Bob", rectangle(20, 20, 60, 60)),
    plot("Cy", rectangle(80, 20, 120, 60)),
  ]
  village = with_plots(plots)
  line = path([(20, 20), (60, 20)])
  expect contributions(Village { ..village, assignments: [own("Ann", line)] }) == [1800, 600, 800]
  expect refusals(village, line) == refused_at(line[0])
}

// The rest is about one boundary, with a peg every 10 m. Ann is west of it, and Bob east.
type Peg = Int where 0 <= it <= 5
type Pegs = List<Peg> where it.size <= 4
type Holder = Int where 0 <= it <= 2
data Record { from: Peg, to: Peg, holder: Holder, is_fence: Bool }
type Records = List<Record> where it.size <= 3

// What Cy's outline goes around, at the far end of a line down the boundary.
type Beyond = hole | field

// Each neighbor's side visits these pegs on its way. Cy's land is north of both.
data Drawing { anns: Pegs, bobs: Pegs, cys: Beyond?, cys_start: u8, is_reversed: Bool, turn: Turn }

// It takes meters.
fn Drawing.at(self, corners: [(Int, Int)]) -> List<Point> { @turn.path(corners, scale: 100) }

fn Drawing.side(self, visited: [Peg], x: Int) -> List<Point> {
  @at([(0, 0)] + visited.map(peg => (0, 10 * peg)) + [(0, 50), (x, 50), (x, 0)])
}

fn Drawing.third_plot(self) -> Plot {
  beyond = @cys else return plot("Cy", @at([(0, 50), (30, 60), (-30, 60)]))
  outline = match beyond {
    :field => @at([(0, 50), (30, 60), (-30, 60), (0, 50), (0, 0), (-9, -9), (9, -9), (0, 0)])

    // Cy is all around the others, and has a hole south of them.
    :hole => @at([(-90, 90), (-90, -90), (90, -90), (90, 90), (-90, 90)])
      + @at([(-30, 50), (0, 50), (0, 0), (9, -9), (-9, -9), (0, 0), (0, 50)])
      + @at([(30, 50), (30, 0), (-30, 0), (-30, 50)])
  }

  start = Int(@cys_start) % outline.size
  plot("Cy", outline[start..] + outline[..start])
}

fn Drawing.village(self, records: [Record]) -> Village {
  var village = row_of_three()
  village.plots = [plot("Ann", @side(@anns, -30)), plot("Bob", @side(@bobs, 30)), @third_plot()]
  if @is_reversed {
    for edit one in village.plots { one.outline.reverse() }
  }

  for record in records {
    line = @at([(0, 10 * record.from), (0, 10 * record.to)])
    owner = village.owners[record.holder].name
    if record.is_fence {
      village.fences.push(Fence { line, standard: "wire", paid_by: owner })
    } else {
      village.assignments.push(own(owner, line))
    }
  }

  village
}

fn are_mistaken(records: [Record]) -> Bool {
  var taken = Set<(Bool, Int)>()
  for record in records {
    if record.holder == 2 { return true }
    for peg in min(record.from, record.to)..max(record.from, record.to) {
      if not taken.add((record.is_fence, peg)) { return true }
    }
  }

  false
}

test "records are refused just when they're mistaken, however outlines go back along the boundary" (
  drawing: Drawing,
  drawn: Records,
) {
  records = drawn.filter(record => record.from != record.to)
  expect (refusal(drawing.village(records)) != "accepted") == are_mistaken(records)
}

// Bob's field comes to a point between Ann's and Cy's, and Cy has a corner 11 cm short of it.
fn with_sharp_tip(fences: [Fence]) -> Village {
  plots = [
    plot("Ann", rectangle(0, -50, 100, 0)),
    plot("Bob", path([(0, 0), (100, 0), (100, 50)])),
    plot("Cy", path([(0, 0), (0.10, 0.05), (100, 50), (0, 50)])),
  ]
  Village { ..with_plots(plots), fences: copy fences }
}

test "a field with a sharp tip may be fenced on both sides" {
  south = Fence { line: path([(100, 0), (0, 0)]), standard: "wire" }
  north = Fence { line: path([(0, 0), (100, 50)]), standard: "wire" }
  around = Fence { ..south, line: south.line + north.line }
  expect settle(with_sharp_tip([south, north])).cost == 0
  expect settle(with_sharp_tip([around])).cost == 0
}

test "an owner may have paid for a fence that goes to the tip of their field" {
  fence = Fence { line: path([(0, 0), (100, 0)]), standard: "wire", paid_by: "Bob" }
  expect statements(with_sharp_tip([fence])).map(statement => statement.credit)
    == [-499.50, 499.50, 0]
}

// Cy's tip runs south between Ann and Bob, from y = 100 to 40. It has these widths every 20 m.
fn thin_tip(widths: [Int; 3]) -> Village {
  east = List.filled_by(3, i => upright(5000 + widths[i], 6000 + 2000 * i))
  west = path([(50, 100), (50, 80), (50, 60), (50, 40)])
  plots = [
    plot("Ann", rectangle(0, 0, 50, 100)),
    plot("Bob", path([(50, 0), (50, 40)]) + east + path([(100, 100), (100, 0)])),
    plot("Cy", west + east + path([(100, 100), (100, 150), (0, 150), (0, 100)])),
  ]
  with_plots(plots)
}

test "mistakes are accepted along a thin tip between other plots, even one that opens out again" {
  village = thin_tip(each([1, 3, 4], [12, 3, 4]))
  expect refusals(village, path([(50, 80), (50, 100)])).all(said => said == "accepted")
  expect refusals(village, path([(50, 0), (50, 40)])) == refused_at(upright(5000, 0))
}

test "a short fence may lie wholly on another along a thin tip, but not beyond it" {
  var village = thin_tip([1, 3, 4])
  village.fences = [wire_fence(0, 100), wire_fence(70, 70.1)]
  expect refusal(village) == "accepted"

  village.fences[1] = wire_fence(20, 20.1)
  expect refusal(village) == "fences 2 and 1 overlap near (50.00, 20.00)"

  village.fences[1] = wire_fence(39.94, 40.1)
  expect refusal(village) == "fences 2 and 1 overlap near (50.00, 39.94)"
}

test "the fences on a thin tip's two sides may both go a little past it" {
  fence = wire_fence(39.9, 100)
  expect refusal(Village { ..thin_tip([1, 3, 4]), fences: [fence, fence] }) == "accepted"
}

test "an assignment to a thin tip's owner, along that tip, is left out with no warning" {
  cys = path([(50, 40), (50.02, 100), (100, 100), (100, 120), (0, 120), (0, 100), (49.98, 100)])
  plots = [
    plot("Ann", path([(0, 0), (50, 0), (50, 40), (49.98, 100), (0, 100)])),
    plot("Bob", path([(50, 0), (100, 0), (100, 100), (50.02, 100), (50, 40)])),
    plot("Cy", cys),
  ]
  var village = with_plots(plots)
  if each(false, true) { village.assignments = [at_own_cost("Cy", 40, 100)] }
  expect contributions(village) == [749.90, 750.10, 500]
  expect warnings_of(village).is_empty()
}

test "a zigzag along a thin tip is straightened, and is still a tip" {
  // Cy's tip is 2 cm wide, and his points are halfway between Ann's.
  anns = List.filled_by(101, i => upright(5000, 10 * i))
  cys = List.filled_by(100, i => upright(5004, 5 + 10 * i))
  plots = [
    plot("Ann", anns + path([(0, 10), (0, 0)])),
    plot("Bob", path([(50.04, 10), (50.04, 0), (99, 0), (99, 10)])),
    plot("Cy", cys + path([(50.04, 10), (99, 10), (0, 20), (0, 10), (50.02, 10), (50.02, 0)])),
  ]
  village = with_plots(plots)
  beside_bob = statements(village)[0].stretches.filter(one => one.neighbor == "Bob")
  expect 4.95 <= beside_bob.sum(stretch => stretch.length) <= 5.05
  expect refusals(village, path([(50, 2), (50, 8)])).all(said => said == "accepted")
}
