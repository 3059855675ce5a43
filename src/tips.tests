// An outline may go out and back along a boundary. Records that contradict each other are refused
// there too, unless it's a plot's thin tip.
import ./drawing { path, plot, rectangle }
import ./geometry { Point }
import ./samples { contributions, refusal, row_of_three }
import ./village { Assignment, Fence, Village }

fn own(owner: Str, line: [Point]) -> Assignment {
  Assignment { owner, line: copy line, at_own_cost: true }
}

// What's said of each of four mistakes on a line between Ann and Bob.
fn refusals(village: Village, line: [Point]) -> List<Text> {
  sound = Fence { line: copy line, standard: "wire" }
  [
    Village { ..village, assignments: [own("Ann", line), own("Bob", line)] },
    Village { ..village, fences: [sound, Fence { ..sound, damage_percent: 100 }] },
    Village { ..village, assignments: [own("Cy", line)] },
    Village { ..village, fences: [Fence { ..sound, paid_by: "Cy" }] },
  ].map(mistaken => refusal(mistaken))
}

fn refused_at(place: Point) -> List<Text> {
  [
    "assignments 1 and 2 overlap near {place.label()}",
    "fences 1 and 2 overlap near {place.label()}",
    "assignment 1 runs between Ann and Bob, but is for someone else",
    "fence 1 runs between Ann and Bob, but someone else paid for it",
  ]
}

test "mistakes are refused where two of an outline's points are out of order" {
  var village = row_of_three()
  village.plots[0].outline = path([(0, 0), (50, 0), (50, 80), (50, 20), (50, 100), (0, 100)])
  line = path([(50, 20), (50, 80)])
  expect contributions(Village { ..village, assignments: [own("Ann", line)] }) == [800, 700, 500]
  expect refusals(village, line) == refused_at(line[0])
}

test "mistakes are refused where the line to one hole runs along another" {
  farm = path([(0, 0), (140, 0), (140, 80), (0, 80), (0, 20)])
    + path([(20, 20), (20, 60), (60, 60), (60, 20), (20, 20)])
    + path([(80, 20), (80, 60), (120, 60), (120, 20), (80, 20), (0, 20)])
  plots = [
    plot("Ann", farm),
    plot("Bob", rectangle(20, 20, 60, 60)),
    plot("Cy", rectangle(80, 20, 120, 60)),
  ]
  village = Village { ..row_of_three(), plots }
  line = path([(20, 20), (60, 20)])
  expect contributions(Village { ..village, assignments: [own("Ann", line)] }) == [1800, 600, 800]
  expect refusals(village, line) == refused_at(line[0])
}
