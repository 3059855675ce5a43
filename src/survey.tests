import ./drawing { line, path, plot, rectangle }
import ./samples { beside_ann, refusal, with_plots }
import ./units { Meters }

// The edges of one owner that another plot has too.
fn common_edges(plots: [Plot], owner: Str) -> List<Segment> {
  edges = Survey(plots, 0.05).billed_edges
  edges.filter((edge, left) => left == owner and edges.has(edge.reversed())).keys().sorted()
}

const ann = plot("Ann", rectangle(0, 0, 10, 10))

test "a long edge is split at a neighbor's corners, whichever way the outlines go" {
  bob = plot("Bob", rectangle(10, 2, 20, 6).reversed())
  expect common_edges([ann, bob], "Ann") == [line(10, 2, 10, 6)]
  expect common_edges([ann, bob], "Bob") == [line(10, 6, 10, 2)]
}

test "a corner on a slanted edge is found though it was rounded" {
  slope = plot("Ann", path([(0, 0), (30, 0), (0, 10)]))
  bob = plot("Bob", path([(10, 6.67), (20, 3.33), (20, 20)]))
  expect common_edges([slope, bob], "Ann") == [line(20, 3.33, 10, 6.67)]
}

test "a gap or an overlap within the tolerance is one line, and a wider gap is none" {
  expect common_edges([ann, plot("Bob", rectangle(10.05, 0, 20, 10))], "Ann")
    == [line(10, 0, 10, 10)]
  expect common_edges([ann, plot("Bob", rectangle(9.95, 0, 20, 10))], "Ann")
    == [line(9.95, 0, 9.95, 10)]
  expect common_edges([ann, plot("Bob", rectangle(10.06, 0, 20, 10))], "Ann").is_empty()
}

test "plots that meet at a corner have no common edge" {
  expect common_edges([ann, plot("Bob", rectangle(10, 10, 20, 20))], "Ann").is_empty()
}

test "the tip of a wedge that's thinner than the tolerance is left to the plots on either side" {
  wedge = plot("Ann", path([(0, 0), (100, 0), (100, 1)]))
  south = plot("Bob", path([(0, 0), (0, -9), (100, -9), (100, 0), (2, 0)]))
  north = plot("Cy", path([(0, 0), (100, 1), (0, 9)]))
  expect common_edges([wedge, south, north], "Bob") == [line(2, 0, 0, 0), line(100, 0, 2, 0)]
  expect common_edges([wedge, south, north], "Ann") == [line(2, 0, 100, 0), line(100, 1, 2, 0)]
}

test "an outline may go in and out along one line, to draw a hole" {
  hole = path([(0, 0), (4, 4), (4, 6), (6, 6), (6, 4), (4, 4)])
  farm = plot("Ann", hole + ann.outline)
  expect common_edges([farm, plot("Bob", rectangle(4, 4, 6, 6))], "Bob").size == 4
}

test "plots that overlap are refused" {
  expect refusal(with_plots([ann, plot("Bob", rectangle(8, 2, 20, 6))]))
    == "plot 1 (Ann) and plot 2 (Bob) overlap near (10.00, 2.00)"
  expect refusal(with_plots([ann, plot("Bob", rectangle(4, 4, 6, 6))]))
    == "plot 2 (Bob) and plot 1 (Ann) overlap near (4.00, 4.00)"
  expect refusal(with_plots([ann, ann]))
    == "plot 1 (Ann) and plot 2 (Ann) overlap near (0.00, 0.00)"
}

test "an outline that crosses itself is refused, even at a corner" {
  expect refusal(with_plots([plot("Ann", path([(0, 0), (10, 10), (10, 0), (0, 10)]))]))
    == "plot 1 (Ann) crosses itself near (5.00, 5.00)"
  expect refusal(with_plots([plot("Ann", path([(0, 0), (5, 5), (10, 10), (10, 0), (0, 10)]))]))
    == "plot 1 (Ann) crosses itself near (5.00, 5.00)"
  expect refusal(with_plots([plot("Ann", ann.outline + ann.outline)]))
    == "plot 1 (Ann) crosses itself near (0.00, 0.00)"
}

test "a plot is refused if it goes out through its own side and back" {
  outline = path([(50, 0), (100, 0), (100, 100), (60, -100), (100, 100), (50, 100)])
  expect refusal(beside_ann(outline)) == "plot 2 (Bob) crosses itself near (80.00, 0.00)"
}

test "an outline with nothing inside it is refused" {
  outline = each(path([]), path([(1, 1)]), path([(0, 0), (5, 5), (9, 9)]), rectangle(0, 0, 9, 0.04))
  expect refusal(with_plots([plot("Ann", outline)])) == "plot 1 (Ann) has no area"
}

type Place = Int where 0 <= it <= 5
type Extent = Int where 1 <= it <= 4

test "rectangles are refused just when two of them cover the same square" (
  drawn: [(Place, Place, Extent, Extent); 3],
) {
  var covered = Set<(Int, Int)>(), is_overlap = false
  for (x, y, width, height) in drawn {
    for east in 0..width {
      for north in 0..height {
        if covered.has((x + east, y + north)) { is_overlap = true }
        covered.add((x + east, y + north))
      }
    }
  }

  plots = drawn.map(((x, y, width, height)) => {
    plot("Ann", rectangle(Meters(x), Meters(y), Meters(x + width), Meters(y + height)))
  })

  expect refusal(with_plots(plots)).contains(if is_overlap { "overlap" } else { "accepted" })
}

test "plots that fit exactly are accepted, though they have corners just short of a sharp tip" {
  south = plot("Ann", rectangle(-50, -50, 100, 0))
  wedge = plot("Bob", path([(0, 0), (0.11, 0), (100, 0), (100, 50)]))
  north = plot("Cy", path([(0, 0), (0.10, 0.05), (100, 50), (-50, 50), (-50, 0)]))
  expect refusal(with_plots([south, wedge, north])) == "accepted"
}
