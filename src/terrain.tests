import ./drawing { line, path, rectangle }

fn patches_in(outline: [Point]) -> List<(Int, Int)> {
  terrain = Terrain([Zone { outline: copy outline, cost_percent: 200 }], 0.05)
  terrain.patches_along(line(0, 0, 100, 0)).map(patch => (patch.from, patch.to))
}

test "an edge is in a zone from where it crosses in to where it crosses out" {
  expect patches_in(rectangle(20, -5, 30, 5)) == [(2000, 3000)]
  expect patches_in(path([(10, -5), (30, 15), (50, -5)])) == [(1500, 4500)]
  expect patches_in(rectangle(-9, -9, 200, 9).reversed()) == [(0, 10_000)]
  expect patches_in(rectangle(20, 1, 30, 5)).is_empty()
}

test "an edge may go through a zone twice" {
  arch = path([(10, -5), (20, -5), (20, 5), (30, 5), (30, -5), (40, -5), (40, 9), (10, 9)])
  expect patches_in(arch) == [(1000, 2000), (3000, 4000)]
}

test "an edge along a zone's rim is in it, on either side" {
  outline = each(rectangle(20, 0, 30, 5), rectangle(20, -5, 30, 0), rectangle(20, 0.05, 30, 5))
  expect patches_in(outline) == [(2000, 3000)]
}

test "a zone that touches with one corner covers nothing" {
  expect patches_in(path([(50, 0), (60, 9), (40, 9)])).is_empty()
}

test "the hardest zone counts, even if it's easier than ordinary ground" {
  patches = [Patch { from: 0, to: 9, ground: 80 }, Patch { from: 5, to: 7, ground: 300 }]
  expect [4, 5, 7, 9].map(position => ground_at(patches, position)) == [80, 300, 80, 100]
}

test "a zone needs three corners" {
  zone = Zone { outline: path([(0, 0), (5, 5), (0, 0)]), cost_percent: 200 }
  expect Terrain([zone], 0.05) fails :terrain_has_no_area(1)
}
