// Small villages on a grid, for tests to generate. The model in model.tests says how to settle
// them.
import ./drawing { Turn }
import ./grants { Urgency }
import ./sections { Standard }
import ./survey { Plot }
import ./terrain { Zone }
import ./units { Money, Percent }
import ./village { Agreement, Assignment, Fence, Grant, Owner, Rules, SharedStandard, Village }

// In centimeters. Fences and terrain may start and stop at each quarter of a cell's side.
pub const quarter = 15
pub const cell_size = 4 * quarter

pub const names: List<Text> = ["Ann", "Bob", "Cy"]

// In cents for a meter. Standards may be in any order of price, and may have the same one.
const odd_prices: List<Int> = [975, 2499, 8153, 16_000, 49, 0]

// Ways to write a household's name, each with the household that it means.
const spellings: List<(Text, Text)> = [
  ("Mill Farm", "mill farm"),
  (" ANN", "ann"),
  ("mill \tfarm ", "mill farm"),
  ("Abbey", "abbey"),
  ("cy", "cy"),
  ("Bob", "bob"),
]

pub type Three = Int where 0 <= it <= 2
pub type Six = Int where 0 <= it <= 5

// `beside_next` and `percent` are about the owner with the next name, which for Cy is Ann.
pub data Needs { requires: Three, wants: Three?, beside_next: Three?, percent: Percent? }

// `paid_by` counts from the cell that has the fence, to the one beyond it.
pub data Built { standard: Three, damage: Percent, urgency: Urgency, paid_by: Payer? }
pub type Payer = owner | neighbor

// Each quarter of a side has one of the two fences, or none.
pub data Fencing { kinds: [Built; 2], quarters: [Bool?; 4] }

// The fences are on its east and north sides.
pub data Cell { owner: Three, hardness: u8?, east: Fencing, north: Fencing }

// Terrain that doesn't follow the cells. Its place and its reach are in quarters.
pub data Patch { x: Mark, y: Mark, shape: Shape, hardness: u8 }
pub type Shape = rectangle(east: Six, north: Six) | diamond(Six)
pub type Mark = Int where 0 <= it <= 12
pub type Patches = List<Patch> where it.size <= 4

pub data Sketch {
  cells: [[Cell; 3]; 3],
  patches: Patches,
  prices: [Six; 3],
  needs: [Needs; 3],
  households: [Six?; 3],
  shared_standard: SharedStandard,
  ignores_earlier_work: Bool,
  grant: u16,
  cap: u16,
}

// A side of a cell, which has another owner's cell beyond it.
pub data Wall { x: Int, y: Int, is_east: Bool, owner: Int, neighbor: Int, fencing: Fencing }

pub fn Sketch.price(self, standard: Int) -> Int { odd_prices[(standard + @prices[standard]) % 6] }

pub fn Sketch.household_of(self, owner: Int) -> Text {
  if @households[owner] is some(i) { spellings[i].1 } else { names[owner].lower_ascii() }
}

// A zone with no dents, whose corners go counterclockwise.
pub data Area { corners: List<(Int, Int)>, ground: Int }

fn cell_corners(x: Int, y: Int) -> List<(Int, Int)> {
  [(x, y), (x + 1, y), (x + 1, y + 1), (x, y + 1)].map(
    ((east, north)) => (east * cell_size, north * cell_size)
  )
}

fn Patch.corners(self) -> List<(Int, Int)> {
  offsets = match @shape {
    :rectangle(east, north) => [(-1, -1), (east, -1), (east, north), (-1, north)]
    :diamond(reach) => [(0, -1 - reach), (1 + reach, 0), (0, 1 + reach), (-1 - reach, 0)]
  }

  offsets.map(((east, north)) => ((@x + east) * quarter, (@y + north) * quarter))
}

// Some ground is easier than ordinary.
fn ground_of(hardness: u8) -> Int { 63 + Int(hardness) }

pub fn Sketch.areas(self) -> List<Area> {
  var areas =
    @patches.map(patch => Area { corners: patch.corners(), ground: ground_of(patch.hardness) })
  for x in 0..3 {
    for y in 0..3 {
      hardness = @cells[x][y].hardness else continue
      areas.push(Area { corners: cell_corners(x, y), ground: ground_of(hardness) })
    }
  }

  areas
}

pub fn Sketch.walls(self) -> List<Wall> {
  var walls = List<Wall>()
  for x in 0..3 {
    for y in 0..3 {
      for (is_east, next_x, next_y) in [(true, x + 1, y), (false, x, y + 1)] {
        if next_x == 3 or next_y == 3 { continue }
        (cell, next) = (@cells[x][y], @cells[next_x][next_y])
        if cell.owner == next.owner { continue }
        walls.push(Wall {
          x: if is_east { next_x * cell_size } else { x * cell_size },
          y: if is_east { y * cell_size } else { next_y * cell_size },
          is_east,
          owner: cell.owner,
          neighbor: next.owner,
          fencing: if is_east { cell.east } else { cell.north },
        })
      }
    }
  }

  walls
}

pub fn Wall.place(self, along: Int) -> (Int, Int) {
  if @is_east { (@x, @y + along) } else { (@x + along, @y) }
}

// The fence on the centimeter that starts this far along.
pub fn Wall.fence_at(self, along: Int) -> Built? {
  is_second = try @fencing.quarters[along / quarter]
  @fencing.kinds[if is_second { 1 } else { 0 }]
}

pub fn Wall.payer_of(self, built: Built) -> Int? {
  match try built.paid_by {
    :owner => @owner
    :neighbor => @neighbor
  }
}

// Draws the sketch, enlarged by `scale`.
pub fn Sketch.village(self, turn: Turn, scale: Int = 1) -> Village {
  var plots = List<Plot>(), fences = List<Fence>()
  for x in 0..3 {
    for y in 0..3 {
      outline = turn.path(cell_corners(x, y), scale)
      plots.push(Plot { owner: names[@cells[x][y].owner], outline })
    }
  }

  zones = @areas()
    .map(area => Zone { outline: turn.path(area.corners, scale), cost_percent: area.ground })

  for wall in @walls() {
    var from = 0
    for run in wall.fencing.quarters.chunks_by(choice => choice) {
      to = from + run.size * quarter
      if wall.fence_at(from) is some(built) {
        fences.push(Fence {
          line: turn.path([wall.place(from), wall.place(to)], scale),
          standard: "{built.standard}",
          damage_percent: built.damage,
          urgency: built.urgency,
          paid_by: wall.payer_of(built).map(payer => names[payer]),
        })
      }

      from = to
    }
  }

  var owners = List<Owner>()
  var rules = Rules {
    shared_standard: @shared_standard,
    credit_earlier_work: not @ignores_earlier_work,
    grant: Grant { total: Money.units(@grant), household_cap: Money.units(@cap) },
  }

  for i, needs in @needs {
    next = (i + 1) % 3
    var owner = Owner {
      name: names[i],
      requires: "{needs.requires}",
      household: @households[i].map(spelling => spellings[spelling].0),
      wants: needs.wants.map(wish => "{wish}"),
    }

    if @walls().any(wall => wall.owner + wall.neighbor == i + next) {
      if needs.beside_next is some(wish) { owner.wants_beside[names[next]] = "{wish}" }
      if needs.percent is some(percent) {
        rules.agreements.push(Agreement { owner: names[i], neighbor: names[next], percent })
      }
    }

    owners.push(owner)
  }

  Village {
    standards: List.filled_by(3, i => Standard { name: "{i}", price: Money.units(@price(i)) }),
    owners,
    plots,
    terrain: zones,
    fences,
    rules,
  }
}

// Assigns one quarter of a wall, counting around the sketch's walls for as long as it takes.
pub data Deed { quarter: u8, holder: Payer, at_own_cost: Bool }

// Whose a quarter is, by the owner's number.
pub data Title { owner: Int, at_own_cost: Bool }

// The titles of some walls' quarters, by how far along the wall each begins.
pub type Titles = Map<(Wall, Int), Title>

pub fn Sketch.titles(self, deeds: [Deed]) -> Titles {
  walls = @walls()
  if walls.is_empty() { return Map() }
  Map.of(deeds, deed => {
    wall = walls[Int(deed.quarter) / 4 % walls.size]
    owner = if deed.holder == :owner { wall.owner } else { wall.neighbor }
    ((wall, Int(deed.quarter) % 4 * quarter), Title { owner, at_own_cost: deed.at_own_cost })
  })
}

pub fn assignments_for(titles: Titles, turn: Turn) -> List<Assignment> {
  titles.map(((wall, from), title) => Assignment {
    owner: names[title.owner],
    line: turn.path([wall.place(from), wall.place(from + quarter)]),
    at_own_cost: title.at_own_cost,
  })
}

// What's on one centimeter. The payer is the owner who's to be credited for the fence.
pub data Spot { ground: Int, fence: Standing?, title: Title? }
pub data Standing { standard: Int, damage: Int, urgency: Urgency, payer: Int? }

// Its rim counts too.
fn Area.has(self, place: (Int, Int)) -> Bool {
  for i, (x, y) in @corners {
    (next_x, next_y) = @corners[(i + 1) % @corners.size]
    if (next_x - x) * (place.1 - y) < (next_y - y) * (place.0 - x) { return false }
  }

  true
}

// From the wall's west or south end.
pub fn Sketch.spots_on(self, wall: Wall, titles: Titles = Map()) -> List<Spot> {
  var spots = List<Spot>()
  areas = @areas()
  for from in 0..cell_size by quarter {
    under =
      areas.filter(area => area.has(wall.place(from)) and area.has(wall.place(from + quarter)))
    fence = wall.fence_at(from).map(built => Standing {
      standard: built.standard,
      damage: built.damage,
      urgency: built.urgency,
      payer: if @ignores_earlier_work { none } else { wall.payer_of(built) },
    })

    ground = under.map(area => area.ground).max() else 100
    spots.grow_by(quarter, Spot { ground, fence, title: titles.get((wall, from)) })
  }

  spots
}
