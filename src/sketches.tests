// Small villages on a grid, for tests to generate. The model in model.tests says how to settle
// them.
import ./geometry { Point }
import ./grants { Urgency }
import ./sections { Standard }
import ./survey { Plot }
import ./terrain { Zone }
import ./units { Money, Percent }
import ./village { Agreement, Fence, Grant, Owner, Rules, SharedStandard, Village }

pub const cell_size = 20  // in centimeters
pub const names: List<Text> = ["Ann", "Bob", "Cy"]

// In cents for a meter. Standards may be in any order of price, and may have the same one.
const odd_prices: List<Int> = [975, 2499, 8153, 16_000, 49, 0]

// Ways to write a household's name, each with the household that it means.
const spellings: List<(Text, Text)> = [
  ("Mill", "mill"),
  (" ANN", "ann"),
  ("mill ", "mill"),
  ("Abbey", "abbey"),
  ("cy", "cy"),
  ("Bob", "bob"),
]

pub type Three = Int where 0 <= it <= 2
pub type Six = Int where 0 <= it <= 5

// `beside_next` and `percent` are about the owner with the next name, which for Cy is Ann.
pub data Needs { requires: Three, wants: Three?, beside_next: Three?, percent: Percent? }

// `paid_by` counts from the cell that has the fence, to the one beyond it.
pub data Built { standard: Three, damage: Percent, urgency: Urgency, paid_by: Payer? }
pub type Payer = owner | neighbor

// The fences are on its east and north sides.
pub data Cell { owner: Three, hardness: u8?, east: Built?, north: Built? }

pub data Sketch {
  cells: [[Cell; 3]; 3],
  prices: [Six; 3],
  needs: [Needs; 3],
  households: [Six?; 3],
  shared_standard: SharedStandard,
  ignores_earlier_work: Bool,
  grant: u16,
  cap: u16,
}

// A side of a cell, which has another owner's cell beyond it.
pub data Wall {
  x: Int,
  y: Int,
  is_east: Bool,
  owner: Int,
  neighbor: Int,
  ground: Int,
  fence: Built?,
}

pub fn Sketch.price(self, standard: Int) -> Int { odd_prices[(standard + @prices[standard]) % 6] }

pub fn Sketch.household_of(self, owner: Int) -> Text {
  if @households[owner] is some(i) { spellings[i].1 } else { names[owner].lower_ascii() }
}

fn Cell.ground(self) -> Int? { @hardness.map(hardness => 63 + Int(hardness)) }

pub fn Sketch.walls(self) -> List<Wall> {
  var walls = List<Wall>()
  for x in 0..3 {
    for y in 0..3 {
      for (is_east, next_x, next_y) in [(true, x + 1, y), (false, x, y + 1)] {
        if next_x == 3 or next_y == 3 { continue }
        (cell, next) = (@cells[x][y], @cells[next_x][next_y])
        if cell.owner == next.owner { continue }
        walls.push(Wall {
          x: if is_east { next_x * cell_size } else { x * cell_size },
          y: if is_east { y * cell_size } else { next_y * cell_size },
          is_east,
          owner: cell.owner,
          neighbor: next.owner,
          ground: [cell.ground(), next.ground()].filter_map(ground => ground).max() else 100,
          fence: if is_east { cell.east } else { cell.north },
        })
      }
    }
  }

  walls
}

pub fn Wall.place(self, along: Int) -> (Int, Int) {
  if @is_east { (@x, @y + along) } else { (@x + along, @y) }
}

pub fn Wall.payer(self) -> Int? {
  match try @fence?.paid_by {
    :owner => @owner
    :neighbor => @neighbor
  }
}

// Draws the sketch, with `place` to say where on the map each of its points is.
pub fn Sketch.village(self, place: fn(Int, Int) -> Point) -> Village {
  var plots = List<Plot>(), zones = List<Zone>(), fences = List<Fence>()
  for x in 0..3 {
    for y in 0..3 {
      outline = [(x, y), (x + 1, y), (x + 1, y + 1), (x, y + 1)].map(
        ((east, north)) => place(east * cell_size, north * cell_size)
      )
      cell = @cells[x][y]
      plots.push(Plot { owner: names[cell.owner], outline })
      if cell.ground() is some(ground) { zones.push(Zone { outline, cost_percent: ground }) }
    }
  }

  for wall in @walls() {
    built = wall.fence else continue
    fences.push(Fence {
      line: [wall.place(0), wall.place(cell_size)].map(((x, y)) => place(x, y)),
      standard: "{built.standard}",
      damage_percent: built.damage,
      urgency: built.urgency,
      paid_by: wall.payer().map(payer => names[payer]),
    })
  }

  var owners = List<Owner>()
  var rules = Rules {
    shared_standard: @shared_standard,
    credit_earlier_work: not @ignores_earlier_work,
    grant: Grant { total: Money.units(@grant), household_cap: Money.units(@cap) },
  }

  for i, needs in @needs {
    next = (i + 1) % 3
    var owner = Owner {
      name: names[i],
      requires: "{needs.requires}",
      household: @households[i].map(spelling => spellings[spelling].0),
      wants: needs.wants.map(wish => "{wish}"),
    }

    if @walls().any(wall => wall.owner + wall.neighbor == i + next) {
      if needs.beside_next is some(wish) { owner.wants_beside[names[next]] = "{wish}" }
      if needs.percent is some(percent) {
        rules.agreements.push(Agreement { owner: names[i], neighbor: names[next], percent })
      }
    }

    owners.push(owner)
  }

  Village {
    standards: List.filled_by(3, i => Standard { name: "{i}", price: Money.units(@price(i)) }),
    owners,
    plots,
    terrain: zones,
    fences,
    rules,
  }
}
