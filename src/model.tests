// Compares whole settlements with a slow model, which goes along a grid a centimeter at a time and
// shares no code with the library.
import ./drawing { slanted, upright }
import ./geometry { Point }
import ./grants { Urgency }
import ./ledger { Statement }
import ./sections { Standard }
import ./settlement { settle }
import ./survey { Plot }
import ./terrain { Zone }
import ./units { Money }
import ./village { Agreement, Fence, Grant, Owner, Rules, SharedStandard, Village }

const cell_size = 20  // in centimeters
const names: List<Text> = ["Ann", "Bob", "Cy"]

// A centimeter costs this many cents, so that every quarter of a quarter is a whole cent.
const cents: List<Int> = [16, 48, 160]

type Three = Int where 0 <= it <= 2
type Quarters = Int where 0 <= it <= 4
data Needs { requires: Three, wants: Three }
data Built { standard: Three, damage: Quarters, urgency: Urgency, is_own_work: Bool }

// The fences are on its east and north sides.
data Cell { owner: Three, hardness: Three, east: Built?, north: Built? }

data Sketch {
  cells: [[Cell; 3]; 3],
  needs: [Needs; 3],
  shared_standard: SharedStandard,
  ann_beside_bob: Quarters,
  grant: u16,
  cap: u16,
}

// A side of a cell, which has another owner's cell beyond it.
data Wall { x: Int, y: Int, is_east: Bool, owner: Int, neighbor: Int, ground: Int, fence: Built? }

fn Sketch.walls(self) -> List<Wall> {
  var walls = List<Wall>()
  for x in 0..3 {
    for y in 0..3 {
      for (is_east, next_x, next_y) in [(true, x + 1, y), (false, x, y + 1)] {
        if next_x == 3 or next_y == 3 { continue }
        (cell, next) = (@cells[x][y], @cells[next_x][next_y])
        if cell.owner == next.owner { continue }
        walls.push(Wall {
          x: if is_east { next_x * cell_size } else { x * cell_size },
          y: if is_east { y * cell_size } else { next_y * cell_size },
          is_east,
          owner: cell.owner,
          neighbor: next.owner,
          ground: 1 + max(cell.hardness, next.hardness),
          fence: if is_east { cell.east } else { cell.north },
        })
      }
    }
  }

  walls
}

fn Wall.place(self, along: Int) -> (Int, Int) {
  if @is_east { (@x, @y + along) } else { (@x + along, @y) }
}

// The quarters of a boundary that an owner bears.
fn Sketch.quarters(self, owner: Int, neighbor: Int) -> Int {
  match (owner, neighbor) {
    (0, 1) => @ann_beside_bob
    (1, 0) => 4 - @ann_beside_bob
    else => 2
  }
}

// Draws the sketch, with `place` to say where on the map each of its points is.
fn Sketch.village(self, place: fn(Int, Int) -> Point) -> Village {
  var plots = List<Plot>(), zones = List<Zone>(), fences = List<Fence>()
  for x in 0..3 {
    for y in 0..3 {
      outline = [(x, y), (x + 1, y), (x + 1, y + 1), (x, y + 1)].map(
        ((east, north)) => place(east * cell_size, north * cell_size)
      )
      cell = @cells[x][y]
      plots.push(Plot { owner: names[cell.owner], outline })
      if cell.hardness > 0 {
        zones.push(Zone { outline, cost_percent: 100 + 100 * cell.hardness })
      }
    }
  }

  for wall in @walls() {
    built = wall.fence else continue
    fences.push(Fence {
      line: [wall.place(0), wall.place(cell_size)].map(((x, y)) => place(x, y)),
      standard: "{built.standard}",
      damage_percent: 25 * built.damage,
      urgency: built.urgency,
      paid_by: if built.is_own_work { names[wall.owner] } else { none },
    })
  }

  var rules = Rules {
    shared_standard: @shared_standard,
    grant: Grant { total: Money.units(@grant), household_cap: Money.units(@cap) },
  }

  if @walls().any(wall => wall.owner + wall.neighbor == 1) {
    rules.agreements.push(Agreement {
      owner: "Ann",
      neighbor: "Bob",
      percent: 25 * @ann_beside_bob,
    })
  }

  Village {
    standards: List.filled_by(3, i => Standard { name: "{i}", price: Money(cents[i]) }),
    owners: List.filled_by(3, i => {
      Owner { name: names[i], requires: "{@needs[i].requires}", wants: "{@needs[i].wants}" }
    }),
    plots,
    terrain: zones,
    fences,
    rules,
  }
}

fn statements_of(village: Village) -> List<Statement> { settle(village).statements() }

// What a centimeter of the wall costs to bring to a standard.
fn Wall.price(self, standard: Int) -> Int {
  new = cents[standard] * @ground
  if @fence is some(old_one) and old_one.standard >= standard {
    new * old_one.damage / 4
  } else {
    new
  }
}

// In cents.
data Owed { share: Int = 0, upgrade: Int = 0, credit: Int = 0, repairs: Int = 0 }

fn Sketch.owed_by(self, owner: Int) -> Owed {
  var owed = Owed {}
  for wall in @walls() {
    if wall.owner != owner and wall.neighbor != owner { continue }
    other = wall.owner + wall.neighbor - owner
    (mine, theirs) = (@needs[owner], @needs[other])
    required = match @shared_standard {
      :higher => max(mine.requires, theirs.requires)
      :lower => min(mine.requires, theirs.requires)
    }

    quarters = @quarters(owner, other)
    owed.share += cell_size * wall.price(required) * quarters / 4

    // Each step up is paid for by those who want it.
    for step in required + 1..=max(mine.requires, mine.wants) {
      payers = if max(theirs.requires, theirs.wants) >= step { 2 } else { 1 }
      owed.upgrade += cell_size * (wall.price(step) - wall.price(step - 1)) / payers
    }

    built = wall.fence else continue
    mended = cell_size * cents[min(built.standard, required)] * wall.ground * built.damage / 4
    owed.repairs += mended * quarters / 4
    if built.is_own_work {
      saved = cell_size * (cents[required] * wall.ground - wall.price(required))
      owed.credit += saved * (if wall.owner == owner { 4 - quarters } else { -quarters }) / 4
    }
  }

  owed
}

test "each owner owes what the model says, however the map is turned" (
  sketch: Sketch,
  is_slanted: Bool,
) {
  statements =
    statements_of(if is_slanted { sketch.village(slanted) } else { sketch.village(upright) })
  var askable = 0
  for owner, statement in statements {
    owed = sketch.owed_by(owner)
    expect owed == Owed {
      share: statement.share.units,
      upgrade: statement.upgrade.units,
      credit: statement.credit.units,
      repairs: statement.repairs.units,
    }

    expect statement.contribution.units
      == owed.share + owed.upgrade - owed.credit - statement.grant.units
    expect statement.grant.units <= min(owed.repairs, sketch.cap)
    askable += min(owed.repairs, sketch.cap)

    for neighbor, payment in statement.balancing {
      theirs = statements.first_where(other => other.owner == neighbor) else panic("it's an owner")
      expect theirs.balancing.get(statement.owner) == -payment
    }
  }

  expect statements.sum(statement => statement.grant).units == min(askable, sketch.grant)
}

// Names each centimeter of a path by its west or south end, and whether it goes north from there.
fn centimeters_of(path: [Point]) -> List<((Int, Int), Bool)> {
  var found = List<((Int, Int), Bool)>()
  for i in 1..path.size {
    (from, to) = (min(path[i - 1], path[i]), max(path[i - 1], path[i]))
    expect (from.x == to.x) != (from.y == to.y)
    for x in from.x.units..to.x.units { found.push(((x, from.y.units), false)) }
    for y in from.y.units..to.y.units { found.push(((from.x.units, y), true)) }
  }

  found
}

test "every shared centimeter is in one stretch, of an owner beside it" (sketch: Sketch) {
  var unclaimed = Map<((Int, Int), Bool), Wall>()
  for wall in sketch.walls() {
    for along in 0..cell_size { unclaimed[(wall.place(along), wall.is_east)] = wall }
  }

  for owner, statement in statements_of(sketch.village(upright)) {
    for stretch in statement.stretches {
      var length = 0, upkeep = 0, cost = 0
      for centimeter in centimeters_of(stretch.path) {
        wall = unclaimed.swap_remove(centimeter) else panic("it isn't shared, or was given twice")
        other = wall.owner + wall.neighbor - owner
        expect (wall.owner == owner or wall.neighbor == owner) and names[other] == stretch.neighbor
        (mine, theirs) = (sketch.needs[owner], sketch.needs[other])
        length += 1
        upkeep += wall.ground
        cost += wall.price(max(max(mine.requires, mine.wants), max(theirs.requires, theirs.wants)))
      }

      expect (stretch.length.units, stretch.upkeep.units, stretch.cost.units)
        == (length, upkeep, cost)
    }
  }

  expect unclaimed.is_empty()
}

test "the order of the lists, and of the points in them, changes nothing" (sketch: Sketch) {
  village = sketch.village(slanted)
  var backward = copy village
  backward.standards.reverse()
  backward.owners.reverse()
  backward.plots.reverse()
  backward.terrain.reverse()
  backward.fences.reverse()
  for edit plot in backward.plots { plot.outline.reverse() }
  for edit zone in backward.terrain { zone.outline.reverse() }
  for edit fence in backward.fences { fence.line.reverse() }
  expect settle(backward) == settle(village)
}

test "wanting better changes nobody's grant, and costs no other owner more" (sketch: Sketch) {
  var keener = copy sketch
  keener.needs[1].wants = 2
  (before, after) = (statements_of(sketch.village(upright)), statements_of(keener.village(upright)))
  expect after.map(statement => statement.grant) == before.map(statement => statement.grant)
  expect after[0].contribution <= before[0].contribution
  expect after[2].contribution <= before[2].contribution
}
