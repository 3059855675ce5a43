// Compares whole settlements with a slow model, which goes along a grid a centimeter at a time and
// shares no code with the library.
import random
import ./deals { Job, Task }
import ./division_model { Step, stretches_along }
import ./drawing { Turn, upright }
import ./geometry { Point }
import ./grants { Urgency }
import ./ledger { Statement }
import ./samples { one_of, statements, tolerance }
import ./settlement { settle }
import ./sketches { Deed, Sketch, Spot, Titles, Wall, assignments_for, cell_size, names }
import ./units { Meters, Money }
import ./village { Village }

fn rounded(amount: Int, divisor: Int) -> Int { (2 * amount + divisor) / (2 * divisor) }

// A wall is walked with the owner whose name sorts first on the left.
fn Wall.pair(self) -> (Int, Int) { (min(@owner, @neighbor), max(@owner, @neighbor)) }
fn Wall.is_walked_forward(self) -> Bool { (@owner < @neighbor) == @is_east }

fn Wall.start(self) -> (Int, Int) {
  @place(if @is_walked_forward() { 0 } else { cell_size })
}

fn Wall.end(self) -> (Int, Int) {
  @place(if @is_walked_forward() { cell_size } else { 0 })
}

// Where two owners' cells meet as on a checkerboard, a boundary may go on either way. `veers` has a
// bit for each inner corner, which says to veer left there.
fn Wall.next(self, walls: [Wall], veers: Int) -> Wall? {
  onward = walls.filter(other => other.pair() == @pair() and other.start() == @end())
  if onward.size < 2 { return onward.first() }
  ((from_x, from_y), (x, y)) = (@start(), @end())
  to_left = (x - (y - from_y), y + (x - from_x))
  goes_left = (veers >> (x / cell_size + 2 * y / cell_size - 3)) % 2 == 1
  onward.first_where(other => (other.end() == to_left) == goes_left)
}

// A ring starts at its westernmost corner on the map.
fn boundaries_along(walls: [Wall], veers: Int, turn: Turn) -> List<List<Wall>> {
  followers = walls.filter_map(wall => wall.next(walls, veers))
  var lines = List<List<Wall>>(), walked = List<Wall>()
  for first in walls.sorted_by(
    wall => (followers.has(wall), turn.point(wall.start().0, wall.start().1))
  ) {
    var line = List<Wall>(), wall = copy first
    while not walked.has(wall) {
      line.push(wall)
      walked.push(wall)
      wall = wall.next(walls, veers) else break
    }

    if not line.is_empty() { lines.push(line) }
  }

  lines
}

// The owner who bears it alone.
fn Spot.bearer(self) -> Int? {
  if @title?.at_own_cost == true { @title?.owner } else { none }
}

fn Sketch.spots_along(self, wall: Wall, titles: Titles) -> List<Spot> {
  if wall.is_walked_forward() {
    @spots_on(wall, titles)
  } else {
    @spots_on(wall, titles).reversed()
  }
}

// Centimeters that are alike, in one stretch. Their cost is rounded as one.
data Piece { spot: Spot, length: Int }

fn pieces_of(spots: [Spot]) -> List<Piece> {
  spots
    .chunks_by(spot => (spot.ground, spot.fence, spot.bearer()))
    .map(alike => Piece { spot: alike[0], length: alike.size })
}

fn Piece.priced(self, price: Int, percent: Int) -> Int {
  rounded(price * @length * @spot.ground * percent, 1_000_000)
}

// The work that brings a piece to the standard with this price.
fn Sketch.job(self, piece: Piece, price: Int) -> Job {
  (task, percent): (Task, Int) = match piece.spot.fence {
    none => (:build, 100)
    some(fence) if @price(fence.standard) < price => (:replace, 100)
    some(fence) if fence.damage == 0 => (:keep, 0)
    some(fence) => (:repair, fence.damage)
  }

  Job {
    task,
    length: Meters.units(piece.length),
    ground_percent: piece.spot.ground,
    cost: Money.units(piece.priced(price, percent)),
  }
}

fn Sketch.cost(self, pieces: [Piece], price: Int) -> Int {
  pieces.sum(piece => @job(piece, price).cost.units)
}

// What the fences that one owner paid for save of the required work.
fn Sketch.saved_by(self, owner: Int, pieces: [Piece], required: Int) -> Int {
  own = pieces.filter(piece => piece.spot.fence?.payer == owner)
  own.sum(piece => piece.priced(required, 100)) - @cost(own, required)
}

// What it costs to mend the fences that are at least this urgent.
fn Sketch.mending(self, urgency: Urgency, pieces: [Piece], required: Int) -> Int {
  pieces.sum(piece => {
    fence = piece.spot.fence else return 0
    if Int(fence.urgency) > Int(urgency) { return 0 }
    piece.priced(min(required, @price(fence.standard)), fence.damage)
  })
}

// The percentage of a boundary that an owner bears.
fn Sketch.percent(self, owner: Int, neighbor: Int) -> Int {
  if neighbor == (owner + 1) % 3 {
    @needs[owner].percent else 50
  } else {
    100 - @percent(neighbor, owner)
  }
}

fn Sketch.price_asked(self, owner: Int, neighbor: Int) -> Int {
  needs = @needs[owner]
  beside = if neighbor == (owner + 1) % 3 { needs.beside_next } else { none }
  max(@price(needs.requires), @price(beside else needs.wants else needs.requires))
}

// An owner's part of an amount. Half a cent falls to the name that sorts first.
fn portion(amount: Int, percent: Int, owner: Int, neighbor: Int) -> Int {
  if owner < neighbor {
    rounded(amount * percent, 100)
  } else {
    amount - rounded(amount * (100 - percent), 100)
  }
}

// The place that's this far along a wall as it's walked, to the nearest centimeter.
fn Wall.point_at(self, along: Int, turn: Turn) -> Point {
  (from, to) = (turn.point(@start().0, @start().1), turn.point(@end().0, @end().1))
  upright(
    from.x.units + (2 * (to.x - from.x).units * along + cell_size).floor_div(2 * cell_size),
    from.y.units + (2 * (to.y - from.y).units * along + cell_size).floor_div(2 * cell_size),
  )
}

// A stretch, with the prices of its standards.
data Kept {
  neighbor: Text,
  ends: (Point, Point),
  assigned: Int,
  at_own_cost: Int,
  required: Int,
  built: Int,
  cost: Int,
  jobs: List<Job>,
}

// In cents. `paid_to` is for each owner in turn.
data Owed {
  kept: List<Kept> = [],
  share: Int = 0,
  upgrade: Int = 0,
  credit: Int = 0,
  repairs: Int = 0,
  paid_to: List<Int> = [0, 0, 0],
}

// An owner's repairs, from the most urgent to the least, in cents.
type Tiers = [Int; 3]

fn Sketch.owed_by(self, owner: Int, titles: Titles, veers: Int, turn: Turn) -> (Owed, Tiers) {
  var owed = Owed {}, tiers: Tiers = [0; 3]
  for line in boundaries_along(@walls(), veers, turn) {
    (left, right) = line[0].pair()
    if owner != left and owner != right { continue }
    other = left + right - owner
    spots = line.flat_map(wall => @spots_along(wall, titles))
    steps = spots.map(spot => Step {
      upkeep: if spot.bearer() is none { spot.ground } else { 0 },
      assigned_to: spot.title.map(title => if title.owner == left { 0 } else { 1 }),
    })

    is_ring = line[0].start() == line[line.size - 1].end()
    stretches = stretches_along(steps, @percent(left, right), is_ring)
    pieces = stretches.flat_map(held => pieces_of(held.steps.map(i => spots[i])))
    shared = pieces.filter(piece => piece.spot.bearer() is none)
    my_own = pieces.filter(piece => piece.spot.bearer() == owner)
    their_own = pieces.filter(piece => piece.spot.bearer() == other)

    requires = [left, right].map(one => @price(@needs[one].requires))
    required = match @shared_standard {
      :higher => max(requires[0], requires[1])
      :lower => min(requires[0], requires[1])
    }

    mine = max(required, @price_asked(owner, other))
    theirs = max(required, @price_asked(other, owner))
    (common, built) = (min(mine, theirs), max(mine, theirs))
    percent = @percent(owner, other)

    share = portion(@cost(shared, required), percent, owner, other) + @cost(my_own, required)
    upgrade = portion(@cost(pieces, common) - @cost(pieces, required), 50, owner, other)
      + (@cost(pieces, mine) - @cost(pieces, common))
    credit = portion(@saved_by(owner, shared, required), 100 - percent, other, owner)
      - portion(@saved_by(other, shared, required), percent, owner, other)
      + @saved_by(owner, their_own, required)
      - @saved_by(other, my_own, required)
    owed.share += share
    owed.upgrade += upgrade
    owed.credit += credit
    owed.paid_to[other] += share + upgrade - credit

    var more_urgent = 0
    for tier, urgency in Urgency.all {
      so_far = portion(@mending(urgency, shared, required), percent, owner, other)
        + @mending(urgency, my_own, required)
      tiers[tier] += so_far - more_urgent
      more_urgent = so_far
    }

    for held in stretches {
      if [left, right][held.keeper] != owner { continue }
      (first, last) = (held.steps[0], held.steps[held.steps.size - 1])
      own = pieces_of(held.steps.map(i => spots[i]))
      owed.paid_to[other] -= @cost(own, built)
      owed.kept.push(Kept {
        neighbor: names[other],
        ends: (
          line[first / cell_size].point_at(first % cell_size, turn),
          line[last / cell_size].point_at(last % cell_size + 1, turn),
        ),
        assigned: held.steps.count(i => spots[i].title is not none),
        at_own_cost: held.steps.count(i => spots[i].bearer() is not none),
        required,
        built,
        cost: @cost(own, built),
        jobs: own.map(piece => @job(piece, built)),
      })
    }
  }

  owed.kept.sort_by(kept => (kept.neighbor[..], kept.ends))
  owed.repairs = tiers.sum()
  (owed, tiers)
}

// The same, as a statement has it.
fn Sketch.read(self, statement: Statement) -> Owed {
  kept = statement.stretches.map(stretch => Kept {
    neighbor: stretch.neighbor,
    ends: (stretch.path[0], stretch.path[stretch.path.size - 1]),
    assigned: stretch.assigned.units,
    at_own_cost: stretch.at_own_cost.units,
    required: @price(stretch.required.to_int() else panic("it's named by its number")),
    built: @price(stretch.standard.to_int() else panic("it's named by its number")),
    cost: stretch.cost.units,
    jobs: stretch.jobs,
  })

  Owed {
    kept: kept.sorted_by(one => (one.neighbor[..], one.ends)),
    share: statement.share.units,
    upgrade: statement.upgrade.units,
    credit: statement.credit.units,
    repairs: statement.repairs.units,
    paid_to: names.map(name => statement.balancing.get(name)?.units else 0),
  }
}

// Finds which way the settlement went at each checkerboard corner.
fn Sketch.veers_taken(self, stated: [Owed], titles: Titles, turn: Turn) -> Int {
  for veers in 0..16 {
    if [0, 1, 2].all(owner => @owed_by(owner, titles, veers, turn).0 == stated[owner]) {
      return veers
    }
  }

  0
}

// Gives each need the same fraction, and then each odd cent to the first of the largest remainders.
fn rationed(pot: Int, needs: [Int]) -> List<Int> {
  total = needs.sum()
  if total <= pot { return copy needs }
  var paid = needs.map(need => pot * need / total)
  var remainders = needs.map(need => pot * need % total)
  while paid.sum() < pot {
    next =
      remainders.find_where(remainder => remainder == remainders.max()) else panic("there's a need")
    paid[next] += 1
    remainders[next] = -1
  }

  paid
}

// The owners in each household, in order of the households' names.
fn Sketch.families(self) -> List<List<Int>> {
  Set.of([0, 1, 2].map(owner => @household_of(owner)))
    .keys()
    .sorted()
    .map(name => [0, 1, 2].filter(owner => @household_of(owner) == name))
}

// Goes through the urgencies, and at each one keeps track of the room that's left under each cap.
fn Sketch.grants(self, repairs: [Tiers]) -> List<Int> {
  families = @families()
  var grants = List.filled(3, 0), pot = Int(@grant)
  for tier in 0..3 {
    asked = families.map(members => {
      min(@cap - members.sum(owner => grants[owner]), members.sum(owner => repairs[owner][tier]))
    })

    for h, award in rationed(pot, asked) {
      for m, amount in rationed(award, families[h].map(owner => repairs[owner][tier])) {
        grants[families[h][m]] += amount
      }

      pot -= award
    }
  }

  grants
}

// How much of a grant pays for repairs down to this tier, if the most urgent are paid first.
fn spent_on(repairs: Tiers, tier: Int, grant: Int) -> Int { min(grant, repairs[..tier + 1].sum()) }

// Tries each way to round the grants, and takes the one within the limits that's best for the owner
// with the first turn, then for the second, and then for the third.
fn Sketch.in_vouchers(self, exact: [Int], repairs: [Tiers], voucher: Int) -> List<Int> {
  down = exact.map(grant => grant / voucher * voucher)
  nearest = exact.map(grant => rounded(grant, voucher) * voucher)
  in_turn = @families().flat_map(members => members).sorted_by(owner => {
    lost = [0, 1].map(tier => {
      spent_on(repairs[owner], tier, down[owner])
        - spent_on(repairs[owner], tier, down[owner] + voucher)
    })

    (lost[0], lost[1], -(exact[owner] % voucher))
  })

  for way in reverse 0..8 {
    var grants = down
    for rank, owner in in_turn {
      if (way >> (2 - rank)) % 2 == 1 { grants[owner] = nearest[owner] }
    }

    if grants.sum() <= @grant
        and @families().all(members => members.sum(owner => grants[owner]) <= @cap)
        and [0, 1, 2].all(owner => grants[owner] <= repairs[owner].sum()) {
      return grants
    }
  }

  panic("rounding them all down is within the limits")
}

fn Sketch.compare(self, village: Village, turn: Turn, titles: Titles = Map()) {
  settled = settle(village)
  given = settled.statements()
  stated = given.map(statement => @read(statement))
  veers = @veers_taken(stated, titles, turn)
  modeled = [0, 1, 2].map(owner => @owed_by(owner, titles, veers, turn))
  expect stated == modeled.map(((owed, _)) => owed)

  repairs = modeled.map(((_, tiers)) => tiers)
  var grants = @grants(repairs)
  if village.rules.grant.voucher is some(voucher) {
    grants = @in_vouchers(grants, repairs, voucher.units)
  }

  for owner, statement in given {
    owed = modeled[owner].0
    expect statement.grant.units == grants[owner]
    expect statement.contribution.units == owed.share + owed.upgrade - owed.credit - grants[owner]

    for neighbor, payment in statement.balancing {
      theirs = given.first_where(other => other.owner == neighbor) else panic("it's an owner")
      expect theirs.balancing.get(statement.owner) == -payment
    }
  }

  expect settled.households.map(household => household.statements.map(statement => statement.owner))
    == @families().map(members => members.map(owner => names[owner]))

  alone =
    [0, 1, 2].filter(owner => @walls().all(wall => wall.owner != owner and wall.neighbor != owner))
  expect settled.warnings().owners_without_boundary == alone.map(owner => names[owner])
}

test "each owner keeps and owes what the model says, however the map is turned" (
  sketch: Sketch,
  turn: Turn,
) {
  sketch.compare(sketch.village(turn), turn)
}

test "with assignments, each owner keeps and owes what the model says" (
  sketch: Sketch,
  deeds: List<Deed>,
  turn: Turn,
) {
  titles = sketch.titles(deeds)
  village = Village { ..sketch.village(turn), assignments: assignments_for(titles, turn) }
  sketch.compare(village, turn, titles)
}

// The total and the cap are cut to some tenths of the repairs, so that they're often reached.
data Shortage { total_tenths: Tenths, cap_tenths: Tenths }
type Tenths = Int where 1 <= it <= 12

fn Sketch.short_by(self, shortage: Shortage) -> Sketch {
  repairs = statements(@village(:upright)).sum(statement => statement.repairs.units)
  Sketch {
    ..self,
    grant: u16(min(repairs * shortage.total_tenths / 10, u16.max_value())),
    cap: u16(min(repairs * shortage.cap_tenths / 10, u16.max_value())),
  }
}

test "with vouchers, each owner is granted and owes what the model says" (
  drawn: Sketch,
  shortage: Shortage,
) {
  sketch = drawn.short_by(shortage)
  var village = sketch.village(:upright)
  for count in [2, 3, 5, 8, 13] {
    village.rules.grant.voucher = Money.units(1 + sketch.grant / count)
    sketch.compare(village, :upright)
  }
}

// The points that are at most this many centimeters from a point.
fn points_near(point: Point, reach: Int) -> List<Point> {
  var near = List<Point>()
  for east in -reach..=reach {
    for north in -reach..=reach {
      if east * east + north * north <= reach * reach {
        near.push(upright(point.x.units + east, point.y.units + north))
      }
    }
  }

  near
}

test "corners that disagree are settled as if they were all at the westernmost" (
  sketch: Sketch,
  turn: Turn,
  seed: u64,
) {
  var village = sketch.village(turn)
  var rng = random.new(seed), corners = Set<Point>()
  rng.shuffle(edit village.plots)
  for edit plot in village.plots {
    for edit corner in plot.outline {
      if corners.add(corner) { continue }
      corner = one_of(points_near(corner, tolerance).filter(other => other >= corner), edit rng)
    }
  }

  // A fence's end moves to a plot's corner from any side.
  rng.shuffle(edit village.plots)
  for edit fence in village.fences {
    for edit end in fence.line {
      if corners.has(end) { end = one_of(points_near(end, tolerance), edit rng) }
    }
  }

  sketch.compare(village, turn)
}

// Every point is up to 2 cm out, and some of the plots' sides have a point that the neighbor's
// lacks.
fn remeasured(take village: Village, edit rng: random.Rng) -> Village {
  for edit plot in village.plots {
    var outline = List<Point>()
    for i, from in plot.outline {
      (to, quarters) = (plot.outline[(i + 1) % 4], rng.below(4))
      outline.push(from)
      if quarters > 0 {
        outline.push(
          upright(
            from.x.units + (to.x - from.x).units * quarters / 4,
            from.y.units + (to.y - from.y).units * quarters / 4,
          )
        )
      }
    }

    plot.outline = outline.map(point => one_of(points_near(point, 2), edit rng))
  }

  for edit zone in village.terrain {
    zone.outline = zone.outline.map(point => one_of(points_near(point, 2), edit rng))
  }

  for edit fence in village.fences {
    fence.line = fence.line.map(point => one_of(points_near(point, 2), edit rng))
  }

  village
}

test "however every point is off within the tolerance, the same work is found" (
  sketch: Sketch,
  seed: u64,
) {
  // The centimeters that the model has and the settlement lacks, for each pair and kind of work.
  var missing = Map<((Text, Text), Int, Task), Int>()
  for wall in sketch.walls() {
    (left, right) = wall.pair()
    built = max(sketch.price_asked(left, right), sketch.price_asked(right, left))
    for piece in pieces_of(sketch.spots_on(wall)) {
      kind = ((names[left], names[right]), piece.spot.ground, sketch.job(piece, built).task)
      missing.get_or_insert(kind, 0) += 100 * piece.length
    }
  }

  // A centimeter of the sketch is a meter here, so that a lost quarter is far more than any error.
  var rng = random.new(seed)
  settled = settle(remeasured(sketch.village(:slanted, scale: 100), edit rng))
  expect settled.warnings().gaps.is_empty()
  for statement in settled.statements() {
    for stretch in statement.stretches {
      pair = (min(statement.owner, stretch.neighbor), max(statement.owner, stretch.neighbor))
      for job in stretch.jobs {
        missing.get_or_insert((pair, job.ground_percent, job.task), 0) -= job.length.units
      }
    }
  }

  // The ground or the fence may change at each quarter, and be out by the tolerance there.
  for _, length in missing { expect length.abs() <= 4 * sketch.walls().size * tolerance }
}
