// Chooses where to start giving out a boundary's free ground, and which neighbor goes first.
import ./sections { Keeping, Section, Side }
import ./units { GroundPercent, Percent }

// One neighbor takes free ground onward from the section at this index, and the other has the rest.
pub data Way { start: Size, first: Side }

pub spec fn upkeep_where(keeping: Keeping, row: [Section]) -> Int {
  row.sum(section => if section.keeping == keeping { section.length * section.ground } else { 0 })
}

pub spec fn shortfall(row: [Section], side: Side, left_percent: Int) -> Int {
  percent = if side == :left { left_percent } else { 100 - left_percent }
  shared = upkeep_where(:free, row)
    + upkeep_where(:assigned(:left), row)
    + upkeep_where(:assigned(:right), row)
  percent * shared - 100 * upkeep_where(:assigned(side), row)
}

// The upkeep that a neighbor needs beyond their assignments, to have their share. A length at own
// cost counts for neither. It's in hundredths, so that a percentage needs no rounding.
pub fn upkeep_wanted(row: [Section], side: Side, left_percent: Percent) -> Int {
  claim result == shortfall(row, side, left_percent)

  percent = if side == :left { left_percent } else { 100 - left_percent }
  shared = row.sum(section => if section.bearer() is none { section.upkeep() } else { 0 })
  own = row.sum(section => if section.keeping == :assigned(side) { section.upkeep() } else { 0 })
  prove shared
    == upkeep_where(:free, row)
      + upkeep_where(:assigned(:left), row)
      + upkeep_where(:assigned(:right), row)
  percent * shared - 100 * own
}

// How much of some ground comes closest to the upkeep that's wanted. The odd centimeter goes to the
// left neighbor.
pub fn centimeters_for(wanted: Int, ground: GroundPercent, side: Side) -> Int {
  if wanted <= 0 { return 0 }
  (wanted + 50 * ground - if side == :left { 0 } else { 1 }) / (100 * ground)
}

// With nothing assigned, the left neighbor gets the start of the boundary. So each of them,
// standing on their own land and facing the fence, has the stretch on their right.
pub fn choose(row: [Section], left_percent: Percent, is_ring: Bool) -> Way {
  if row.all(section => section.is_free()) { return Way { start: 0, first: :left } }
  with_fewest_stretches(row, left_percent, is_ring)
}

// In a tie it's the earliest start, and then the left neighbor goes first.
fn with_fewest_stretches(row: [Section], left_percent: Percent, is_ring: Bool) -> Way {
  free = FreeGround(row, is_ring)
  wants = Side.all.map(side => (side, upkeep_wanted(row, side, left_percent)))
  var best = Way { start: 0, first: :left }, fewest: Int? = none
  for opening in free.openings {
    if opening.index > 0 and row[opening.index - 1].is_free() { continue }
    for (first, wanted) in wants {
      changes = free.changes(first, opening.from, free.length_taken(first, opening, wanted))
      if fewest is some(least) and least <= changes { continue }
      best = Way { start: opening.index, first }
      fewest = changes
    }
  }

  best
}

// A free section, by its index in the row, with the length and the upkeep of those before it.
data Opening { index: Size, ground: GroundPercent, from: Int, upkeep_before: Int }

// A boundary's free sections, laid end to end with the assigned ones left out. Each way can be
// judged from this without walking the boundary, which may have very many assignments.
type FreeGround {
  openings: List<Opening> = [],
  length: Int = 0,
  upkeep: Int = 0,  // in hundredths

  // The centimeters that touch each neighbor's assignments, in order, once for each touch.
  touching: [List<Int>; 2] = [[], []],

  // The centimeters that don't go on from another free one.
  breaks: Set<Int> = Set(),
}

fn FreeGround.new(row: [Section], is_ring: Bool) -> FreeGround {
  var free = FreeGround {}
  for index, section in row {
    if not section.is_free() { continue }
    from = free.length
    free.openings.push(Opening { index, ground: section.ground, from, upkeep_before: free.upkeep })
    free.length += section.length
    free.upkeep += 100 * section.upkeep()

    (before, after) = (section_at(row, index - 1, is_ring), section_at(row, index + 1, is_ring))
    if before?.is_free() != true { _ = free.breaks.add(from) }
    if before?.keeper() is some(side) { free.touching[Int(side)].push(from) }
    if after?.keeper() is some(side) { free.touching[Int(side)].push(free.length - 1) }
  }

  free
}

fn section_at(row: [Section], index: Int, is_ring: Bool) -> read Section? {
  row.get(if is_ring { index.floor_mod(row.size) } else { index })
}

// How many centimeters a neighbor takes, if they go first from this opening.
fn FreeGround.length_taken(self, first: Side, start: Opening, wanted: Int) -> Int {
  if wanted <= 0 { return 0 }
  if wanted >= @upkeep { return @length }
  (laps, goal) =
    ((start.upkeep_before + wanted) / @upkeep, (start.upkeep_before + wanted) % @upkeep)
  last = @openings[@openings.partition_point(opening => opening.upkeep_before <= goal) - 1]
  end = last.from + centimeters_for(goal - last.upkeep_before, last.ground, first)
  laps * @length + end - start.from
}

// At how many places the keeper changes, apart from those between two assignments. The fewer there
// are, the fewer stretches.
fn FreeGround.changes(self, first: Side, from: Int, taken: Int) -> Int {
  cut = from + taken
  within = if 0 < taken < @length {
    [from, cut % @length].count(at => not @breaks.has(at))
  } else {
    0
  }

  within + @touches(first.opposite(), from, cut) + @touches(first, cut, from + @length)
}

// How often these centimeters touch a neighbor's assignments. Past the last, they begin again.
fn FreeGround.touches(self, side: Side, from: Int, to: Int) -> Int {
  @touches_before(side, to) - @touches_before(side, from)
}

fn FreeGround.touches_before(self, side: Side, end: Int) -> Int {
  touching = @touching[Int(side)]
  end / @length * touching.size + touching.partition_point(at => at < end % @length)
}
