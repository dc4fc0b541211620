// All of the pool's cells, and the ledger of their food.
import ./cell { Cell, Food, Stage, food_to_share }
import ./luck { Luck }
import ./map { Place }
import ./mats { Mats }
import ./pool { Pool }
import ./race { Race }
import ./species { Species }
import ./steering { Dice }

pub const most_cells = 32_000

// More swimmers than this are a crowd.
const crowd_size = 4000.0

// A cell swims at every tick, but settles, feeds and divides only on its turn, twice a second.
const ticks_per_turn = 15

// How the food of the cell with this id was shared when it divided. `sister` is the new cell's id.
pub data Split { id: Size, sister: Size, before: Food, kept: Food, given: Food }

// `gained` is all the food that has been eaten or has come in spores, and `burned` is all that has
// been used. `splits` are those that came by themselves in the latest tick.
pub type Colony {
  pub readonly cells: List<Cell> = [],
  pub readonly mats: Mats = Mats(),
  pub readonly gained: Int = 0,
  pub readonly burned: Int = 0,
  pub readonly splits: List<Split> = [],
  pub readonly next_id: Size = 0,
  luck: Luck,
}
  claim @cells.sum(food_of) == @gained - @burned
  claim @cells.size <= 32_000
  claim every split in @splits { split.kept + split.given == split.before }
  // No two cells share an id, so a journey can't pass from one to another.
  claim every cell in @cells { cell.id < @next_id }
  claim every later in 0..@cells.size {
    every earlier in 0..later { @cells[earlier].id < @cells[later].id }
  }
  // No plot is held by a cell that has died or swum off, and no cell in a mat goes uncounted.
  claim every index, plot in @mats.plots {
    plot.tenants == @cells.count(cell => lives_on(cell, index))
  }

fn food_of(cell: Cell) -> Int { cell.food }

spec fn is_swimming(cell: Cell) -> Bool { cell.stage == :swimming }

spec fn lives_on(cell: Cell, plot: Int) -> Bool {
  not is_swimming(cell) and mats.plot_under(cell.at) == plot
}

fn has_turn(cell: Cell, tick: Size) -> Bool { cell.id % ticks_per_turn == tick % ticks_per_turn }

pub fn Colony.new(seed: u32) -> Colony { Colony { luck: Luck(seed) } }

// It's none if the cell has died.
pub fn Colony.find(self, id: Size) -> Cell? {
  claim every cell in @cells {
    if cell.id == id { identical(result, some(cell)) }
  }

  claim if result is some(found) {
    found.id == id and any cell in @cells { identical(cell, found) }
  }

  cell = try @cells.get(@cells.partition_point(other => other.id < id))
  if cell.id == id { cell } else { none }
}

// A spore wakes only if it lands in water.
pub fn Colony.drop_spore(edit self, species: Species, at: Place, pool: Pool) {
  spec wakes = old @cells.size < 32_000 and pool.basin.is_water(at)
  claim if not wakes { identical(self, old self) }
  claim if wakes {
    @cells.size == old @cells.size + 1 and identical(@cells[..old @cells.size], old @cells)
  }

  // It faces the way that a fresh throw of the dice gave.
  claim if wakes {
    woken = @cells[old @cells.size]
    woken.pilot.heading == steering.next_dice(old @luck).heading and @luck == old @luck.after(1)
  }

  // Its past starts where it landed.
  claim if wakes {
    woken = @cells[old @cells.size]
    identical(woken.at, at) and woken.pilot.memory == species.discomfort(pool.heat.at(at))
  }

  if @cells.size >= most_cells or not pool.basin.is_water(at) { return }
  spore = Cell(@next_id, species, at, Dice.throw(edit @luck).heading, pool.heat.at(at))
  @next_id += 1
  @gained += spore.food
  @cells.push(spore)
}

// Whether this cell has a memory. A racer goes by its team, and any other cell by the switch.
pub fn remembers(id: Size, is_memory_on: Bool, race: Race?) -> Bool {
  spec side = if race is some(latest) { latest.team_of(id) } else { none }
  claim result == (side == :with_memory or (side is none and is_memory_on))

  running = race else return is_memory_on
  team = running.team_of(id) else return is_memory_on
  team == :with_memory
}

// What a tick of swimming makes of a cell. Each swimmer in turn gets the next throw of the dice,
// untouched, and the water just where it is.
spec fn Colony.after_swim(self, index: Int, pool: Pool, is_memory_on: Bool, race: Race?) -> Cell {
  require 0 <= index < @cells.size

  cell = @cells[index]
  if not is_swimming(cell) { return cell }
  dice = steering.next_dice(@luck.after(@cells[..index].count(is_swimming)))
  cell.swum(pool.heat.at(cell.at), dice, pool.basin, remembers(cell.id, is_memory_on, race))
}

pub fn Colony.swim(edit self, pool: Pool, is_memory_on: Bool, race: Race?) {
  claim @cells.size == old @cells.size
  claim every index, cell in @cells {
    identical(cell, old @after_swim(index, pool, is_memory_on, race))
  }

  claim @luck == old @luck.after(old @cells.count(is_swimming))

  for done, edit cell in @cells {
    // Each swimmer so far has used one throw.
    invariant @luck == old @luck.after(old @cells[..done].count(is_swimming))

    // Each cell starts out untouched, and ends as `after_swim` says.
    prove identical(cell, old @cells[done])
    if cell.stage != :swimming { continue }
    dice = Dice.throw(edit @luck)
    water = pool.heat.at(cell.at)
    if not remembers(cell.id, is_memory_on, race) { cell.forget(water) }
    cell.swim(water, dice, pool.basin)
    prove identical(cell, old @after_swim(done, pool, is_memory_on, race))
  }
}

// Move the vents and the shore as you like. Unless that changes whether a swimmer feels better than
// it remembers, it ends the tick facing the same way.
pub proof fn the_pool_never_aims(colony: Colony, index: Size, one: Pool, other: Pool, race: Race?) {
  require index < colony.cells.size

  cell = colony.cells[index]

  require cell.run_ticks < 1 << 56  // Its count of ticks can't overflow.
  require (cell.species.discomfort(one.heat.at(cell.at)) < cell.pilot.memory)
    == (cell.species.discomfort(other.heat.at(cell.at)) < cell.pilot.memory)

  claim colony.after_swim(index, one, true, race).pilot.heading
    == colony.after_swim(index, other, true, race).pilot.heading
}

// Tears up the mats in a circle, and drags the water there along by `stride`.
pub fn Colony.stir(edit self, center: Place, radius: F64, stride: Place, pool: Pool) {
  claim @cells.size == old @cells.size
  claim every index, was in old @cells {
    @cells[index].pilot == was.pilot and @cells[index].food == was.food
  }

  @mats.scrape(center, radius)
  for edit cell in @cells {
    nearness = 1.0 - (cell.at - center).length() / radius
    if nearness <= 0.0 { continue }
    cell.lift_off(edit @mats)
    cell.drift(stride * nearness.sqrt(), pool.basin)
  }
}

spec fn is_unmoved(was: Cell, cell: Cell) -> Bool {
  cell.id == was.id and identical(cell.at, was.at) and cell.pilot.heading == was.pilot.heading
}

pub fn Colony.live(edit self, pool: Pool, tick: Size) {
  // Any cell with more than its last crumb lives on, where it was and facing the same way.
  claim every was in old @cells {
    was.food <= 1 or any cell in @cells { is_unmoved(was, cell) }
  }

  // No round of feeding, dividing or clearing is skipped or repeated, or is for another tick.
  claim Colony.settle_and_feed.calls.size == 1
  claim Colony.divide.calls.size == 1
  claim Colony.clear_the_dead.calls.size == 1
  claim before Colony.settle_and_feed(_, water, fed_at) {
    identical(water, pool) and fed_at == tick
  }

  claim before Colony.divide(_, divided_at) { divided_at == tick }

  @settle_and_feed(pool, tick)
  @divide(tick)
  @clear_the_dead()
  @mats.step(tick)
}

spec fn is_at_home(cell: Cell, pool: Pool) -> Bool {
  pool.basin.is_water(cell.at) and cell.species.is_comfortable(pool.heat.at(cell.at))
}

// What one turn may do to a cell's store. The ledger alone would let any loss pass as burned.
spec fn is_fed_fairly(was: Cell, cell: Cell, pool: Pool) -> Bool {
  if cell.stage == :settled and is_at_home(was, pool) { return cell.food == min(was.food + 2, 31) }
  was.food - 1 <= cell.food <= was.food
}

// Only a comfortable cell in a mat can eat. Any other lives on its store, for a minute or two.
fn Colony.settle_and_feed(edit self, pool: Pool, tick: Size) {
  claim @cells.size == old @cells.size
  claim every index, was in old @cells {
    if has_turn(was, tick) {
      is_fed_fairly(was, @cells[index], pool)
    } else {
      identical(@cells[index], was)
    }
  }

  // A swimmer settles only in water that suits it.
  claim every index, was in old @cells {
    if is_swimming(was) and not is_swimming(@cells[index]) { is_at_home(was, pool) }
  }

  // No cell is moved or turned, and no swimmer's memory is touched.
  claim every index, was in old @cells {
    cell = @cells[index]
    is_unmoved(was, cell) and (if is_swimming(was) { cell.pilot == was.pilot })
  }

  crowding = F64(@cells.count(cell => cell.stage == :swimming)) / crowd_size
  for edit cell in @cells {
    if not has_turn(cell, tick) { continue }
    (is_wet, water) = (pool.basin.is_water(cell.at), pool.heat.at(cell.at))
    is_comfortable = is_wet and cell.species.is_comfortable(water)

    // A cell in a mat keeps its memory fresh, for when it or its daughter swims off.
    if cell.stage != :swimming { cell.forget(water) }
    cell.settle_or_leave(is_comfortable, @luck.fraction(), edit @mats)
    if cell.stage == :settled and is_comfortable {
      @gained += cell.eat()
    } else if @luck.fraction() < hunger(cell.stage, is_wet, is_comfortable, crowding) {
      @burned += cell.burn()
    }
  }
}

// The chance that a cell burns a crumb on its turn. Swimmers that jostle over a full mat tire
// sooner in a crowd, which clears the water after a boom, and spares those that are still on their
// way.
fn hunger(stage: Stage, is_wet: Bool, is_comfortable: Bool, crowding: F64) -> F64 {
  if stage == :buried or not is_wet { return 1.0 }
  if is_comfortable and crowding > 1.0 { 0.125 * crowding * crowding } else { 0.125 }
}

spec fn is_due(cell: Cell, tick: Size, mats: Mats) -> Bool {
  has_turn(cell, tick) and cell.is_ready_to_divide(mats)
}

// How many cells there would be if all that are due, of the first `count`, were to divide.
spec fn Colony.size_after(self, count: Int, tick: Size) -> Int {
  require 0 <= count <= @cells.size

  @cells.size + @cells[..count].count(cell => is_due(cell, tick, @mats))
}

// Whether `cells` has what a round of divisions should leave of this colony's cell. One that finds
// the colony full waits, and keeps all of its food.
spec fn Colony.is_divided_in(self, cells: [Cell], index: Int, tick: Size) -> Bool {
  require 0 <= index < @cells.size <= cells.size

  (was, sister) = (@cells[index], @size_after(index, tick))
  if not is_due(was, tick, @mats) or sister >= 32_000 { return identical(cells[index], was) }
  sister < cells.size and was.is_split_into(cells[index], cells[sister])
}

fn Colony.divide(edit self, tick: Size) {
  // The ledger isn't touched, so it can't cover up a loss.
  claim @cells.sum(food_of) == old @cells.sum(food_of)

  // Every cell that's due divides, until the colony is full.
  claim @cells.size == min(old @size_after(@cells.size, tick), 32_000)
  claim every index in 0..old @cells.size { (old self).is_divided_in(@cells, index, tick) }

  // Only a settled cell with 24 crumbs divides by itself, and it keeps at least 12.
  claim every index, was in old @cells {
    identical(@cells[index], was)
      or (was.stage == :settled and was.food >= 24 and @cells[index].food >= 12)
  }

  // Each daughter that swims off faces the way that her own throw of the dice gave.
  claim @luck == (old @luck).after(@cells.size - old @cells.size)
  claim every born in old @cells.size..@cells.size {
    @cells[born].pilot.heading
      == steering.next_dice((old @luck).after(born - old @cells.size)).heading
  }

  @splits.clear()
  count = @cells.size
  for index in 0..count {
    invariant @cells.size == old @size_after(index, tick)

    // The cells before this one have divided if they were due, and the rest are untouched.
    invariant every done in 0..index { (old self).is_divided_in(@cells, done, tick) }
    invariant every later in index..count { identical(@cells[later], old @cells[later]) }

    if @cells.size >= most_cells { return }
    if not has_turn(@cells[index], tick) or not @cells[index].is_ready_to_divide(@mats) { continue }
    split = @split(index)
    @splits.push(split)
  }
}

pub fn Colony.is_full(self) -> Bool { @cells.size >= most_cells }

// Whether the viewer may divide the cell with this id.
pub fn Colony.can_divide(self, id: Size, pool: Pool) -> Bool {
  spec is_able = any cell in @cells {
    cell.id == id and pool.basin.is_water(cell.at) and cell.stage != :buried and cell.food >= 2
  }

  claim result == (is_able and @cells.size < 32_000)

  cell = @find(id) else return false
  pool.basin.is_water(cell.at)
    and cell.stage != :buried
    and cell.food >= food_to_share
    and not @is_full()
}

// Whether `after` is this colony with one cell divided, and no other cell or plot changed.
pub spec fn Colony.has_one_split_in(self, after: Colony, id: Int) -> Bool {
  after.cells.size == @cells.size + 1
    and identical(after.mats, @mats)
    and every index, was in @cells {
      if was.id == id {
        was.is_split_into(after.cells[index], after.cells[@cells.size])
      } else {
        identical(after.cells[index], was)
      }
    }
}

// Divides a cell without waiting until it's due. It's none if that's refused.
pub fn Colony.divide_now(edit self, id: Size, pool: Pool) -> Split? {
  claim (result is not none) == old @can_divide(id, pool)
  claim if result is none {
    identical(self, old self)
  } else {
    (old self).has_one_split_in(self, id)
  }

  // No food is made or lost, and no cell is left with none, which would kill it.
  claim @cells.sum(food_of) == old @cells.sum(food_of)
  claim if old @cells.all(cell => cell.food > 0) { @cells.all(cell => cell.food > 0) }

  // The sister faces the way that a fresh throw of the dice gave, and the report is true.
  claim if result is some(split) {
    sister = @cells[old @cells.size]
    sister.pilot.heading == steering.next_dice(old @luck).heading
      and @luck == old @luck.after(1)
      and (split.id, split.sister, split.given) == (id, sister.id, sister.food)
      and split.kept + split.given == split.before
      and every cell in @cells {
        if cell.id == id { cell.food == split.kept }
      }
  }

  if not @can_divide(id, pool) { return none }
  @split(@cells.partition_point(other => other.id < id))
}

fn Colony.split(edit self, index: Size) -> Split {
  proved require index < @cells.size < most_cells and @cells[index].food >= food_to_share

  edit mother = @cells[index]
  before = mother.food
  sister = mother.divide(@next_id, Dice.throw(edit @luck).heading)
  split = Split { id: mother.id, sister: sister.id, before, kept: mother.food, given: sister.food }
  @next_id += 1
  @cells.push(sister)
  split
}

fn Colony.clear_the_dead(edit self) {
  claim identical(@cells, old @cells.filter(cell => cell.food > 0))
  claim @cells.sum(food_of) == old @cells.sum(food_of)

  for done, cell in @cells {
    // A plot counts the survivors so far, and all the cells that are still to come.
    invariant every index, plot in @mats.plots {
      plot.tenants
        == @cells[..done].filter(other => other.food > 0).count(other => lives_on(other, index))
          + @cells[done..].count(other => lives_on(other, index))
    }

    if cell.food == 0 and cell.stage != :swimming { @mats.vacate(cell.at) }
  }

  @cells.retain(cell => cell.food > 0)
}
