// Everything that's simulated. It all lives on the CPU, so it outlasts the loss of a GPU.
import math { tau }
import ./cell { Cell }
import ./colony { Colony, Split, most_cells }
import ./luck { Luck }
import ./map { Place, place }
import ./pool { Pool }
import ./race { Race, Result, Team, racer_count }
import ./species { Species }
import ./springs { Spring }
import ./temperature { Temperature }

pub const ticks_per_second = 30

// Most of them land on rock.
const first_spores_of_each_species = 2000

// A few more keep blowing in, so a species that has died out comes back once there's water to suit
// it.
const ticks_between_spores = 6

const most_results = 3

// `is_memory_on` is the Memory switch. While it's off, swimmers forget their past at every tick,
// unless they're racing. `race` is running or has just finished, and `earlier_results` are from
// before it. `wind` decides where spores land.
pub type World {
  pub pool: Pool,
  pub is_memory_on: Bool = true,
  pub readonly colony: Colony,
  pub readonly ticks: Size = 0,
  pub readonly race: Race? = none,
  earlier_results: List<Result> = [],
  wind: Luck,
}

pub fn World.new(spring: Spring, seed: u32) -> World {
  var world = World { pool: spring.pool(), colony: Colony(seed), wind: Luck(~seed) }
  for _ in 0..first_spores_of_each_species { world.drop_spores() }
  world
}

fn World.drop_spores(edit self) {
  for species in Species.all {
    at = place(@wind.fraction() * map.width, @wind.fraction() * map.height)
    @colony.drop_spore(species, at, @pool)
  }
}

// Drops three spores of each species in a circle.
pub fn World.sprinkle(edit self, center: Place, radius: F64) {
  for species in Species.all {
    for _ in 0..3 {
      (angle, distance) = (@wind.fraction() * tau, @wind.fraction().sqrt() * radius)
      @colony.drop_spore(species, center + place(angle.cos(), angle.sin()) * distance, @pool)
    }
  }
}

pub fn World.stir(edit self, center: Place, radius: F64, stride: Place) {
  @colony.stir(center, radius, stride, @pool)
}

// It's none if the cell can't be divided.
pub fn World.divide_cell(edit self, id: Size) -> Split? { @colony.divide_now(id, @pool) }

// Why a race can't start.
pub type Refusal = on_land | comfortable(Species) | crowded

spec fn is_fresh(cell: Cell, id: Int, species: Species, at: Place, water: Temperature) -> Bool {
  cell.id == id
    and cell.food == 13
    and identical(cell, Cell(cell.id, species, at, cell.pilot.heading, water))
}

// This calls off any race that's running, unless it's refused.
pub fn World.start_race(edit self, species: Species, at: Place) -> Refusal? {
  claim result
    == if not old @pool.basin.is_water(at) {
      some(Refusal.on_land)
    } else if species.is_comfortable(old @pool.heat.at(at)) {
      some(Refusal.comfortable(species))
    } else if old @colony.cells.size > 31_800 {
      some(Refusal.crowded)
    } else {
      none
    }

  claim if result is not none { identical(self, old self) }

  // Racing isn't shaping, and no other cell is touched.
  spec count = old @colony.cells.size
  claim identical(@pool, old @pool)
  claim if result is none {
    @colony.cells.size == count + 200 and identical(@colony.cells[..count], old @colony.cells)
  }

  // The new cells are the ones that the race watches. They're fresh spores at that very spot, and
  // differ only in their ids and in the headings that the dice gave.
  spec first_id = old @colony.next_id
  claim if result is none {
    identical(@race, some(Race(species, at, @pool.heat.at(at), first_id)))
  }

  claim if result is none {
    every index in count..@colony.cells.size {
      is_fresh(@colony.cells[index], first_id + index - count, species, at, @pool.heat.at(at))
    }
  }

  water = @pool.water_at(at) else return :on_land
  if species.is_comfortable(water) { return :comfortable(species) }
  if @colony.cells.size + racer_count > most_cells { return :crowded }
  @close_race()
  @race = Race(species, at, water, @colony.next_id)
  for released in 0..racer_count {
    invariant @colony.cells.size == count + released and @colony.next_id == first_id + released
    invariant every index in count..@colony.cells.size {
      is_fresh(@colony.cells[index], first_id + index - count, species, at, water)
    }

    @colony.drop_spore(species, at, @pool)
  }

  none
}

// A race that's still running is called off, and leaves no result.
pub fn World.close_race(edit self) {
  @earlier_results = @results()
  @race = none
}

// The last few finished races, newest first.
pub fn World.results(self) -> List<Result> {
  claim result.size <= 3

  var results = @earlier_results
  if @race is some(latest) and latest.result() is some(result) { results.insert(0, result) }
  results.truncate(most_results)
  results
}

// It's none unless the cell is still racing.
pub fn World.team_of(self, id: Size) -> Team? { (try @race).team_of(id) }

// This is called after whatever may move a racer, change its water or starve it.
pub fn World.judge_race(edit self) {
  claim Race.judge.calls.size == if old @race is none { 0 } else { 1 }
  claim before Race.judge(_, cells, water) {
    identical(cells, old @colony) and identical(water, old @pool)
  }

  if edit @race is some(running) { running.judge(@colony, @pool) }
}

pub fn World.step(edit self) {
  // The cells swim once, in the pool that the viewer sees, and no current carries them.
  claim Colony.swim.calls.size == 1
  claim every Colony.swim(_, water, is_memory_on, _) returned _ {
    identical(water, @pool) and is_memory_on == old @is_memory_on
  }

  claim never uses Cell.drift

  // They also get this tick's turns, once, in that same pool.
  claim Colony.live.calls.size == 1
  claim every Colony.live(_, water, tick) returned _ { identical(water, @pool) and tick == @ticks }
  claim @ticks == old @ticks + 1

  // Racers are judged in the new water, after their stroke, and after their turn. So none passes
  // through good water unseen, and one that gets there on its last crumb is Home.
  claim World.judge_race.calls.size == 3
  claim before Colony.swim(_, _, _, _) { World.judge_race.calls.size == 1 }
  claim before Colony.live(_, _, _) { World.judge_race.calls.size == 2 }
  claim Race.tick.calls.size == if old @race is none { 0 } else { 1 }
  claim every Colony.swim(_, _, _, racing) returned _ { racing?.first_id == old @race?.first_id }

  // Time alone opens, moves and closes no source, and doesn't forget that the pool was shaped.
  claim identical(@pool.sources, old @pool.sources) and @pool.is_shaped == old @pool.is_shaped

  @ticks += 1
  @pool.step()
  @judge_race()
  @colony.swim(@pool, @is_memory_on, @race)
  @judge_race()
  @colony.live(@pool, @ticks)
  @judge_race()
  if edit @race is some(running) { running.tick() }
  if @ticks % ticks_between_spores == 0 { @drop_spores() }
}
