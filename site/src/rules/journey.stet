// The story of one cell. It only watches, so a cell that's followed behaves like any other.
import ./cell { Cell }
import ./colony { Split, remembers }
import ./map { Place }
import ./race { Team }
import ./temperature { Temperature }
import ./world { World, ticks_per_second }

const most_legs = 300
pub const ticks_per_reading = 6
pub const most_readings = 200
const seconds_with_sister = 5

// A straight piece of the trail, along which the cell's opinion didn't change. The trail has a gap
// wherever stirring carried the cell.
pub data Leg { from: Place, to: Place, is_improving: Bool, ends_in_tumble: Bool = false }

// A cell that's picked out until the world's clock reaches this tick.
data Spotlit { id: Size, until_tick: Size }

pub data Tally { ticks: Size = 0, tumbles: Size = 0 }

pub fn Tally.seconds_per_tumble(self) -> F64? {
  if @tumbles == 0 { none } else { F64(@ticks) / F64(@tumbles) / ticks_per_second }
}

// `cell` and `water` are as they were last seen, and `water` is none under rock. `readings` are the
// latest temperatures that the cell has swum in, and `readings_dropped` counts those before them.
// `team` is the one that it was found racing in, and stays when it's no longer racing.
// `has_memory` goes by that team while it's racing, and otherwise by the switch.
// `can_divide` says whether the viewer may divide it. `spotlit_sister` is its newest, for a while.
pub type Journey {
  pub readonly cell: Cell,
  pub readonly water: Temperature?,
  pub readonly is_alive: Bool = true,
  pub readonly team: Team? = none,
  pub readonly is_racing: Bool = false,
  pub readonly has_memory: Bool = true,
  pub readonly legs: List<Leg> = [],
  pub readonly readings: List<Temperature> = [],
  pub readonly readings_dropped: Size = 0,
  pub readonly improving: Tally = Tally {},
  pub readonly otherwise: Tally = Tally {},
  pub readonly last_split: Split? = none,
  pub readonly can_divide: Bool = false,
  pub readonly is_colony_full: Bool = false,
  spotlit_sister: Spotlit? = none,
}

fn Journey.new(cell: Cell, world: World) -> Journey {
  var journey = Journey { cell, water: none, team: world.team_of(cell.id) }
  journey.see(cell, world)
  journey
}

// It's none if the cell has died.
pub fn of_cell(world: World, id: Size) -> Journey? { Journey(try world.colony.find(id), world) }

// Where to draw the cell, this fraction of the way through a tick.
pub fn Journey.head(self, part: F64) -> Place {
  if @is_alive { @cell.between_ticks(part) } else { @cell.at }
}

// This is called after the tools have been used, so that their work isn't taken for swimming.
pub fn Journey.catch_up(edit self, world: World) {
  seen = world.colony.find(@cell.id) else return
  @see(seen, world)
}

fn Journey.see(edit self, seen: Cell, world: World) {
  (@cell, @water) = (seen, world.pool.water_at(seen.at))
  @is_racing = world.team_of(seen.id) is not none
  @has_memory = remembers(seen.id, world.is_memory_on, world.race)
  @can_divide = world.colony.can_divide(seen.id, world.pool)
  @is_colony_full = world.colony.is_full()
}

pub fn Journey.record_split(edit self, split: Split, world: World) {
  // Its trail and its figures are kept.
  claim identical(self, Journey { ..old self, last_split: split, spotlit_sister: @spotlit_sister })

  @last_split = split
  @spotlit_sister = Spotlit {
    id: split.sister,
    until_tick: world.ticks + seconds_with_sister * ticks_per_second,
  }
}

// The sister that it has just parted from, if she's alive. She may outlive it.
pub fn Journey.sister(self, world: World) -> Cell? {
  spotlit = try @spotlit_sister
  if world.ticks < spotlit.until_tick { world.colony.find(spotlit.id) } else { none }
}

// Picking the same cell again starts its story afresh, but it hasn't stopped being followed.
pub fn Journey.keep_sister_of(edit self, earlier: Journey) {
  if earlier.cell.id == @cell.id { @spotlit_sister = earlier.spotlit_sister }
}

// This is called after each of the world's steps.
pub fn Journey.observe(edit self, world: World) {
  seen = world.colony.find(@cell.id) else {
    (@is_alive, @is_racing, @can_divide) = (false, false, false)
    return
  }

  if @cell.stage == :swimming { @record_swim(seen) }
  @see(seen, world)
  if world.colony.splits.first_where(split => split.id == seen.id) is some(split) {
    @record_split(split, world)
  }

  if seen.stage == :swimming and world.ticks % ticks_per_reading == 0 and @water is some(water) {
    @readings.push(water)
  }

  if @readings.size > most_readings {
    _ = @readings.remove(0)
    @readings_dropped += 1
  }
}

fn Journey.record_swim(edit self, seen: Cell) {
  leg = Leg {
    from: @cell.at,
    to: seen.at,
    is_improving: seen.pilot.is_improving,
    ends_in_tumble: seen.run_ticks == 0,
  }

  edit tally = if leg.is_improving { @improving } else { @otherwise }
  tally.ticks += 1
  if leg.ends_in_tumble { tally.tumbles += 1 }
  @extend_trail(leg)
}

fn Journey.extend_trail(edit self, leg: Leg) {
  if @legs.last() is some(last)
      and last.to == leg.from
      and not last.ends_in_tumble
      and last.is_improving == leg.is_improving {
    @legs[@legs.size - 1] = Leg { ..leg, from: last.from }
  } else {
    @legs.push(leg)
  }

  if @legs.size > most_legs { _ = @legs.remove(0) }
}
