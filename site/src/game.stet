// A world as it's being played: its clock, the stroke that the viewer is making, and the cell that
// they're following.
import ./inbox { Request }
import ./rules/journey { History, Journey }
import ./rules/map { Place }
import ./rules/pool { Pool }
import ./rules/race { Team }
import ./rules/species { Species }
import ./rules/springs { Spring }
import ./rules/tools { Stroke }
import ./rules/world { Refusal, World, ticks_per_second }

pub const first_racers = Species.lemon

// `part_of_tick` is the time that has passed since the last tick, in ticks. `picked` is the id of
// the swimmer that the Follow tool has come down on. It isn't followed until the press ends, since
// that may turn out to be a pinch. `start_line` is where the Race tool has come down, and waits in
// the same way. `racers` is the species that it will release, and `refusal` is for its last tap.
pub type Game {
  pub readonly world: World,
  pub readonly part_of_tick: F64 = 0.0,
  pub readonly journey: Journey? = none,
  pub readonly refusal: Refusal? = none,
  history: History = History(),
  stroke: Stroke? = none,
  picked: Size? = none,
  start_line: Place? = none,
  racers: Species = first_racers,
}

pub fn Game.new(spring: Spring) -> Game {
  Game { world: World(spring, u32(Random.below(1_000_000))) }
}

pub fn Game.handle(edit self, request: Request) {
  claim request is :start_over(_) or World.new never called

  // Only the end of a press with Race starts one, and not once it has been dragged or canceled.
  claim before World.start_race(_, _, _) {
    request is :release(_, _) and old @start_line is not none
  }

  claim if @start_line is not none { request is :press(:race, _) or old @start_line is not none }
  claim if request is :drag | :cancel | :release(_, _) { @start_line is none }

  // However a press ends, it takes no source away once it has lasted over half a second.
  claim before Pool.close_newest(_) { request is :release(_, seconds_down) and seconds_down <= 0.5 }

  // Picking a cell to follow, or leaving it, changes no cell and throws none of the dice.
  claim if request is :follow_wanderer | :follow_another | :stop_following | :press(:follow, _) {
    identical(@world, old @world)
  }

  claim if request is :release(_, _) and old @stroke is none and old @start_line is none {
    identical(@world, old @world)
  }

  // Only Divide divides a cell. It's the followed one, and nothing else in the world changes.
  claim before World.divide_cell(_, _) { request is :divide }
  claim if request is :divide {
    if old @journey is some(followed)
        and old @world.colony.can_divide(followed.cell.id, old @world.pool) {
      (old @world.colony).has_one_split_in(@world.colony, followed.cell.id)
        and identical(@world.pool, old @world.pool)
        and identical(@world.race, old @world.race)
    } else {
      identical(self, old self)
    }
  }

  match request {
    :start_over(spring) => self = Game { ..Game(spring), racers: @racers }
    :follow_wanderer => @follow_next(:with_memory)
    :follow_another if @journey?.team == :with_memory => @follow_next(:without_memory)
    :follow_another => @follow_next(:with_memory)
    :stop_following => @journey = none
    :divide => @divide_followed()
    :choose_racers(species) => (@racers, @refusal) = (species, none)
    :close_race => @world.close_race()
    :press(:race, at) => @start_line = at
    :press(:follow, at) => @picked = journey.nearest_swimmer(@world, at)
    :press(tool, at) => @stroke = Stroke.begin(tool, at, edit @world)
    :drag => {
      if edit @stroke is some(stroke) { stroke.start_dragging(edit @world) }
      @start_line = none
    }
    :hold(at, seconds) => @hold(at, seconds)
    :release(at, seconds_down) => {
      @hold(at, 0.0)
      if @stroke.take() is some(stroke) { stroke.finish(seconds_down, edit @world) }
      if @picked.take() is some(id) { @follow_picked(id) }
      if @start_line.take() is some(spot) { @refusal = @world.start_race(@racers, spot) }
    }
    :cancel => {
      if @stroke.take() is some(stroke) { stroke.cancel(edit @world) }
      (@picked, @start_line) = (none, none)
    }
  }
}

fn Game.follow_picked(edit self, id: Size) {
  @history.add(id, @world)
  earlier = replace(edit @journey, journey.of_cell(@world, id)) else return
  if edit @journey is some(followed) { followed.keep_sister_of(earlier) }
}

// Follows a racer if any is Out, and otherwise a wanderer. The last racer keeps its trail.
fn Game.follow_next(edit self, team: Team) {
  current = @journey?.cell.id
  match journey.next_racer(@world, team, current, history: @history) {
    some(id) => if current != id { @journey = journey.of_cell(@world, id) }
    none => @journey = journey.of_wanderer(@world, current, history: @history)
  }

  if @journey is some(followed) { @history.add(followed.cell.id, @world) }
}

fn Game.divide_followed(edit self) {
  if edit @journey is some(followed) and @world.divide_cell(followed.cell.id) is some(split) {
    followed.record_split(split, @world)
  }
}

fn Game.hold(edit self, at: Place, seconds: F64) {
  if edit @stroke is some(stroke) { stroke.hold(at, seconds, edit @world) }
}

pub fn Game.advance(edit self, seconds: F64, has_memory: Bool) {
  @world.has_memory = has_memory
  if edit @journey is some(followed) { followed.catch_up(@world) }
  @part_of_tick += seconds * ticks_per_second
  while @part_of_tick >= 1.0 {
    @world.step()
    if edit @journey is some(followed) { followed.observe(@world) }
    @part_of_tick -= 1.0
  }
}

pub fn Game.seconds(self) -> F64 { (F64(@world.ticks) + @part_of_tick) / ticks_per_second }
