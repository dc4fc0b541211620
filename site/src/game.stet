// A world as it's being played: its clock, the press that the viewer is making, and the cell that
// they're following.
import ./inbox { Request }
import ./rules/journey { Journey }
import ./rules/map { Place }
import ./rules/picking { History }
import ./rules/pool { Pool }
import ./rules/press { Press }
import ./rules/species { Species }
import ./rules/springs { Spring }
import ./rules/world { Refusal, World, ticks_per_second }

pub const first_racers = Species.lemon

// `part_of_tick` is the time that has passed since the last tick, in ticks. `racers` is the species
// that the Race tool will release, and `refusal` is for its last tap.
pub type Game {
  pub readonly world: World,
  pub readonly part_of_tick: F64 = 0.0,
  pub readonly journey: Journey? = none,
  pub readonly refusal: Refusal? = none,
  history: History = History(),
  press: Press? = none,
  racers: Species = first_racers,
}

pub fn Game.new(spring: Spring) -> Game {
  Game { world: World(spring, u32(Random.below(1_000_000))) }
}

spec fn Game.has_race_tap(self) -> Bool { @press is some(press) and press.is_race_tap() }

spec fn Game.has_hands_on(self) -> Bool { @press is some(press) and press.is_hands_on() }

pub fn Game.handle(edit self, request: Request) {
  claim request is :start_over(_) or World.new never called

  // Only the end of a press with Race starts one, and not once it has been dragged or canceled.
  claim before World.start_race(_, _, _) { request is :release(_, _) and old @has_race_tap() }

  claim if @has_race_tap() { request is :press(:race, _) or old @has_race_tap() }
  claim if request is :drag | :cancel | :release(_, _) { not @has_race_tap() }

  // However a press ends, it takes no source away once it has lasted over half a second.
  claim before Pool.close_in_hand(_) {
    request is :release(_, seconds_down) and seconds_down <= 0.5
  }

  // Picking a cell to follow, or leaving it, changes no cell and throws none of the dice.
  claim if request is :follow_wanderer | :follow_another | :stop_following | :press(:follow, _) {
    identical(@world, old @world)
  }

  claim if request is :release(_, _) and not old @has_hands_on() and not old @has_race_tap() {
    identical(@world, old @world)
  }

  // Only Divide divides a cell. It's the followed one, and nothing else in the world changes.
  claim before World.divide_cell(_, _) { request is :divide }
  claim if request is :divide {
    if old @journey is some(followed)
        and old @world.colony.can_divide(followed.cell.id, old @world.pool) {
      (old @world.colony).has_one_split_in(@world.colony, followed.cell.id)
        and identical(@world.pool, old @world.pool)
        and identical(@world.race, old @world.race)
    } else {
      identical(self, old self)
    }
  }

  match request {
    :start_over(spring) => self = Game { ..Game(spring), racers: @racers }
    :follow_wanderer => @follow_next(picking.for_follow(@world, @journey, @history))
    :follow_another => @follow_next(picking.for_another(@world, @journey, @history))
    :stop_following => @journey = none
    :divide => @divide_followed()
    :choose_racers(species) => (@racers, @refusal) = (species, none)
    :close_race => @world.close_race()
    :press(tool, at) => @press = Press.begin(tool, at, edit @world)
    :drag => if edit @press is some(press) { press.start_dragging(edit @world) }
    :hold(at, seconds) => if edit @press is some(press) { press.hold(at, seconds, edit @world) }
    :release(at, seconds_down) => @release(at, seconds_down)
    :cancel => if @press.take() is some(press) { press.cancel(edit @world) }
  }
}

fn Game.release(edit self, at: Place, seconds_down: F64) {
  var press = @press.take() else return
  press.hold(at, 0.0, edit @world)
  match press.finish(seconds_down, edit @world) {
    :done => {}
    :follow(id) => @follow_tapped(id)
    :race_from(spot) => @refusal = @world.start_race(@racers, spot)
  }
}

// A tap starts a new trail, even for the cell that's being followed.
fn Game.follow_tapped(edit self, id: Size) {
  @history.add(id, @world)
  earlier = replace(edit @journey, journey.of_cell(@world, id)) else return
  if edit @journey is some(followed) { followed.keep_sister_of(earlier) }
}

// The last racer that's Out is picked again, and keeps its trail.
fn Game.follow_next(edit self, picked: Size?) {
  id = picked else {
    @journey = none
    return
  }

  @history.add(id, @world)
  if @journey?.cell.id != id { @journey = journey.of_cell(@world, id) }
}

fn Game.divide_followed(edit self) {
  if edit @journey is some(followed) and @world.divide_cell(followed.cell.id) is some(split) {
    followed.record_split(split, @world)
  }
}

pub fn Game.advance(edit self, seconds: F64, is_memory_on: Bool) {
  @world.is_memory_on = is_memory_on
  if edit @journey is some(followed) { followed.catch_up(@world) }
  @part_of_tick += seconds * ticks_per_second
  while @part_of_tick >= 1.0 {
    @world.step()
    if edit @journey is some(followed) { followed.observe(@world) }
    @part_of_tick -= 1.0
  }
}

pub fn Game.seconds(self) -> F64 { (F64(@world.ticks) + @part_of_tick) / ticks_per_second }
