// One microbe.
import math { tau }
import ./basin { Basin }
import ./map { Place, place }
import ./mats { Mats }
import ./species { Species }
import ./steering { Dice, Heading, Pilot }
import ./temperature { Temperature }

// How far a swimmer goes in one tick, for each heading. Its speed never varies.
const strokes: List<Place> = List.filled_by(256, heading => {
  angle = F64(heading) * tau / 256.0
  place(angle.cos(), angle.sin()) * 0.1
})

pub const spore_food = 13
pub const food_to_divide = 24
pub const food_to_share = 2
pub const most_food = 31

// A swimmer that has been this far from its favorite temperature is weary, and will squeeze into a
// full mat. Otherwise those born in a ring would take nearly every plot, and a long journey would
// seldom pay.
const far_from_home = 25 * temperature.degree

// These are for each of a settled cell's turns.
const chance_of_burial = 0.004
const chance_of_letting_go = 0.12

pub type Food = Int where 0 <= it <= most_food

// A buried cell is one that sinter has grown over. It keeps its plot until its food runs
// out.
pub type Stage = swimming | settled | buried

// `run_ticks` counts the ticks since its last tumble.
pub type Cell {
  pub readonly id: Size,
  pub readonly species: Species,
  pub readonly at: Place,
  pub readonly was_at: Place,
  pub readonly pilot: Pilot,
  pub readonly run_ticks: Size = 0,
  pub readonly food: Food = spore_food,
  pub readonly stage: Stage = :swimming,
  has_divided: Bool = false,
  is_weary: Bool = false,
}

pub fn Cell.new(
  id: Size,
  species: Species,
  at: Place,
  heading: Heading,
  water: Temperature,
) -> Cell {
  claim not result.is_weary

  Cell { id, species, at, was_at: at, pilot: Pilot(heading, species.discomfort(water)) }
}

// One tick of swimming. The shore doesn't turn a cell, but only stops it, until it notices that
// nothing is improving and tumbles away.
pub fn Cell.swim(edit self, water: Temperature, dice: Dice, basin: Basin) {
  spec felt = old @species.discomfort(water)
  spec tumbles = steering.tumbles(old @pilot, felt, dice)
  claim @pilot == steering.steered(old @pilot, felt, dice)
  claim @pilot.heading == if tumbles { dice.heading } else { old @pilot.heading }
  claim (@run_ticks == 0) == tumbles

  // Only a tumble or the shore costs it a stroke, so its speed can't do the steering.
  spec next = old @at + strokes[old @pilot.heading]
  claim identical(@at, if tumbles or not basin.is_water(next) { old @at } else { next })

  // Only water that's over 25 degrees from its favorite wearies it.
  claim @is_weary == (old @is_weary or felt > 25 * temperature.degree)
  claim (@species, @stage, @food, @has_divided) == old (@species, @stage, @food, @has_divided)

  discomfort = @species.discomfort(water)
  if discomfort > far_from_home { @is_weary = true }
  @was_at = @at
  if @pilot.steer(discomfort, dice) {
    @run_ticks = 0
    return
  }

  @run_ticks += 1
  ahead = @at + strokes[@pilot.heading]
  if basin.is_water(ahead) { @at = ahead }
}

// This cell after a tick of swimming, for claims to compare with.
pub fn Cell.swum(self, water: Temperature, dice: Dice, basin: Basin, has_memory: Bool) -> Cell {
  var trial = self
  if not has_memory { trial.forget(water) }
  trial.swim(water, dice, basin)
  trial
}

pub fn Cell.forget(edit self, water: Temperature) {
  claim @pilot.heading == old @pilot.heading and @pilot.memory == @species.discomfort(water)
  claim identical(self, Cell { ..old self, pilot: @pilot })

  @pilot.forget(@species.discomfort(water))
}

// How many tenants it adds to the plot under it.
pub spec fn Cell.tenancy(self) -> Int {
  if @stage == :swimming { 0 } else { 1 }
}

// A comfortable swimmer settles if the plot under it has space, and a settled cell whose water has
// turned bad soon lets go. `roll` is a random fraction.
pub fn Cell.settle_or_leave(edit self, is_comfortable: Bool, roll: F64, edit mats: Mats) {
  proved require mats.tenants_at(@at) >= @tenancy()
  claim mats.differs_by(old mats, @at, @tenancy() - old @tenancy())
  claim if old @stage == :swimming and @stage != :swimming { is_comfortable }
  claim identical(self, Cell { ..old self, stage: @stage, was_at: @was_at, is_weary: @is_weary })

  // Only a weary swimmer joins another cell on its plot.
  spec tenants = old mats.tenants_at(@at)
  claim if old @stage == :swimming {
    has_space = tenants == 0 or (tenants == 1 and old @is_weary)
    if is_comfortable and has_space { @stage == :settled } else { identical(self, old self) }
  }

  // One journey earns one squeeze.
  claim @is_weary == (old @is_weary and not (old @stage == :swimming and @stage == :settled))

  // Sinter only buries a cell that's at home, and then it never lets go.
  claim if old @stage == :settled {
    (@stage == :buried) == (is_comfortable and roll < 0.004)
      and (@stage == :swimming) == (not is_comfortable and roll < chance_of_letting_go)
  }

  claim if old @stage == :buried { @stage == :buried }

  match @stage {
    :swimming => if is_comfortable and mats.occupy(@at, @species, squeezes: @is_weary) {
      (@stage, @was_at, @is_weary) = (:settled, @at, false)
    }
    :settled if is_comfortable => if roll < chance_of_burial { @stage = :buried }
    :settled => if roll < chance_of_letting_go { @lift_off(edit mats) }
    :buried => {}
  }
}

pub fn Cell.lift_off(edit self, edit mats: Mats) {
  proved require mats.tenants_at(@at) >= @tenancy()
  claim mats.differs_by(old mats, @at, -old @tenancy())
  claim identical(self, Cell { ..old self, stage: :swimming })

  if @stage != :swimming { mats.vacate(@at) }
  @stage = :swimming
}

// Moving water carries a swimmer along, and doesn't turn it.
pub fn Cell.drift(edit self, offset: Place, basin: Basin) {
  claim identical(self, Cell { ..old self, at: @at, was_at: @was_at })
  claim identical(@at, if basin.is_water(old @at + offset) { old @at + offset } else { old @at })

  if basin.is_water(@at + offset) { (@at, @was_at) = (@at + offset, @was_at + offset) }
}

// Returns how much it ate.
pub fn Cell.eat(edit self) -> Food {
  meal = min(most_food - @food, 2)
  @food += meal
  meal
}

// Returns how much it burned.
pub fn Cell.burn(edit self) -> Food {
  crumb = min(@food, 1)
  @food -= crumb
  crumb
}

// Every cell that settles and feeds divides once. It goes on doing so only while it has room.
pub fn Cell.is_ready_to_divide(self, mats: Mats) -> Bool {
  claim result == (@stage == :settled and @food >= 24 and (if @has_divided { mats.has_room(@at) }))

  @stage == :settled and @food >= food_to_divide and (not @has_divided or mats.has_room(@at))
}

// The daughter that stays is as her mother was but for her food, and the other sets off from the
// same place with the same past.
pub spec fn Cell.is_split_into(self, stays: Cell, leaves: Cell) -> Bool {
  stays.food + leaves.food == @food
    and 0 <= stays.food - leaves.food <= 1
    and identical(stays, Cell { ..self, food: stays.food, has_divided: true })
    and leaves.species == @species
    and leaves.stage == :swimming
    and identical(leaves.at, @at)
    and leaves.pilot.memory == @pilot.memory
    and not leaves.has_divided
    and not leaves.is_weary
}

// This cell becomes one daughter, and goes on as it was. The other is returned, and swims away.
pub fn Cell.divide(edit self, id: Size, heading: Heading) -> Cell {
  proved require @food >= food_to_share
  claim @food + result.food == old @food
  claim 0 <= @food - result.food <= 1

  // Neither daughter is born starving, or of another species.
  claim @food >= 1 and result.food >= 1
  claim if old @food >= 24 { @food >= 12 and result.food >= 12 }
  claim @species == old @species and result.species == @species
  claim result.pilot.heading == heading
  claim (old self).is_split_into(self, result)

  share = @food / 2
  @food -= share
  @has_divided = true
  Cell {
    id,
    species: @species,
    at: @at,
    was_at: @was_at,
    pilot: Pilot(heading, @pilot.memory),
    food: share,
  }
}

// Where to draw it, this fraction of the way through a tick.
pub fn Cell.between_ticks(self, part: F64) -> Place { @was_at.mix(@at, part) }
