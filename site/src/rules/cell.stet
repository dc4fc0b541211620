// One microbe.
import math { tau }
import ./basin { Basin }
import ./map { Place, place }
import ./species { Species }
import ./steering { Dice, Heading, Pilot }
import ./temperature { Temperature }

// How far a swimmer goes in one tick, for each heading. Its speed never varies.
const strokes: List<Place> = List.filled_by(256, heading => {
  angle = F64(heading) * tau / 256.0
  place(angle.cos(), angle.sin()) * 0.1
})

// `run_ticks` counts the ticks since its last tumble.
pub type Cell {
  pub readonly id: Size,
  pub readonly species: Species,
  pub readonly at: Place,
  pub readonly was_at: Place,
  pub readonly pilot: Pilot,
  pub readonly run_ticks: Size = 0,
}

pub fn Cell.new(
  id: Size,
  species: Species,
  at: Place,
  heading: Heading,
  water: Temperature,
) -> Cell {
  Cell { id, species, at, was_at: at, pilot: Pilot(heading, species.discomfort(water)) }
}

// One tick of swimming. The shore doesn't turn a cell, but only stops it, until it notices that
// nothing is improving and tumbles away.
pub fn Cell.swim(edit self, water: Temperature, dice: Dice, basin: Basin) {
  claim @pilot.heading
    == if steering.tumbles(old @pilot, @species.discomfort(water), dice) {
      dice.heading
    } else {
      old @pilot.heading
    }

  @was_at = @at
  if @pilot.steer(@species.discomfort(water), dice) {
    @run_ticks = 0
    return
  }

  @run_ticks += 1
  ahead = @at + strokes[@pilot.heading]
  if basin.is_water(ahead) { @at = ahead }
}
