// Run and tumble. This module knows nothing of places or of the pool, so it has no goal to aim at,
// and no other module can write a Pilot's heading.
import ./luck { Luck }
import ./temperature { Discomfort }

// The chances, out of 256, that a swimmer tumbles in one tick.
const chance_if_improving = 12
const chance_otherwise = 32

// A direction, in 256ths of a turn.
pub type Heading = u8

// One tick's luck. It's thrown before the swimmer senses anything.
pub data Dice { roll: u8, heading: Heading }

pub fn Dice.throw(edit luck: Luck) -> Dice {
  bits = luck.bits()
  Dice { roll: u8.wrap(bits), heading: u8.wrap(bits >> 8) }
}

// The dice that this luck gives next.
pub spec fn next_dice(luck: Luck) -> Dice {
  var trial = luck
  Dice.throw(edit trial)
}

// `memory` is an average of the last few ticks' discomfort.
pub type Pilot {
  pub readonly heading: Heading,
  pub readonly memory: Discomfort,
  pub readonly is_improving: Bool = false,
}

pub fn Pilot.new(heading: Heading, now: Discomfort) -> Pilot { Pilot { heading, memory: now } }

// Senses the water, and returns whether the swimmer tumbles.
pub fn Pilot.steer(edit self, now: Discomfort, dice: Dice) -> Bool {
  claim @is_improving == (now < old @memory)
  claim result == (dice.roll < if @is_improving { 12 } else { 32 })

  // A run is dead straight, and a tumble takes whatever heading the dice gave.
  claim @heading == if result { dice.heading } else { old @heading }

  // The past that it remembers is its own, and is recent: half of it fades at every tick. It never
  // fades faster either, or a swimmer could be made forgetful in some water and not in other.
  claim min(now, old @memory) <= @memory <= max(now, old @memory)
  claim (@memory - now).abs() == (old @memory - now).abs() / 2

  @is_improving = now < @memory
  @memory = now + (@memory - now) / 2
  chance = if @is_improving { chance_if_improving } else { chance_otherwise }
  if dice.roll >= chance { return false }
  @heading = dice.heading
  true
}

// Replaces the past with the present, so that nothing can seem to be improving.
pub fn Pilot.forget(edit self, now: Discomfort) {
  claim @memory == now and @heading == old @heading

  @memory = now
}

pub spec fn tumbles(pilot: Pilot, now: Discomfort, dice: Dice) -> Bool {
  var trial = pilot
  trial.steer(now, dice)
}

pub spec fn steered(pilot: Pilot, now: Discomfort, dice: Dice) -> Pilot {
  var trial = pilot
  _ = trial.steer(now, dice)
  trial
}

// Take any two swimmers with the same luck, however near to home each is, and whichever way it
// faces.
pub proof fn only_the_comparison_matters(
  a: Pilot,
  a_now: Discomfort,
  b: Pilot,
  b_now: Discomfort,
  dice: Dice,
) {
  // If they agree on whether things are improving, they make the same choice.
  claim if (a_now < a.memory) == (b_now < b.memory) {
    tumbles(a, a_now, dice) == tumbles(b, b_now, dice)
  }

  // Good news never cuts a run short.
  claim if a_now < a.memory and tumbles(a, a_now, dice) { tumbles(b, b_now, dice) }
}
