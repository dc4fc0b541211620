// What the followed cell's journey records, whatever the tools do to it.
import ../game { Game, drag, follow_cell, following_a_wanderer, journey_of, racing_from }
import ../inbox { Request }
import ../rules/cell { Cell, Stage }
import ../rules/luck { Luck }
import ../rules/map { place }
import ../rules/tools { Tool }
import ../rules/world { ticks_per_second }

fn trail_length(game: Game) -> F64 {
  journey_of(game).legs.sum(leg => (leg.to - leg.from).length())
}

// The followed cell as the world has it. It's none once it has died.
fn real_cell(game: Game) -> Cell? {
  id = journey_of(game).cell.id
  game.world.colony.cells.first_where(cell => cell.id == id)
}

fn ticks_tallied(game: Game) -> Int {
  journey_of(game).improving.ticks + journey_of(game).otherwise.ticks
}

test "stirring a followed cell doesn't draw it a run that it never swam" {
  var game = following_a_wanderer()
  (start, length) = (journey_of(game).cell.at, trail_length(game))
  drag(edit game, :stir, start, start + place(15.0, 0.0))
  game.advance(1.0 / ticks_per_second, true)
  expect journey_of(game).cell.at.x > start.x + 5.0
  expect trail_length(game) - length < 0.11
}

test "a followed cell that's stirred during a pause is shown where it now is" {
  var game = following_a_wanderer()
  start = journey_of(game).cell.at
  drag(edit game, :stir, start, start + place(15.0, 0.0))
  game.advance(0.0, true)
  expect journey_of(game).cell.at.x > start.x + 5.0
  expect game.world.pool.water_at(journey_of(game).cell.at) == journey_of(game).water
}

test "a journey has each stroke that its cell swims and no other, whatever the tools do to it" {
  set_time_limit(120s)
  var game = following_a_wanderer(), hand = Luck(2)
  for round in 0..42 {
    stage: Stage = if round % 2 == 0 { :swimming } else { :settled }
    cells = game.world.colony.cells.filter(cell => cell.stage == stage)
    chosen = cells[Int(hand.bits()) % cells.size]
    follow_cell(edit game, chosen.id)
    for tick in 0..30 {
      if tick == 10 and real_cell(game) is some(cell) {
        stride = (place(hand.fraction(), hand.fraction()) - 0.5) * 8.0
        drag(
          edit game,
          [Tool.stir, Tool.dig, Tool.stir, Tool.vent, Tool.rock][round % 5],
          cell.at,
          cell.at + stride,
        )
        game.advance(0.0, true)
      }

      was = real_cell(game) else break
      (length, ticks) = (trail_length(game), ticks_tallied(game))
      expect journey_of(game).cell == was
      game.advance(1.0 / ticks_per_second, true)
      now = real_cell(game) else break
      expect (trail_length(game) - length - (now.at - was.at).length()).abs() < 1e-9
      expect ticks_tallied(game) - ticks == if was.stage == :swimming { 1 } else { 0 }
    }
  }
}

test "a racer's trail has gold only if its team has memory, whatever the switch says" {
  var game = racing_from(place(86.0, 45.0))
  is_memory_on = each(true, false)
  for (request, is_gold) in [(Request.follow_wanderer, true), (Request.follow_another, false)] {
    game.handle(request)
    game.advance(2.0, is_memory_on)
    expect journey_of(game).is_racing
    expect journey_of(game).legs.any(leg => leg.is_improving) == is_gold
  }
}
