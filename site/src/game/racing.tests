// Which presses start a race. rules/race.tests has how it's run and scored.
import ../game { drag, fresh_game, tap }
import ../inbox { Request }
import ../rules/helpers { dry_land, lukewarm, open_water }
import ../rules/map { place }

test "a tap with Race releases the chosen species, and isn't shaping" {
  var game = fresh_game()
  tap(edit game, :race, lukewarm)
  expect game.world.race?.species == :lemon and game.world.race?.start == lukewarm
  game.handle(:choose_racers(:azure))
  expect game.world.race?.species == :lemon
  tap(edit game, :race, open_water)
  expect game.world.race?.species == :azure and not game.world.pool.is_shaped

  game.handle(:start_over(:great))
  expect game.world.race is none
  tap(edit game, :race, lukewarm)
  expect game.world.race?.species == :azure
}

test "a refused tap, a drag and a pinch leave the cells and the race as they were" {
  var game = fresh_game()
  tap(edit game, :race, lukewarm)
  before = copy game.world
  tap(edit game, :race, dry_land)
  expect game.refusal == :on_land
  tap(edit game, :race, place(70.0, 41.0))
  expect game.refusal == :comfortable(:lemon)
  drag(edit game, :race, lukewarm, each(lukewarm, open_water))
  for request in [Request.press(:race, lukewarm), :cancel, :release(lukewarm, 0.3)] {
    game.handle(request)
  }

  expect game.world == before
  tap(edit game, :race, lukewarm)
  expect game.refusal is none
}
