// Helpers for the tests in game/, which has a file for each subject.
import ./rules/tools { Tool }

// A Great spring, whose dice are always the same.
pub fn fresh_game() -> Game { Game { world: World(:great, 1) } }

pub fn following_a_wanderer() -> Game {
  var game = fresh_game()
  game.handle(:follow_wanderer)
  game.advance(2.0, true)
  game
}

pub fn racing_from(at: Place) -> Game {
  var game = fresh_game()
  tap(edit game, :race, at)
  game
}

pub fn tap(edit game: Game, tool: Tool, at: Place) {
  for request in [Request.press(tool, at), :release(at, 0.3)] { game.handle(request) }
}

pub fn drag(edit game: Game, tool: Tool, from: Place, to: Place) {
  for request in [Request.press(tool, from), :drag, :release(to, 0.3)] { game.handle(request) }
}

pub fn journey_of(game: Game) -> Journey { game.journey else panic("nobody is being followed") }

// Follows any cell, even a settled one, which no tap could pick.
pub fn follow_cell(edit game: Game, id: Size) { game.journey = journey.of_cell(game.world, id) }

// For changes that are too large or too small for a tool.
pub fn pool_of(game: Game) -> edit Pool { game.world.pool }
