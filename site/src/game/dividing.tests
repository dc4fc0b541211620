// The Divide button, and the five seconds for which a new sister is picked out.
import ../game {
  Game, follow_cell, following_a_wanderer, fresh_game, journey_of, pool_of, racing_from, tap,
}
import ../rules/cell { Cell, Stage }
import ../rules/census { Census }
import ../rules/helpers { lukewarm }
import ../rules/species { Species }
import ../rules/tools { Tool }
import ../rules/world { ticks_per_second }

// The spring has run for 30 seconds. The cell has been followed for the last two, and now has this
// much food.
fn following_one_with(food: Int, stage: Stage) -> Game {
  var game = fresh_game()
  game.advance(28.0, true)
  var later = copy game
  later.advance(2.0, true)
  chosen = later.world.colony.cells.first_where(cell => cell.food == food and cell.stage == stage)
    else panic("there's no such cell")
  follow_cell(edit game, chosen.id)
  game.advance(2.0, true)
  game
}

// This is the frame of a pause in which Divide is pressed. Returns the new cells.
fn press_divide(edit game: Game, times: Int = 1) -> List<Cell> {
  count = game.world.colony.cells.size
  for _ in 0..times { game.handle(:divide) }
  game.advance(0.0, true)
  game.world.colony.cells[count..]
}

fn shares(game: Game) -> (Int, Int, Int)? {
  split = try journey_of(game).last_split
  (split.before, split.kept, split.given)
}

fn is_undividable(game: Game) -> Bool {
  var trial = game
  trial.handle(:divide)
  not journey_of(game).can_divide and trial == game
}

fn spotlit(game: Game) -> Cell? { journey_of(game).sister(game.world) }

fn run_ticks(edit game: Game, count: Int) {
  for _ in 0..count { game.advance(1.0 / ticks_per_second, true) }
}

test "Divide halves a swimmer's 12 crumbs, and leaves its story and the other cells alone" {
  set_time_limit(120s)
  var game = following_one_with(12, :swimming)
  (was, world) = (journey_of(game), copy game.world)
  born = press_divide(edit game)
  now = journey_of(game)
  expect born.map(cell => (cell.species, cell.at, cell.stage, cell.food))
    == [(was.cell.species, was.cell.at, :swimming, 6)]
  expect (now.cell.id, now.cell.at, now.cell.pilot, now.cell.stage, now.cell.food)
    == (was.cell.id, was.cell.at, was.cell.pilot, :swimming, 6)
  expect shares(game) == (12, 6, 6)
  expect was.legs.size > 1 and was.improving.tumbles + was.otherwise.tumbles > 0
  expect (now.legs, now.readings, now.improving, now.otherwise)
    == (was.legs, was.readings, was.improving, was.otherwise)
  expect game.world.colony.cells
    == world.colony.cells.map(cell => if cell.id == now.cell.id { now.cell } else { cell }) + born
  expect game.world.pool == world.pool and not game.world.pool.is_shaped

  // The trail goes on without a gap.
  game.advance(1.0, true)
  legs = journey_of(game).legs
  for index in 1..legs.size { expect legs[index].from == legs[index - 1].to }
}

test "three presses in one frame take 8 crumbs down to 1, and a fourth does nothing" {
  set_time_limit(120s)
  var game = following_one_with(8, :swimming)
  expect journey_of(game).can_divide
  expect press_divide(edit game, times: each(3, 4)).map(cell => cell.food) == [4, 2, 1]
  expect journey_of(game).cell.food == 1 and shares(game) == (2, 1, 1)
  expect not journey_of(game).can_divide
}

test "a settled cell that's divided stays on its plot, and its sister swims" {
  set_time_limit(120s)
  var game = following_one_with(20, :settled)
  (was, counts, floor) = (journey_of(game).cell, Census(game.world), copy game.world.colony.mats)
  expect press_divide(edit game).map(cell => (cell.stage, cell.food)) == [(:swimming, 10)]
  now = journey_of(game).cell
  expect (now.stage, now.at, now.food) == (:settled, was.at, 10) and game.world.colony.mats == floor
  after = Census(game.world)
  expect after.swimmers == counts.swimmers + 1
  expect Species.all.all(species => after.in_mat_of(species) == counts.in_mat_of(species))
}

test "a cell can't be divided under rock, or once it has died there" {
  set_time_limit(120s)
  var game = following_one_with(10, :swimming)
  spot = journey_of(game).cell.at
  for tool in [Tool.rock, Tool.dig, Tool.rock] {
    tap(edit game, tool, spot)
    game.advance(0.0, true)
    expect is_undividable(game) == (tool == :rock)
  }

  game.advance(6.0, true)
  expect not journey_of(game).is_alive and is_undividable(game)
  tap(edit game, :dig, spot)
  game.advance(0.0, true)
  expect is_undividable(game)
}

test "a cell that sinter has grown over can't be divided" {
  set_time_limit(120s)
  expect is_undividable(following_one_with(20, :buried))
}

test "Divide does nothing once no cell is followed" {
  var game = following_a_wanderer()
  game.handle(:stop_following)
  expect press_divide(edit game) == []
}

test "a racer that's divided races on, and its sister isn't a racer" {
  var game = racing_from(lukewarm)
  game.handle(:follow_wanderer)
  before = copy game.world.race
  expect press_divide(edit game).map(cell => game.world.team_of(cell.id)) == [none]
  expect journey_of(game).is_racing and game.world.race == before
}

test "the newest sister is spotlit for five seconds of the pool's time, wherever she swims" {
  var game = following_a_wanderer()
  expect spotlit(game) is none
  for ticks in [60, 149] {
    born = press_divide(edit game)[0]
    expect spotlit(game) == born
    run_ticks(edit game, ticks)
    expect spotlit(game) == game.world.colony.find(born.id) and spotlit(game)?.id == born.id
    expect spotlit(game)?.at != born.at
  }

  run_ticks(edit game, 1)
  expect spotlit(game) is none
}

test "a cell that divides by itself has its sister spotlit too, until Another is pressed" {
  set_time_limit(120s)
  var game = following_a_wanderer()
  while shares(game) is none and game.seconds() < 90.0 { run_ticks(edit game, 1) }
  (mother, sister) = (journey_of(game).cell, spotlit(game) else panic("no sister is spotlit"))
  expect mother.stage == :settled and mother.food + sister.food >= 24
  expect sister.at == mother.at and sister.stage == :swimming and sister.id != mother.id
  var left_alone = copy game
  run_ticks(edit left_alone, 149)
  expect spotlit(left_alone)?.id == sister.id
  run_ticks(edit left_alone, 1)
  expect spotlit(left_alone) is none
  game.handle(:follow_another)
  expect spotlit(game) is none
}

test "a sister stays spotlit if her twin dies, but not if she does" {
  var game = following_a_wanderer()
  game.handle(:divide)
  game.handle(:divide)
  run_ticks(edit game, 30)
  (followed, sister) = (journey_of(game).cell, spotlit(game) else panic("no sister is spotlit"))
  expect (followed.at - sister.at).length() > 1.0

  // Rock's edge falls between the two.
  (covered, spared) = each((followed, sister), (sister, followed))
  pool_of(edit game).fill(covered.at, (covered.at - spared.at).length() * 0.7)
  run_ticks(edit game, 75)
  expect game.world.colony.find(covered.id) is none
  expect journey_of(game).is_alive == (spared == followed)
  expect spotlit(game)?.id == if spared == sister { some(sister.id) } else { none }
}

test "a tap on the followed cell keeps its sister spotlit, and a tap on another doesn't" {
  var game = following_a_wanderer()
  (followed, born) = (journey_of(game).cell, press_divide(edit game)[0])
  tap(edit game, :follow, followed.at)
  expect journey_of(game).cell.id == followed.id and spotlit(game) == born
  for at in [followed.at + 5.0, followed.at] {
    tap(edit game, :follow, at)
    expect spotlit(game) is none
  }
}
