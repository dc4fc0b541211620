import ./rules/map { place }

const great_vent = place(55.0, 41.0)

fn following_a_wanderer() -> Game {
  var game = Game { world: World(:great, 1) }
  game.handle(:follow_wanderer)
  game.advance(2.0, true)
  game
}

test "a pinch over a vent doesn't plug it with rock" {
  var game = following_a_wanderer()
  game.handle(:press(:rock, great_vent))
  game.handle(:cancel)
  expect game.world.pool.sources.map(source => source.kind) == [:vent, :trickle]
}

test "a pinch doesn't lose the cell that's being followed" {
  var game = following_a_wanderer()
  before = game.journey?.cell.id
  game.handle(:press(:follow, great_vent))
  game.handle(:cancel)
  expect before is not none and game.journey?.cell.id == before
}

test "a pinch on land leaves no hollow behind" {
  var game = following_a_wanderer()
  game.handle(:press(:vent, place(12.0, 12.0)))
  game.handle(:cancel)
  expect not game.world.pool.basin.is_water(place(12.0, 12.0))
}
