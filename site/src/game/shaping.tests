// What makes a pool shaped, so that starting over has to ask first.
import ../game { fresh_game, tap }
import ../rules/helpers { dry_land, great_vent, open_water }
import ../rules/map { Place, place }
import ../rules/tools { Tool }

// `to` is none for a tap. A canceled press is the first finger of a slow pinch.
fn is_shaped_by(tool: Tool, from: Place, to: Place?, is_canceled: Bool) -> Bool {
  var game = fresh_game()
  game.handle(:press(tool, from))
  game.handle(:hold(from, 0.3))
  if to is some(end) {
    game.handle(:drag)
    game.handle(:hold(end, 0.1))
  }

  game.handle(if is_canceled { :cancel } else { :release(to else from, 0.3) })
  game.advance(0.1, true)
  game.world.pool.is_shaped
}

test is_shaped_by {
  :dig, dry_land, none, false                 => true
  :dig, open_water, none, false               => true
  :rock, open_water, none, false              => true
  :vent, open_water, none, false              => true
  :trickle, dry_land, none, false             => true
  :vent, great_vent, none, false              => true
  :vent, great_vent, open_water, false        => true
  :rock, great_vent, open_water, true         => true
  :stir, great_vent, open_water, false        => false
  :seed, great_vent, open_water, false        => false
  :follow, great_vent, none, false            => false
  :rock, great_vent, none, true               => false
  :vent, dry_land, none, true                 => false
  :vent, great_vent, open_water, true         => false
  :vent, great_vent, dry_land, false          => false
  :vent, great_vent, great_vent, false        => false
  :vent, place(-9.0, 40.0), open_water, false => false
}

test "a pool stays shaped through a pinch, or if the new vent is closed, until it starts over" {
  var game = fresh_game()
  tap(edit game, :vent, open_water)
  tap(edit game, :vent, open_water)
  game.handle(:press(:trickle, open_water))
  game.handle(:cancel)
  expect game.world.pool.sources.size == 2 and game.world.pool.is_shaped
  game.handle(:start_over(:moat))
  expect not game.world.pool.is_shaped
}
