// What a press may change, and what a canceled one leaves. rules/press.tests has each kind alone.
import ../game { Game, drag, following_a_wanderer, fresh_game, tap }
import ../rules/helpers { great_vent }
import ../rules/luck { Luck }
import ../rules/map { Place, place }
import ../rules/tools { Tool }

// Half of the time it's on a source. Otherwise it's in the water, on land or beyond the map.
fn anywhere(game: Game, edit hand: Luck) -> Place {
  sources = game.world.pool.sources
  if hand.fraction() < 0.5 and not sources.is_empty() {
    return sources[Int(hand.bits()) % sources.size].at
  }

  place(hand.fraction() * 150.0 - 11.0, hand.fraction() * 100.0 - 8.0)
}

test "a pinch over a vent doesn't plug it with rock" {
  var game = following_a_wanderer()
  game.handle(:press(:rock, great_vent))
  game.handle(:cancel)
  expect game.world.pool.sources.map(source => source.kind) == [:vent, :trickle]
}

test "a pinch on land leaves no hollow behind" {
  var game = following_a_wanderer()
  game.handle(:press(:vent, place(12.0, 12.0)))
  game.handle(:cancel)
  expect not game.world.pool.basin.is_water(place(12.0, 12.0))
}

test "a pinch doesn't lose the cell that's being followed" {
  var game = following_a_wanderer()
  before = game.journey?.cell.id
  game.handle(:press(:follow, great_vent))
  game.handle(:cancel)
  game.handle(:release(great_vent, 0.3))
  expect before is not none and game.journey?.cell.id == before
}

test "a press that's canceled leaves everything as it was, whatever the tool and the place" {
  set_time_limit(120s)
  var game = following_a_wanderer(), hand = Luck(1)
  for round in 0..30 {
    for tool in Tool.all {
      (was, at) = (copy game, anywhere(game, edit hand))
      game.handle(:press(tool, at))
      game.handle(:hold(at, hand.fraction()))

      // Only a brush keeps what it did once it's dragged.
      if tool is :vent | :trickle | :follow and round % 2 == 0 {
        game.handle(:drag)
        game.handle(:hold(anywhere(game, edit hand), 0.1))
      }

      game.handle(:cancel)
      changes = [
        ("shore", game.world.pool.basin != was.world.pool.basin),
        ("sources", game.world.pool.sources != was.world.pool.sources),
        ("cells", game.world.colony != was.world.colony),
        ("journey", game.journey != was.journey),
      ]
      expect changes.filter(change => change.1).map(change => "{tool.name}: {change.0}") == []
    }

    // The sources build up to 16.
    spot = place(20.0 + F64(round) * 3.0, if round % 2 == 0 { 25.0 } else { 60.0 })
    game.handle(:press(if round % 3 == 0 { :trickle } else { :vent }, spot))
    game.handle(:release(spot, 0.3))
    game.advance(0.2, true)
  }

  expect game.world.pool.sources.size == 16
}

test "15 trickles in the eastern bay don't close the great vent" {
  var game = fresh_game()
  for y in [43.0, 49.0, 55.0] {
    for x in [80.0, 86.0, 92.0, 108.0, 114.0] { tap(edit game, :trickle, place(x, y)) }
  }

  open = game.world.pool.sources.map(source => source.at)
  expect open.has(great_vent)
  expect open.size == 16 and not open.has(place(114.0, 55.0))
}

test "a source closes only if it's tapped with its own tool, or covered with rock" {
  set_time_limit(120s)
  var game = fresh_game(), hand = Luck(3), presses_when_full = 0
  for _ in 0..400 {
    // Most presses are for sources, so that the pool is often full.
    tool = Tool.all[Int(hand.bits()) % (if hand.fraction() < 0.7 { 2 } else { Tool.all.size })]
    (from, before) = (anywhere(game, edit hand), copy game.world.pool.sources)
    is_tap = hand.fraction() < 0.5
    if is_tap {
      tap(edit game, tool, from)
    } else {
      drag(edit game, tool, from, from + place(6.0, 4.0))
    }

    (after, basin) = (game.world.pool.sources, game.world.pool.basin)
    gone = before.filter(source => not after.has(source))
    if tool == :rock {
      expect gone.all(source => not basin.is_water(source.at))
    } else {
      // A press near the map's edge reaches 6 tiles inward, each way.
      expect gone.size <= 1
      expect gone.all(
        source => source.kind.name == tool.name and (source.at - from).length() < 12.0
      )
      expect is_tap or after.size >= before.size
    }

    if before.size == 16 { presses_when_full += 1 }
  }

  expect presses_when_full > 50
}
