// Whom a tap, Follow and Another pick.
import ../game { Game, following_a_wanderer, fresh_game, journey_of, pool_of, racing_from, tap }
import ../inbox { Request }
import ../rules/helpers { great_vent, lukewarm, open_water }
import ../rules/journey { Journey }
import ../rules/luck { Luck }
import ../rules/map { place }
import ../rules/picking { History }
import ../rules/race { Team }
import ../rules/temperature { degree }

// Chooses Follow, and presses Another this many times.
fn browse(edit game: Game, presses: Size) -> List<Journey> {
  var shown = List<Journey>()
  for request in [Request.follow_wanderer] + List.filled(presses, Request.follow_another) {
    game.handle(request)
    shown.push(journey_of(game))
  }

  shown
}

fn different_cells(shown: [Journey]) -> Int { Set.of(shown.map(one => one.cell.id)).size }

fn count_out(game: Game, team: Team) -> Int { game.world.race?.score(team).out else 0 }

// Presses Follow or Another, and checks its pick against `log`, which has every cell that has been
// followed, in order. Returns whether it was a racer that had come up before.
fn pick_in_turn(edit game: Game, request: Request, log: [Size]) -> Bool {
  (current, world) = (copy game.journey, copy game.world)
  game.handle(request)
  expect game.world == world
  picked = journey_of(game)
  last_seen = log.find_last_where(id => id == picked.cell.id)
  out = world.race?.racers(world.colony) else []
  if out.is_empty() {
    if last_seen is some(then) { expect Set.of(log[then + 1..]).size >= 10 }
    return false
  }

  is_second = request == :follow_another and current?.team == :with_memory
  due: Team = if is_second { :without_memory } else { :with_memory }
  expect picked.is_racing and (picked.team == due or out.all(racer => racer.team != due))
  in_water = out
    .filter(racer => picked.team == racer.team and world.pool.basin.is_water(racer.cell.at))
    .map(racer => racer.cell.id)
  if picked.water is none {
    expect in_water.all(id => current?.cell.id == id)
    return false
  }

  then = last_seen else return false
  expect in_water.all(id => log[then..].has(id))
  true
}

test "a tap follows the swimmer that it came down on, though it has swum on since" {
  var game = following_a_wanderer()
  aimed_at = game.world.colony.cells.first_where(cell => cell.stage == :swimming)
    else panic("nobody is swimming")
  game.handle(:press(:follow, aimed_at.at))
  game.advance(1.0, true)
  game.handle(:release(aimed_at.at, 0.3))
  expect game.journey?.cell.id == aimed_at.id
}

test "in a pause, ten presses of Another show eleven different cells, each far from home" {
  set_time_limit(120s)
  var game = fresh_game()
  game.advance(each(0.0, 30.0), true)
  shown = browse(edit game, 10)
  expect different_cells(shown) == 11
  for one in shown {
    water = one.water else panic("it's under rock")
    expect one.cell.stage == :swimming and one.cell.species.discomfort(water) > 25 * degree
  }
}

test "with only a few swimmers, Another goes round them all" {
  var game = fresh_game()
  pool_of(edit game).fill(great_vent, 200.0)
  pool_of(edit game).dig(great_vent, 1.7)
  count = game.world.colony.cells.count(cell => game.world.pool.basin.is_water(cell.at))
  expect 3 <= count <= 10
  shown = browse(edit game, 2 * count - 1)
  expect different_cells(shown[..count]) == count and different_cells(shown[count..]) == count
}

test "a dry pool has nobody to follow" {
  var game = fresh_game()
  pool_of(edit game).fill(place(60.0, 40.0), 200.0)
  expect picking.next_wanderer(game.world, none, History()) is none
  expect picking.nearest_swimmer(game.world, place(60.0, 40.0)) is none
}

test "Follow picks a racer with memory, and Another alternates, with a new cell each time" {
  var game = racing_from(lukewarm), seen = List<Journey>()
  for request in [Request.follow_wanderer, :follow_another, :follow_another, :follow_wanderer] {
    game.handle(request)
    seen.push(journey_of(game))
  }

  expect seen.map(one => one.team) == [:with_memory, :without_memory, :with_memory, :with_memory]
  expect seen.all(one => one.is_racing and game.world.team_of(one.cell.id) == one.team)
  expect Set.of(seen.map(one => one.cell.id)).size == 4
}

test "once a team has nobody Out they pick from the other, and after the race, a wanderer" {
  set_time_limit(120s)
  var game = racing_from(place(73.0, 41.0))
  game.handle(:follow_wanderer)
  while count_out(game, :with_memory) > 0 and game.seconds() < 59.0 { game.advance(1.0, true) }
  expect journey_of(game).team == :with_memory and not journey_of(game).is_racing
  for request in [Request.follow_wanderer, :follow_another, :follow_another] {
    last = journey_of(game).cell.id
    game.handle(request)
    expect journey_of(game).team == :without_memory and journey_of(game).cell.id != last
  }

  game.handle(:close_race)
  game.advance(0.0, true)
  expect not journey_of(game).is_racing
  game.handle(:follow_another)
  expect journey_of(game).team is none
}

test "a racer under rock is followed only if its team has none in the water" {
  var game = racing_from(lukewarm)
  game.advance(each(0.0, 3.0), true)
  tap(edit game, :rock, lukewarm)
  is_any_free = game.world.ticks > 0
  for _ in 0..20 {
    game.handle(:follow_another)
    expect journey_of(game).is_racing and (journey_of(game).water is not none) == is_any_free
  }
}

test "late in a race, Another shows every racer Without memory, and the teams still alternate" {
  set_time_limit(120s)
  var game = fresh_game()
  game.advance(30.0, true)
  tap(edit game, :race, place(80.0, 45.0))
  game.advance(45.0, true)
  (few, many) = (count_out(game, :with_memory), count_out(game, :without_memory))
  expect 0 < few < 10 and many > 30
  shown = browse(edit game, 2 * many - 1)
  expect shown.map(one => one.team) == List.filled_by(2 * many, pick => some(Team.all[pick % 2]))
  expect different_cells(shown.filter(one => one.team == :without_memory)) == many
  expect different_cells(shown.filter(one => one.team == :with_memory)) == few
}

test "Follow and Another take cells in turn, whatever happens between their presses" {
  set_time_limit(120s)
  var game = fresh_game(), hand = Luck(4), log = List<Size>(), repeats = 0
  for step in 0..900 {
    // The race is called off for the last third.
    if step == 50 { tap(edit game, :race, place(74.0, 41.0)) }
    if step == 600 { game.handle(:close_race) }
    spot = place(70.0, 36.0) + place(hand.fraction(), hand.fraction()) * 10.0
    match hand.bits() % 40 {
      0..=2 => game.advance(0.5, true)
      3 => tap(edit game, if hand.fraction() < 0.3 { :rock } else { :dig }, spot)
      4 => game.handle(:stop_following)
      5 | 6 => tap(edit game, :follow, spot)
      7..=10 => if pick_in_turn(edit game, :follow_wanderer, log) { repeats += 1 }
      else => if pick_in_turn(edit game, :follow_another, log) { repeats += 1 }
    }

    if game.journey is some(followed) { log.push(followed.cell.id) }
  }

  expect repeats > 100
}

test "a pool turns out the same whether or not its cells are followed" {
  set_time_limit(120s)
  var watched = racing_from(lukewarm), left_alone = racing_from(lukewarm)
  for second in 0..12 {
    if second == 6 {
      watched.handle(:close_race)
      left_alone.handle(:close_race)
    }

    if second % 3 == 2 {
      tap(edit watched, :follow, open_water)
    } else {
      _ = browse(edit watched, second)
    }

    watched.advance(1.0, second % 2 == 0)
    left_alone.advance(1.0, second % 2 == 0)
    expect watched.world == left_alone.world
  }
}
