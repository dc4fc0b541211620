import ./rules/cell { Cell, Stage }
import ./rules/census { Census }
import ./rules/helpers { dry_land, great_vent, lukewarm, open_water }
import ./rules/luck { Luck }
import ./rules/map { place }
import ./rules/temperature { degree }
import ./rules/tools { Tool }

fn following_a_wanderer() -> Game {
  var game = Game { world: World(:great, 1) }
  game.handle(:follow_wanderer)
  game.advance(2.0, true)
  game
}

test "a pinch over a vent doesn't plug it with rock" {
  var game = following_a_wanderer()
  game.handle(:press(:rock, great_vent))
  game.handle(:cancel)
  expect game.world.pool.sources.map(source => source.kind) == [:vent, :trickle]
}

test "a pinch doesn't lose the cell that's being followed" {
  var game = following_a_wanderer()
  before = game.journey?.cell.id
  game.handle(:press(:follow, great_vent))
  game.handle(:cancel)
  game.handle(:release(great_vent, 0.3))
  expect before is not none and game.journey?.cell.id == before
}

test "a tap follows the swimmer that it came down on, though it has swum on since" {
  var game = following_a_wanderer()
  aimed_at = game.world.colony.cells.first_where(cell => cell.stage == :swimming)
    else panic("nobody is swimming")
  game.handle(:press(:follow, aimed_at.at))
  game.advance(1.0, true)
  game.handle(:release(aimed_at.at, 0.3))
  expect game.journey?.cell.id == aimed_at.id
}

test "a pinch on land leaves no hollow behind" {
  var game = following_a_wanderer()
  game.handle(:press(:vent, place(12.0, 12.0)))
  game.handle(:cancel)
  expect not game.world.pool.basin.is_water(place(12.0, 12.0))
}

fn Game.tap(edit self, tool: Tool, at: Place) {
  for request in [Request.press(tool, at), :release(at, 0.3)] { @handle(request) }
}

test "15 trickles in the eastern bay don't close the great vent" {
  var game = Game { world: World(:great, 1) }
  for y in [43.0, 49.0, 55.0] {
    for x in [80.0, 86.0, 92.0, 108.0, 114.0] { game.tap(:trickle, place(x, y)) }
  }

  open = game.world.pool.sources.map(source => source.at)
  expect open.has(great_vent)
  expect open.size == 16 and not open.has(place(114.0, 55.0))
}

// Half of the time it's on a source. Otherwise it's in the water, on land or beyond the map.
fn anywhere(game: Game, edit hand: Luck) -> Place {
  sources = game.world.pool.sources
  if hand.fraction() < 0.5 and not sources.is_empty() {
    return sources[Int(hand.bits()) % sources.size].at
  }

  place(hand.fraction() * 150.0 - 11.0, hand.fraction() * 100.0 - 8.0)
}

test "a press that's canceled leaves everything as it was, whatever the tool and the place" {
  set_time_limit(120s)
  var game = following_a_wanderer(), hand = Luck(1)
  for round in 0..30 {
    for tool in Tool.all {
      (was, at) = (copy game, anywhere(game, edit hand))
      game.handle(:press(tool, at))
      game.handle(:hold(at, hand.fraction()))

      // Only a brush keeps what it did once it's dragged.
      if tool is :vent | :trickle | :follow and round % 2 == 0 {
        game.handle(:drag)
        game.handle(:hold(anywhere(game, edit hand), 0.1))
      }

      game.handle(:cancel)
      changes = [
        ("shore", game.world.pool.basin != was.world.pool.basin),
        ("sources", game.world.pool.sources != was.world.pool.sources),
        ("cells", game.world.colony != was.world.colony),
        ("journey", game.journey != was.journey),
      ]
      expect changes.filter(change => change.1).map(change => "{tool.name}: {change.0}") == []
    }

    // The sources build up to 16.
    spot = place(20.0 + F64(round) * 3.0, if round % 2 == 0 { 25.0 } else { 60.0 })
    game.handle(:press(if round % 3 == 0 { :trickle } else { :vent }, spot))
    game.handle(:release(spot, 0.3))
    game.advance(0.2, true)
  }

  expect game.world.pool.sources.size == 16
}

fn Game.followed(self) -> Journey { @journey else panic("nobody is being followed") }

fn Game.drag(edit self, tool: Tool, from: Place, to: Place) {
  for request in [Request.press(tool, from), :drag, :release(to, 0.3)] { @handle(request) }
}

fn trail_length(game: Game) -> F64 {
  game.followed().legs.sum(leg => (leg.to - leg.from).length())
}

test "stirring a followed cell doesn't draw it a run that it never swam" {
  var game = following_a_wanderer()
  (start, length) = (game.followed().cell.at, trail_length(game))
  game.drag(:stir, start, start + place(15.0, 0.0))
  game.advance(1.0 / ticks_per_second, true)
  expect game.followed().cell.at.x > start.x + 5.0
  expect trail_length(game) - length < 0.11
}

test "a followed cell that's stirred during a pause is shown where it now is" {
  var game = following_a_wanderer()
  start = game.followed().cell.at
  game.drag(:stir, start, start + place(15.0, 0.0))
  game.advance(0.0, true)
  expect game.followed().cell.at.x > start.x + 5.0
  expect game.world.pool.water_at(game.followed().cell.at) == game.followed().water
}

// The followed cell as the world has it. It's none once it has died.
fn real_cell(game: Game) -> Cell? {
  id = game.followed().cell.id
  game.world.colony.cells.first_where(cell => cell.id == id)
}

fn ticks_tallied(game: Game) -> Int {
  game.followed().improving.ticks + game.followed().otherwise.ticks
}

test "a journey has each stroke that its cell swims and no other, whatever the tools do to it" {
  set_time_limit(120s)
  var game = following_a_wanderer(), hand = Luck(2)
  for round in 0..42 {
    stage: Stage = if round % 2 == 0 { :swimming } else { :settled }
    cells = game.world.colony.cells.filter(cell => cell.stage == stage)
    chosen = cells[Int(hand.bits()) % cells.size]
    game.journey = journey.of_cell(game.world, chosen.id)
    for tick in 0..30 {
      if tick == 10 and real_cell(game) is some(cell) {
        stride = (place(hand.fraction(), hand.fraction()) - 0.5) * 8.0
        game.drag(
          [Tool.stir, Tool.dig, Tool.stir, Tool.vent, Tool.rock][round % 5],
          cell.at,
          cell.at + stride,
        )
        game.advance(0.0, true)
      }

      was = real_cell(game) else break
      (length, ticks) = (trail_length(game), ticks_tallied(game))
      expect game.followed().cell == was
      game.advance(1.0 / ticks_per_second, true)
      now = real_cell(game) else break
      expect (trail_length(game) - length - (now.at - was.at).length()).abs() < 1e-9
      expect ticks_tallied(game) - ticks == if was.stage == :swimming { 1 } else { 0 }
    }
  }
}

test "a source closes only if it's tapped with its own tool, or covered with rock" {
  set_time_limit(120s)
  var game = Game { world: World(:great, 1) }, hand = Luck(3), presses_when_full = 0
  for _ in 0..400 {
    // Most presses are for sources, so that the pool is often full.
    tool = Tool.all[Int(hand.bits()) % (if hand.fraction() < 0.7 { 2 } else { Tool.all.size })]
    (from, before) = (anywhere(game, edit hand), copy game.world.pool.sources)
    is_tap = hand.fraction() < 0.5
    if is_tap { game.tap(tool, from) } else { game.drag(tool, from, from + place(6.0, 4.0)) }
    (after, basin) = (game.world.pool.sources, game.world.pool.basin)
    gone = before.filter(source => not after.has(source))
    if tool == :rock {
      expect gone.all(source => not basin.is_water(source.at))
    } else {
      // A press near the map's edge reaches 6 tiles inward, each way.
      expect gone.size <= 1
      expect gone.all(
        source => source.kind.name == tool.name and (source.at - from).length() < 12.0
      )
      expect is_tap or after.size >= before.size
    }

    if before.size == 16 { presses_when_full += 1 }
  }

  expect presses_when_full > 50
}

// `to` is none for a tap. A canceled press is the first finger of a slow pinch.
fn is_shaped_by(tool: Tool, from: Place, to: Place?, is_canceled: Bool) -> Bool {
  var game = Game { world: World(:great, 1) }
  game.handle(:press(tool, from))
  game.handle(:hold(from, 0.3))
  if to is some(end) {
    game.handle(:drag)
    game.handle(:hold(end, 0.1))
  }

  game.handle(if is_canceled { :cancel } else { :release(to else from, 0.3) })
  game.advance(0.1, true)
  game.world.pool.is_shaped
}

test is_shaped_by {
  :dig, dry_land, none, false                 => true
  :dig, open_water, none, false               => true
  :rock, open_water, none, false              => true
  :vent, open_water, none, false              => true
  :trickle, dry_land, none, false             => true
  :vent, great_vent, none, false              => true
  :vent, great_vent, open_water, false        => true
  :rock, great_vent, open_water, true         => true
  :stir, great_vent, open_water, false        => false
  :seed, great_vent, open_water, false        => false
  :follow, great_vent, none, false            => false
  :rock, great_vent, none, true               => false
  :vent, dry_land, none, true                 => false
  :vent, great_vent, open_water, true         => false
  :vent, great_vent, dry_land, false          => false
  :vent, great_vent, great_vent, false        => false
  :vent, place(-9.0, 40.0), open_water, false => false
}

test "a pool stays shaped through a pinch, or if the new vent is closed, until it starts over" {
  var game = Game { world: World(:great, 1) }
  game.tap(:vent, open_water)
  game.tap(:vent, open_water)
  game.handle(:press(:trickle, open_water))
  game.handle(:cancel)
  expect game.world.pool.sources.size == 2 and game.world.pool.is_shaped
  game.handle(:start_over(:moat))
  expect not game.world.pool.is_shaped
}

test "a tap with Race releases the chosen species, and isn't shaping" {
  var game = Game { world: World(:great, 1) }
  game.tap(:race, lukewarm)
  expect game.world.race?.species == :lemon and game.world.race?.start == lukewarm
  game.handle(:choose_racers(:azure))
  expect game.world.race?.species == :lemon
  game.tap(:race, open_water)
  expect game.world.race?.species == :azure and not game.world.pool.is_shaped

  game.handle(:start_over(:great))
  expect game.world.race is none
  game.tap(:race, lukewarm)
  expect game.world.race?.species == :azure
}

test "a refused tap, a drag and a pinch leave the cells and the race as they were" {
  var game = Game { world: World(:great, 1) }
  game.tap(:race, lukewarm)
  before = copy game.world
  game.tap(:race, dry_land)
  expect game.refusal == :on_land
  game.tap(:race, place(70.0, 41.0))
  expect game.refusal == :comfortable(:lemon)
  game.drag(:race, lukewarm, each(lukewarm, open_water))
  for request in [Request.press(:race, lukewarm), :cancel, :release(lukewarm, 0.3)] {
    game.handle(request)
  }

  expect game.world == before
  game.tap(:race, lukewarm)
  expect game.refusal is none
}

fn racing_from(at: Place) -> Game {
  var game = Game { world: World(:great, 1) }
  game.tap(:race, at)
  game
}

test "Follow picks a racer with memory, and Another alternates, with a new cell each time" {
  var game = racing_from(lukewarm), seen = List<Journey>()
  for request in [Request.follow_wanderer, :follow_another, :follow_another, :follow_wanderer] {
    game.handle(request)
    seen.push(game.followed())
  }

  expect seen.map(one => one.team) == [:with_memory, :without_memory, :with_memory, :with_memory]
  expect seen.all(one => one.is_racing and game.world.team_of(one.cell.id) == one.team)
  expect Set.of(seen.map(one => one.cell.id)).size == 4
}

test "a racer's trail has gold only if its team has memory, whatever the switch says" {
  var game = racing_from(place(86.0, 45.0))
  has_memory = each(true, false)
  for (request, is_gold) in [(Request.follow_wanderer, true), (Request.follow_another, false)] {
    game.handle(request)
    game.advance(2.0, has_memory)
    expect game.followed().is_racing
    expect game.followed().legs.any(leg => leg.is_improving) == is_gold
  }
}

fn count_out(game: Game, team: Team) -> Int { game.world.race?.score(team).out else 0 }

test "once a team has nobody Out they pick from the other, and after the race, a wanderer" {
  set_time_limit(120s)
  var game = racing_from(place(73.0, 41.0))
  game.handle(:follow_wanderer)
  while count_out(game, :with_memory) > 0 and game.seconds() < 59.0 { game.advance(1.0, true) }
  expect game.followed().team == :with_memory and not game.followed().is_racing
  for request in [Request.follow_wanderer, :follow_another, :follow_another] {
    last = game.followed().cell.id
    game.handle(request)
    expect game.followed().team == :without_memory and game.followed().cell.id != last
  }

  game.handle(:close_race)
  game.advance(0.0, true)
  expect not game.followed().is_racing
  game.handle(:follow_another)
  expect game.followed().team is none
}

test "a racer under rock is followed only if its team has none in the water" {
  var game = racing_from(lukewarm)
  game.advance(each(0.0, 3.0), true)
  game.tap(:rock, lukewarm)
  is_any_free = game.world.ticks > 0
  for _ in 0..20 {
    game.handle(:follow_another)
    expect game.followed().is_racing and (game.followed().water is not none) == is_any_free
  }
}

// Chooses Follow, and presses Another this many times.
fn Game.browse(edit self, presses: Size) -> List<Journey> {
  var shown = List<Journey>()
  for request in [Request.follow_wanderer] + List.filled(presses, Request.follow_another) {
    @handle(request)
    shown.push(@followed())
  }

  shown
}

fn different_cells(shown: [Journey]) -> Int { Set.of(shown.map(one => one.cell.id)).size }

test "late in a race, Another shows every racer Without memory, and the teams still alternate" {
  set_time_limit(120s)
  var game = Game { world: World(:great, 1) }
  game.advance(30.0, true)
  game.tap(:race, place(80.0, 45.0))
  game.advance(45.0, true)
  (few, many) = (count_out(game, :with_memory), count_out(game, :without_memory))
  expect 0 < few < 10 and many > 30
  shown = game.browse(2 * many - 1)
  expect shown.map(one => one.team) == List.filled_by(2 * many, pick => some(Team.all[pick % 2]))
  expect different_cells(shown.filter(one => one.team == :without_memory)) == many
  expect different_cells(shown.filter(one => one.team == :with_memory)) == few
}

test "in a pause, ten presses of Another show eleven different cells, each far from home" {
  set_time_limit(120s)
  var game = Game { world: World(:great, 1) }
  game.advance(each(0.0, 30.0), true)
  shown = game.browse(10)
  expect different_cells(shown) == 11
  for one in shown {
    water = one.water else panic("it's under rock")
    expect one.cell.stage == :swimming and one.cell.species.discomfort(water) > 25 * degree
  }
}

test "with only a few swimmers, Another goes round them all" {
  var game = Game { world: World(:great, 1) }
  game.world.pool.fill(great_vent, 200.0)
  game.world.pool.dig(great_vent, 1.7)
  count = game.world.colony.cells.count(cell => game.world.pool.basin.is_water(cell.at))
  expect 3 <= count <= 10
  shown = game.browse(2 * count - 1)
  expect different_cells(shown[..count]) == count and different_cells(shown[count..]) == count
}

test "a pool turns out the same whether or not its cells are followed" {
  set_time_limit(120s)
  var watched = racing_from(lukewarm), left_alone = racing_from(lukewarm)
  for second in 0..12 {
    if second == 6 {
      watched.handle(:close_race)
      left_alone.handle(:close_race)
    }

    if second % 3 == 2 { watched.tap(:follow, open_water) } else { _ = watched.browse(second) }
    watched.advance(1.0, second % 2 == 0)
    left_alone.advance(1.0, second % 2 == 0)
    expect watched.world == left_alone.world
  }
}

// Presses Follow or Another, and checks its pick against `log`, which has every cell that has been
// followed, in order. Returns whether it was a racer that had come up before.
fn Game.pick_in_turn(edit self, request: Request, log: [Size]) -> Bool {
  (current, world) = (copy @journey, copy @world)
  @handle(request)
  expect @world == world
  picked = @followed()
  last_seen = log.find_last_where(id => id == picked.cell.id)
  out = world.race?.racers(world.colony) else []
  if out.is_empty() {
    if last_seen is some(then) { expect Set.of(log[then + 1..]).size >= 10 }
    return false
  }

  is_second = request == :follow_another and current?.team == :with_memory
  due: Team = if is_second { :without_memory } else { :with_memory }
  expect picked.is_racing and (picked.team == due or out.all(racer => racer.team != due))
  in_water = out
    .filter(racer => picked.team == racer.team and world.pool.basin.is_water(racer.cell.at))
    .map(racer => racer.cell.id)
  if picked.water is none {
    expect in_water.all(id => current?.cell.id == id)
    return false
  }

  then = last_seen else return false
  expect in_water.all(id => log[then..].has(id))
  true
}

test "Follow and Another take cells in turn, whatever happens between their presses" {
  set_time_limit(120s)
  var game = Game { world: World(:great, 1) }, hand = Luck(4), log = List<Size>(), repeats = 0
  for step in 0..900 {
    // The race is called off for the last third.
    if step == 50 { game.tap(:race, place(74.0, 41.0)) }
    if step == 600 { game.handle(:close_race) }
    spot = place(70.0, 36.0) + place(hand.fraction(), hand.fraction()) * 10.0
    match hand.bits() % 40 {
      0..=2 => game.advance(0.5, true)
      3 => game.tap(if hand.fraction() < 0.3 { :rock } else { :dig }, spot)
      4 => game.handle(:stop_following)
      5 | 6 => game.tap(:follow, spot)
      7..=10 => if game.pick_in_turn(:follow_wanderer, log) { repeats += 1 }
      else => if game.pick_in_turn(:follow_another, log) { repeats += 1 }
    }

    if game.journey is some(followed) { log.push(followed.cell.id) }
  }

  expect repeats > 100
}

// The spring has run for 30 seconds. The cell has been followed for the last two, and now has this
// much food.
fn following_one_with(food: Int, stage: Stage) -> Game {
  var game = Game { world: World(:great, 1) }
  game.advance(28.0, true)
  var later = copy game
  later.advance(2.0, true)
  chosen = later.world.colony.cells.first_where(cell => cell.food == food and cell.stage == stage)
    else panic("there's no such cell")
  game.journey = journey.of_cell(game.world, chosen.id)
  game.advance(2.0, true)
  game
}

// This is the frame of a pause in which Divide is pressed. Returns the new cells.
fn Game.press_divide(edit self, times: Int = 1) -> List<Cell> {
  count = @world.colony.cells.size
  for _ in 0..times { @handle(:divide) }
  @advance(0.0, true)
  @world.colony.cells[count..]
}

fn shares(game: Game) -> (Int, Int, Int)? {
  split = try game.followed().last_split
  (split.before, split.kept, split.given)
}

test "Divide halves a swimmer's 12 crumbs, and leaves its story and the other cells alone" {
  set_time_limit(120s)
  var game = following_one_with(12, :swimming)
  (was, world) = (game.followed(), copy game.world)
  born = game.press_divide()
  now = game.followed()
  expect born.map(cell => (cell.species, cell.at, cell.stage, cell.food))
    == [(was.cell.species, was.cell.at, :swimming, 6)]
  expect (now.cell.id, now.cell.at, now.cell.pilot, now.cell.stage, now.cell.food)
    == (was.cell.id, was.cell.at, was.cell.pilot, :swimming, 6)
  expect shares(game) == (12, 6, 6)
  expect was.legs.size > 1 and was.improving.tumbles + was.otherwise.tumbles > 0
  expect (now.legs, now.readings, now.improving, now.otherwise)
    == (was.legs, was.readings, was.improving, was.otherwise)
  expect game.world.colony.cells
    == world.colony.cells.map(cell => if cell.id == now.cell.id { now.cell } else { cell }) + born
  expect game.world.pool == world.pool and not game.world.pool.is_shaped

  // The trail goes on without a gap.
  game.advance(1.0, true)
  legs = game.followed().legs
  for index in 1..legs.size { expect legs[index].from == legs[index - 1].to }
}

test "three presses in one frame take 8 crumbs down to 1, and a fourth does nothing" {
  set_time_limit(120s)
  var game = following_one_with(8, :swimming)
  expect game.followed().can_divide
  expect game.press_divide(times: each(3, 4)).map(cell => cell.food) == [4, 2, 1]
  expect game.followed().cell.food == 1 and shares(game) == (2, 1, 1)
  expect not game.followed().can_divide
}

test "a settled cell that's divided stays on its plot, and its sister swims" {
  set_time_limit(120s)
  var game = following_one_with(20, :settled)
  (was, counts, floor) = (game.followed().cell, Census(game.world), copy game.world.colony.mats)
  expect game.press_divide().map(cell => (cell.stage, cell.food)) == [(:swimming, 10)]
  now = game.followed().cell
  expect (now.stage, now.at, now.food) == (:settled, was.at, 10) and game.world.colony.mats == floor
  after = Census(game.world)
  expect after.swimmers == counts.swimmers + 1
  expect Species.all.all(species => after.in_mat_of(species) == counts.in_mat_of(species))
}

fn is_undividable(game: Game) -> Bool {
  var trial = game
  trial.handle(:divide)
  not game.followed().can_divide and trial == game
}

test "a cell can't be divided under rock, or once it has died there" {
  set_time_limit(120s)
  var game = following_one_with(10, :swimming)
  spot = game.followed().cell.at
  for tool in [Tool.rock, Tool.dig, Tool.rock] {
    game.tap(tool, spot)
    game.advance(0.0, true)
    expect is_undividable(game) == (tool == :rock)
  }

  game.advance(6.0, true)
  expect not game.followed().is_alive and is_undividable(game)
  game.tap(:dig, spot)
  game.advance(0.0, true)
  expect is_undividable(game)
}

test "a cell that sinter has grown over can't be divided" {
  set_time_limit(120s)
  expect is_undividable(following_one_with(20, :buried))
}

test "Divide does nothing once no cell is followed" {
  var game = following_a_wanderer()
  game.handle(:stop_following)
  expect game.press_divide() == []
}

test "a racer that's divided races on, and its sister isn't a racer" {
  var game = racing_from(lukewarm)
  game.handle(:follow_wanderer)
  before = copy game.world.race
  expect game.press_divide().map(cell => game.world.team_of(cell.id)) == [none]
  expect game.followed().is_racing and game.world.race == before
}

fn spotlit(game: Game) -> Cell? { game.followed().sister(game.world) }

fn Game.run_ticks(edit self, count: Int) {
  for _ in 0..count { @advance(1.0 / ticks_per_second, true) }
}

test "the newest sister is spotlit for five seconds of the pool's time, wherever she swims" {
  var game = following_a_wanderer()
  expect spotlit(game) is none
  for ticks in [60, 149] {
    born = game.press_divide()[0]
    expect spotlit(game) == born
    game.run_ticks(ticks)
    expect spotlit(game) == game.world.colony.find(born.id) and spotlit(game)?.id == born.id
    expect spotlit(game)?.at != born.at
  }

  game.run_ticks(1)
  expect spotlit(game) is none
}

test "a cell that divides by itself has its sister spotlit too, until Another is pressed" {
  set_time_limit(120s)
  var game = following_a_wanderer()
  while shares(game) is none and game.seconds() < 90.0 { game.run_ticks(1) }
  (mother, sister) = (game.followed().cell, spotlit(game) else panic("no sister is spotlit"))
  expect mother.stage == :settled and mother.food + sister.food >= 24
  expect sister.at == mother.at and sister.stage == :swimming and sister.id != mother.id
  var left_alone = copy game
  left_alone.run_ticks(149)
  expect spotlit(left_alone)?.id == sister.id
  left_alone.run_ticks(1)
  expect spotlit(left_alone) is none
  game.handle(:follow_another)
  expect spotlit(game) is none
}

test "a sister stays spotlit if her twin dies, but not if she does" {
  var game = following_a_wanderer()
  game.handle(:divide)
  game.handle(:divide)
  game.run_ticks(30)
  (followed, sister) = (game.followed().cell, spotlit(game) else panic("no sister is spotlit"))
  expect (followed.at - sister.at).length() > 1.0

  // Rock's edge falls between the two.
  (covered, spared) = each((followed, sister), (sister, followed))
  game.world.pool.fill(covered.at, (covered.at - spared.at).length() * 0.7)
  game.run_ticks(75)
  expect game.world.colony.find(covered.id) is none
  expect game.followed().is_alive == (spared == followed)
  expect spotlit(game)?.id == if spared == sister { some(sister.id) } else { none }
}

test "a tap on the followed cell keeps its sister spotlit, and a tap on another doesn't" {
  var game = following_a_wanderer()
  (followed, born) = (game.followed().cell, game.press_divide()[0])
  game.tap(:follow, followed.at)
  expect game.followed().cell.id == followed.id and spotlit(game) == born
  for at in [followed.at + 5.0, followed.at] {
    game.tap(:follow, at)
    expect spotlit(game) is none
  }
}
