import ./map { place }
import ./pool { Source }
import ./temperature { degree }

fn pool_with_vent_at(x: F64) -> Pool {
  var made = Pool()
  made.dig(place(64.0, 42.0), 35.0)
  made.open(Source { kind: :vent, at: place(x, 42.0), radius: 6.0 })
  for _ in 0..200 { made.step() }
  made
}

fn row_of_spores(pool: Pool) -> Colony {
  var colony = Colony(1)
  for index in 0..500 {
    colony.drop_spore(:lemon, place(50.0 + F64(index) * 0.05, 42.0), pool)
  }

  colony
}

test "a tumble gives the same heading, whichever side the vent is on" {
  (left, right) = (pool_with_vent_at(45.0), pool_with_vent_at(83.0))
  var one = row_of_spores(left), other = row_of_spores(right), compared = 0
  for _ in 0..60 {
    one.swim(left, true, none)
    other.swim(right, true, none)
    for index, cell in one.cells {
      twin = other.cells[index]
      if cell.run_ticks > 0 or twin.run_ticks > 0 { continue }
      expect cell.pilot.heading == twin.pilot.heading
      compared += 1
    }
  }

  expect compared > 1000
}

test "a swimmer feels the water where it is, and not where it's going" {
  pool = pool_with_vent_at(45.0)
  var colony = row_of_spores(pool)
  for _ in 0..20 {
    before = copy colony.cells
    colony.swim(pool, true, none)
    for index, was in before {
      felt = (pool.heat.at(was.at) - 60 * degree).abs()
      pilot = colony.cells[index].pilot
      expect pilot.is_improving == (felt < was.pilot.memory)
      expect (2 * pilot.memory - felt - was.pilot.memory).abs() <= 1
    }
  }
}

test "swimmers tumble as often at home as away, and whichever way they face" {
  pool = pool_with_vent_at(45.0)
  var colony = row_of_spores(pool), groups = Map<(Bool, Bool, u8), List<Bool>>()
  for _ in 0..1500 {
    before = copy colony.cells
    colony.swim(pool, true, none)
    for index, was in before {
      cell = colony.cells[index]
      is_home = was.species.is_comfortable(pool.heat.at(was.at))
      group = (cell.pilot.is_improving, is_home, was.pilot.heading / 64)
      groups.get_or_insert(group, []).push(cell.run_ticks == 0)
    }
  }

  expect groups.size == 16
  for group, ticks in groups {
    // Chance alone seldom takes a count four square roots from what's expected.
    expected = F64(ticks.size) * (if group.0 { 12.0 } else { 32.0 }) / 256.0
    expect expected > 400.0
    expect (F64(ticks.count(tumbled => tumbled)) - expected).abs() < 4.0 * expected.sqrt()
  }
}

test "with no memory, nothing ever seems to improve" {
  pool = pool_with_vent_at(45.0)
  var colony = row_of_spores(pool)
  for _ in 0..20 {
    colony.swim(pool, false, none)
    expect colony.cells.all(cell => not cell.pilot.is_improving)
  }
}

test "a settled cell remembers the water as it lately was, and not as it was when it settled" {
  var pool = pool_with_vent_at(45.0), colony = row_of_spores(pool)
  for tick in 0..15 { colony.live(pool, tick) }
  for _ in 0..30 { pool.step() }
  settled = colony.cells.filter(cell => cell.stage == :settled)
  for tick in 15..30 { colony.live(pool, tick) }
  expect not settled.is_empty()
  for was in settled {
    expect colony.cells[was.id].pilot.memory == was.species.discomfort(pool.heat.at(was.at))
    expect colony.cells[was.id].pilot.memory != was.pilot.memory
  }
}

const middle = place(64.0, 42.0)

// A round pond with a trickle in its middle.
fn cool_pond() -> Pool {
  var made = Pool()
  made.dig(middle, 35.0)
  made.open(Source { kind: :trickle, at: middle, radius: 6.0 })
  for _ in 0..200 { made.step() }
  made
}

// The middle of each plot whose water suits Frost. They make a wide ring around the trickle.
fn good_plots(pool: Pool) -> List<Place> {
  List
    .filled_by(mats.columns * mats.rows, plot => {
      place(F64(plot % mats.columns) + 0.5, F64(plot / mats.columns) + 0.5) / 2.0
    })
    .filter(at => Species.frost.is_comfortable(pool.heat.at(at)))
}

// Gives every cell this many turns. Nobody swims.
fn Colony.take_turns(edit self, count: Size, pool: Pool) {
  for tick in 0..count * ticks_per_turn { @live(pool, tick) }
}

test "spores and daughters set off every way alike, on each side of the pool" {
  pool = cool_pond()
  var colony = Colony(1)
  for at in good_plots(pool) { colony.drop_spore(:frost, at, pool) }
  spores = copy colony.cells
  colony.take_turns(6, pool)
  for born in [spores, colony.cells.filter(cell => cell.id >= spores.size)] {
    var counts = [0; 16]
    for cell in born {
      side = (if cell.at.x < middle.x { 0 } else { 1 }) + (if cell.at.y < middle.y { 0 } else { 2 })
      counts[side * 4 + Int(cell.pilot.heading / 64)] += 1
    }

    for quarters in counts.chunks(4) {
      share = quarters.sum() / 4
      expect share > 60
      expect quarters.all(count => (count - share).pow(2) < 16 * share)
    }
  }
}

test "at 32,000 cells a division waits with its food whole, until a death makes room" {
  set_time_limit(120s)
  var pool = cool_pond(), colony = Colony(1)
  homes = good_plots(pool)

  // Cells 0 and 15 have their turns at the same tick. The rest are too cold to settle.
  for id in 0..31_999 {
    if id == 0 or id == 15 {
      colony.drop_spore(:frost, homes[id], pool)
    } else {
      colony.drop_spore(:azure, middle, pool)
    }
  }

  // Six meals take 13 crumbs to 25, and there's room for just one daughter.
  colony.take_turns(5, pool)
  colony.live(pool, 0)
  expect colony.splits == [Split { id: 0, sister: 31_999, before: 25, kept: 13, given: 12 }]
  expect colony.cells.size == 32_000
  expect [0, 15, 31_999].map(index => colony.cells[index].food) == [13, 25, 12]

  // A spore is turned away, and brings no food.
  gained = colony.gained
  colony.drop_spore(:frost, homes[1], pool)
  expect colony.cells.size == 32_000 and colony.gained == gained

  // The cell that waits eats until it's full, and then no more is recorded as eaten.
  colony.take_turns(4, pool)
  expect colony.cells.size == 32_000 and colony.cells[15].food == 31
  expect colony.gained == gained + (21 - 13) + (31 - 25)

  // Rock starves the crowd.
  pool.fill(middle, 3.0)
  var splits = List<Split>()
  for tick in 0..14 * ticks_per_turn {
    colony.live(pool, tick)
    splits += colony.splits
  }

  split = splits.first_where(found => found.id == 15) else panic("it's still waiting")
  expect (split.before, split.kept, split.given) == (31, 16, 15)
}

// Cell 0 has just been buried at `home`.
fn just_buried(home: Place, pool: Pool) -> Colony {
  var colony = Colony(1)
  colony.drop_spore(:frost, home, pool)
  for _ in 0..5000 {
    colony.live(pool, 0)
    if colony.cells[0].stage == :buried { return colony }
  }

  panic("it was never buried")
}

test "a buried cell burns a crumb a turn, and frees its plot only when it has starved" {
  pool = cool_pond()
  home = good_plots(pool)[0]
  var colony = just_buried(home, pool)
  colony.drop_spore(:frost, home, pool)
  store = colony.cells[0].food
  expect store >= 12
  for left in reverse 1..=store {
    expect (colony.cells[0].id, colony.cells[0].food) == (0, left)
    expect colony.cells[1..].all(cell => cell.stage == :swimming)
    colony.take_turns(1, pool)
  }

  expect colony.cells.all(cell => cell.id != 0)
  colony.take_turns(1, pool)
  expect colony.cells.count(cell => cell.stage == :settled) == 1
}

test "stirring frees a buried cell, and its plot" {
  pool = cool_pond()
  home = good_plots(pool)[0]
  var colony = just_buried(home, pool)
  colony.stir(home, 7.0, place(1.0, 0.0), pool)
  expect colony.cells[0].stage == :swimming and colony.cells[0].at == home + place(1.0, 0.0)
  expect colony.mats.plots.all(plot => plot.tenants == 0)
}

// A life that averages two minutes, and may end at any turn, outlasts them 37 times in 100.
test "sinter buries a settled cell after two minutes on average" {
  pool = cool_pond()
  var colony = Colony(1)
  for at in good_plots(pool)[..1000] { colony.drop_spore(:frost, at, pool) }
  colony.take_turns(1, pool)
  expect colony.cells.count(cell => cell.stage == :settled) == 1000
  for tick in 0..120 * 30 { colony.live(pool, tick) }
  expect 320 < colony.cells.count(cell => cell.id < 1000 and cell.stage == :settled) < 440
}

// How many crumbs each swimmer burns in 16 turns, on average. They're all at one place.
fn swimmers_burn(count: Size, species: Species, at: Place, pool: Pool) -> F64 {
  var colony = Colony(1)
  for _ in 0..count { colony.drop_spore(species, at, pool) }
  colony.take_turns(16, pool)
  F64(colony.burned) / F64(count)
}

test "a swimmer burns a crumb in eight turns, unless it's in a crowd over a full mat" {
  pool = cool_pond()
  (count, species, crumbs) = each(
    (4000, Species.azure, 2.0),
    (8000, Species.azure, 2.0),
    (4000, Species.frost, 2.0),
    (8000, Species.frost, 8.0),
  )
  expect (swimmers_burn(count, species, good_plots(pool)[0], pool) - crumbs).abs() < 0.1
}

test "every cell has two turns a second" {
  cell = Cell(each(0..31), :lemon, middle, 0, 60 * degree)
  expect List.filled_by(30, tick => has_turn(cell, 1000 + tick)).count(is_turn => is_turn) == 2
}

test "a swimmer can be divided at once, down to its last crumb, and no other cell changes" {
  pool = pool_with_vent_at(45.0)
  var colony = row_of_spores(pool)
  colony.swim(pool, true, none)
  for (before, kept, given) in [(13, 7, 6), (7, 4, 3), (4, 2, 2), (2, 1, 1)] {
    was = copy colony
    count = was.cells.size
    expect colony.divide_now(7, pool) == Split { id: 7, sister: count, before, kept, given }
    (mother, stays, sister) = (was.cells[7], colony.cells[7], colony.cells[count])
    expect colony.cells == was.cells[..7] + [stays] + was.cells[8..] + [sister]
    expect (stays.id, stays.at, stays.pilot, stays.run_ticks, stays.stage, stays.food)
      == (7, mother.at, mother.pilot, mother.run_ticks, :swimming, kept)
    expect (sister.species, sister.at, sister.stage, sister.food)
      == (:lemon, mother.at, :swimming, given)

    // They're drawn at one spot too, however far through a tick the pause came.
    expect sister.between_ticks(0.3) == stays.between_ticks(0.3)
    expect (colony.gained, colony.burned) == (was.gained, was.burned)
  }

  expect is_refused(colony, 7, pool)
}

fn is_refused(colony: Colony, id: Size, pool: Pool) -> Bool {
  var trial = colony
  not colony.can_divide(id, pool) and trial.divide_now(id, pool) is none and trial == colony
}

test "a settled cell that's divided early keeps its plot, and then needs room to divide again" {
  pool = cool_pond()
  var colony = Colony(1)
  for at in good_plots(pool) { colony.drop_spore(:frost, at, pool) }
  colony.take_turns(1, pool)
  crowded = colony.cells.filter(cell => not colony.mats.has_room(cell.at))
  (early, left_alone, floor) = (crowded[100].id, crowded[101].id, copy colony.mats)
  expect colony.divide_now(early, pool)?.kept == 8
  expect colony.find(early)?.stage == :settled and colony.mats == floor

  // Nine more meals take 8 crumbs to 26. The other divided at 25, and has had four meals since.
  colony.take_turns(9, pool)
  expect colony.find(early)?.food == 26 and colony.find(left_alone)?.food == 21
}

test "a swimmer never divides by itself, however much food it has" {
  pool = cool_pond()
  home = good_plots(pool)[0]
  var colony = Colony(1)
  colony.drop_spore(:frost, home, pool)
  colony.take_turns(5, pool)
  colony.settle_and_feed(pool, 0)
  colony.stir(home, 7.0, place(0.0, 0.0), pool)
  colony.divide(0)
  expect colony.cells.map(cell => (cell.stage, cell.food)) == [(:swimming, 25)]
}

test "a cell can't be divided while it's buried, under rock or dead" {
  var pool = cool_pond()
  home = good_plots(pool)[0]
  var colony = just_buried(home, pool)
  expect is_refused(colony, 0, pool)
  colony.stir(home, 7.0, place(0.0, 0.0), pool)
  expect colony.can_divide(0, pool)
  pool.fill(home, 3.0)
  expect is_refused(colony, 0, pool)
  colony.take_turns(31, pool)
  pool.dig(home, 5.0)
  colony.drop_spore(:frost, home, pool)
  expect colony.find(0) is none and is_refused(colony, 0, pool)
}

test "a cell can be divided to make the 32,000th, and no more" {
  pool = cool_pond()
  var colony = Colony(1)
  for _ in 0..31_999 { colony.drop_spore(:azure, middle, pool) }
  expect colony.divide_now(5, pool) is not none and colony.cells.size == 32_000
  expect is_refused(colony, 5, pool)
}
