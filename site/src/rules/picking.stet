// Choosing a cell to follow. Each choice is a cell's id, and is none if there's nobody to pick.
import ./cell { Cell, spore_food }
import ./journey { Journey }
import ./map { Place }
import ./race { Team }
import ./temperature { degree }
import ./world { World }

const wanderers_skipped = 10

// A wanderer is best this many degrees from its favorite. That's a journey worth watching, and
// short enough to finish. It's also over the 25 that let a cell squeeze into a full mat when it
// arrives.
const best_degrees_away = 34

// The cells that have been followed, latest first. It keeps the last ten, and any that's racing.
pub type History { ids: List<Size> = [] }

pub fn History.new() -> History { History {} }

pub fn History.add(edit self, id: Size, world: World) {
  var kept: List<Size> = [id]
  for other in @ids {
    is_needed = kept.size < wanderers_skipped or world.team_of(other) is not none
    if other != id and is_needed { kept.push(other) }
  }

  @ids = kept
}

// It's 0 for the latest cell, and highest for one that isn't remembered.
fn History.age_of(self, id: Size) -> Int { @ids.find(id) else Int.max_value() }

// A tap with Follow picks the nearest swimmer, racer or not.
pub fn nearest_swimmer(world: World, at: Place) -> Size? {
  swimmers(world).min_by(cell => (cell.at - at).length())?.id
}

// Choosing Follow picks a racer With memory if it can.
pub fn for_follow(world: World, followed: Journey?, history: History) -> Size? {
  next_cell(world, :with_memory, followed?.cell.id, history)
}

// Another alternates between the teams.
pub fn for_another(world: World, followed: Journey?, history: History) -> Size? {
  team: Team = if followed?.team == :with_memory { :without_memory } else { :with_memory }
  next_cell(world, team, followed?.cell.id, history)
}

// It's a racer if any is Out, and otherwise a wanderer.
fn next_cell(world: World, team: Team, current: Size?, history: History) -> Size? {
  if next_racer(world, team, current, history) is some(id) { return id }
  next_wanderer(world, current, history)
}

// A racer that's Out, from this team if it has one. Racers are taken in turn, so that neither team
// is shown at its best, and those under rock come last. It's `current` if no other is left.
pub fn next_racer(world: World, team: Team, current: Size?, history: History) -> Size? {
  race = try world.race
  race.racers(world.colony)
    .min_by(
      racer => (
        racer.team != team,
        current == racer.cell.id,
        not world.pool.basin.is_water(racer.cell.at),
        -history.age_of(racer.cell.id),
      )
    )?.cell.id
}

// A swimmer that's far from home, with a fair chance of getting there, and never `current`. If
// there are only the last ten to pick from, they're taken in turn.
pub fn next_wanderer(world: World, current: Size?, history: History) -> Size? {
  others = swimmers(world).filter(cell => current != cell.id)
  others.max_by(cell => (min(history.age_of(cell.id), wanderers_skipped), promise(cell, world)))?.id
}

fn swimmers(world: World) -> List<Cell> {
  world.colony.cells.filter(cell => cell.stage == :swimming and world.pool.basin.is_water(cell.at))
}

// How good a journey this swimmer is likely to make. Higher is better.
fn promise(cell: Cell, world: World) -> (Bool, Int) {
  water = world.pool.water_at(cell.at) else panic("a swimmer under rock was offered")

  // Water that's near the ground's temperature has little slope to climb.
  has_slope = min(water, cell.species.favorite * degree) > temperature.ground + 5 * degree

  // A spore's store usually lasts the way, so more is no better. Each crumb short of it counts as
  // much as two degrees.
  crumbs = min(cell.food, spore_food)
  degrees_off = (cell.species.discomfort(water) / degree - best_degrees_away).abs()
  (has_slope, crumbs * 2 - degrees_off)
}
