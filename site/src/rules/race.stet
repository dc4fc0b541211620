// A trial of memory against none. The racers are ordinary cells of the colony. A race only keeps
// their score, and says which of them may remember.
import ./cell { Cell }
import ./colony { Colony }
import ./map { Place }
import ./pool { Pool }
import ./species { Species }
import ./temperature { Temperature }
import ./world { ticks_per_second }

pub const team_size = 100
pub const racer_count = 2 * team_size
pub const most_seconds = 60

pub table Team   | label: Str {
  with_memory    | "With memory"
  without_memory | "Without memory"
}

// `home` has the race's clock as the racer got there.
pub type Fate = out | home(ticks: Size) | starved

// The racers' ids run on from `first_id`, and `fates` is in that order. The teams take alternate
// ids, so that neither is ahead of the other in the colony's rounds. `water` is as it was at the
// start.
pub type Race {
  pub readonly species: Species,
  pub readonly start: Place,
  pub readonly water: Temperature,
  pub readonly first_id: Size,
  pub readonly ticks: Size = 0,
  pub readonly fates: List<Fate>,
} where fates.size == racer_count

pub fn Race.new(species: Species, start: Place, water: Temperature, first_id: Size) -> Race {
  Race { species, start, water, first_id, fates: List.filled(racer_count, Fate.out) }
}

fn Race.is_out_of_time(self) -> Bool { @ticks >= most_seconds * ticks_per_second }

pub fn Race.is_over(self) -> Bool { @is_out_of_time() or @fates.all(fate => fate != :out) }

// It's none unless the cell is still racing. Any other cell is an ordinary one.
pub fn Race.team_of(self, id: Size) -> Team? {
  number = id - @first_id
  if not 0 <= number < racer_count or @fates[number] != :out or @is_out_of_time() { return none }
  if number % 2 == 0 { :with_memory } else { :without_memory }
}

pub data Racer { team: Team, cell: Cell }

// The cells that are still racing.
pub fn Race.racers(self, colony: Colony) -> List<Racer> {
  var racers = List<Racer>()
  for id in @first_id..@first_id + racer_count {
    if @team_of(id) is some(team) and colony.find(id) is some(cell) {
      racers.push(Racer { team, cell })
    }
  }

  racers
}

// Looks at what has become of each racer that was Out.
pub fn Race.judge(edit self, colony: Colony, pool: Pool) {
  if @is_out_of_time() { return }
  for number in 0..racer_count {
    if @fates[number] == :out {
      @fates[number] = fate_of(colony.find(@first_id + number), pool, @ticks)
    }
  }
}

fn fate_of(racer: Cell?, pool: Pool, ticks: Size) -> Fate {
  cell = racer else return :starved
  water = pool.water_at(cell.at) else return :out
  if cell.species.is_comfortable(water) { :home(ticks) } else { :out }
}

pub fn Race.tick(edit self) {
  if not @is_over() { @ticks += 1 }
}

// `arrivals` has the clock as each racer got home, earliest first.
pub data Score { arrivals: List<Size>, out: Size, starved: Size }

pub fn Race.score(self, team: Team) -> Score {
  var score = Score { arrivals: [], out: 0, starved: 0 }
  for pair in 0..team_size {
    match @fates[2 * pair + Int(team)] {
      :out => score.out += 1
      :home(ticks) => score.arrivals.push(ticks)
      :starved => score.starved += 1
    }
  }

  score.arrivals.sort()
  score
}

pub fn Score.home(self) -> Size { @arrivals.size }

// When the team's 50th got home.
pub fn Score.halfway(self) -> Size? { @arrivals.get(team_size / 2 - 1) }

// What's remembered of a finished race: how many of each team got home.
pub data Result { species: Species, water: Temperature, with_memory: Size, without_memory: Size }

// It's none until the race is over.
pub fn Race.result(self) -> Result? {
  if not @is_over() { return none }
  Result {
    species: @species,
    water: @water,
    with_memory: @score(:with_memory).home(),
    without_memory: @score(:without_memory).home(),
  }
}
