// A trial of memory against none. The racers are ordinary cells of the colony. A race only keeps
// their score, and says which of them may remember.
import ./cell { Cell }
import ./colony { Colony }
import ./map { Place }
import ./pool { Pool }
import ./species { Species }
import ./temperature { Temperature }
import ./world { ticks_per_second }

pub const team_size = 100
pub const racer_count = 2 * team_size
pub const most_seconds = 60

pub table Team   | label: Str {
  with_memory    | "With memory"
  without_memory | "Without memory"
}

// `home` has the race's clock as the racer got there.
pub type Fate = out | home(ticks: Size) | starved

// The racers' ids run on from `first_id`, and `fates` is in that order. The teams take alternate
// ids, so that neither is ahead of the other in the colony's rounds. `water` is as it was at the
// start.
pub type Race {
  pub readonly species: Species,
  pub readonly start: Place,
  pub readonly water: Temperature,
  pub readonly first_id: Size,
  pub readonly ticks: Size = 0,
  pub readonly fates: List<Fate>,
} where fates.size == racer_count
  claim @ticks <= 60 * 30
  claim every method { keeps_its_record(old self, self) }

// Home and Starved never change, and nor does anything once the race is over.
spec fn keeps_its_record(was: Race, now: Race) -> Bool {
  if was.is_over() { return identical(now, was) }
  now.first_id == was.first_id
    and every number, fate in was.fates { fate == :out or now.fates[number] == fate }
}

pub fn Race.new(species: Species, start: Place, water: Temperature, first_id: Size) -> Race {
  Race { species, start, water, first_id, fates: List.filled(racer_count, Fate.out) }
}

fn Race.is_out_of_time(self) -> Bool { @ticks >= most_seconds * ticks_per_second }

pub fn Race.is_over(self) -> Bool {
  claim result == (@ticks == 60 * 30 or every fate in @fates { fate != :out })

  @is_out_of_time() or @fates.all(fate => fate != :out)
}

spec fn Race.fate_in(self, team: Team, pair: Int) -> Fate {
  require 0 <= pair < 100

  @fates[2 * pair + Int(team)]
}

// It's none unless the cell is still racing. Any other cell is an ordinary one.
pub fn Race.team_of(self, id: Size) -> Team? {
  claim if result is not none { @first_id <= id < @first_id + 200 and not @is_over() }

  // A racer goes by the team in whose score it's counted, for just as long as it's Out.
  claim every team: Team {
    every pair in 0..100 {
      if id == @first_id + 2 * pair + Int(team) {
        result == if @fate_in(team, pair) == :out and not @is_over() { some(team) } else { none }
      }
    }
  }

  number = id - @first_id
  if not 0 <= number < racer_count or @fates[number] != :out or @is_out_of_time() { return none }
  if number % 2 == 0 { :with_memory } else { :without_memory }
}

pub data Racer { team: Team, cell: Cell }

// The cells that are still racing.
pub fn Race.racers(self, colony: Colony) -> List<Racer> {
  var racers = List<Racer>()
  for id in @first_id..@first_id + racer_count {
    if @team_of(id) is some(team) and colony.find(id) is some(cell) {
      racers.push(Racer { team, cell })
    }
  }

  racers
}

// Whether this is the truth, just now, about the racer with this id.
spec fn is_true_of(fate: Fate, id: Int, colony: Colony, pool: Pool, now: Int) -> Bool {
  is_alive = any cell in colony.cells { cell.id == id }
  is_suited = any cell in colony.cells {
    cell.id == id
      and pool.basin.is_water(cell.at)
      and cell.species.is_comfortable(pool.heat.at(cell.at))
  }

  match fate {
    :out => is_alive and not is_suited
    :home(ticks) => is_suited and ticks == now
    :starved => not is_alive
  }
}

// Looks at what has become of each racer that was Out.
pub fn Race.judge(edit self, colony: Colony, pool: Pool) {
  claim identical(self, Race { ..old self, fates: @fates })
  claim every number, was in old @fates {
    if was == :out and not old @is_over() {
      is_true_of(@fates[number], @first_id + number, colony, pool, @ticks)
    }
  }

  if @is_out_of_time() { return }
  for number in 0..racer_count {
    if @fates[number] == :out {
      @fates[number] = fate_of(colony.find(@first_id + number), pool, @ticks)
    }
  }
}

fn fate_of(racer: Cell?, pool: Pool, ticks: Size) -> Fate {
  cell = racer else return :starved
  water = pool.water_at(cell.at) else return :out
  if cell.species.is_comfortable(water) { :home(ticks) } else { :out }
}

pub fn Race.tick(edit self) {
  claim old @is_over() or identical(self, Race { ..old self, ticks: old @ticks + 1 })

  if not @is_over() { @ticks += 1 }
}

// `arrivals` has the clock as each racer got home, earliest first.
pub data Score { arrivals: List<Size>, out: Size, starved: Size }

pub fn Race.score(self, team: Team) -> Score {
  claim result.arrivals.size + result.out + result.starved == 100
  claim result.out == range_list(0, 100).count(pair => @fate_in(team, pair) == :out)
  claim result.starved == range_list(0, 100).count(pair => @fate_in(team, pair) == :starved)

  var score = Score { arrivals: [], out: 0, starved: 0 }
  for pair in 0..team_size {
    invariant score.arrivals.size + score.out + score.starved == pair

    match @fates[2 * pair + Int(team)] {
      :out => score.out += 1
      :home(ticks) => score.arrivals.push(ticks)
      :starved => score.starved += 1
    }
  }

  score.arrivals.sort()
  score
}

pub fn Score.home(self) -> Size { @arrivals.size }

// When the team's 50th got home.
pub fn Score.halfway(self) -> Size? { @arrivals.get(team_size / 2 - 1) }

// What's remembered of a finished race: how many of each team got home.
pub data Result { species: Species, water: Temperature, with_memory: Size, without_memory: Size }

// It's none until the race is over.
pub fn Race.result(self) -> Result? {
  if not @is_over() { return none }
  Result {
    species: @species,
    water: @water,
    with_memory: @score(:with_memory).home(),
    without_memory: @score(:without_memory).home(),
  }
}
