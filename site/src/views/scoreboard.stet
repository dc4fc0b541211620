// The race's panel.
import fields
import icons { Icon }
import extra/data_table
import widgets/menus
import ../controls
import ../rules/race { Race, Result, Team, most_seconds, team_size }
import ../rules/species { Species }
import ../rules/world { ticks_per_second }
import ./axes { Axes }
import ./format { TeamName, Tinted, celsius, seconds }

pub view Scoreboard(latest: Race?, results: List<Result>) {
  <aside class="panel race" aria-label="The race">
    <header>
      <h2>"Race"</h2>
      <SpeciesMenu/>
      <button class="ghost small icon" aria-label="Close the race" on.click={controls.close_race()}>
        <Icon name={icons.x}/>
      </button>
    </header>
    if latest is some(shown) {
      <p class="heading">
        <span>
          <Tinted species={shown.species}>{shown.species.label}</Tinted>
          " from {celsius(shown.water)}"
        </span>
        <span role="timer">
          if shown.is_over() { "Finished at " }
          {seconds(shown.ticks)}
        </span>
      </p>
      <Standings shown={shown}/>
      <Progress shown={shown}/>
    } else {
      <p class="muted">"Race from water that's too hot or too cold for {controls.racers.label}."</p>
    }
    if not results.is_empty() { <Results results={results}/> }
  </aside>
}

// A <select> would take the tools' keys for its own.
view SpeciesMenu() {
  <menus.Menu class="small racers" aria-label="Species to race: {controls.racers.label}">
    view label() {
      <Tinted species={controls.racers}>{controls.racers.label}</Tinted>
      <Icon name={icons.chevron_down}/>
    }
    for species in Species.all {
      <menus.RadioItem
        checked={species == controls.racers}
        on.click={controls.choose_racers(species)}
      >
        <Tinted species={species}>{species.label}</Tinted>
      </menus.RadioItem>
    }
  </menus.Menu>
}

data Standing { team: Team, home: Int, out: Int, starved: Int, halfway: Text }
Standing is fields.Fields

fn Standing.new(shown: Race, team: Team) -> Standing {
  score = shown.score(team)
  halfway = score.halfway().map(ticks => seconds(ticks)) else "–"
  Standing { team, home: score.home(), out: score.out, starved: score.starved, halfway }
}

view Standings(shown: Race) {
  live columns = [
    data_table.column("team", "Team", sortable: false),
    data_table.column("home", "Home", sortable: false),
    data_table.column("out", "Out", sortable: false),
    data_table.column("starved", "Starved", sortable: false),
    data_table.column("halfway", "50th home", sortable: false, numeric: true),
  ]

  live table =
    data_table.table(Team.all.map(team => Standing(shown, team)), row => row.team.name, @columns)

  <data_table.Table table={@table} label="The teams" class="standings" cards={false}>
    view cell(row, field) {
      if field == "team" { <TeamName team={row.team}/> } else { {@table.cell_text(row, field)} }
    }
  </data_table.Table>
}

view Progress(shown: Race) {
  <div class="progress">
    <Axes
      down={["{team_size}", "Home", "0"]}
      across={["0 s", "{most_seconds / 2} s", "{most_seconds} s"]}
    >
      <svg
        viewBox="0 0 {most_seconds * ticks_per_second} {team_size}"
        preserveAspectRatio="none"
        role="img"
        aria-label="How many of each team were Home, against time"
      >
        <line x2="100%" y1="50%" y2="50%"/>
        for team in Team.all {
          <polyline
            class="{team.name}"
            points={staircase(shown.score(team).arrivals, shown.ticks)}
          />
        }
      </svg>
    </Axes>
  </div>
}

// A line that steps up at each arrival, and runs on until now. SVG's heights count downward.
fn staircase(arrivals: [Size], now: Size) -> Text {
  var points = "0,{team_size}"
  for earlier, ticks in arrivals {
    points.add(" {ticks},{team_size - earlier} {ticks},{team_size - earlier - 1}")
  }

  "{points} {now},{team_size - arrivals.size}"
}

expect staircase([], 0) == "0,100 0,100"
expect staircase([30, 45], 90) == "0,100 30,100 30,99 45,99 45,98 90,98"

// Two races may have the same result, so `age` tells them apart.
data Listed { age: Int, species: Species, water: Text, with_memory: Int, without_memory: Int }
Listed is fields.Fields

fn Listed.new(age: Int, finished: Result) -> Listed {
  Result { species, water, with_memory, without_memory } = finished
  Listed { age, species, water: celsius(water), with_memory, without_memory }
}

view Results(results: List<Result>) {
  live columns = [
    data_table.column("species", "Last races", sortable: false),
    data_table.column("with_memory", "Home with memory", sortable: false),
    data_table.column("without_memory", "Home without", sortable: false),
  ]

  live rows = List.filled_by(results.size, age => Listed(age, results[age]))
  live table = data_table.table(@rows, row => "{row.age}", @columns)

  <data_table.Table table={@table} label="The last three races" class="results" cards={false}>
    view cell(row, field) {
      if field == "species" {
        <Tinted species={row.species}>{row.species.label}</Tinted>
        " from {row.water}"
      } else {
        {@table.cell_text(row, field)}
      }
    }
  </data_table.Table>
}
