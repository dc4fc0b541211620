import ../rules/race { Team }
import ../rules/species { Species }
import ../rules/temperature { Temperature }
import ../rules/world { ticks_per_second }

pub fn celsius(water: Temperature) -> Text { "{temperature.in_degrees(water).to_fixed(1)} °C" }

// It's rounded down to a tenth, as a stopwatch is.
pub fn seconds(ticks: Size) -> Text {
  tenths = ticks * 10 / ticks_per_second
  "{tenths / 10}.{tenths % 10} s"
}

expect [0, 37, 1799, 1800].map(ticks => seconds(ticks)) == ["0.0 s", "1.2 s", "59.9 s", "60.0 s"]

// The name follows the mark that the team's racers have in the pool.
pub view TeamName(team: Team) { <span class="team {team.name}">{team.label}</span> }

// Everything inside can use the species' color as CSS's currentColor.
pub view Tinted(species: Species, children: view(), ...span) {
  <span
    style.color="rgb({species.color >> 16} {(species.color >> 8) & 255} {species.color & 255})"
    ...
  >
    children()
  </span>
}
