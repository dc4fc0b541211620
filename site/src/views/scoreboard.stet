// The race's panel.
import icons { Icon }
import widgets/menus
import ../controls
import ../rules/species { Species }
import ./format { Tinted }

pub view Scoreboard() {
  <aside class="panel race" aria-label="The race">
    <header>
      <h2>"Race"</h2>
      <SpeciesMenu/>
      <button class="ghost small icon" aria-label="Close the race" on.click={controls.close_race()}>
        <Icon name={icons.x}/>
      </button>
    </header>
    <p class="muted">"Tap water that's too hot or too cold for {controls.racers.label}."</p>
  </aside>
}

// A <select> would take the tools' keys for its own.
view SpeciesMenu() {
  <menus.Menu class="small racers" aria-label="Species to race: {controls.racers.label}">
    view label() {
      <Tinted species={controls.racers}>{controls.racers.label}</Tinted>
      <Icon name={icons.chevron_down}/>
    }
    for species in Species.all {
      <menus.RadioItem
        checked={species == controls.racers}
        on.click={controls.choose_racers(species)}
      >
        <Tinted species={species}>{species.label}</Tinted>
      </menus.RadioItem>
    }
  </menus.Menu>
}
