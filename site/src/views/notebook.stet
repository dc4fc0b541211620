// The panel about the cell that's being followed.
import icons { Icon }
import ../controls
import ../rules/journey { Journey, most_readings, ticks_per_reading }
import ../rules/species { Species, tolerance }
import ../rules/temperature { Temperature, in_degrees }
import ./axes { Axes }
import ./format { TeamName, Tinted, celsius, seconds }
import ./story

pub view Notebook(seen: Journey) {
  live kind = seen.cell.species

  <aside class="panel notebook" aria-label="The cell that you're following">
    <header>
      <h2><Tinted species={@kind}>{@kind.label}</Tinted>" cell {seen.cell.id}"</h2>
      <button class="small" disabled={not seen.can_divide} on.click={controls.divide()}>
        "Divide"
      </button>
      <button class="ghost small" on.click={controls.follow_another()}>"Another"</button>
      <button
        class="ghost small icon"
        aria-label="Stop following"
        on.click={controls.stop_following()}
      >
        <Icon name={icons.x}/>
      </button>
    </header>
    if seen.team is some(team) {
      <p class="racing">
        <TeamName team={team}/>
        if not seen.is_racing { <span class="muted">" (no longer racing)"</span> }
      </p>
    }
    <p class="feeling">{story.status(seen)}</p>
    <Chart readings={seen.readings} dropped={seen.readings_dropped} kind={@kind}/>
    <dl>
      <dt>"It likes {@kind.favorite} °C, and is in"</dt>
      <dd>{seen.water.map(water => celsius(water)) else "rock"}</dd>
      <dt class="improving">"Tumbles if improving"</dt>
      <dd>{story.pace(seen.improving)}</dd>
      <dt class="otherwise">"Tumbles otherwise"</dt>
      <dd>{story.pace(seen.otherwise)}</dd>
      <dt class="tumbles">"Tumbles so far"</dt>
      <dd>{seen.improving.tumbles + seen.otherwise.tumbles}</dd>
      <dt>"Food"</dt>
      <dd>
        {(if seen.is_alive { seen.cell.food } else { 0 }).with_noun("crumb", "crumbs")}
      </dd>
    </dl>
    if seen.last_split is some(split) { <p class="division">{story.division(split)}</p> }
    if seen.is_alive and seen.is_colony_full {
      <p class="crowded muted">"The pool is too crowded for it to divide."</p>
    }
  </aside>
}

// The temperatures that it has swum through, against the band where it's comfortable.
view Chart(readings: List<Temperature>, dropped: Size, kind: Species) {
  live degrees = readings.map(reading => in_degrees(reading))
  live top = max(@degrees.max() else 0, F32(kind.favorite + tolerance)).round() + 2
  live bottom = min(@degrees.min() else 100, F32(kind.favorite - tolerance)).round() - 2
  live width = max(readings.size, 50)
  live points =
    List.filled_by(@degrees.size, index => "{index},{(@top - @degrees[index]).to_fixed(2)}")

  <Tinted species={kind} class="chart">
    <Axes
      down={["{@top.to_fixed(0)} °C", "{@bottom.to_fixed(0)} °C"]}
      across={[
        seconds(dropped * ticks_per_reading),
        seconds((dropped + @width) * ticks_per_reading),
      ]}
    >
      <svg
        viewBox="0 0 {@width} {@top - @bottom}"
        preserveAspectRatio="none"
        role="img"
        aria-label="The water's temperature along its way"
      >
        <rect
          y={@top - F32(kind.favorite + tolerance)}
          width={most_readings}
          height={2 * tolerance}
        />
        <polyline points={@points.join(" ")}/>
      </svg>
    </Axes>
  </Tinted>
}
