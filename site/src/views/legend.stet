// The key to the colors, and the thermometer at the pointer.
import ../camera
import ../controls
import ../rules/census { Census }
import ../rules/map { Place }
import ../rules/species { Species }
import ../rules/temperature { Temperature }
import ./format { Tinted, celsius }

pub view Legend(counts: Census) {
  <section class="panel legend" aria-label="Species">
    <h2><span>"Favorite water"</span><span>"In mats"</span></h2>
    <ul>
      for species in Species.all {
        count = counts.in_mat_of(species)
        <li>
          <Tinted species={species} class="name">{species.label}</Tinted>
          <span class="favorite">"{species.favorite} °C"</span>
          <span class="count">{count.with_commas()}</span>
          <Tinted
            species={species}
            class="bar"
            style.width="{100 * count / max(counts.largest_mat(), 1000)}%"
          ></Tinted>
        </li>
      }
    </ul>
    <p>
      "{counts.swimmers.with_commas()} are swimming, and "
      <strong>"{counts.percent_comfortable()}%"</strong>
      " of those are comfortable."
    </p>
  </section>
}

// The circle is the chosen tool's reach. `water` is none over land.
pub view Thermometer(at: Place, water: Temperature?) {
  live diameter = controls.tool.reach * 2.0 * camera.viewport.pixels_per_tile()

  <div class="brush" style.left="{at.x}px" style.top="{at.y}px" style.width="{@diameter}px">
    if water is some(reading) {
      <span class="thermometer">
        {celsius(reading)}
        if Species.all.first_where(species => species.is_comfortable(reading)) is some(suited) {
          " suits "
          <Tinted species={suited}>{suited.label}</Tinted>
        }
      </span>
    }
  </div>
}
