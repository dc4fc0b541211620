import ../rules/species { Species }
import ../rules/temperature { Temperature }

pub fn celsius(water: Temperature) -> Text { "{temperature.in_degrees(water).to_fixed(1)} °C" }

// Everything inside can use the species' color as CSS's currentColor.
pub view Tinted(species: Species, children: view(), ...span) {
  <span
    style.color="rgb({species.color >> 16} {(species.color >> 8) & 255} {species.color & 255})"
    ...
  >
    children()
  </span>
}
