import shading { Rgb, srgb }
import ../rules/species { Species }

const pigments: List<Rgb> = Species.all.map(species => srgb(species.color))

pub fn pigment(species: Species) -> Rgb { pigments[Int(species)] }
