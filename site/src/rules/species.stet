// The seven kinds of microbe, which differ only in their color and their favorite temperature.
import ./temperature { Discomfort, Temperature, degree }

// A cell is comfortable within this many degrees of its favorite temperature.
pub const tolerance = 3

pub table Species | label: Str | favorite: Int | color: u32 {
  azure           | "Azure"    | 83            | 0x2aa8ff
  jade            | "Jade"     | 71            | 0x1fd693
  lemon           | "Lemon"    | 60            | 0xfadc3c
  amber           | "Amber"    | 50            | 0xff9420
  coral           | "Coral"    | 40            | 0xfa5346
  violet          | "Violet"   | 30            | 0xc45fd6
  frost           | "Frost"    | 12            | 0xbdeeff
}

pub fn Species.discomfort(self, water: Temperature) -> Discomfort {
  claim result == max(water - @favorite * degree, @favorite * degree - water)

  (water - @favorite * degree).abs()
}

pub fn Species.is_comfortable(self, water: Temperature) -> Bool {
  claim result == ((@favorite - 3) * degree <= water <= (@favorite + 3) * degree)

  @discomfort(water) <= tolerance * degree
}

// No water suits two species, which is what keeps the rings apart.
pub proof fn bands_never_overlap(a: Species, b: Species, water: Temperature) {
  claim if a.is_comfortable(water) and b.is_comfortable(water) { a == b }
}

expect Species.lemon.is_comfortable(57 * degree) and Species.lemon.is_comfortable(63 * degree)
expect not Species.lemon.is_comfortable(63 * degree + 1)
