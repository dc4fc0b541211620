// The pool's floor, in plots that each hold one settled cell, or two at a squeeze. The mat that a
// cell lays down outlasts it, and leaves a pale crust that lasts longer still, so the floor
// remembers where the rings have been.
import ./map { Place }
import ./species { Species }

pub const plots_per_tile = 2
pub const columns = map.width * plots_per_tile
pub const rows = map.height * plots_per_tile

// Each plot is tended once in this many ticks.
const ticks_per_round = 8

pub type Tenants = Int where 0 <= it <= 2

pub data Plot { species: Species = :azure, tenants: Tenants = 0, thickness: u8 = 0, crust: u8 = 0 }

pub type Mats { pub readonly plots: List<Plot> } where plots.size == columns * rows

pub fn Mats.new() -> Mats { Mats { plots: List.filled(columns * rows, Plot {}) } }

// It's never on the very edge, so it always has eight neighbors.
pub fn plot_under(at: Place) -> Size {
  column = (at.x * plots_per_tile).to_int_clamped(1, columns - 2)
  row = (at.y * plots_per_tile).to_int_clamped(1, rows - 2)
  row * columns + column
}

pub spec fn Mats.tenants_at(self, at: Place) -> Int { @plots[plot_under(at)].tenants }

// The plot at this place has `change` more tenants than it had, and every other has as many.
pub spec fn Mats.differs_by(self, was: Mats, at: Place, change: Int) -> Bool {
  every index, plot in @plots {
    plot.tenants == was.plots[index].tenants + (if index == plot_under(at) { change } else { 0 })
  }
}

// Returns false if there's no space on the plot.
pub fn Mats.occupy(edit self, at: Place, species: Species, squeezes: Bool = false) -> Bool {
  claim result == (old @tenants_at(at) == 0 or (squeezes and old @tenants_at(at) == 1))
  claim @differs_by(old self, at, if result { 1 } else { 0 })

  edit plot = @plots[plot_under(at)]
  if plot.tenants >= (if squeezes { 2 } else { 1 }) { return false }
  if plot.species != species { plot.thickness /= 2 }
  plot.species = species
  plot.tenants += 1
  true
}

pub fn Mats.vacate(edit self, at: Place) {
  proved require @tenants_at(at) > 0
  claim @differs_by(old self, at, -1)

  @plots[plot_under(at)].tenants -= 1
}

// Whether most of the nine plots at this place are free.
pub fn Mats.has_room(self, at: Place) -> Bool {
  middle = plot_under(at)
  var taken = 0
  for down in -1..=1 {
    for across in -1..=1 {
      if @plots[middle + down * columns + across].tenants > 0 { taken += 1 }
    }
  }

  taken <= 4
}

pub fn Mats.step(edit self, tick: Size) {
  claim every index, plot in @plots { plot.tenants == old @plots[index].tenants }

  is_weathering = tick / ticks_per_round % 4 == 0
  for index in tick % ticks_per_round..@plots.size by ticks_per_round {
    @plots[index].tend(is_weathering)
  }
}

fn Plot.tend(edit self, is_weathering: Bool) {
  if @tenants > 0 {
    @thickness += min(255 - @thickness, 20)
    @crust += min(255 - @crust, 2)
  } else {
    @thickness -= min(@thickness, 3)
    if is_weathering { @crust -= min(@crust, 1) }
  }
}

// Wipes away the mats in a circle, and leaves their crust.
pub fn Mats.scrape(edit self, center: Place, radius: F64) {
  claim every index, plot in @plots { plot.tenants == old @plots[index].tenants }

  for index in plot_under(center - radius)..=plot_under(center + radius) {
    at = map.place(F64(index % columns) + 0.5, F64(index / columns) + 0.5) / F64(plots_per_tile)
    if (at - center).length() < radius { @plots[index].thickness = 0 }
  }
}
