// The pool without its life: a basin, the vents and trickles in it, and the heat that they give it.
import ./basin { Basin }
import ./heat { Heat, Influence }
import ./map { Place }
import ./temperature { Temperature }

pub const most_sources = 16
pub const smallest_source = 2.0
pub const largest_source = 9.0

pub type Kind = vent | trickle
pub data Source { kind: Kind, at: Place, radius: F64 = smallest_source }

// `influences` follows from the basin and the sources. Changing either empties it, and the next
// step works it out again. `is_shaped` says whether the viewer has made such a change.
// The last of `sources` is the one in hand, which is whichever was last opened or picked up.
pub type Pool {
  pub readonly basin: Basin = Basin(),
  pub readonly heat: Heat = Heat(),
  pub readonly sources: List<Source> = [],
  pub readonly is_shaped: Bool = false,
  influences: List<Influence> = [],
}
  claim @sources.size <= 16
  claim @influences.is_empty() or @influences == influences_of(@basin, @sources)

pub fn Pool.new() -> Pool { Pool {} }

// What has been done so far is the spring's own shape, and not the viewer's work.
pub fn Pool.call_unshaped(edit self) { @is_shaped = false }

fn Pool.begin_change(edit self) {
  @influences.clear()
  @is_shaped = true
}

// It's none on land.
pub fn Pool.water_at(self, at: Place) -> Temperature? {
  if @basin.is_water(at) { @heat.at(at) } else { none }
}

pub fn Pool.step(edit self) {
  if @influences.is_empty() { @influences = influences_of(@basin, @sources) }
  for _ in 0..2 { @heat.spread(@influences) }
}

fn influences_of(basin: Basin, sources: [Source]) -> List<Influence> {
  List.filled_by(map.tile_count, tile => influence_on(tile, basin, sources))
}

// Rock draws heat away much faster than the air does, so the rings take the shape of the shore.
fn influence_on(tile: Size, basin: Basin, sources: [Source]) -> Influence {
  at = map.center_of(tile)
  rockiness = (-basin.depths[tile] / 3.0).clamp(0.0, 1.0)
  var pull = 0.00005 + rockiness * rockiness * 0.08, weighted = pull * F64(temperature.ground)
  for source in sources {
    nearness = max(1.0 - (at - source.at).length() / (source.radius + 2.0), 0.0)
    strength = nearness * nearness * 2.0
    pull += strength
    weighted += strength
      * F64(if source.kind == :vent { temperature.boiling } else { temperature.snowmelt })
  }

  Influence {
    target: (weighted / pull).round().to_int_clamped(temperature.snowmelt, temperature.boiling),
    pull: (pull * F64(heat.full_pull)).to_int_clamped(0, heat.full_pull),
  }
}

pub fn Pool.dig(edit self, at: Place, radius: F64) {
  @begin_change()
  @basin.dig(at, radius)
}

// Rock plugs any source that it covers.
pub fn Pool.fill(edit self, at: Place, radius: F64) {
  claim every source in old @sources {
    not @basin.is_water(source.at) or any kept in @sources { identical(kept, source) }
  }

  @begin_change()
  @basin.fill(at, radius)
  @sources.retain(source => @basin.is_water(source.at))
}

// A source opens far enough from the map's edge to have water around it.
pub fn site_for(at: Place) -> Place { map.keep_inside(at, 6.0) }

pub fn Pool.is_full(self) -> Bool { @sources.size >= most_sources }

// A source that opens on land washes out a hollow for itself. Returns false if it's refused.
pub fn Pool.open(edit self, source: Source) -> ignorable Bool {
  claim result == (old @sources.size < 16)
  claim if result { @sources.size == old @sources.size + 1 } else { identical(self, old self) }

  if @is_full() { return false }
  @begin_change()
  at = site_for(source.at)
  if not @basin.is_water(at) { @basin.dig(at, source.radius + 6.0) }
  @sources.push(Source { ..source, at })
  true
}

// The shore and the sources at some moment, to go back to.
pub type Layout { basin: Basin, sources: List<Source>, is_shaped: Bool }
  claim @sources.size <= 16

pub fn Pool.layout(self) -> Layout {
  Layout { basin: @basin, sources: @sources, is_shaped: @is_shaped }
}

pub fn Pool.restore(edit self, layout: Layout) {
  (@basin, @sources, @is_shaped) = (layout.basin, layout.sources, layout.is_shaped)
  @influences.clear()
}

// The index of the nearest source of this kind whose mouth is at this place.
fn Pool.find_source(self, kind: Kind, at: Place) -> Size? {
  within_reach = @sources.filter(
    source => source.kind == kind and (source.at - at).length() < 2.0 + source.radius * 0.4
  )
  @sources.find(try within_reach.min_by(source => (source.at - at).length()))
}

// Takes the source at this place in hand, and leaves it where it is. Returns false if there's none.
pub fn Pool.pick_up(edit self, kind: Kind, at: Place) -> Bool {
  claim identical(@basin, old @basin) and is_permutation(@sources, old @sources)
  claim if result { @is_shaped == old @is_shaped } else { identical(self, old self) }

  index = @find_source(kind, at) else return false
  source = @sources.remove(index)
  @sources.push(source)
  @influences.clear()  // Their rounding depends on the sources' order.
  true
}

pub fn Pool.close_in_hand(edit self) {
  @begin_change()
  _ = @sources.pop()
}

// It stays where it is if the place is on land.
pub fn Pool.move_in_hand(edit self, to: Place) {
  source = @sources.last() else return
  if source.at == to or not @basin.is_water(to) { return }
  @begin_change()
  @sources[@sources.size - 1].at = to
}

pub fn Pool.widen_in_hand(edit self, amount: F64) {
  if @sources.is_empty() { return }
  @begin_change()
  edit source = @sources[@sources.size - 1]
  source.radius = min(source.radius + amount, largest_source)
}
