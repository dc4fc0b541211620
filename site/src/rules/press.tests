// What a press does to the sources, and what's left if it's canceled.
import ./helpers { dry_land, great_vent, open_water, use }
import ./map { place }

test "a press opens a source, holding widens it, a drag moves it, and a tap closes it" {
  (tool, kind) = each((Tool.vent, Kind.vent), (Tool.trickle, Kind.trickle))
  var world = World(:great, 1)
  before = world.pool.sources
  use(edit world, tool, open_water, open_water, seconds: 1.0)
  expect world.pool.sources == before + [Source { kind, at: open_water, radius: 5.0 }]
  nearby = place(80.0, 55.0)
  use(edit world, tool, open_water, nearby, seconds: 1.0)
  expect world.pool.sources == before + [Source { kind, at: nearby, radius: 5.0 }]
  use(edit world, tool, nearby, nearby)
  expect world.pool.sources == before
}

test "an old source closes if it's let go at half a second, and not a moment later" {
  (tool, at) = each((Tool.vent, great_vent), (Tool.trickle, place(102.0, 54.0)))
  var quick = World(:great, 1), slow = World(:great, 1)
  before = copy slow.pool.sources
  use(edit quick, tool, at, at, seconds: 0.5)
  expect quick.pool.sources == before.filter(source => source.at != at) and quick.pool.is_shaped
  use(edit slow, tool, at, at, seconds: 0.501)
  expect slow.pool.sources.sorted_by(source => source.at.x) == before and not slow.pool.is_shaped
}

test "holding widens a new source to 9 tiles at most" {
  var world = World(:still, 1)
  use(edit world, :vent, open_water, open_water, seconds: 60.0)
  expect world.pool.sources.map(source => source.radius) == [9.0]
}

test "a source can't be dragged ashore" {
  var world = World(:great, 1)
  use(edit world, :vent, great_vent, place(2.0, 2.0))
  expect world.pool.sources.any(source => source.at == great_vent)
}

test "taps at the map's edge don't pile up vents, and those beyond it open none" {
  var world = World(:still, 1)
  for (x, count) in [(-9.0, 0), (1.0, 1), (1.0, 0)] {
    use(edit world, :vent, place(x, 40.0), place(x, 40.0))
    expect world.pool.sources.size == count
  }
}

test "closing a vent near the map's edge leaves the wall beside it standing" {
  var world = World(:still, 1)
  (corner, wall) = (place(3.6, 40.0), place(8.5, 40.0))
  use(edit world, :dig, place(5.0, 40.0), place(30.0, 40.0))
  use(edit world, :vent, place(25.0, 40.0), corner)
  use(edit world, :rock, place(8.5, 30.0), place(8.5, 50.0))
  expect world.pool.sources.size == 1 and not world.pool.basin.is_water(wall)
  use(edit world, :vent, corner, corner)
  expect world.pool.sources.is_empty() and not world.pool.basin.is_water(wall)
}

// A pond with 16 vents in a row, from x = 30 to x = 105.
fn row_of_vents() -> World {
  var world = World(:still, 1)
  for x in 30..=105 by 5 {
    use(edit world, :vent, place(F64(x), 41.0), place(F64(x), 41.0))
  }

  world
}

test "a seventeenth source is refused, whether it's tapped, held or dragged, in water or on land" {
  var world = row_of_vents()
  before = copy world
  for tool in [Tool.vent, Tool.trickle] {
    for from in [place(61.0, 55.0), dry_land] {
      for (to, seconds) in [(from, 0.0), (from, 1.0), (place(70.0, 30.0), 1.0)] {
        use(edit world, tool, from, to, seconds: seconds)
        expect world.pool == before.pool and world.colony == before.colony
      }
    }
  }
}

test "one of 16 sources can be moved, and closing or plugging one makes room for another" {
  var world = row_of_vents()
  use(edit world, :vent, place(30.0, 41.0), place(32.0, 45.0))
  expect world.pool.sources.last()?.at == place(32.0, 45.0) and world.pool.is_full()
  use(edit world, each(Tool.vent, Tool.rock), place(60.0, 41.0), place(60.0, 41.0))
  expect not world.pool.sources.any(source => source.at.x == 60.0)
  use(edit world, :trickle, place(61.0, 55.0), place(61.0, 55.0))
  expect world.pool.sources.last() == Source { kind: :trickle, at: place(61.0, 55.0) }
}

test "a canceled press neither opens a vent nor closes one" {
  var world = World(:great, 1)
  Press.begin(:vent, each(great_vent, open_water), edit world).cancel(edit world)
  expect world.pool.sources.filter(source => source.kind == :vent).map(vent => vent.at)
    == [great_vent]
}

test "a canceled press dries up no source, even when there are 16" {
  var world = row_of_vents()
  before = copy world.pool.sources
  expect before.size == 16
  Press.begin(each(Tool.vent, Tool.trickle), place(61.0, 55.0), edit world).cancel(edit world)
  expect world.pool.sources == before
}

test "a drag that's interrupted keeps all that it has dug, from where it began" {
  var world = World(:great, 1)
  var press = Press.begin(:dig, place(90.0, 10.0), edit world)
  press.start_dragging(edit world)
  press.hold(place(120.0, 10.0), 0.0, edit world)
  press.cancel(edit world)
  for x in 86..=120 { expect world.pool.basin.is_water(place(F64(x), 10.0)) }
}
