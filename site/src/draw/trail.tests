import ../rules/helpers { first_wanderer }
import ../rules/map { place }
import ../rules/world { World }

test "the last dash ends at the cell, but doesn't stretch after one that's stirred away" {
  var world = World(:great, 1)
  var followed = first_wanderer(world)
  world.step()
  followed.observe(world)
  (end, head) = (followed.cell.at, followed.head(0.5).to_f32())
  expect head != end.to_f32() and dashes_of(followed, head).map(dash => dash.to) == [head]
  world.stir(end, 7.0, place(2.0, 0.0))
  followed.catch_up(world)
  expect followed.cell.at != end
  expect dashes_of(followed, followed.head(0.5).to_f32()).map(dash => dash.to) == [end.to_f32()]
}
