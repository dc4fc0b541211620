// Which part of the map the window shows.
import shading { Camera2d }
import extra/gestures { Motion }
import extra/zoomable/zoom { Extent, Zoom }
import ./rules/map { Place, place }

pub const most_zoom = 10.0

// A narrow window shows this many columns, and gives up the land at the sides.
const fewest_columns = 112.0

// `window` is the canvas's size in CSS pixels.
pub type Viewport {
  pub readonly window: Place = place(1280.0, 840.0),
  pub readonly zoom: Zoom = Zoom(),
}

pub fn Viewport.new() -> Viewport { Viewport {} }

pub fn Viewport.resize(edit self, width: F64, height: F64) {
  @window = place(max(width, 1.0), max(height, 1.0))
}

fn Viewport.unzoomed_tile(self) -> F64 { min(@window.x / fewest_columns, @window.y / map.height) }

fn Viewport.across(self) -> Extent { Extent(@window.x, @unzoomed_tile() * map.width) }

fn Viewport.down(self) -> Extent { Extent(@window.y, @unzoomed_tile() * map.height) }

pub fn Viewport.pixels_per_tile(self) -> F64 { @unzoomed_tile() * @zoom.scale }

// A zoom at which one cell is easy to see, even on a phone. It never zooms out.
pub fn Viewport.close_up(self) -> F64 {
  max(@zoom.scale, (14.0 / @unzoomed_tile()).clamp(2.8, most_zoom))
}

pub fn Viewport.place_at(self, x: F64, y: F64) -> Place {
  place(
    zoom.point_at(x, @zoom.x, @zoom.scale, @across()) * map.width,
    zoom.point_at(y, @zoom.y, @zoom.scale, @down()) * map.height,
  )
}

pub fn Viewport.camera(self) -> Camera2d {
  Camera2d { top_left: @place_at(0.0, 0.0).to_f32(), size: (@window / @pixels_per_tile()).to_f32() }
}

pub fn Viewport.move(edit self, motion: Motion) {
  (across, down) = (@across(), @down())
  @zoom.follow(motion, across, down, most_zoom)
}

// Eases toward a view. It lags a little, so that a tumbling cell doesn't shake the picture.
pub fn Viewport.glide(edit self, center: Place?, scale: F64?, seconds: F64) {
  progress = 1.0 - (-seconds * 1.6).exp()
  middle = place(@zoom.x, @zoom.y)
  goal = center.map(at => place(at.x / map.width, at.y / map.height)) else middle
  eased = middle.mix(goal, progress)

  // The last sliver is taken at once, or the zoom would never quite arrive.
  gap = (scale else @zoom.scale) - @zoom.scale
  @zoom = Zoom(
    scale: @zoom.scale + gap * (if gap.abs() < 0.002 { 1.0 } else { progress }),
    x: eased.x,
    y: eased.y,
  )

  // A motion of nothing brings the map back to the window's edges. A followed cell may go beyond
  // them.
  if center is none { @move(Motion { x: 0.0, y: 0.0 }) }
}

test "zooming keeps the place under the pointer, and the camera agrees with the pointer" {
  (width, height) = each((640.0, 420.0), (1500.0, 700.0), (390.0, 800.0))
  var viewport = Viewport()
  viewport.resize(width, height)
  (x, y) = (width * 0.45, height * 0.52)
  before = viewport.place_at(x, y)
  viewport.move(Motion { x, y, scale: 4.0 })
  expect (viewport.place_at(x, y) - before).length() < 0.01
  camera = viewport.camera()
  seen = camera.top_left.to_f64() + camera.size.to_f64() * place(0.45, 0.52)
  expect (seen - before).length() < 0.01
}

test "gliding centers a place near the edge, and then returns to the whole map" {
  var viewport = Viewport()
  viewport.resize(390.0, 800.0)
  viewport.glide(place(50.0, 8.0), 4.0, 60.0)
  expect (viewport.place_at(195.0, 400.0) - place(50.0, 8.0)).length() < 0.01
  viewport.glide(none, 1.0, 60.0)
  expect viewport.zoom.scale == 1.0 and viewport.place_at(195.0, 400.0).y == 42.0
}
