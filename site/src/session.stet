// Runs the world, and draws it on each frame.
import browser
import gpu
import graphics
import ./camera
import ./controls
import ./draw/lens { Lens }
import ./draw/scene
import ./game { Game }
import ./pointers
import ./requests
import ./rules/census { Census }
import ./rules/journey { Journey }
import ./rules/race { Race, Result }
import ./rules/temperature { Temperature }
import ./rules/world { Refusal }

// Figures that changed on every frame would be too quick to read.
const seconds_between_reports = 0.15

pub var has_gpu: Bool? = none
pub var followed: Journey? = none
pub var counts: Census? = none
pub var water_under_pointer: Temperature? = none
pub var is_pool_full = false
pub var race: Race? = none
pub var results: List<Result> = []
pub var refusal: Refusal? = none
var screen: HTMLCanvasElement? = none

pub fn show_on(canvas: HTMLCanvasElement) { @screen = canvas }

// A browser may take its GPU away, as after a long sleep, and then have none for a while.
task find_gpu {
  loop {
    @has_gpu = await gpu.start()
    if @has_gpu == true {
      await gpu.lost()
      @has_gpu = none
    }

    await sleep(2s)
  }
}

task play {
  run while @screen is some(canvas)

  var game = Game(:great), last_frame = await Window.next_frame(), until_report = 0.0
  loop {
    now = await Window.next_frame()

    // A hidden tab gets no frames, so the gap is limited.
    seconds = min((now - last_frame) / 1000.0, 0.1)

    // A touch can reach the page after a frame that it came before, above all if the page is busy.
    heard_until = min(last_frame, now - 50.0)
    last_frame = now

    // Starting over waits for the requests, even while there's no GPU.
    if @has_gpu == true or controls.start_over.running {
      handle_requests(edit game, seconds, heard_until)
    }

    if @has_gpu != true { continue }
    camera.resize(F64(canvas.client_width), F64(canvas.client_height))
    update(edit game, seconds)
    draw(canvas, game)
    until_report -= seconds
    if until_report <= 0.0 {
      report(game)
      until_report = seconds_between_reports
    }
  }
}

fn handle_requests(edit game: Game, seconds: F64, heard_until: F64) {
  pointers.continue_press(seconds)
  for request in requests.collect(heard_until) { game.handle(request) }
  controls.report_shaped(game.world.pool.is_shaped)
  @is_pool_full = game.world.pool.is_full()
  @refusal = game.refusal

  // A tap can start a race after the panel has been closed.
  if game.world.race is not none { controls.show_race() }
}

fn update(edit game: Game, seconds: F64) {
  game.advance(seconds * controls.speed, controls.is_memory_on)

  // The view keeps still during a press, or the world would slide under the tool.
  if not pointers.is_any_down() { camera.glide(game.journey?.cell.at, seconds) }
}

fn draw(canvas: HTMLCanvasElement, game: Game) {
  graphics.resize_to_display(canvas, most_pixels: 2_600_000)
  in_view = camera.viewport.camera()
  lens = Lens {
    camera: in_view,
    pixel: in_view.size.y / F32(max(canvas.height, 1)),
    point: F32(1.0 / camera.viewport.pixels_per_tile()),
    zoom: F32(camera.viewport.zoom.scale),
    time: F32(game.seconds()),
    part_of_tick: F32(game.part_of_tick),
  }

  scene.draw(canvas, game.world, game.journey, lens, controls.tool == :dig)
}

fn report(game: Game) {
  @followed = game.journey
  @counts = Census(game.world)
  (@race, @results) = (game.world.race, game.world.results())
  @water_under_pointer = if pointers.place_under_pointer() is some(at) {
    game.world.pool.water_at(at)
  } else {
    none
  }
}
