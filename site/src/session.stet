// Runs the world, and draws it on each frame.
import browser
import gpu
import graphics
import ./draw/lens { Lens }
import ./draw/scene
import ./rules/world { World, ticks_per_second }
import ./viewport { Viewport }

pub var has_gpu: Bool? = none
var screen: HTMLCanvasElement? = none
var viewport = Viewport()

pub fn show_on(canvas: HTMLCanvasElement) { @screen = canvas }

// A browser may take its GPU away, as after a long sleep, and then have none for a while.
task find_gpu {
  loop {
    @has_gpu = await gpu.start()
    if @has_gpu == true {
      await gpu.lost()
      @has_gpu = none
    }

    await sleep(2s)
  }
}

task play {
  run while @screen is some(canvas)

  var world = World(:great, u32(Random.below(1_000_000)))
  var last_frame = await Window.next_frame(), ticks_due = 0.0
  loop {
    now = await Window.next_frame()

    // A hidden tab gets no frames, so the gap is limited.
    seconds = min((now - last_frame) / 1000.0, 0.1)
    last_frame = now
    @viewport.resize(F64(canvas.client_width), F64(canvas.client_height))
    ticks_due += seconds * ticks_per_second
    while ticks_due >= 1.0 {
      world.step()
      ticks_due -= 1.0
    }

    if @has_gpu == true { draw(canvas, world, ticks_due) }
  }
}

fn draw(canvas: HTMLCanvasElement, world: World, part_of_tick: F64) {
  graphics.resize_to_display(canvas, most_pixels: 2_600_000)
  camera = @viewport.camera()
  scene.draw(canvas, world, Lens {
    camera,
    pixel: camera.size.y / F32(max(canvas.height, 1)),
    time: F32((F64(world.ticks) + part_of_tick) / ticks_per_second),
    part_of_tick: F32(part_of_tick),
  })
}
