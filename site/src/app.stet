// The page: the pool fills the window, and everything else floats over it.
import browser
import extra/zoomable/buttons
import widgets/dialog
import widgets/tooltips { Tooltips }
import ./camera
import ./commands
import ./controls
import ./game { Game }
import ./inbox { Inbox }
import ./pointers
import ./rules/cell { Cell }
import ./rules/colony { Colony }
import ./rules/heat { Heat }
import ./rules/luck { Luck }
import ./rules/pool
import ./rules/press { Press }
import ./rules/race { Race }
import ./rules/springs { Spring }
import ./rules/steering { Pilot }
import ./rules/world { World }
import ./session
import ./viewport { most_zoom }
import ./views/guide { Guide }
import ./views/legend { Legend, Thermometer }
import ./views/notebook { Notebook }
import ./views/scoreboard { Scoreboard }
import ./views/settings { Settings }
import ./views/toolbar { Toolbar }

// These few functions claim what they do to a cell's heading, memory, place and food. No tool or
// other code may go around them.
claim never uses Pilot.new except [Colony.drop_spore, Colony.divide, Colony.divide_now]
claim never uses Pilot.steer except [Colony.swim]
claim never uses Pilot.forget except [Colony.swim, Colony.settle_and_feed]
claim never uses Cell.drift except [Colony.stir]
claim never uses Cell.eat except [Colony.settle_and_feed]
claim never uses Cell.burn except [Colony.settle_and_feed]

// Cells swim and feed only as the clock ticks, and the dice are seeded once.
claim never uses Colony.swim except [World.step]
claim never uses Colony.settle_and_feed except [World.step]
claim never uses Luck.new except [World.new]

// A cell divides only as the clock ticks, or when the viewer asks.
claim never uses Cell.divide except [Colony.divide, Colony.divide_now]
claim never uses Colony.divide except [World.step]
claim never uses Colony.divide_now except [World.divide_cell]
claim never uses World.divide_cell except [Game.handle]

// Only a press changes the sources once a spring has been made, and it claims when one may close.
claim never uses pool.Pool.open except [Spring.pool, Press.begin]
claim never uses pool.Pool.pick_up except [Press.begin]
claim never uses pool.Pool.close_in_hand except [Press.finish]
claim never uses pool.Pool.restore except [Press.cancel]

claim never uses pool.Pool.fill except [Spring.pool, Press.start_dragging, Press.hold, Press.finish]

// A shaped pool stays so, unless the press that shaped it is undone.
claim never uses pool.Pool.call_unshaped except [Spring.pool]

// A race is made only with its racers, and its clock is the pool's.
claim never uses Race.new except [World.start_race]
claim never uses World.start_race except [Game.handle]
claim never uses Race.judge except [World.judge_race]
claim never uses Race.tick except [World.step]

// Nothing on the page throws a shaped pool away until the viewer has said so.
claim before Inbox.start_over(_, _) {
  controls.has_work_to_lose() returned false or dialog.confirm returned true
}

// Rock has a temperature too. So whatever tells the viewer about the water has to ask `water_at`,
// which says when there's none.
claim never uses Heat.at except [
  pool.Pool.water_at,
  Colony.drop_spore,
  Colony.swim,
  Colony.settle_and_feed,
]

view Page() {
  <main
    class="dark"
    on.keydown={commands.press(event)}
    on.pointerdown={pointers.land(event)}
    on.pointerup={pointers.lift(event)}
    on.pointercancel={pointers.lift(event)}
  >
    <Pool/>
    if pointers.position is some(at) {
      <Thermometer at={at} water={session.water_under_pointer}/>
    }
    <header class="title" class.faded={camera.viewport.zoom.scale > 1.3 or controls.tool == :dig}>
      <h1>"Rings Around the Spring"</h1>
      <p>
        "No microbe here knows which way is warmer. Each only notices whether things are getting better."
      </p>
    </header>
    if session.counts is some(counts) { <Legend counts={counts}/> }
    <Toolbar/>
    <Settings/>
    if controls.shows_race {
      <Scoreboard latest={session.race} results={session.results}/>
    }
    if session.followed is some(journey) { <Notebook seen={journey}/> }
    <ZoomButtons/>
    <Tooltips/>
    <dialog.ConfirmDialog/>
    if controls.shows_guide { <Guide on.close={controls.toggle_guide()}/> }
    if session.has_gpu == false {
      <p class="panel notice" role="alert">"This page needs a browser that has WebGPU."</p>
    }
  </main>
}

view Pool() {
  <canvas
    role="img"
    aria-label="A hot spring seen from above, where colored microbes gather into rings."
    on.mount={session.show_on(element)}
    on.pointerdown={pointers.press(event)}
    on.pointermove={pointers.move(event)}
    on.pointerup={pointers.release(event)}
    on.pointercancel={pointers.cancel(event)}
    on.wheel.prevent={pointers.scroll(event)}
    on.contextmenu={event.prevent_default()}
    on.pointerleave={pointers.leave()}
  ></canvas>
}

view ZoomButtons() {
  live scale = camera.viewport.zoom.scale

  <div class="zoom">
    <buttons.Buttons
      can_zoom_in={@scale < most_zoom}
      can_zoom_out={@scale > 1.0}
      on.zoom={camera.zoom_by(value)}
    />
  </div>
}
