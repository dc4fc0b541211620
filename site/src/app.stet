// The page: the pool fills the window, and everything else floats over it.
import browser
import ./controls
import ./session
import ./views/toolbar { Toolbar }

view Page() {
  <main class="dark">
    <Pool/>
    <header class="title">
      <h1>"Rings Around the Spring"</h1>
      <p>
        "No microbe here knows which way is warmer. Each only notices whether things are getting better."
      </p>
    </header>
    <Toolbar/>
    if session.has_gpu == false {
      <p class="panel notice" role="alert">"This page needs a browser that has WebGPU."</p>
    }
  </main>
}

view Pool() {
  <canvas
    role="img"
    aria-label="A hot spring seen from above, where colored microbes gather into rings."
    on.mount={session.show_on(element)}
    on.pointerdown={controls.press(event)}
    on.pointermove={controls.move(event)}
    on.pointerup={controls.release(event)}
    on.pointercancel={controls.cancel()}
    on.pointerleave={controls.leave()}
  ></canvas>
}
