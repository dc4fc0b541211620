// The page.
import browser
import ./session

view Page() {
  <main>
    <canvas
      role="img"
      aria-label="A hot spring seen from above."
      on.mount={session.show_on(element)}
    ></canvas>
    if session.has_gpu == false {
      <p class="notice" role="alert">"This page needs a browser that has WebGPU."</p>
    }
  </main>
}
