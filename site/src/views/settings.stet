// The choice of spring, the clock, and the switch for the swimmers' memory.
import icons { Icon }
import widgets/menus
import ../controls
import ../rules/springs { Spring }

pub view Settings() {
  <div class="panel settings">
    <SpringMenu/>
    <IconButton label="Start over" on.click={controls.start_over(controls.spring)}>
      <Icon name={icons.rotate_ccw}/>
    </IconButton>
    <IconButton label="Pause" aria-pressed={controls.is_paused} on.click={controls.toggle_pause()}>
      <Icon name={icons.pause}/>
    </IconButton>
    <IconButton
      label="Fast forward"
      aria-pressed={controls.is_fast}
      on.click={controls.toggle_fast()}
    >
      <Icon name={icons.fast_forward}/>
    </IconButton>
    <label data-tip="With no memory, swimmers can't tell whether things are improving.">
      <input
        type="checkbox"
        role="switch"
        checked={controls.is_memory_on}
        on.change={controls.toggle_memory()}
      />
      "Memory"
    </label>
    <IconButton label="How it works" on.click={controls.toggle_guide()}>
      <Icon name={icons.book_open}/>
    </IconButton>
  </div>
}

// Choosing a spring starts over, and a <select> would do that at a stray letter or arrow.
view SpringMenu() {
  <menus.Menu class="springs" aria-label="Spring: {controls.spring.label}">
    view label() {
      <span>{controls.spring.label}</span>
      <Icon name={icons.chevron_down}/>
    }
    for spring in Spring.all {
      <menus.RadioItem checked={spring == controls.spring} on.click={controls.start_over(spring)}>
        {spring.label}
      </menus.RadioItem>
    }
  </menus.Menu>
}

view IconButton(label: Str, children: view(), ...button) {
  <button class="ghost icon" aria-label={label} data-tip={label} ...>children()</button>
}
