// The keyboard's shortcuts.
import extra/gestures
import widgets/shortcuts { Command, Listener }
import ./camera
import ./controls
import ./rules/tools { Tool }

pub type Action = choose(Tool) | pause | hurry | memory | stop_following | help

pub const all: List<Command<Action>> = [
  Command { id: :choose(:vent), label: "Vent", keys: "v" },
  Command { id: :choose(:trickle), label: "Trickle", keys: "t" },
  Command { id: :choose(:dig), label: "Dig", keys: "d" },
  Command { id: :choose(:rock), label: "Rock", keys: "r" },
  Command { id: :choose(:stir), label: "Stir", keys: "s" },
  Command { id: :choose(:seed), label: "Seed", keys: "e" },
  Command { id: :choose(:follow), label: "Follow a cell", keys: "f" },
  Command { id: :choose(:race), label: "Race", keys: "c" },
  Command { id: :stop_following, label: "Stop following", keys: "escape" },
  Command { id: :pause, label: "Pause", keys: "p" },
  Command { id: :hurry, label: "Fast forward", keys: "q" },
  Command { id: :memory, label: "Memory", keys: "m" },
  Command { id: :help, label: "How it works", keys: "?" },
]

var listener = Listener()

pub fn press(event: KeyEvent) {
  window = camera.viewport.window
  if gestures.key(event, window.x, window.y) is some(motion) { camera.move(motion) }
  chosen = @listener.press(event, all) else return
  match chosen {
    :choose(tool) => controls.choose(tool)
    :pause => controls.toggle_pause()
    :hurry => controls.toggle_fast()
    :memory => controls.toggle_memory()
    :stop_following => controls.stop_following()
    :help => controls.toggle_guide()
  }
}
