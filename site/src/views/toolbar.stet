// The tools, and a line on how to use the chosen one.
import icons { Icon }
import ../controls
import ../rules/pool { most_sources }
import ../rules/tools { Tool }
import ../rules/world { Refusal }
import ../session

table hint(tool: Tool) -> Str {
  :vent    => "Press to open a hot vent, and hold to widen a new one. Drag a vent to move it, or tap to close it."
  :trickle => "Press to let in cold water, and hold to widen a new trickle. Drag one to move it, or tap to stop it."
  :dig     => "Drag across the shore to dig a bay, a channel or a new pool."
  :rock    => "Drag through the water to build islands and walls."
  :stir    => "Drag through the rings to tear them up, and watch the cells sort themselves out."
  :seed    => "Drag to sprinkle spores of all seven species."
  :follow  => "Tap any swimmer to follow it."
  :race    => "Tap the water to race 100 cells with memory against 100 without."
}

fn reason(refusal: Refusal) -> Text {
  match refusal {
    :on_land => "Start a race in the water."
    :comfortable(species) => "{species.label} is already comfortable here. Start farther away."
    :crowded => "The pool is too crowded for a race."
  }
}

view ToolIcon(tool: Tool) {
  match tool {
    :vent => <Icon name={icons.flame}/>
    :trickle => <Icon name={icons.droplets}/>
    :dig => <Icon name={icons.shovel}/>
    :rock => <Icon name={icons.mountain}/>
    :stir => <Icon name={icons.tornado}/>
    :seed => <Icon name={icons.sparkles}/>
    :follow => <Icon name={icons.microscope}/>
    :race => <Icon name={icons.flag}/>
  }
}

pub view Toolbar() {
  <div class="toolbar">
    <p class="hint">
      if session.is_pool_full and controls.tool is :vent | :trickle {
        "The pool has all {most_sources} vents and trickles. Close one to open another."
      } else if controls.tool == :race and session.refusal is some(refusal) {
        {reason(refusal)}
      } else {
        {hint(controls.tool)}
      }
    </p>
    <div class="panel tools" role="group" aria-label="Tools">
      for tool in Tool.all {
        <button class="ghost" aria-pressed={tool == controls.tool} on.click={controls.choose(tool)}>
          <ToolIcon tool={tool}/>
          {tool.label}
        </button>
      }
    </div>
  </div>
}
