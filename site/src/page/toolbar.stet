// The controls along the bottom of the window.
import icons { Icon }
import ../rules/scent
import ./stage
import ./tools { Tool }

table icon_of(tool: Tool) -> icons.Drawing {
  :look  => icons.search
  :plant => icons.flower_2
  :spill => icons.droplet
  :swap  => icons.arrow_left_right
  :mow   => icons.scissors
}

pub view Toolbar() {
  <footer class="controls">
    <div class="hint panel">
      if tools.tool == :plant { <Seeds/> }
      <p role="status">
        if tools.held is none { {tools.tool.hint} } else { "Now tap a comb in another hive." }
      </p>
    </div>
    <div class="toolbar panel">
      <div class="group" role="group" aria-label="Tools">
        for tool in Tool.all {
          <button
            class="ghost tool"
            aria-pressed={tools.tool == tool}
            on.click={tools.choose(tool)}
          >
            <Icon name={icon_of(tool)}/>
            {tool.label}
          </button>
        }
      </div>
      <div class="group">
        <IconButton
          label="Bring a drought"
          icon={icons.sun}
          on.press={stage.order(:begin(:drought))}
        />
        <IconButton
          label="Bring rain"
          icon={icons.cloud_rain}
          on.press={stage.order(:begin(:rain))}
        />
        <IconButton
          label={if stage.is_paused { "Play" } else { "Pause" }}
          icon={if stage.is_paused { icons.play } else { icons.pause }}
          on.press={stage.toggle_pause()}
        />
        <IconButton
          label="Fast forward"
          icon={icons.fast_forward}
          is_on={stage.is_fast}
          on.press={stage.toggle_speed()}
        />
      </div>
    </div>
  </footer>
}

view Seeds() {
  <div class="seeds" role="group" aria-label="Flower to plant">
    for note in scent.flowers {
      <button
        class="plain seed"
        aria-label={note.label}
        data-tip={note.label}
        aria-pressed={tools.seed == note}
        style.background-color={note.color}
        on.click={tools.choose_seed(note)}
      ></button>
    }
  </div>
}

pub view IconButton(label: Str, icon: icons.Drawing, is_on: Bool? = none, on.press) {
  <button
    class="ghost icon"
    aria-label={label}
    data-tip={label}
    aria-pressed={is_on}
    on.click={on.press()}
  >
    <Icon name={icon}/>
  </button>
}
