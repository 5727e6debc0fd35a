// The controls along the bottom of the window.
import browser
import icons { Icon }
import ../rules/scent
import ./commands { Action, run }
import ./panels
import ./stage
import ./tools { Tool }

table icon_of(tool: Tool) -> icons.Drawing {
  :look  => icons.search
  :plant => icons.flower_2
  :spill => icons.droplet
  :swap  => icons.arrow_left_right
  :mow   => icons.scissors
}

pub view Toolbar() {
  <footer class="footer" on.mount={panels.set_footer(element)}>
    <div class="hint panel">
      if tools.tool == :plant { <Seeds/> }
      <p role="status">
        if tools.held is none { {tools.tool.hint} } else { "Now tap a comb in another hive." }
      </p>
    </div>
    <div class="toolbar panel" on.mount={panels.set_toolbar(element)}>
      <Tools/>
      <Switches/>
    </div>
  </footer>
}

view Tools() {
  <div class="group" role="group" aria-label="Tools">
    for tool in Tool.all {
      <button class="ghost tool" aria-pressed={tools.tool == tool} on.click={run(:choose(tool))}>
        <Icon name={icon_of(tool)}/>
        {tool.label}
      </button>
    }
  </div>
}

view Switches() {
  <div class="group">
    <IconButton label="Bring a drought" icon={icons.sun} does={:drought}/>
    <IconButton label="Bring rain" icon={icons.cloud_rain} does={:rain}/>
    <IconButton
      label={if stage.is_paused { "Play" } else { "Pause" }}
      icon={if stage.is_paused { icons.play } else { icons.pause }}
      does={:pause}
    />
    <IconButton label="Fast forward" icon={icons.fast_forward} does={:hurry} is_on={stage.is_fast}/>
    <IconButton label="The books" icon={icons.book_open} does={:open(:books)}/>
    <IconButton label="Field guide" icon={icons.circle_question_mark} does={:open(:guide)}/>
  </div>
}

view Seeds() {
  <div class="seeds" role="group" aria-label="Flower to plant">
    for note in scent.flowers {
      <button
        class="plain seed"
        aria-label={note.label}
        data-tip={note.label}
        aria-pressed={tools.seed == note}
        style.background-color={note.color}
        on.click={tools.choose_seed(note)}
      ></button>
    }
  </div>
}

pub view IconButton(label: Str, icon: icons.Drawing, does: Action, is_on: Bool? = none) {
  <button
    class="ghost icon"
    aria-label={label}
    data-tip={label}
    aria-pressed={is_on}
    on.click={run(does)}
  >
    <Icon name={icon}/>
  </button>
}
