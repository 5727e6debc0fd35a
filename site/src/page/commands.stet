// The keyboard's shortcuts, and which dialog is open.
import widgets/shortcuts { Command }
import ./focus
import ./stage
import ./tools { Tool }

pub type Sheet = books | guide

pub type Action = choose(Tool) | open(Sheet) | drought | rain | pause | hurry | look_away

pub live all: List<Command<Action>> = Tool.all.map(tool => Command {
  id: Action.choose(tool),
  label: tool.label,
  keys: tool.keys,
})
  + [
    Command { id: Action.drought, label: "Bring a drought", keys: "d" },
    Command { id: Action.rain, label: "Bring rain", keys: "r" },
    Command { id: Action.pause, label: "Pause or play", keys: "p" },
    Command { id: Action.hurry, label: "Fast forward", keys: "f" },
    Command { id: Action.open(:books), label: "The books", keys: "b" },
    Command { id: Action.open(:guide), label: "Field guide", keys: "?" },
    Command { id: Action.look_away, label: "Close the card", keys: "escape" },
  ]

pub var sheet: Sheet? = none

var listener = shortcuts.Listener()

pub fn press(event: KeyEvent) {
  if @listener.press(event, @all) is some(action) { run(action) }
}

pub fn close_sheet() { @sheet = none }

pub fn run(action: Action) {
  match action {
    :choose(tool) => tools.choose(tool)
    :open(chosen) => @sheet = chosen
    :drought => stage.order(:begin(:drought))
    :rain => stage.order(:begin(:rain))
    :pause => stage.toggle_pause()
    :hurry => stage.toggle_speed()
    :look_away => focus.look_at(none)
  }
}
