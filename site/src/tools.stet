// The buttons that go with the map, and the keys that do the same.
import icons { Icon }
import widgets/shortcuts { Command }

import ./play
import ./survey { Marks, Season }

pub type Tool = hint | undo | redo | let_go | show(Season?)

pub const commands: List<Command<Tool>> = [
  Command { id: :hint, label: "Hint", keys: "h" },
  Command { id: :undo, label: "Undo", keys: "mod+z" },
  Command { id: :redo, label: "Redo", keys: "mod+shift+z" },
  Command { id: :show(Season.thaw), label: "Show just the thaw", keys: "1" },
  Command { id: :show(Season.frost), label: "Show just the frost", keys: "2" },
  Command { id: :show(none), label: "Show both seasons", keys: "3" },
  Command { id: :let_go, label: "Let go of a dot", keys: "escape" },
]

// Only Undo and Redo go on while their keys are held down. Hints would give the whole herd away.
pub fn run(tool: Tool, event: KeyEvent) {
  if event.repeat and tool is not (:undo | :redo) { return }
  match tool {
    :hint => play.ask_for_hint()
    :undo => play.undo()
    :redo => play.redo()
    :let_go => play.let_go()
    :show(season) => play.show_only(season)
  }
}

pub view Toolbar() {
  <div class="toolbar">
    <button class="primary" on.click={play.ask_for_hint()}>
      <Icon name={icons.lightbulb}/>
      if play.offered is none { "Hint" } else { "Show me" }
    </button>
    <ToolButton label="Undo" disabled={not play.can_undo} on.click={play.undo()}>
      <Icon name={icons.undo_2}/>
    </ToolButton>
    <ToolButton label="Redo" disabled={not play.can_redo} on.click={play.redo()}>
      <Icon name={icons.redo_2}/>
    </ToolButton>
    <ToolButton label="Clear" disabled={play.board.marks == Marks {}} on.click={play.clear()}>
      <Icon name={icons.eraser}/>
    </ToolButton>
  </div>
}

view ToolButton(label: Str, children: view(), ...button) {
  <button aria-label={label} data-tip={label} ...>children()</button>
}

pub view SeasonSwitch() {
  <div class="segmented" role="group" aria-label="Seasons to show">
    <button aria-pressed={play.only_season is none} on.click={play.show_only(none)}>
      "Both seasons"
    </button>
    for season in Season.all {
      <button aria-pressed={play.only_season == season} on.click={play.show_only(season)}>
        "Just {season.label}"
      </button>
    }
  </div>
}
