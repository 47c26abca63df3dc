// The keyboard's shortcuts.
import widgets/shortcuts { Command }
import ./hand
import ./rolling
import ./studio
import ./transport

pub type Action = go | finish | abandon | undo | redo

pub const commands: List<Command<Action>> = [
  Command { id: :go, label: "Roll or pause", keys: "r" },
  Command { id: :finish, label: "Finish the pass now", keys: "f" },
  Command { id: :abandon, label: "Abandon the loop that you're drawing", keys: "escape" },
  Command { id: :undo, label: "Undo", keys: "mod+z" },
  Command { id: :redo, label: "Redo", keys: "mod+shift+z" },
]

var listener = shortcuts.Listener()

pub fn press(key: KeyEvent) {
  match @listener.press(key, commands) else return {
    :go => transport.go()
    :finish => rolling.finish()
    :abandon => hand.let_go()
    :undo => studio.undo()
    :redo => studio.redo()
  }
}
