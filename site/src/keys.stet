// Keyboard shortcuts.
import widgets/shortcuts { Command }
import ./player

type Action = toggle | back | forward | rewind

// Space isn't used, since it would no longer press the button that has the focus.
const commands = [
  Command { id: Action.toggle, label: "Play or pause", keys: "p" },
  Command { id: Action.back, label: "Back a row", keys: "b" },
  Command { id: Action.forward, label: "Next row", keys: "n" },
  Command { id: Action.rewind, label: "Start again", keys: "0" },
]

var listener = shortcuts.Listener()

pub fn press(event: KeyEvent) {
  chosen = @listener.press(event, commands) else return
  match chosen {
    :toggle => player.toggle()
    :back => player.step_back()
    :forward => player.step_forward()
    :rewind => player.rewind()
  }
}

pub view KeyList() { <shortcuts.Sheet commands={commands}/> }
