// The keyboard's shortcuts.
import widgets/shortcuts { Command }
import ./game

type Shortcut = press

var listener = shortcuts.Listener()

live commands: List<Command<Shortcut>> = if game.phase == :playing {
  [Command { id: Shortcut.press, label: "Switch to the lit door", keys: "space" }]
} else {
  []
}

pub fn hear(event: KeyEvent) {
  // A key that's held down would go on to press each button that takes the focus.
  if event.repeat and event.key is "Enter" | " " { return event.prevent_default() }

  match @listener.press(event, @commands) {
    some(:press) => game.press()
    none => {}
  }
}
