// The keyboard's shortcuts.
import widgets/shortcuts { Command }
import ./game
import ./help
import ./sound

pub type Shortcut = press | pause | step | sound | help

var listener = shortcuts.Listener()

pub fn all_commands() -> List<Command<Shortcut>> {
  [
    Command { id: Shortcut.press, label: "Switch to the lit door", keys: "space" },
    Command { id: Shortcut.pause, label: "Pause or resume", keys: "p" },
    Command { id: Shortcut.step, label: "Next clue, in a paused practice", keys: "n" },
    Command { id: Shortcut.sound, label: "Sound on or off", keys: "m" },
    Command { id: Shortcut.help, label: "How to play", keys: "?" },
  ]
}

// Whenever the host isn't walking, Space is left to press the button that has the focus.
live commands = all_commands().filter(command => command.id != :press or game.is_running)

fn is_on_a_button() -> Bool {
  Window.find("button:enabled", "").any(((_, has_focus)) => has_focus)
}

pub fn hear(event: KeyEvent) {
  // A key that's held down would go on to press each button that takes the focus.
  if event.repeat and event.key is "Enter" | " " { return event.prevent_default() }

  // With no button to work, Space would scroll the doors away.
  if event.key == " " and game.phase is :playing | :drumroll and not is_on_a_button() {
    event.prevent_default()
  }

  shortcut = @listener.press(event, @commands) else return
  if event.repeat { return }
  match shortcut {
    :press => game.press()
    :pause => game.toggle_pause()
    :step => game.step()
    :sound => sound.toggle()
    :help => help.open()
  }
}
