// The keyboard's shortcuts. Space isn't one of them, and its rule is in press.stet.
import widgets/shortcuts { Command }
import ./game
import ./help
import ./sound

type Shortcut = pause | step | sound | help

var listener = shortcuts.Listener()

const commands: List<Command<Shortcut>> = [
  Command { id: Shortcut.pause, label: "Pause or resume", keys: "p" },
  Command { id: Shortcut.step, label: "Next clue, in a paused practice", keys: "n" },
  Command { id: Shortcut.sound, label: "Sound on or off", keys: "m" },
  Command { id: Shortcut.help, label: "How to play", keys: "?" },
]

// The keys that the help lists.
pub fn listed() -> List<Command<Text>> {
  space = Command { id: Text("press"), label: "Switch to the lit door", keys: "space" }
  [space] + commands.map(it => Command { id: Text(it.id.name), label: it.label, keys: it.keys })
}

pub fn hear(event: KeyEvent) {
  shortcut = @listener.press(event, commands) else return
  if event.repeat { return }
  match shortcut {
    :pause => game.toggle_pause()
    :step => game.step()
    :sound => sound.toggle()
    :help => help.open()
  }
}
