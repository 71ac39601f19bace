// Plays the tunes as things happen in the game. Every sound repeats something that's on the screen.
import browser
import ./game
import ./saved
import ./tunes { Note }

var audio: AudioContext? = none

// Some browsers allow sound only if it's first asked for during a click or a key press.
pub fn wake() {
  if saved.is_muted or @audio is not none { return }
  if window.supports("AudioContext") { @audio = AudioContext() }
}

pub fn toggle() {
  saved.toggle_sound()
  wake()
}

task follow_spotlight {
  run while game.is_running and (game.round?.can_press() else false)
  restart on game.round?.stage.spotlight

  play(tunes.tick)
}

task follow_host {
  run while game.phase == :playing
  restart on game.round?.stage.move_since

  if game.round is some(round) { play(tunes.for_move(round.stage.move)) }
}

task follow_door_thrown_open {
  run while game.thrown_open is not none

  play(tunes.for_move(:open))
}

task follow_ending {
  restart on game.phase, game.is_second_roll

  outcome = game.round?.outcome else return
  if game.phase == :drumroll { play(tunes.drumroll()) }
  if game.phase == :result { play(tunes.for_result(outcome.is_win())) }
}

fn play(notes: [Note]) {
  if saved.is_muted { return }
  context = @audio else return
  for note in notes { play_note(context, note) }
}

fn play_note(context: AudioContext, note: Note) {
  start = context.current_time + note.at
  end = start + note.length
  tone = OscillatorNode(context, type: if note.voice == :soft { :triangle } else { :sawtooth })
  tone.frequency.set_value_at_time(note.from, start)
  tone.frequency.linear_ramp_to_value_at_time(note.to, end)
  if note.voice == :bleat { add_wobble(context, tone, start, end) }

  volume = GainNode(context, gain: 0.0)
  volume.gain.set_value_at_time(0.0, start)
  volume.gain.linear_ramp_to_value_at_time(note.volume, start + 0.01)
  volume.gain.exponential_ramp_to_value_at_time(note.volume / 10.0, end - 0.01)
  volume.gain.linear_ramp_to_value_at_time(0.0, end)
  tone.connect(volume)
  volume.connect(context.destination)
  tone.start(start)
  tone.stop(end)
}

fn add_wobble(context: AudioContext, tone: OscillatorNode, start: F64, end: F64) {
  wobble = OscillatorNode(context, frequency: 13.0)
  depth = GainNode(context, gain: 40.0)
  wobble.connect(depth)
  depth.connect(tone.frequency)
  wobble.start(start)
  wobble.stop(end)
}
