import browser
import icons { Icon }
import storage
import ./button { Button }
import ./game
import ./tune { Note, notes }

live is_on = storage.slot("sound", true)

// A browser allows sound only after a press, so this is made for the first note.
var audio: AudioContext? = none
var heard_until = 0

task listen {
  restart on game.attempt.now

  due = notes(game.attempt.bits, game.room.capacity, from: @heard_until, to: game.attempt.now)
  @heard_until = game.attempt.now
  if not @is_on.value { return }
  for note in due { play(note) }
}

fn play(note: Note) {
  if @audio is none and window.supports("AudioContext") { @audio = AudioContext() }
  context = @audio else return

  // A finger doesn't count as a press until it lifts. Notes would pile up until then, so drop them.
  if context.state != :running { return wake(context) }

  now = context.current_time
  tone = OscillatorNode(context, frequency: note.frequency(), type: :sine)
  volume = GainNode(context)
  volume.gain.set_value_at_time(0.0, now)
  volume.gain.linear_ramp_to_value_at_time(note.volume, now + 0.008)
  volume.gain.exponential_ramp_to_value_at_time(0.0001, now + note.seconds)
  tone.connect(volume)
  volume.connect(context.destination)
  tone.start(now)
  tone.stop(now + note.seconds)
}

// The game is as good without sound, so a refusal isn't reported.
action wake(context: AudioContext) {
  restart if running

  _ = await context.resume() catch _ { return }
}

pub view SoundButton(...button) {
  <Button aria-pressed={@is_on.value} on.press={@is_on.set(not @is_on.value)} ...>
    <Icon name={if @is_on.value { icons.volume_2 } else { icons.volume_x }}/>"Sound"
  </Button>
}
