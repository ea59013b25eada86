// Plays notes through the browser's Web Audio.
import browser
import ./cues { Note }
import ./sound { Speaker }

pub data WebAudio {}

var audio: AudioContext? = none

pub WebAudio is Speaker {
  fn wake(self) { wake_context() }

  fn play(self, notes: [Note]) {
    context = web_audio.audio else return

    // Notes that are sent to a sleeping context would all sound at once when it woke.
    if context.state != :running { return }
    for note in notes { play_note(context, note) }
  }

  fn hush(self) { close_context() }
}

action wake_context() {
  overlap if running

  if not window.supports("AudioContext") { return }
  if window.supports("UserActivation") and not window.navigator.user_activation.has_been_active {
    return
  }

  if @audio is none { @audio = AudioContext() }
  context = @audio else return

  // The game is whole without sound, so a refusal isn't reported.
  if context.state != :running {
    await context.resume() catch _ { return }
  }
}

action close_context() {
  overlap if running

  context = @audio else return
  @audio = none

  // A browser refuses this only for a context that's closed already.
  await context.close() catch _ { return }
}

fn play_note(context: AudioContext, note: Note) {
  start = context.current_time + note.delay
  end = start + note.length
  tone = OscillatorNode(context, type: if note.is_rough { :sawtooth } else { :triangle })
  tone.frequency.set_value_at_time(note.hertz, start)
  tone.frequency.exponential_ramp_to_value_at_time(note.hertz * note.bend, end)

  volume = GainNode(context, gain: 0)
  volume.gain.set_value_at_time(0, start)
  volume.gain.linear_ramp_to_value_at_time(note.volume, start + 0.008)
  volume.gain.exponential_ramp_to_value_at_time(0.0005, end)

  tone.connect(volume)
  volume.connect(context.destination)
  tone.start(start)
  tone.stop(end)
}
