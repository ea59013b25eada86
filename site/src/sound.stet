// Whether the sound is on, and the speaker that it goes to.
import storage
import ./cues { Note }

// Notes are played in the background, and may still be sounding some seconds after the call.
pub port Speaker {
  wake()
  play(notes: [Note])

  // Ends every note, even one that's still to begin. It then has to be woken again.
  hush()
}

live muted_setting = storage.slot("muted", false)
pub live is_muted = @muted_setting.value

pub fn toggle() {
  @muted_setting.set(not @is_muted)
  wake()
}

// The setting may be changed by another tab too.
task hush_when_muted {
  run while @is_muted

  Speaker.hush()
}

// A browser allows sound only after a key, a click or a finger that lifts. So this is called for
// each press and each release.
pub fn wake() {
  if not @is_muted { Speaker.wake() }
}

pub fn play(notes: [Note]) {
  if not @is_muted { Speaker.play(notes) }
}
