import test_tabs { role, wait }
import ./helpers { open_game }

// It keeps the time at which its last note ends.
type FakeSpeaker { quiet_at: Moment? = none }

FakeSpeaker is Speaker {
  fn wake(edit self) {}

  fn play(edit self, notes: [Note]) {
    for note in notes {
      end = Clock.now() + Duration.from_ms(((note.delay + note.length) * 1000.0).to_int_clamped(0))
      @quiet_at = max(@quiet_at else end, end)
    }
  }
}

with test_tabs, Speaker = FakeSpeaker {}

test "the rope creaks only while the sound is on" {
  set_time_limit(2m)
  tab = open_game()
  tab.click(role(:button, "Turn sound off"))
  tab.key_down("space")
  wait(1s)
  expect Speaker.quiet_at is none
  tab.click(role(:button, "Turn sound on"))
  wait(1s)
  expect Speaker.quiet_at is not none
}
