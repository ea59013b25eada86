import test_tabs { role, wait }
import ./testing/holds { short_game }
import ./testing/playing { hold_for, open_game, play_holds }

// Its notes never fade, so it takes no care in timing to catch one that's left sounding.
type FakeSpeaker { sounding: Int = 0 }

FakeSpeaker is Speaker {
  fn wake(edit self) {}
  fn play(edit self, notes: [Note]) { @sounding += notes.size }
  fn hush(edit self) { @sounding = 0 }
}

with test_tabs, Speaker = FakeSpeaker {}

test "the rope creaks only while the sound is on" {
  set_time_limit(2m)
  tab = open_game()
  tab.click(role(:button, "Turn sound off"))
  tab.key_down("space")
  wait(1s)
  expect Speaker.sounding == 0
  tab.click(role(:button, "Turn sound on"))
  wait(1s)
  expect Speaker.sounding > 0
}

test "turning the sound off stops the patch's tune" {
  set_time_limit(2m)
  tab = open_game()
  play_holds(tab, short_game)
  expect Speaker.sounding > 0
  tab.click("Turn sound off")
  expect Speaker.sounding == 0
}

// Each moment has a cue of its own: a creak, a thrust, a landing and a kink.
test "there's silence from the moment that the sound is turned off, here or in another tab" {
  set_time_limit(3m)
  tab = open_game()
  for is_elsewhere in [false, true] {
    for (hold_ms, after_ms) in [(200, 0), (400, 100), (400, 500), (5000, 100)] {
      tab.store(:local, "muted", "false")
      tab.reload()
      wait(100ms)
      hold_for(tab, hold_ms)
      wait(Duration.from_ms(after_ms))
      expect Speaker.sounding > 0
      if is_elsewhere {
        tab.store(:local, "muted", "true")
      } else {
        tab.click(role(:button, "Turn sound off"))
      }

      expect Speaker.sounding == 0
      hold_for(tab, 500)
      expect Speaker.sounding == 0
    }
  }
}
