import test_tabs { role, wait }
import ./helpers { open_game, play_holds }

// Its notes never fade, so it takes no care in timing to catch one that's left sounding.
type FakeSpeaker { sounding: Int = 0 }

FakeSpeaker is Speaker {
  fn wake(edit self) {}
  fn play(edit self, notes: [Note]) { @sounding += notes.size }
}

with test_tabs, Speaker = FakeSpeaker {}

test "the rope creaks only while the sound is on" {
  set_time_limit(2m)
  tab = open_game()
  tab.click(role(:button, "Turn sound off"))
  tab.key_down("space")
  wait(1s)
  expect Speaker.sounding == 0
  tab.click(role(:button, "Turn sound on"))
  wait(1s)
  expect Speaker.sounding > 0
}

test "turning the sound off stops the patch's tune" {
  set_time_limit(2m)
  tab = open_game()
  play_holds(tab, [400, 400])
  expect Speaker.sounding > 0
  tab.click("Turn sound off")
  expect Speaker.sounding == 0
}
