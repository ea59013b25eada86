import test_tabs { css, role, wait }
import ./testing/playing { caption, hold_for, open_game, strain, thrust_after }

with test_tabs

test "the mouse can hold the button, and let go somewhere else" {
  set_time_limit(2m)
  tab = open_game()
  tab.hover("Hold to twist")
  tab.pointer_down()
  wait(2950ms)
  tab.point_at(css("h1"), 5, 5)
  tab.pointer_up()
  wait(500ms)
  expect caption(tab)[0] == "All 12 strands are through!"
}

// While another of its buttons is down, a mouse that lets go sends a mouseup and no pointerup. No
// step of a test can hold two buttons, so this sends that event itself.
test "letting go of the mouse's main button thrusts, though another button is still down" {
  set_time_limit(2m)
  tab = open_game()
  tab.hover("Hold to twist")
  tab.pointer_down()
  wait(2950ms)
  tab.fire_event(css(".scene"), "mouseup")
  wait(500ms)
  expect caption(tab)[0] == "All 12 strands are through!"
}

test "Enter holds the button when it has the focus" {
  set_time_limit(2m)
  tab = open_game()
  tab.focus("Hold to twist")
  tab.key_down("enter")
  wait(2950ms)
  tab.key_up("enter")
  wait(500ms)
  expect caption(tab)[0] == "All 12 strands are through!"
}

test "a second finger or a key doesn't let go for the first finger" {
  set_time_limit(2m)
  tab = open_game()
  tab.finger_down(role(:img), 100, 200)
  wait(1s)
  tab.finger_down(role(:img), 200, 200, finger: 2)
  tab.finger_up(finger: 2)
  hold_for(tab, 1950)
  expect strain(tab) == "59"
  tab.finger_up()
  wait(500ms)
  expect caption(tab)[0] == "All 12 strands are through!"
}

test "a finger's tap doesn't let go for the mouse" {
  set_time_limit(2m)
  tab = open_game()
  tab.hover("Hold to twist")
  tab.pointer_down()
  wait(1s)
  tab.tap(role(:img))
  wait(1s)
  expect strain(tab) == "40"
}

test "a canceled touch or a hidden tab lets the rope go slack, and costs nothing" {
  set_time_limit(2m)
  tab = open_game()
  tab.finger_down(role(:img), 100, 200)
  wait(1s)
  tab.cancel_touch()
  wait(500ms)
  expect strain(tab) == "0"

  tab.key_down("space")
  wait(1s)
  expect strain(tab) == "20"
  tab.hide()
  wait(10s)
  tab.show()
  tab.key_up("space")
  wait(1s)
  expect strain(tab) == "0" and caption(tab)[0] == "Needle 1 of 6: the toadstool"
}

// A hidden tab has no frames, so the rope hasn't unwound when the player comes back.
test "a tap on coming back to the tab doesn't thrust the rope that was dropped" {
  set_time_limit(2m)
  tab = open_game()
  tab.key_down("space")
  wait(2s)
  tab.hide()
  wait(10s)
  tab.show()
  tab.key_up("space")
  thrust_after(tab, 100)
  expect caption(tab)
    == ["Needle 1 of 6: the toadstool", "Keep holding. A tap won't twist a ship's rope."]
}

// Tab goes past the page's three buttons to the browser's own controls. That takes the focus from
// the window as a switch to another one does, with the tab still in sight.
test "leaving the window breaks a hold, each time, though moving within the page doesn't" {
  set_time_limit(2m)
  tab = open_game()
  for _ in 0..2 {
    tab.focus("Hold to twist")
    tab.key_down("space")
    wait(500ms)
    tab.press("tab")
    tab.press("tab")
    wait(500ms)
    expect tab.is_focused(role(:button, "How to play")) and strain(tab) == "20"
    tab.press("tab")
    wait(500ms)
    expect strain(tab) == "0"
    tab.key_up("space")
  }

  wait(500ms)
  expect caption(tab)[0] == "Needle 1 of 6: the toadstool" and tab.count(css("li.sewn")) == 0
}

test "a key's repeats don't take hold again once a hold has been broken" {
  set_time_limit(2m)
  tab = open_game()
  tab.key_down("space")
  wait(1s)
  tab.hide()
  tab.show()
  tab.key_repeat("space")
  wait(1s)
  expect strain(tab) == "0"
}

test "another mouse button or another key doesn't take hold" {
  set_time_limit(2m)
  tab = open_game()
  tab.right_click("Hold to twist")
  tab.key_down("a")
  wait(500ms)
  expect caption(tab)[1] == "Chalk rings appear as you twist. Let go when each has a green tick."
  expect strain(tab) == "0"
}
