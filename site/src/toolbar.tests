import test_tabs { css, role, wait }
import ./testing/playing { open_game, strain }

with test_tabs

test "the sound stays off after a reload, and its button doesn't twist the rope" {
  tab = open_game()
  tab.hover("Turn sound off")
  tab.pointer_down()
  wait(500ms)
  expect strain(tab) == "0"
  tab.pointer_up()
  tab.reload()
  expect tab.is_visible("Turn sound on")
}

test "Space still twists the rope after a click on the sound button" {
  tab = open_game()
  tab.click("Turn sound off")
  tab.key_down("space")
  wait(500ms)
  expect strain(tab) == "10"
  tab.key_up("space")
  expect tab.is_visible("Turn sound on")
}

test "opening the instructions drops the rope, and Space doesn't twist it behind them" {
  tab = open_game()
  tab.key_down("space")
  wait(1s)
  tab.click("How to play")
  tab.key_up("space")
  wait(500ms)
  tab.key_down("space")
  wait(500ms)
  expect tab.is_visible(role(:dialog)) and strain(tab) == "0"

  // There, Space presses the dialog's own button.
  tab.key_up("space")
  expect not tab.is_visible(role(:dialog)) and tab.is_visible("12 strands left")
}

test "on a phone that's held sideways, the instructions open at their beginning" {
  tab = open_game()
  tab.resize(667, 331)
  tab.click("How to play")
  wait(500ms)
  expect tab.bounding_box(css("dialog h2")).y >= tab.bounding_box(role(:dialog)).y
}

test "the instructions say how long after the spots line up to let go, and how to practice" {
  tab = open_game()
  tab.click("How to play")
  expect tab.has_text(role(:dialog), "let go about a third of a second after the spots line up")
  expect tab.has_text(role(:dialog), "To practice a needle, choose its seam")
}

test "the instructions say when a whole rope kinks, and a thin one" {
  tab = open_game()
  tab.click("How to play")
  expect tab.has_text(role(:dialog), "Five seconds of twisting throws a kink")
  expect tab.has_text(role(:dialog), "a tenth of a second sooner for each strand that has peeled")
}
