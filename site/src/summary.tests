import test_tabs { css, wait }
import ./testing/holds { perfect_game, ragged_game, ruined_game, short_game }
import ./testing/playing { caption, open_game, play_holds, strain }

with test_tabs

test "the summary says how thick each seam was, and how its release went" {
  set_time_limit(5m)
  tab = open_game()
  play_holds(tab, ragged_game)
  expect tab.texts(css(".summary li")) == [
    "Toadstool 12 strands clean",
    "Fish 9 strands 0.11 seconds late",
    "Trident kinked",
    "Serpent 5 strands 0.15 seconds late",
    "Lightning 4 strands 0.11 seconds late",
    "Coral 3 strands 0.12 seconds early",
  ]
  expect tab.texts(css(".summary h2")) == ["It’ll hold till Tuesday"]
  expect tab.is_visible("Rope No. 7 scored 33 of 72.")
}

test "four strands kink at 4.2 seconds, before a whole rope's sweet spot at the coral" {
  set_time_limit(5m)
  tab = open_game()
  play_holds(tab, ragged_game[..5] + [4350])
  expect tab.texts(css(".summary li"))[4..]
    == ["Lightning 4 strands 0.11 seconds late", "Coral kinked"]
  expect tab.is_visible("Rope No. 7 scored 30 of 72.")
}

test "a perfect game, in which the chalk runs out" {
  set_time_limit(5m)
  tab = open_game()
  play_holds(tab, perfect_game[..2])
  expect caption(tab)[1]
    == "The chalk is running out, and marks only 6 strands. Watch the spots too."
  play_holds(tab, perfect_game[2..5])
  expect caption(tab)[1]
    == "No chalk left. Let go about a third of a second after the spots line up."
  play_holds(tab, perfect_game[5..])
  expect tab.is_visible("A patch for the ages") and tab.is_visible("Rope No. 7 scored 72 of 72.")
}

test "losing every strand ends the game early, and the same rope can be tried again" {
  set_time_limit(2m)
  tab = open_game()
  play_holds(tab, short_game)
  expect tab.is_visible("Not a strand left")
  expect tab.texts(css(".summary li"))[1..3]
    == ["Fish 0 strands 2.89 seconds early", "No rope left"]

  // A Space that was meant for the rope doesn't wipe the result.
  tab.press("space")
  expect tab.is_visible("Not a strand left")

  tab.click("Same rope again")
  expect caption(tab)[0] == "Needle 1 of 6: the toadstool" and tab.is_visible("12 strands left")
  expect tab.address() == "/?rope=7" and tab.is_focused("Hold to twist")
}

test "a finger that's still down when the game ends doesn't jam the next rope" {
  set_time_limit(2m)
  tab = open_game()
  play_holds(tab, [400])
  tab.key_down("space")
  wait(400ms)
  tab.key_up("space")
  wait(1s)
  tab.finger_down("Hold to twist", 10, 10)
  wait(2500ms)
  expect tab.is_visible("Not a strand left")
  tab.finger_up()
  tab.click("New rope")
  expect tab.address() != "/?rope=7"
  tab.key_down("space")
  wait(1s)
  expect strain(tab) == "20"
}

test "the best score outlasts a reload, and a worse one doesn't replace it" {
  set_time_limit(3m)
  tab = open_game()
  play_holds(tab, short_game)
  expect tab.texts(css(".summary p")) == ["Rope No. 7 scored 2 of 72. That’s your best yet!"]

  tab.reload()
  wait(500ms)
  play_holds(tab, short_game)
  expect tab.texts(css(".summary p")) == ["Rope No. 7 scored 2 of 72. Your best is 2."]

  // Another tab does better meanwhile.
  tab.click("Same rope again")
  tab.store(:local, "records", `{"best":40}`)
  play_holds(tab, short_game)
  expect tab.texts(css(".summary p")) == ["Rope No. 7 scored 2 of 72. Your best is 40."]
}

test "a better score replaces the best, even if the game ends in a kink" {
  set_time_limit(5m)
  tab = open_game()
  tab.store(:local, "records", `{"best":7}`)
  play_holds(tab, [3500, 5100, 5100, 5100, 5100])
  expect tab.stored(:local, "records") == `{"best":7}`
  play_holds(tab, [5100])
  expect tab.texts(css(".summary p")) == ["Rope No. 7 scored 8 of 72. That’s your best yet!"]
  expect tab.stored(:local, "records") == `{"best":8}`
}

test "six kinks score nothing, which is no best score" {
  set_time_limit(5m)
  tab = open_game()
  play_holds(tab, List.filled(6, 5000))
  expect tab.texts(css(".summary h2, .summary p"))
    == ["He can feel the draft", "Rope No. 7 scored 0 of 72."]
  expect tab.texts(css(".summary li b")) == List.filled(6, "kinked")
  expect tab.stored(:local, "records") is none
}

test "a dare has the score, and a link to the same rope" {
  set_time_limit(2m)
  tab = open_game()
  play_holds(tab, short_game)
  tab.click("Dare a friend")
  dare = tab.copied() else ""
  expect dare.starts_with("I scored 2 of 72 at The Giant’s Needle.") and dare.ends_with("/?rope=7")
  expect tab.is_visible("Copied your score and a link to this rope.")
}

test "on a phone, the message that a dare was copied covers no button" {
  set_time_limit(2m)
  tab = open_game()
  play_holds(tab, short_game)
  tab.click("Dare a friend")
  for (width, height) in [(320, 480), (375, 553), (390, 844), (568, 320)] {
    tab.resize(width, height)
    wait(500ms)
    toast = tab.bounding_box(css(".toast"))
    expect toast.x >= 0.0 and toast.y >= 0.0
    expect not tab.bounding_boxes(css(".summary, .toolbar")).any(box => box.overlaps(toast))
  }
}

test "on a small phone, none of the summary is cut off" {
  set_time_limit(2m)
  tab = open_game()
  play_holds(tab, ruined_game)
  tab.resize(568, 320)
  expect tab.is_visible("Not a strand left") and not tab.overflows_horizontally(css(".summary"))
  for (width, height) in [(568, 320), (320, 480)] {
    tab.resize(width, height)
    (box, buttons) = (tab.bounding_box(css(".summary")), tab.bounding_box(css(".summary .row")))
    expect buttons.y + buttons.height <= box.y + box.height
  }
}
