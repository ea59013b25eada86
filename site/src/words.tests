import ./needle { Needle }
import ./rope { Strand }

test praise {
  72 => "A patch for the ages"
  71 => "Fit for a gale"
  60 => "Fit for a gale"
  59 => "Good, stout work"
  44 => "Good, stout work"
  43 => "It’ll hold till Tuesday"
  24 => "It’ll hold till Tuesday"
  23 => "He can feel the draft"
}

test "the verdict on a last strand says whether it passed" {
  last = Needle.forge([Strand { yarn: 0, angle: 0.0, reach: 200.0, whirl: 0.002 }], [], 3000, 0)
  expect outcome(last.thread(3000)) == "The last strand is through!"
  expect outcome(last.thread(2000)) == "0 passed, 1 peeled off"
}

test kink_warning {
  12 => none
  11 => "kinks at 4.9 seconds"
  2  => "kinks at 4.0 seconds"
  0  => none
}

test "a zoom changes only the caption's detail, in a game and in practice" {
  (visit, headline) =
    each((Visit(7), "Needle 1 of 6: the toadstool"), (Visit(7, practice: 5), "Practice: the coral"))

  expect caption(visit, true)
    == Caption { headline, detail: "You’re zoomed in. Pinch to see the whole picture." }
}
