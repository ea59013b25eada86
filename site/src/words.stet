// What the page says about the game.
import ./bench { Bench }
import ./gauge { Band }
import ./mending { Mending, Seam }
import ./needle { Threading, Timing }
import ./play { Play }
import ./rope { StrandCount, kink_twist, strand_count }
import ./smithy { Challenge, needle_count }
import ./visit { Visit }

pub data Caption { headline: Text, detail: Text }

// There's none once the patch is on show. The way out of a zoom comes before any advice, but not
// before a verdict.
pub fn caption(visit: Visit, is_zoomed: Bool) -> Caption? {
  usual = if visit.bench is some(bench) {
    bench_caption(bench)
  } else {
    challenge = try visit.game.challenge()
    play_caption(visit.game, challenge, challenge.chalked)
  }

  if is_zoomed and not visit.shown().shows_verdict() {
    Caption { ..usual, detail: "You’re zoomed in. Pinch to see the whole picture." }
  } else {
    usual
  }
}

fn bench_caption(bench: Bench) -> Caption {
  in_a_game = play_caption(bench.turn, bench.challenge, bench.chalked())
  is_giant = bench.hand != :player
  sweet_spot = bench.challenge.needle.sweet_spot
  match bench.turn.phase {
    :twisting(twist) if is_giant and twist < sweet_spot => Caption {
      headline: "Watch the giant",
      detail: "He’ll stop at the sweet spot. Press to start a hold of your own.",
    }
    :twisting(_) | :flying(_) if is_giant => Caption {
      headline: "Let go at {seconds(sweet_spot)} seconds",
      detail: "This is the sweet spot. See where the spots lie.",
    }
    :landed(_, _) if is_giant => Caption {
      ..in_a_game,
      detail: "That was the giant’s thrust, so it isn’t a try.",
    }
    :landed(_, _) => in_a_game
    :kinked(_) => Caption { ..in_a_game, detail: "Let go before the strain bar fills." }
    else => Caption { ..in_a_game, headline: "Practice: the {bench.challenge.motif.name}" }
  }
}

fn play_caption(play: Play, challenge: Challenge, chalked: Int) -> Caption {
  match play.phase {
    :landed(_, threading) => Caption {
      headline: outcome(threading),
      detail: remark(challenge.needle.timing(threading)),
    }
    :kinked(_) => Caption {
      headline: "Kinked!",
      detail: "That seam is lost. Let go before the strain bar fills.",
    }
    else => Caption {
      headline: "Needle {play.needle_number()} of {needle_count}: the {challenge.motif.name}",
      detail: if play.was_tapped {
        "Keep holding. A tap won't twist a ship's rope."
      } else {
        advice(chalked, challenge.needle.bundle.size)
      },
    }
  }
}

fn advice(chalked: Int, strands_left: Int) -> Text {
  if chalked >= strands_left {
    "Chalk rings appear as you twist. Let go when each has a green tick."
  } else if chalked > 0 {
    "The chalk is running out, and marks only {strands(chalked)}. Watch the spots too."
  } else {
    "No chalk left. Let go about a third of a second after the spots line up."
  }
}

fn outcome(threading: Threading) -> Text {
  (passed, peeled) = (threading.passed.size, threading.peeled.size)
  if peeled > 0 { return "{passed} passed, {peeled} peeled off" }
  if passed == 1 { "The last strand is through!" } else { "All {passed} strands are through!" }
}

fn remark(timing: Timing) -> Text {
  if timing.is_clean { "Not one touched the steel." } else { "You let go {how_it_went(timing)}." }
}

pub fn how_it_went(timing: Timing) -> Text {
  if timing.is_clean { return "clean" }
  "{seconds(timing.late_ms.abs())} seconds {if timing.late_ms > 0 { "late" } else { "early" }}"
}

pub fn clean_span(band: Band) -> Text {
  "Clean from {seconds(band.first)} to {seconds(band.last)} seconds"
}

pub fn mark(timing: Timing, sweet_spot: Int) -> Text {
  "Held {seconds(sweet_spot + timing.late_ms)} seconds: {how_it_went(timing)}"
}

fn seconds(ms: Int) -> Text { (F64(ms) / 1000.0).to_fixed(2) }

pub fn strands(count: Int) -> Text { count.with_noun("strand", "strands") }

// A whole rope needs no warning, and once the last strand has gone there's nothing to kink.
pub fn kink_warning(strands_left: StrandCount) -> Text? {
  if strands_left == strand_count or strands_left == 0 { return none }
  "kinks at {(F64(kink_twist(strands_left)) / 1000.0).to_fixed(1)} seconds"
}

pub fn thickness(seam: Seam) -> Text {
  if seam.is_kinked { "kinked" } else { strands(seam.yarns.size) }
}

pub fn summary_heading(mending: Mending) -> Str {
  if mending.survivors.is_empty() { "Not a strand left" } else { praise(mending.score()) }
}

table praise(score: Int) -> Str {
  72      => "A patch for the ages"
  60..=71 => "Fit for a gale"
  44..=59 => "Good, stout work"
  24..=43 => "It’ll hold till Tuesday"
  else    => "He can feel the draft"
}
