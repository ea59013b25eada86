import test_tabs { BrowserTab }
import ../mending { Mending }
import ../smithy
import ../testing/pixels { color_on_needle, is_open }
import ../testing/playing { hold_for, open_game, play_holds, wait_for_next_needle }
import ../testing/rules { is_in_eye, is_off_the_edge, needle_at, whole_rope }
import ../testing/screens {
  Screen, desktop, laptop, move_to, shrink, sideways_phone, upright_phone,
}

with test_tabs

// Points four steps to either side of the edge, wherever some rows and columns cross it.
fn points_by_the_edge(eye: Eye) -> List<(Int, Int)> {
  var points = List<(Int, Int)>()
  for line in -180..=180 by 24 {
    for along in -190..190 {
      if is_in_eye(eye, along, line) != is_in_eye(eye, along + 1, line) {
        points += [(along - 3, line), (along + 4, line)]
      }

      if is_in_eye(eye, line, along) != is_in_eye(eye, line, along + 1) {
        points += [(line, along - 3), (line, along + 4)]
      }
    }
  }

  points.filter(((x, y)) => is_off_the_edge(eye, x, y))
}

// Points that would be open if the strands that have peeled off still had their seats.
fn points_in_lost_seats(eye: Eye, whole_eye: Eye) -> List<(Int, Int)> {
  var points = List<(Int, Int)>()
  for y in -180..=180 by 6 {
    for x in -180..=180 by 6 {
      is_lost = is_in_eye(whole_eye, x, y) and not is_in_eye(eye, x, y)
      if is_lost and is_off_the_edge(eye, x, y) { points.push((x, y)) }
    }
  }

  points
}

fn misdrawn(tab: BrowserTab, screen: Screen, eye: Eye, points: [(Int, Int)]) -> List<(Int, Int)> {
  points.filter(((x, y)) => {
    is_open(color_on_needle(tab, x, y, screen: screen)) != is_in_eye(eye, x, y)
  })
}

test "each eye of a thinned rope is drawn as the rules have it, on screens of each shape" {
  set_time_limit(5m)
  tab = open_game(seed: 4242)
  var mending = Mending(4242)
  play_holds(tab, [3700])
  _ = mending.thrust(3700)
  expect tab.is_visible("5 strands left, kinks at 4.3 seconds")

  var lost_seat_points = 0
  for screen in [upright_phone, sideways_phone, laptop, desktop, upright_phone] {
    eye = (mending.next else panic("the patch is finished")).needle.eye
    whole_eye = smithy.challenge(4242, mending.seams.size, whole_rope()).needle.eye
    (edge, lost_seats) = (points_by_the_edge(eye), points_in_lost_seats(eye, whole_eye))
    lost_seat_points += lost_seats.size

    // A kink clears the marks from the needle.
    hold_for(tab, 5100)
    mending.kink()
    move_to(tab, screen)
    expect edge.size > 50 and misdrawn(tab, screen, eye, edge + lost_seats) == []
    shrink(tab)
    wait_for_next_needle()
  }

  expect lost_seat_points > 50
}

test "the eye that's drawn is the eye that the rules use" {
  set_time_limit(2m)
  tab = open_game(is_full_size: true)

  // A kink clears the marks from the needle.
  hold_for(tab, 5100)
  eye = needle_at(0).eye
  for y in -150..=150 by 25 {
    for x in -125..=125 by 25 {
      if is_off_the_edge(eye, x, y) {
        expect is_open(color_on_needle(tab, x, y)) == is_in_eye(eye, x, y)
      }
    }
  }
}
