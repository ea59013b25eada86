import test_tabs { BrowserTab, css, wait }
import ../testing/holds { ragged_game }
import ../testing/pixels { color_at }
import ../testing/playing { open_game, play_holds }
import ../testing/screens { Screen, desktop, move_to, upright_phone }

with test_tabs

// A canvas keeps no text, so a number is read from its pixels. Each figure is stretched to this
// size, and taken for the digit that it differs from least. These are Liberation Serif's digits,
// so a machine that gives the page a much wider font may misread them.
const digit_width = 8
const digit_height = 12

const digit_shapes = [
  "..####.. ..###... ######.. ######.. ....###. #######. ..#####. ######## .#####.. .#####..",
  ".##..##. #####... ##...##. ##..###. ....###. #######. .##...#. ######## .##..##. ###..##.",
  ".##..##. #.###... #....### .....### ...####. ##...... ###...#. #.....#. ###..### ###..###",
  "###..### ..###... .....### .....##. ...####. ##...... ###..... .....##. ###..### ###..###",
  "###..### ..###... .....##. ....###. ..#.###. ##...... ###.#... .....#.. .##..##. ###..###",
  "###..### ..###... ....###. ..####.. .##.###. #######. #######. ....##.. ..####.. ###..###",
  "###..### ..###... ....##.. ....###. .#..###. .....##. ###..### ....#... .##..##. .#######",
  "###..### ..###... ...##... .....### ##..###. .....### ###..### ...##... ###..### .....###",
  "###..### ..###... ..#..... .....### ######## .....### ###..### ...##... ###..### .....###",
  ".##..##. ..###... .#...... #....### ######## #....### ###..### ..##.... ###..### #....##.",
  ".##..##. ..###... ######## ##..###. ....###. #...###. .##..##. ..##.... ###..### ##..###.",
  "..####.. ######## ######## ######.. ....###. ######.. ..####.. .##..... ..####.. .####...",
]

// A figure's columns from left to right, each of which says from the top down where the ink is.
fn digit_of(figure: [List<Bool>]) -> Int {
  inked_rows = List.filled_by(figure[0].size, y => y).filter(y => figure.any(column => column[y]))
  top = inked_rows[0]
  height = inked_rows[inked_rows.size - 1] + 1 - top
  var differences = List.filled(10, 0)
  for y in 0..digit_height {
    for x in 0..digit_width {
      column = figure[(2 * x + 1) * figure.size / (2 * digit_width)]
      is_inked = column[top + (2 * y + 1) * height / (2 * digit_height)]
      for digit, edit difference in differences {
        if (digit_shapes[y][digit * (digit_width + 1) + x] == '#') != is_inked { difference += 1 }
      }
    }
  }

  differences.find(differences.min() else 0) else panic("the least is one of them")
}

// Reads up to two figures of this size, around a place that's measured from the patch's middle.
fn number_at(tab: BrowserTab, patch: Vector, scale: F64, place: Vector, size: F64) -> Text {
  var number = "", figure = List<List<Bool>>()
  for x in -11..=11 {
    column = List.filled_by(18, y => {
      point = place + at(F64(x), F64(y - 10)) * (size / 19.0)
      color_at(tab, patch + point * scale).g > 150
    })

    if column.has(true) {
      figure.push(column)
    } else if not figure.is_empty() {
      number.add("{digit_of(figure)}")
      figure.clear()
    }
  }

  if figure.is_empty() { number } else { "cut off" }
}

data Numbers { score: Text, out_of: Text, seams: List<Text> }

// `patch_scale` is how large the patch is drawn on this screen's stage.
fn numbers_on_patch(tab: BrowserTab, screen: Screen, patch_scale: F64) -> Numbers {
  move_to(tab, screen)
  scale = screen.step * patch_scale
  clockwise = [at(0, -239), at(207, -120), at(207, 120), at(0, 239), at(-207, 120), at(-207, -120)]
  Numbers {
    score: number_at(tab, screen.patch, scale, at(0, -10), 112),
    out_of: number_at(tab, screen.patch, scale, at(16, 62), 30),
    seams: clockwise.map(place => number_at(tab, screen.patch, scale, place, 36)),
  }
}

test "the patch has the score in its middle, and each seam's count beside that seam" {
  set_time_limit(5m)
  tab = open_game()
  play_holds(tab, ragged_game)
  wait(2500ms)
  expect numbers_on_patch(tab, desktop, 1)
    == Numbers { score: "33", out_of: "72", seams: ["12", "9", "0", "5", "4", "3"] }
}

test "on an upright phone, a patch that ran out of rope has 0 beside the seams that it lacks" {
  set_time_limit(5m)
  tab = open_game()
  play_holds(tab, [3500, 3300, 400, 400])
  expect tab.texts(css(".summary li"))[2..5] == [
    "Trident 1 strand 2.94 seconds early",
    "Serpent 0 strands 3.40 seconds early",
    "No rope left",
  ]
  wait(2500ms)
  expect numbers_on_patch(tab, upright_phone, 0.88)
    == Numbers { score: "17", out_of: "72", seams: ["8", "8", "1", "0", "0", "0"] }
}

// How many strands thick the second stitch of a side is drawn, where it lies on the dark denim. A
// strand is three pixels wide.
fn drawn_thickness(tab: BrowserTab, side: Int) -> Int {
  var bright_pixels = 0
  for along in -40..0 {
    point = at(960, 400) + at(F64(along), -186).turned(F64(side) * tau / 6.0)
    color = tab.color_at(css("canvas"), point.x, point.y)
    if max(color.r, color.g) > 115 { bright_pixels += 1 }
  }

  (bright_pixels + 1) / 3
}

test "each stitch is as many strands thick as its seam" {
  set_time_limit(5m)
  tab = open_game()
  play_holds(tab, ragged_game)
  wait(2500ms)
  tab.resize(1280, 800)
  wait(100ms)
  for (side, strands) in [(0, 12), (1, 9), (3, 5), (4, 4), (5, 3)] {
    expect drawn_thickness(tab, side) == strands
  }
}
