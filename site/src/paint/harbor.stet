// The harbor at night, whose ship and lighthouse show how big the giant is.
import browser
import ../vector { Vector, at }
import ./pen { Pen, fill_disc, fill_path, placed, stroke_line, stroke_path }
import ./stage { Stage }

// The sky and the sea run this far past the stage, to fill a window of any shape.
const bleed = 4000.0

// The moon's dark side isn't painted, so no star may be put behind it.
const moon_radius = 31.0

const silhouette = "#151a33"
const lamplight = "#ffd98a"

pub fn draw_harbor(pen: Pen, stage: Stage, seconds: F64) {
  draw_sky(pen, stage, seconds)
  placed(pen, stage.moon, 0, () => draw_moon(pen))
  draw_sea(pen, stage, seconds)
  placed(pen, at(stage.lighthouse_x, stage.horizon), 0, () => draw_lighthouse(pen, seconds))
  placed(pen, at(stage.ship_x, stage.horizon + 26.0), 0.03 * seconds.sin(), () => draw_ship(pen))
}

// A number from 0 to 1 that looks random, and is the same in every frame.
fn scatter(index: Int, salt: F64) -> F64 { ((F64(index) * salt).sin() * 9871.0).floor_mod(1.0) }

// Bands of flat color are much quicker to paint than a gradient, on a machine with no GPU.
fn fill_band(pen: Pen, top: F64, bottom: F64, color: Str) {
  pen.fill_style = color
  pen.fill_rect(-bleed, top, 3.0 * bleed, bottom - top)
}

fn rgb(red: F64, green: F64, blue: F64) -> Text {
  "rgb({red.round()} {green.round()} {blue.round()})"
}

fn draw_sky(pen: Pen, stage: Stage, seconds: F64) {
  fill_band(pen, -bleed, stage.horizon, "rgb(18 20 43)")
  for band in 0..70 {
    (top, dusk) = (stage.horizon - 8.0 * F64(70 - band), F64(band) / 70.0)
    glow = dusk.powi(5)
    color =
      rgb(18.0 + 32.0 * dusk + 60.0 * glow, 20.0 + 34.0 * dusk + 16.0 * glow, 43.0 + 60.0 * dusk)
    fill_band(pen, top, top + 12.0, color)
  }

  for i in 0..90 {
    star = at(scatter(i, 12.9) * 2000.0 - 360.0, stage.horizon - 120.0 - scatter(i, 78.2) * 700.0)
    if (star - stage.moon).length() < moon_radius + 3.0 { continue }
    twinkle = 0.5 + 0.3 * (seconds * 1.3 + F64(i)).sin()
    fill_disc(pen, star, 0.8 + scatter(i, 3.7) * 1.3, "rgb(255 244 220 / {twinkle.to_fixed(2)})")
  }
}

fn draw_moon(pen: Pen) {
  fill_disc(pen, Vector {}, 62, "rgb(255 244 220 / 0.05)")
  fill_disc(pen, Vector {}, 46, "rgb(255 244 220 / 0.07)")
  fill_path(pen, "M8-30A31 31 0 1 0 29 12A25 25 0 0 1 8-30Z", "#f6ead0")
}

fn draw_sea(pen: Pen, stage: Stage, seconds: F64) {
  fill_band(pen, stage.horizon, bleed, "rgb(17 22 46)")
  for band in 0..32 {
    (top, shine) = (stage.horizon + 8.0 * F64(band), 1.0 - F64(band) / 32.0)
    fill_band(
      pen,
      top,
      top + 12.0,
      rgb(17.0 + 27.0 * shine, 22.0 + 31.0 * shine, 46.0 + 50.0 * shine),
    )
  }

  for i in 0..70 {
    depth = scatter(i, 41.3)
    x = scatter(i, 27.1) * 2000.0 - 360.0 + 9.0 * (seconds * 0.7 + F64(i)).sin()
    ripple = at(x, stage.horizon + 8.0 + depth * depth * 260.0)
    stroke_line(pen, ripple, ripple + at(14.0 + 44.0 * depth, 0), 2, "rgb(190 170 220 / 0.2)")
  }
}

fn draw_lighthouse(pen: Pen, seconds: F64) {
  sweep = 170.0 * (seconds * 0.6).sin()
  fill_path(pen, "M0-104l{sweep} -18v36Z", "rgb(255 217 138 / 0.16)")
  fill_path(pen, "M-900 10V-20Q-300-50-80-14Q-20-40 30-16L74 10Z", silhouette)
  fill_path(pen, "M-13-22L-8-96H8L13-22Z", "#b9b2c8")
  fill_path(pen, "M-12-38L-11-52H11L12-38ZM-10-66L-9-80H9L10-66Z", "#9c4550")
  fill_path(pen, "M-7-97V-111H7V-97Z", lamplight)
  fill_path(pen, "M-12-94V-98H12V-94ZM-10-111L0-122L10-111Z", silhouette)
}

fn draw_ship(pen: Pen) {
  stroke_path(pen, "M-20-8V-88M14-8V-100M38-12L62-24L14-96M-48-16L-20-84", 2, silhouette)
  fill_path(
    pen,
    "M-36-76H-4Q0-50-4-24H-38Q-30-50-36-76ZM-2-88H30Q36-56 32-24H0Q6-56-2-88Z",
    "#a79db8",
  )
  fill_path(pen, "M14-100l16 4l-16 4Z", "#c9564f")
  fill_path(pen, "M-52-20H-32V-12H44Q36 6 22 8H-38Q-50 0-52-20Z", silhouette)
  for x in [-42.0, -18.0, -2.0, 14.0] { fill_disc(pen, at(x, -4), 1.8, lamplight) }
}
