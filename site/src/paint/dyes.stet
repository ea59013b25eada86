// The colors of the rope's yarns. Most are hemp, and a few are dyed, as a ropewalk's markers are.
import ../rope { Yarn }

data Dye { hue: Int, saturation: Int, lightness: Int }

table dye_of(yarn: Yarn) -> Dye {
  0 or 7       => Dye { hue: 8, saturation: 72, lightness: 58 }
  4            => Dye { hue: 178, saturation: 42, lightness: 50 }
  2 or 6 or 10 => Dye { hue: 44, saturation: 68, lightness: 80 }
  3 or 8 or 11 => Dye { hue: 32, saturation: 56, lightness: 58 }
  else         => Dye { hue: 40, saturation: 66, lightness: 67 }
}

// A `light` above 0 is paler than the yarn, and one below 0 is darker.
pub fn yarn_color(yarn: Yarn, light: Int = 0) -> Text {
  dye = dye_of(yarn)
  "hsl({dye.hue} {dye.saturation}% {dye.lightness + light}%)"
}
