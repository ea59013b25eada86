import math { pi }

// It starts out pointing right, and makes a quarter turn each second.
const strand = Strand { yarn: 0, angle: 0.0, reach: 200.0, whirl: pi / 2000.0 }

test "twisting whirls a tip clockwise and draws it in" {
  expect strand.tip_at(0) == Disc { x: 200, y: 0, radius: 11 }
  expect strand.tip_at(1000) == Disc { x: 0, y: 178, radius: 11 }
  expect strand.tip_at(2000) == Disc { x: -156, y: 0, radius: 11 }
  expect strand.tip_at(5000) == Disc { x: 0, y: 90, radius: 11 }
}

test "a tighter rope unwinds further on the way" {
  expect on_arrival(1000) == 810 and on_arrival(4000) == 3690
}

test "a strand can be laid through any point" (x: i8, y: i8, twist: Twist) {
  tip = Strand.through(F64(x), F64(y), twist, 3, 0.003).tip_at(twist)
  expect (tip.x, tip.y) == (Int(x), Int(y))
}

test kink_twist {
  12 => 5000
  11 => 4900
  9  => 4700
  1  => 3900
}
