import ./testing/rules { is_in_eye }

fn disc(x: Int, y: Int, radius: Int) -> Disc { Disc { x, y, radius } }

test "a tip may touch the rim, but not cross it by a single step" {
  eye = Eye { holes: [disc(0, 0, 30)] }
  expect eye.admits(disc(20, 0, 10)) and eye.admits(disc(0, -20, 10))
  expect not eye.admits(disc(21, 0, 10)) and not eye.admits(disc(0, -21, 10))
}

test "a tip that lies across two holes passes" {
  expect Eye { holes: [disc(-8, 0, 14), disc(8, 0, 14)] }.admits(disc(0, 0, 10))
}

test "a tip is stopped by the waist between two holes, though its middle is in the open" {
  eye = Eye { holes: [disc(-12, 0, 14), disc(12, 0, 14)] }
  expect is_in_eye(eye, 0, 0) and not eye.admits(disc(0, 0, 10))
}

test "a tip is stopped by a speck of steel, though all of its rim is in the open" {
  eye = Eye { holes: [disc(-21, 0, 20), disc(21, 0, 20), disc(0, -21, 20), disc(0, 21, 20)] }
  expect not eye.admits(disc(0, 0, 10))
}

test "solid steel admits nothing" { expect not Eye { holes: [] }.admits(disc(0, 0, 0)) }
