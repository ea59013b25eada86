// Discs on a grid of whole numbers, whose step is about a pixel. Both a strand's tip and a needle's
// eye are made of them.

// A point is given in hairs, since the spur of steel where two holes meet is far thinner than a
// step.
pub const hairs_per_step = 1024

// The rope's axis is at the origin, and y points down.
pub type Coordinate = Int where -500 <= it <= 500
pub type Radius = Int where 0 <= it <= 2000

pub data Disc { x: Coordinate, y: Coordinate, radius: Radius }

// The point is in hairs, and one on the rim counts as covered.
pub spec fn Disc.covers(self, x: Int, y: Int) -> Bool {
  (across, down, reach) = (x - 1024 * @x, y - 1024 * @y, 1024 * @radius)
  across * across + down * down <= reach * reach
}

pub fn Disc.covers_step(self, x: Int, y: Int) -> Bool {
  claim result == ((x - @x) * (x - @x) + (y - @y) * (y - @y) <= @radius * @radius)

  if not (@x - @radius <= x <= @x + @radius and @y - @radius <= y <= @y + @radius) { return false }
  (x - @x) * (x - @x) + (y - @y) * (y - @y) <= @radius * @radius
}

pub fn Disc.encloses(self, inner: Disc) -> Bool {
  claim if result {
    every x: Int {
      every y: Int {
        if inner.covers(x, y) { @covers(x, y) }
      }
    }
  }

  (across, down, room) = (inner.x - @x, inner.y - @y, @radius - inner.radius)
  if room < 0 or across * across + down * down > room * room { return false }

  prove every x: Int {
    every y: Int {
      if inner.covers(x, y) { @covers(x, y) }
    }
  } by {
    triangle(
      across * hairs_per_step,
      down * hairs_per_step,
      room * hairs_per_step,
      x - inner.x * hairs_per_step,
      y - inner.y * hairs_per_step,
      inner.radius * hairs_per_step,
    )
  }

  true
}

// The least widening of this disc that encloses the other.
pub fn Disc.widened_for(self, other: Disc) -> Disc {
  claim result.encloses(other)
  claim result.x == @x and result.y == @y and result.radius >= @radius

  var wider = copy self
  while not wider.encloses(other) { wider.radius += 1 }
  wider
}

// A step (a, b) of at most r, and then a step (c, d) of at most s, go at most r + s in all.
proof fn triangle(a: Int, b: Int, r: Int, c: Int, d: Int, s: Int) {
  require r >= 0 and a * a + b * b <= r * r
  require s >= 0 and c * c + d * d <= s * s
  claim (a + c) * (a + c) + (b + d) * (b + d) <= (r + s) * (r + s)

  (dot, cross) = (a * c + b * d, a * d - b * c)
  prove dot * dot + cross * cross == (a * a + b * b) * (c * c + d * d)
  prove (a * a + b * b) * (c * c + d * d) <= (r * r) * (s * s)
  prove dot * dot <= (r * s) * (r * s)
  prove dot <= r * s
}
