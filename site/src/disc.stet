// Discs on a grid of whole numbers, whose step is about a pixel. Both a strand's tip and a needle's
// eye are made of them.

// A point is given in hairs, since the spur of steel where two holes meet is far thinner than a
// step.
pub const hairs_per_step = 1024

// The rope's axis is at the origin, and y points down.
pub type Coordinate = Int where -500 <= it <= 500
pub type Radius = Int where 0 <= it <= 2000

pub data Disc { x: Coordinate, y: Coordinate, radius: Radius }

// The point is in hairs, and one on the rim counts as covered.
pub spec fn Disc.covers(self, x: Int, y: Int) -> Bool {
  (across, down, reach) = (x - 1024 * @x, y - 1024 * @y, 1024 * @radius)
  across * across + down * down <= reach * reach
}

// Far enough to reach the rim of any disc.
pub type Hairs = Int where -2500 * hairs_per_step <= it <= 2500 * hairs_per_step

// The points from one corner to the other, with both included.
pub data Area { left: Hairs, top: Hairs, right: Hairs, bottom: Hairs }
  where left <= right and top <= bottom

pub spec fn Area.has(self, x: Int, y: Int) -> Bool { @left <= x <= @right and @top <= y <= @bottom }

// It's cut across its longer side.
pub fn Area.halves(self) -> (Area, Area) {
  require @left < @right or @top < @bottom

  if @right - @left > @bottom - @top {
    middle = @left + (@right - @left) / 2
    (Area { ..self, right: middle }, Area { ..self, left: middle + 1 })
  } else {
    middle = @top + (@bottom - @top) / 2
    (Area { ..self, bottom: middle }, Area { ..self, top: middle + 1 })
  }
}

pub fn Disc.bounds(self) -> Area {
  claim every x: Int {
    every y: Int {
      if @covers(x, y) { result.has(x, y) }
    }
  }

  prove every x: Int {
    every y: Int {
      if @covers(x, y) {
        (x - 1024 * @x).abs() <= 1024 * @radius and (y - 1024 * @y).abs() <= 1024 * @radius
      }
    }
  } by {
    legs_are_shorter(x - 1024 * @x, y - 1024 * @y, 1024 * @radius)
  }

  Area {
    left: (@x - @radius) * hairs_per_step,
    top: (@y - @radius) * hairs_per_step,
    right: (@x + @radius) * hairs_per_step,
    bottom: (@y + @radius) * hairs_per_step,
  }
}

pub fn Disc.covers_some_of(self, area: Area) -> Bool {
  claim result == any x: Int {
    any y: Int { area.has(x, y) and @covers(x, y) }
  }

  nearest_x = (@x * hairs_per_step).clamp(area.left, area.right)
  nearest_y = (@y * hairs_per_step).clamp(area.top, area.bottom)
  @reaches(nearest_x, nearest_y)
}

pub fn Disc.covers_all_of(self, area: Area) -> Bool {
  claim result == every x: Int {
    every y: Int {
      if area.has(x, y) { @covers(x, y) }
    }
  }

  furthest_x = if 2 * @x * hairs_per_step > area.left + area.right { area.left } else { area.right }
  furthest_y = if 2 * @y * hairs_per_step > area.top + area.bottom { area.top } else { area.bottom }
  @reaches(furthest_x, furthest_y)
}

fn Disc.reaches(self, x: Hairs, y: Hairs) -> Bool {
  claim result == @covers(x, y)

  (across, down) = (x - @x * hairs_per_step, y - @y * hairs_per_step)
  reach = @radius * hairs_per_step
  across * across + down * down <= reach * reach
}

pub fn Disc.encloses(self, inner: Disc) -> Bool {
  claim if result {
    every x: Int {
      every y: Int {
        if inner.covers(x, y) { @covers(x, y) }
      }
    }
  }

  (across, down, room) = (inner.x - @x, inner.y - @y, @radius - inner.radius)
  if room < 0 or across * across + down * down > room * room { return false }

  prove every x: Int {
    every y: Int {
      if inner.covers(x, y) { @covers(x, y) }
    }
  } by {
    triangle(
      across * hairs_per_step,
      down * hairs_per_step,
      room * hairs_per_step,
      x - inner.x * hairs_per_step,
      y - inner.y * hairs_per_step,
      inner.radius * hairs_per_step,
    )
  }

  true
}

// The least widening of this disc that encloses the other.
pub fn Disc.widened_for(self, other: Disc) -> Disc {
  claim result.encloses(other)
  claim result.x == @x and result.y == @y and result.radius >= @radius

  var wider = copy self
  while not wider.encloses(other) { wider.radius += 1 }
  wider
}

// A step (a, b) of at most r, and then a step (c, d) of at most s, go at most r + s in all.
proof fn triangle(a: Int, b: Int, r: Int, c: Int, d: Int, s: Int) {
  require r >= 0 and a * a + b * b <= r * r
  require s >= 0 and c * c + d * d <= s * s
  claim (a + c) * (a + c) + (b + d) * (b + d) <= (r + s) * (r + s)

  (dot, cross) = (a * c + b * d, a * d - b * c)
  prove dot * dot + cross * cross == (a * a + b * b) * (c * c + d * d)
  prove (a * a + b * b) * (c * c + d * d) <= (r * r) * (s * s)
  prove dot * dot <= (r * s) * (r * s)
  prove dot <= r * s
}

proof fn legs_are_shorter(a: Int, b: Int, r: Int) {
  require r >= 0 and a * a + b * b <= r * r
  claim a.abs() <= r and b.abs() <= r
}
