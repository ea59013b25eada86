// A position or a step in the plane, with y pointing down.
pub data Vector { x: F64 = 0.0, y: F64 = 0.0 }
pub Vector is vector

pub fn at(x: F64, y: F64) -> Vector { Vector { x, y } }
pub fn polar(angle: F64, length: F64) -> Vector { at(angle.cos(), angle.sin()) * length }

pub fn Vector.length(self) -> F64 { @x.hypot(@y) }
pub fn Vector.angle(self) -> F64 { @y.atan2(@x) }
pub fn Vector.turned(self, angle: F64) -> Vector { polar(@angle() + angle, @length()) }
pub fn Vector.toward(self, other: Vector, share: F64) -> Vector { self + (other - self) * share }

pub fn blend(from: F64, to: F64, share: F64) -> F64 { from + (to - from) * share }
