// The odd shapes that eyes are cut in. Each is a few strokes of a pen, and the strands line up
// along those strokes.
import ./vector { Vector, at, blend }

pub type Motif =
  | keyhole
  | toadstool
  | crescent
  | fish
  | anchor
  | trident
  | hook
  | serpent
  | seedling
  | lightning
  | whelk
  | coral

// A curve that bends toward `via`. Its radius goes from the first of `radii` to the second.
pub data Stroke { from: Vector, via: Vector, to: Vector, radii: (F64, F64), strands: Int }

pub fn Stroke.point_at(self, share: F64) -> Vector {
  @from.toward(@via, share).toward(@via.toward(@to, share), share)
}

pub fn Stroke.radius_at(self, share: F64) -> F64 { blend(@radii.0, @radii.1, share) }

fn curve(from: Vector, via: Vector, to: Vector, radii: (F64, F64), strands: Int) -> Stroke {
  Stroke { from, via, to, radii, strands }
}

fn line(from: Vector, to: Vector, radii: (F64, F64), strands: Int) -> Stroke {
  curve(from, from.toward(to, 0.5), to, radii, strands)
}

pub fn Motif.strokes(self) -> List<Stroke> {
  match self {
    :keyhole => [
      line(at(0, -70), at(0, -66), (78, 78), 0),
      curve(at(-34, -30), at(-80, -105), at(0, -116), (20, 20), 3),
      curve(at(34, -30), at(80, -105), at(0, -116), (20, 20), 3),
      line(at(-4, 4), at(-32, 126), (28, 28), 3),
      line(at(4, 4), at(32, 126), (28, 28), 3),
      line(at(-32, 126), at(32, 126), (28, 28), 0),
      line(at(0, 40), at(0, 120), (28, 28), 0),
    ]
    :toadstool => [
      curve(at(-112, -22), at(-96, -112), at(0, -112), (30, 34), 4),
      curve(at(112, -22), at(96, -112), at(0, -112), (30, 34), 4),
      curve(at(-112, -22), at(0, -60), at(112, -22), (30, 30), 0),
      line(at(-56, -68), at(56, -68), (36, 36), 0),
      curve(at(0, -50), at(-14, 50), at(12, 124), (30, 38), 4),
    ]
    :crescent => [
      curve(at(-84, 0), at(-84, -132), at(72, -118), (50, 12), 6),
      curve(at(-84, 0), at(-84, 132), at(72, 118), (50, 12), 6),
    ]
    :fish => [
      curve(at(-138, 0), at(-50, -78), at(62, 0), (24, 26), 4),
      curve(at(-138, 0), at(-50, 78), at(62, 0), (24, 26), 4),
      line(at(-96, 0), at(16, 0), (30, 30), 0),
      line(at(70, -6), at(112, -104), (28, 16), 2),
      line(at(70, 6), at(112, 104), (28, 16), 2),
    ]
    :anchor => [
      line(at(0, -140), at(0, 104), (26, 26), 4),
      line(at(-20, -78), at(-76, -78), (18, 18), 1),
      line(at(20, -78), at(76, -78), (18, 18), 1),
      curve(at(0, 122), at(-104, 116), at(-124, 26), (26, 18), 3),
      curve(at(0, 122), at(104, 116), at(124, 26), (26, 18), 3),
    ]
    :trident => [
      line(at(0, -146), at(0, 146), (18, 24), 6),
      curve(at(-4, 24), at(-104, 24), at(-96, -108), (26, 16), 3),
      curve(at(4, 24), at(104, 24), at(96, -108), (26, 16), 3),
    ]
    :hook => [
      line(at(52, -134), at(70, 40), (24, 24), 5),
      curve(at(70, 40), at(76, 122), at(-8, 122), (24, 24), 3),
      curve(at(-8, 122), at(-104, 116), at(-92, -6), (24, 18), 4),
      line(at(-92, -6), at(-48, 22), (18, 8), 0),
    ]
    :serpent => [
      curve(at(82, -100), at(-20, -156), at(-66, -84), (32, 24), 3),
      curve(at(-66, -84), at(-88, -24), at(0, 0), (24, 24), 2),
      curve(at(0, 0), at(96, 28), at(70, 88), (24, 24), 3),
      curve(at(70, 88), at(24, 154), at(-104, 96), (24, 14), 4),
    ]
    :seedling => [
      curve(at(0, 30), at(-50, -130), at(-140, -40), (26, 14), 5),
      curve(at(0, 30), at(50, -130), at(140, -40), (26, 14), 5),
      line(at(0, 40), at(0, 126), (28, 12), 2),
    ]
    :lightning => [
      line(at(36, -136), at(-70, -4), (26, 22), 4),
      line(at(-70, -4), at(72, -4), (22, 22), 3),
      line(at(72, -4), at(-44, 146), (22, 12), 5),
    ]
    :whelk => [
      curve(at(8, 6), at(-34, 40), at(-56, -14), (20, 20), 2),
      curve(at(-56, -14), at(-50, -92), at(30, -86), (20, 20), 3),
      curve(at(30, -86), at(116, -66), at(104, 30), (20, 22), 3),
      curve(at(104, 30), at(64, 160), at(-92, 100), (22, 24), 4),
    ]
    :coral => [
      curve(at(-6, 142), at(22, 20), at(-8, -142), (22, 16), 5),
      curve(at(0, 66), at(-112, 50), at(-112, -54), (20, 16), 3),
      curve(at(12, 10), at(104, 0), at(98, -98), (20, 16), 3),
      line(at(30, 92), at(116, 78), (18, 16), 1),
    ]
  }
}
