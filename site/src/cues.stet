// Which sound goes with each moment of a game or a try, and the notes that it's made of.
import ./play { Play }
import ./rope { full_strain }

// A cue sounds once, when it takes the place of another. So the creaks are numbered.
pub type Cue =
  | silence
  | creak(Int)
  | thrust
  | landing(passed: Int, peeled: Int)
  | kink
  | finale(thicknesses: List<Int>)

const creak_count = 70

pub fn cue_of(play: Play) -> Cue {
  match play.phase {
    :slack(_) => :silence

    // The creaks come faster and faster, which warns of the kink.
    :twisting(twist) => {
      strain = play.strain_at(twist)
      :creak(creak_count * strain * (strain + 2000) / (full_strain * (full_strain + 2000)))
    }
    :flying(_) => :thrust
    :landed(_, threading) => :landing(threading.passed.size, threading.peeled.size)
    :kinked(_) => :kink
    :finished => :finale(play.mending.seams.map(seam => seam.yarns.size))
  }
}

// A note slides from its pitch to `bend` times that as it fades. Times are in seconds.
pub data Note {
  hertz: F64,
  length: F64,
  volume: F64,
  delay: F64 = 0.0,
  bend: F64 = 1.0,
  is_rough: Bool = false,
}

pub fn Cue.notes(self) -> List<Note> {
  match self {
    :silence => []
    :creak(number) => [creak(number)]
    :thrust => [Note { hertz: 420, length: 0.38, volume: 0.07, bend: 0.3 }]
    :landing(passed, peeled) => {
      List.filled_by(passed, i => pluck(i, F64(i) * 0.045)) + List.filled_by(peeled, i => twang(i))
    }
    :kink => [
      Note { hertz: 70, length: 0.6, volume: 0.3, bend: 3.2 },
      Note { hertz: 190, length: 0.12, volume: 0.12, bend: 0.3, is_rough: true },
    ]

    // The patch plays its own tune, with a higher note for a thicker seam.
    :finale(thicknesses) =>
      List.filled_by(thicknesses.size, i => pluck(thicknesses[i], 0.45 + F64(i) * 0.28))
  }
}

fn creak(number: Int) -> Note {
  hertz = 58.0 + 2.2 * F64(number) + 9.0 * F64(number % 3)
  Note { hertz, length: 0.07, volume: 0.03 + 0.0006 * F64(number), bend: 1.3, is_rough: true }
}

// A step of a pentatonic scale, so that any run of them is in tune.
fn pluck(step: Int, delay: F64) -> Note {
  semitones = 12 * (step / 5) + [0, 2, 4, 7, 9][step % 5]
  Note { hertz: 220.0 * (F64(semitones) / 12.0).exp2(), length: 0.7, volume: 0.1, delay }
}

fn twang(index: Int) -> Note {
  (hertz, delay) = (170.0 - 7.0 * F64(index), 0.5 + 0.06 * F64(index))
  Note { hertz, length: 0.25, volume: 0.04, delay, bend: 0.5, is_rough: true }
}
