// How the giant feels about what's happening.
import ../mending { perfect_score }
import ../play { Play, verdict_ms }
import ../rope { Strain, full_strain }
import ./giant { Mood }
import ./pen { eased, progress }

const calm = Mood { smile: 0.25 }
const delighted = Mood { smile: 1.0, gape: 0.7, frown: -0.4, flush: 0.4 }
const dismayed = Mood { smile: -0.8, gape: 0.25, frown: -1.0 }
const startled = Mood { smile: -0.5, gape: 1.0, frown: -1.0, flush: 0.8 }

pub fn mood_of(play: Play) -> Mood {
  match play.phase {
    :slack(twist) | :twisting(twist) => straining(play.strain_at(twist))
    :flying(release) => straining(play.strain_at(release))
    :landed(challenge, threading) => {
      share = F64(threading.passed.size) / F64(challenge.needle.bundle.size)
      before = straining(play.strain_at(threading.release))
      reaction(play, before, mixed(dismayed, delighted, share * share))
    }
    :kinked(_) => reaction(play, straining(full_strain), startled)
    :finished => {
      share = F64(play.mending.score()) / F64(perfect_score)
      mixed(calm, mixed(dismayed, delighted, share), eased(progress(F64(play.phase_ms), 300, 900)))
    }
  }
}

fn straining(strain: Strain) -> Mood {
  share = F64(strain) / F64(full_strain)
  focused = Mood { squint: 0.9, frown: share, smile: -0.4 * share, flush: share * share }
  mixed(calm, focused, eased(progress(F64(strain), 0, 500)))
}

// A feeling comes over him quickly, and fades before the next needle.
fn reaction(play: Play, before: Mood, feeling: Mood) -> Mood {
  ms = F64(play.phase_ms)
  risen = mixed(before, feeling, eased(progress(ms, 0, 220)))
  mixed(risen, calm, eased(progress(ms, F64(verdict_ms - 500), F64(verdict_ms))))
}

fn mixed(from: Mood, to: Mood, share: F64) -> Mood { from + (to - from) * share }
