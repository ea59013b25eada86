// The game or the practice that's being played, and all that can be done to it.
import ./address
import ./holder
import ./records
import ./smithy { NeedleIndex, Seed }
import ./sound
import ./visit { Visit }

pub var visit = Visit(address.seed() else any_seed(), practice: address.needle())

fn any_seed() -> Seed { 1 + Random.below(99_999) }

// A link to practice may have needed a rope dealt.
task show_linked_practice {
  if @visit.bench is not none { address.show(@visit) }
}

pub fn start(seed: Seed) {
  @visit = Visit(seed)
  holder.forget()
  address.show(@visit)
  Window.focus("twist")
}

pub fn start_new_rope() { start(any_seed()) }

pub fn open_practice(index: NeedleIndex) {
  @visit.open_practice(index)
  holder.forget()
  address.show(@visit)
  Window.focus("twist")
}

pub fn switch_needle(index: NeedleIndex) {
  drop_holder()
  @visit.switch_needle(index)
  address.show(@visit)
}

pub fn show_me() {
  drop_holder()
  @visit.show_me()
  sound.wake()
}

pub fn toggle_chalk() { @visit.toggle_chalk() }

pub fn leave_practice() {
  drop_holder()
  @visit.leave_practice()
  address.show(@visit)
  if @visit.bench is none and @visit.game.phase is not :finished { Window.focus("twist") }
}

// The bench's buttons break a hold, except during a flight, when they do nothing.
fn drop_holder() {
  if not @visit.has_try_in_flight() { holder.forget() }
}

pub fn press() {
  @visit.press()
  sound.wake()
}

pub fn release() {
  holder.forget()
  @visit.release()
  sound.wake()
}

pub fn interrupt() {
  holder.forget()
  @visit.interrupt()
}

pub fn advance(ms: Size) {
  if @visit.advance(ms) is some(score) { records.note_score(score) }
}
