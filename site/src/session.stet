// The game or the practice that's being played, and who has hold of the button.
import router
import ./cues
import ./records
import ./smithy { NeedleIndex, Seed }
import ./sound
import ./strain_bar
import ./visit { Visit }
import ./zoom

pub type Holder = key(Text) | finger(Int) | mouse

pub var visit = Visit(seed_in_address() else any_seed(), practice: needle_in_address())

// Only the key or the finger that took hold can let go, so a stray second one does nothing.
pub var holder: Holder? = none

fn seed_in_address() -> Seed? { Seed.of(try (try router.query("rope")).to_int()) }
fn any_seed() -> Seed { 1 + Random.below(99_999) }

fn needle_in_address() -> NeedleIndex? {
  number = try (try router.query("practice")).to_int()
  NeedleIndex.of(try number.checked_sub(1))
}

fn show_address() {
  seed = @visit.game.mending.seed
  if @visit.bench is some(bench) {
    router.replace("?rope={seed}&practice={bench.index() + 1}")
  } else {
    router.replace("?rope={seed}")
  }
}

// A link to practice may have needed a rope dealt.
task show_linked_practice {
  if @visit.bench is not none { show_address() }
}

pub fn start(seed: Seed) {
  @visit = Visit(seed)
  @holder = none
  show_address()
  Window.focus("twist")
}

pub fn start_new_rope() { start(any_seed()) }

pub fn open_practice(index: NeedleIndex) {
  switch_needle(index)
  Window.focus("twist")
}

pub fn switch_needle(index: NeedleIndex) {
  drop_holder()
  @visit.practice(index)
  show_address()
}

pub fn show_me() {
  drop_holder()
  @visit.show_me()
  sound.wake()
}

pub fn toggle_chalk() { @visit.toggle_chalk() }

pub fn leave_practice() {
  drop_holder()
  @visit.leave_practice()
  show_address()
  if @visit.bench is none and @visit.game.phase is not :finished { Window.focus("twist") }
}

// The bench's buttons break a hold, except during a flight, when they do nothing.
fn drop_holder() {
  if not @visit.has_try_in_flight() { @holder = none }
}

// On a zoomed page, fingers are for getting back to normal size. Nor does anything else twist a
// rope whose kink couldn't be seen coming.
fn may_hold(by: Holder) -> Bool {
  if by is :finger(_) { not zoom.is_zoomed } else { not strain_bar.is_hidden_by_zoom() }
}

pub fn press(take by: Holder) {
  if not may_hold(by) { return }
  if @holder is some(other) and other != by { return }
  @holder = by
  @visit.press()
  sound.wake()
}

pub fn release(by: Holder) {
  if @holder != by { return }
  @holder = none
  @visit.release()
  sound.wake()
}

pub fn cancel(by: Holder) {
  if @holder == by { interrupt() }
}

pub fn interrupt() {
  @holder = none
  @visit.interrupt()
}

pub fn advance(ms: Size) {
  if @visit.advance(ms) is some(score) { records.note_score(score) }
}

// A key or a button that's let go in another window is never reported.
task let_go_on_leaving {
  loop {
    await Window.wait_for(["blur", "visibilitychange"])
    interrupt()
  }
}

task let_go_on_zooming {
  restart on zoom.close_up

  if @holder is some(by) and not may_hold(by) { interrupt() }
}

live cue = cues.cue_of(@visit.shown())

task sound_each_cue {
  restart on @cue

  sound.play(@cue.notes())
}
