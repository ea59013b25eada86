// The game that's being played, and who has hold of the button.
import router
import ./cues
import ./play { Play }
import ./records
import ./smithy { Seed }
import ./sound

pub type Holder = key(Text) | finger(Int) | mouse

pub var game = Play(seed_in_address() else any_seed())

// Only the key or the finger that took hold can let go, so a stray second one does nothing.
pub var holder: Holder? = none

fn seed_in_address() -> Seed? { Seed.of(try (try router.query("rope")).to_int()) }
fn any_seed() -> Seed { 1 + Random.below(99_999) }

pub fn start(seed: Seed) {
  @game = Play(seed)
  @holder = none
  router.replace("?rope={seed}")
  Window.focus("twist")
}

pub fn start_new_rope() { start(any_seed()) }

pub fn press(take by: Holder) {
  if @holder is some(other) and other != by { return }
  @holder = by
  @game.press()
  sound.wake()
}

pub fn release(by: Holder) {
  if @holder != by { return }
  @holder = none
  @game.release()
  sound.wake()
}

pub fn cancel(by: Holder) {
  if @holder == by { interrupt() }
}

pub fn interrupt() {
  @holder = none
  @game.interrupt()
}

pub fn advance(ms: Size) {
  had_needle = @game.mending.next is not none
  @game.advance(ms)
  if had_needle and @game.mending.next is none { records.note_score(@game.mending.score()) }
}

// A key or a button that's let go in another window is never reported.
task let_go_on_leaving {
  loop {
    await Window.wait_for(["blur", "visibilitychange"])
    interrupt()
  }
}

live cue = cues.cue_of(@game)

task sound_each_cue {
  restart on @cue

  sound.play(@cue.notes())
}
