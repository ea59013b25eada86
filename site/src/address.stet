// The page's address, which names the rope and any needle that's being practiced.
import router
import ./smithy { NeedleIndex, Seed }
import ./visit { Visit }

pub fn seed() -> Seed? { Seed.of(try (try router.query("rope")).to_int()) }

pub fn needle() -> NeedleIndex? {
  number = try (try router.query("practice")).to_int()
  NeedleIndex.of(try number.checked_sub(1))
}

pub fn show(visit: Visit) {
  rope = visit.game.mending.seed
  if visit.bench is some(bench) {
    router.replace("?rope={rope}&practice={bench.index() + 1}")
  } else {
    router.replace("?rope={rope}")
  }
}
