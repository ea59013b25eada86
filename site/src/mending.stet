// One patch: its seams so far, and the strands that are left to sew the rest.
import ./motif { Motif }
import ./needle { Threading, Timing }
import ./rope { Release, Yarn, strand_count }
import ./smithy { Challenge, NeedleIndex, Seed, needle_count }

pub const perfect_score = needle_count * strand_count

// A seam is sewn with the yarns that passed through its needle. After a kink there are none, and
// there was no release to time.
pub data Seam { motif: Motif, yarns: List<Yarn>, timing: Timing? = none, is_kinked: Bool = false }

// A game sets out at the first needle, and a try in practice at any of them.
pub type Mending {
  pub readonly seed: Seed,
  pub readonly first_needle: NeedleIndex,
  pub readonly seams: List<Seam> = [],
  pub readonly survivors: List<Yarn>,
  pub readonly peeled_count: Int = 0,
  pub readonly next: Challenge?,
}
  // No strand is ever gained or lost track of.
  claim @survivors.size + @peeled_count == strand_count and @peeled_count >= 0
  // A whole rope is the same rope, however it came this far.
  claim if @survivors.size == strand_count { @survivors == range_list(0, 12) }
  // The work goes on for as long as there are both needles and strands.
  claim @first_needle + @seams.size <= needle_count
  claim (@next is none) == (@first_needle + @seams.size == needle_count or @survivors.is_empty())
  // The next eye is shaped for just the strands that are left.
  claim if @next is some(next) { next.needle.bundle.map(strand => strand.yarn) == @survivors }
  // They can be twisted to its sweet spot, and 30 ms beyond, before they kink.
  claim if @next is some(next) { next.needle.sweet_spot + 30 < 5000 - 100 * @peeled_count }
  // It depends on nothing but those strands, the rope's number and how many needles came before.
  claim identical(@next, next_challenge(@seed, @first_needle + @seams.size, @survivors))
  // No seam is thicker than the whole rope.
  claim every seam in @seams { seam.yarns.size <= 12 }
  // The rope stays the same, and a strand that has peeled off never comes back.
  claim every pub method {
    @seed == old @seed
      and @first_needle == old @first_needle
      and every yarn in @survivors { (old @survivors).has(yarn) }
  }

pub fn Mending.new(seed: Seed, first_needle: NeedleIndex = 0) -> Mending {
  claim result.first_needle == first_needle
  claim result.seed == seed and result.seams.is_empty() and result.survivors.size == strand_count
  claim result.survivors == range_list(0, 12) and result.score() == 0

  survivors: List<Yarn> = List.filled_by(strand_count, yarn => yarn)
  Mending { seed, first_needle, survivors, next: next_challenge(seed, first_needle, survivors) }
}

fn next_challenge(seed: Seed, index: Size, survivors: [Yarn]) -> Challenge? {
  if index >= needle_count or survivors.is_empty() { return none }
  smithy.challenge(seed, index, survivors)
}

// Sews a seam with the strands that pass, which go on to the next needle.
pub fn Mending.thrust(edit self, release: Release) -> Threading {
  require @next is not none
  claim if old @next is some(next) {
    identical(result, next.needle.thread(release))
      and @seams
        == old @seams
          + [Seam { motif: next.motif, yarns: @survivors, timing: next.needle.timing(result) }]
  }

  claim @survivors == result.passed.map(strand => strand.yarn)
  claim @peeled_count == old @peeled_count + result.peeled.size
  claim @score() == old @score() + result.passed.size

  next = @next else panic("the patch is finished")
  threading = next.needle.thread(release)
  @survivors = threading.passed.map(strand => strand.yarn)
  @peeled_count += threading.peeled.size
  @seams.push(Seam { motif: next.motif, yarns: @survivors, timing: next.needle.timing(threading) })
  @next = next_challenge(@seed, @first_needle + @seams.size, @survivors)
  threading
}

// A kinked rope never sets out, so it costs the seam but no strands.
pub fn Mending.kink(edit self) {
  require @next is not none
  claim @survivors == old @survivors and @score() == old @score()
  claim if old @next is some(next) {
    @seams == old @seams + [Seam { motif: next.motif, yarns: [], is_kinked: true }]
  }

  next = @next else panic("the patch is finished")
  @seams.push(Seam { motif: next.motif, yarns: [], is_kinked: true })
  @next = next_challenge(@seed, @first_needle + @seams.size, @survivors)
}

// A point for each strand in each seam.
pub fn Mending.score(self) -> Int {
  claim 0 <= result <= perfect_score and perfect_score == 72

  // Full marks are for six seams of twelve strands, and for nothing less.
  claim (result == 72) == (@seams.size == 6 and every seam in @seams { seam.yarns.size == 12 })

  @seams.sum(seam => seam.yarns.size)
}
