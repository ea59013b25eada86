// The counts and the marks that practice keeps for one needle.
import ./needle { Timing }

pub const mark_count = 5

// `marks` has the last landings, with the newest at the end.
pub data Tries { count: Int = 0, clean: Int = 0, run: Int = 0, marks: List<Timing> = [] }

pub fn Tries.with_landing(take self, timing: Timing) -> Tries {
  claim result.count == @count + 1
  claim result.clean == @clean + if timing.is_clean { 1 } else { 0 }
  claim result.run == if timing.is_clean { @run + 1 } else { 0 }
  claim result.marks == @marks[max(0, @marks.size - 4)..] + [timing]

  var tries = Tries { ..self, count: @count + 1 }
  if timing.is_clean {
    tries.clean += 1
    tries.run += 1
  } else {
    tries.run = 0
  }

  tries.marks.push(timing)
  if tries.marks.size > mark_count { tries.marks.remove_range(0, tries.marks.size - mark_count) }
  tries
}

// A kink has no release to mark.
pub fn Tries.with_kink(take self) -> Tries {
  claim result.count == @count + 1 and result.run == 0
  claim result.clean == @clean and result.marks == @marks

  Tries { ..self, count: @count + 1, run: 0 }
}
