// Notices a turn that would never end. A turn has no input, so once it's back in a state that it
// was in before, it will go round for ever. A loop that does end, however late, is left alone.
import ./narrator { Narrator }

// Most turns go back only a few times, and so never pay for a copy of the state.
const first_snapshot = 16

// All that decides the rest of a turn. Choices are never unspent, so their number stands for them.
data State { line: Size, spent_count: Size, narrator: Narrator }

// This is Brent's algorithm, which keeps one snapshot and renews it at doubling intervals.
pub type LoopWatch { laps: Int = 0, next_snapshot: Int = first_snapshot, snapshot: State? = none }

pub fn LoopWatch.new() -> LoopWatch { LoopWatch {} }

// Call this each time that the story goes back to a line.
pub fn LoopWatch.is_endless(edit self, line: Size, spent_count: Size, current: Narrator) -> Bool {
  if @snapshot is some(seen)
      and seen.line == line
      and seen.spent_count == spent_count
      and seen.narrator == current {
    return true
  }

  @laps += 1
  if @laps == @next_snapshot {
    @snapshot = State { line, spent_count, narrator: current }
    @next_snapshot *= 2
  }

  false
}
