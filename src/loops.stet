// Notices a turn that would never end. A turn has no input, so if it comes back to a line, and all
// that steered it on the way is as it was, it will go round for ever. A loop that does end, however
// late, is left alone.
import ./influences { Influences }
import ./narrator { Narrator }
import ./story { Story }

// Most turns go back only a few times, and so never pay for a copy of the state.
const first_snapshot = 16

data Snapshot {
  line: Size,
  spent_count: Size,  // Choices are never unspent, so their number stands for them.
  narrator: Narrator,
  passed_since: Influences,
}

// A loop with no way out, which goes back from this line. If it has sums that haven't repeated, one
// of them may yet stop it with an error.
pub data EndlessLoop { line: Size, may_fail: Bool }

// This is Brent's algorithm, which keeps one snapshot and renews it at doubling intervals.
pub type LoopWatch {
  story: read Story,
  laps: Int = 0,
  next_snapshot: Int = first_snapshot,
  snapshot: Snapshot? = none,
  pub readonly found: EndlessLoop? = none,
}

pub fn LoopWatch.new(story: Story) -> LoopWatch { LoopWatch { story } }

// Call this each time that the story goes from one line to another.
pub fn LoopWatch.follow(edit self, from: Size, to: Size, spent: Set<Size>, now: Narrator) {
  if edit @snapshot is some(seen) { seen.passed_since.add_line(from, spent) }
  if to > from { return }
  if @snapshot is some(seen)
      and seen.line == to
      and seen.spent_count == spent.size
      and seen.passed_since.steering.all(influence => influence.is_alike(seen.narrator, now)) {
    may_fail =
      seen.passed_since.fallible.any(influence => not influence.is_alike(seen.narrator, now))
    @found = EndlessLoop { line: from, may_fail }
  }

  @laps += 1
  if @laps == @next_snapshot {
    @snapshot = Snapshot {
      line: to,
      spent_count: spent.size,
      narrator: now,
      passed_since: Influences(@story),
    }

    @next_snapshot *= 2
  }
}
