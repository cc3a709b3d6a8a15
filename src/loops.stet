// Notices a turn that would never end. A turn has no input, so if it comes back to a line, and all
// that steered it on the way is as it was, it will go round for ever. A loop that does end, however
// late, is left alone.
import ./conditions { Condition, Test }
import ./influences { Influence, Influences }
import ./narrator { Narrator }
import ./story { Story }
import ./sums { Values }

// Most turns go back only a few times, and so never pay for a copy of the state.
const first_snapshot = 16

data Snapshot {
  line: Size,
  spent_count: Size,  // Choices are never unspent, so their number stands for them.
  narrator: Narrator,
  passed_since: Influences,
}

// A loop with no way out, which goes back from this line. If it has sums that haven't repeated, one
// of them may yet stop it with an error.
pub data EndlessLoop { line: Size, may_fail: Bool }

// This is Brent's algorithm, which keeps one snapshot and renews it at doubling intervals.
pub type LoopWatch {
  story: read Story,
  laps: Int = 0,
  next_snapshot: Int = first_snapshot,
  snapshot: Snapshot? = none,
  pub readonly found: EndlessLoop? = none,
}

pub fn LoopWatch.new(story: Story) -> LoopWatch { LoopWatch { story } }

// Call this each time that the story goes from one line to another.
pub fn LoopWatch.follow(edit self, from: Size, to: Size, spent: Set<Size>, now: Narrator) {
  if edit @snapshot is some(seen) { seen.passed_since.add_line(from, spent) }
  if to > from { return }
  if @snapshot is some(seen)
      and seen.line == to
      and seen.spent_count == spent.size
      and seen.passed_since.steering.all(influence => has_repeated(influence, seen.narrator, now)) {
    may_fail =
      seen.passed_since.fallible.any(influence => not has_repeated(influence, seen.narrator, now))
    @found = EndlessLoop { line: from, may_fail }
  }

  @laps += 1
  if @laps == @next_snapshot {
    @snapshot = Snapshot {
      line: to,
      spent_count: spent.size,
      narrator: now,
      passed_since: Influences(@story),
    }

    @next_snapshot *= 2
  }
}

// Whether it will come out on the next lap as it did on the lap that began with `before`.
fn has_repeated(influence: Influence, before: Narrator, now: Narrator) -> Bool {
  match influence {
    :condition(condition) => answers_alike(condition, before.values, now.values)
    :piece(_, :conditional(condition, _)) => answers_alike(condition, before.values, now.values)
    :piece(_, :sum(sum)) => are_unchanged(sum.names(), before.values, now.values)
    :piece(_, :change(change)) => are_unchanged(change.inputs(), before.values, now.values)
    :piece(line, :phrase(phrase, _)) =>
      before.positions.get((line, phrase.offset)) == now.positions.get((line, phrase.offset))
    :piece(_, :words(_) | :glue | :jump(_)) => true
  }
}

// Whether the condition has the same answer at both times, and still will after the same further
// visits.
fn answers_alike(condition: Condition, before: Values, now: Values) -> Bool {
  condition.tests().all(test => {
    (is_settled(test, before) and is_settled(test, now)) or are_unchanged(test.names(), before, now)
  })
}

fn are_unchanged(names: [Text], before: Values, now: Values) -> Bool {
  names.all(name => before.get(name) == now.get(name))
}

// A loop's own visits never repeat. But they only rise, so once they've passed a written number, as
// in `hall > 3`, more of them make no difference.
fn is_settled(test: Test, values: Values) -> Bool {
  test.left.lone_operand() is some(:name(name))
    and test.right.lone_operand() is some(:number(count))
    and values.visits.get(name) is some(visits)
    and visits > count
}
