// Notices a turn that would never end. A turn has no input, so if it comes back to a line, and all
// that steered it on the way is as it was, it will go round for ever. A loop that does end, however
// late, is left alone.
import ./flow
import ./narrator { Narrator }
import ./prose { Piece }
import ./story { Story }

// Most turns go back only a few times, and so never pay for a copy of the state.
const first_snapshot = 16

data Snapshot {
  line: Size,
  spent_count: Size,  // Choices are never unspent, so their number stands for them.
  narrator: Narrator,
  passed_since: Set<Size> = Set(),  // The first choice of a menu stands for all of it.
}

// This is Brent's algorithm, which keeps one snapshot and renews it at doubling intervals.
pub type LoopWatch {
  story: read Story,
  laps: Int = 0,
  next_snapshot: Int = first_snapshot,
  snapshot: Snapshot? = none,
}

pub fn LoopWatch.new(story: Story) -> LoopWatch { LoopWatch { story } }

// Call this each time that the story goes from one line to another.
pub fn LoopWatch.is_endless(
  edit self,
  from: Size,
  to: Size,
  spent_count: Size,
  now: Narrator,
) -> Bool {
  if edit @snapshot is some(seen) { seen.passed_since.add(from) }
  if to > from { return false }
  if @snapshot is some(seen)
      and seen.line == to
      and seen.spent_count == spent_count
      and seen.passed_since.all(at => seen.steers_alike(now, @story, at)) {
    return true
  }

  @laps += 1
  if @laps == @next_snapshot {
    @snapshot = Snapshot { line: to, spent_count, narrator: now }
    @next_snapshot *= 2
  }

  false
}

// Whether nothing has changed that decides where this line or menu leads.
fn Snapshot.steers_alike(self, now: Narrator, story: Story, at: Size) -> Bool {
  if story.lines[at].role is not :choice(_) {
    return @tells_alike(now, at, story.lines[at].text, :jumps)
  }

  flow.menu(story.flow.marks, at).all(line => {
    choice = story.choice_at(line)
    if choice.condition is some(condition) and not @narrator.answers_like(now, condition) {
      return false
    }

    @tells_alike(now, line, choice.lead, :words)
      and @tells_alike(now, line, choice.menu_only, :words)
      and @tells_alike(now, line, story.lines[line].text, :jumps)
  })
}

// A menu's words decide whether a choice is offered. Elsewhere, only jumps steer the story.
type Steering = words | jumps

fn Snapshot.tells_alike(
  self,
  now: Narrator,
  line: Size,
  pieces: [Piece],
  steering: Steering,
) -> Bool {
  pieces.all(piece => {
    if steering == :jumps and prose.jumps([piece]).is_empty() { return true }
    @narrator.picks_like(now, line, piece)
      and piece.alternatives().all(inner => @tells_alike(now, line, inner, steering))
  })
}
