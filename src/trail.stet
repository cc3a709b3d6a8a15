// A trail is every line that a game has told, in order. Only proofs keep one, to say where the
// player goes.
import ./flow
import ./prose
import ./story { Story }
import ./syntax

// `jump` is the jump that was reached in the line's text.
pub data Step { line: Size, jump: Text? }

// Where the story goes after a step, or at the start if there's none. None means that it ends.
pub spec fn place_after(story: Story, previous: Step?) -> Size? {
  step = previous else return if story.lines.is_empty() { none } else { 0 }
  match step.jump {
    some(target) => if target == syntax.end_name { none } else { story.names.get(target) }
    none => if step.line < story.flow.next.size { story.flow.next[step.line] } else { none }
  }
}

// Whether this line may be the next one told, once the story has come to a place. At a menu, that's
// one of its choices, or else its rejoining point.
pub spec fn may_tell(story: Story, place: Size?, line: Size) -> Bool {
  marks = story.flow.marks
  place is some(at)
    and at < marks.size
    and if marks[at] is :choice(_) {
      flow.is_in_menu(marks, at, line) or story.flow.rejoins[at] == line
    } else {
      line == at
    }
}

// Whether the story may end, once it has come to a place.
pub spec fn may_end(story: Story, place: Size?) -> Bool {
  if place is some(at) {
    story.flow.marks.get(at) is some(:choice(_)) and story.flow.rejoins[at] is none
  }
}

// A step can only take a jump that's written on its line.
spec fn is_written(story: Story, step: Step) -> Bool {
  step.line < story.lines.size
    and if step.jump is some(target) { prose.has_jump(story.lines[step.line].text, target) }
}

pub spec fn is_trail(story: Story, steps: [Step]) -> Bool {
  every at in 0..steps.size {
    is_written(story, steps[at])
      and may_tell(story, place_after(story, steps.get(at - 1)), steps[at].line)
  }
}

// When a branch ends without a jump, the next line told is its next rejoining point. The story ends
// there only if it has none.
pub proof fn branch_rejoins(story: Story, last: Step, choice: Size, next: Size) {
  require last.jump is none and flow.is_branch(story.flow.marks, choice, last.line + 1)
  claim may_tell(story, place_after(story, last), next)
    == flow.is_next_rejoin(story.flow.marks, choice, next)
  claim may_end(story, place_after(story, last))
    == flow.is_next_rejoin(story.flow.marks, choice, none)
}

// Without a jump, a line under a choice is only told straight after that choice, or after another
// line under it. So nobody reads a branch that she didn't choose.
pub proof fn stays_out_of_other_branches(
  story: Story,
  steps: [Step],
  at: Size,
  choice: Size,
  end: Size,
) {
  require is_trail(story, steps) and at < steps.size
  require flow.is_branch(story.flow.marks, choice, end) and choice < steps[at].line < end
  claim steps.get(at - 1) is some(previous)
    and (previous.jump is not none or choice <= previous.line < end)
}
