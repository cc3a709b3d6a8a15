// Works out where a story goes when no jump says otherwise. That depends only on the marks that
// begin its lines, so a line here is an index into a list of marks.

pub type Mark = heading | prose | choice(depth: Size) | rejoin(depth: Size)

// In `next` and `rejoins`, none means that the story ends.
pub type Flow {
  pub readonly marks: List<Mark>,
  pub readonly next: List<Size?>,     // For each line, the line that is played after it.
  pub readonly rejoins: List<Size?>,  // For each choice, the rejoining point of its branch.
}
  claim @next.size == @marks.size and @rejoins.size == @marks.size

  // After its last line, a branch continues at the next rejoining point at its depth or shallower.
  claim every choice in 0..@marks.size {
    every last in 0..@marks.size {
      if is_branch(@marks, choice, last + 1) { is_next_rejoin(@marks, choice, @next[last]) }
    }
  }

  // So does a menu that has nothing to offer.
  claim every choice in 0..@marks.size {
    if @marks[choice] is :choice(_) { is_next_rejoin(@marks, choice, @rejoins[choice]) }
  }

  // Any other line goes on to the one below it, if its passage has one.
  claim every at in 0..@marks.size {
    if not is_last_of_branch(@marks, at) and @marks.get(at + 1) is not none | some(:heading) {
      @next[at] is some(below) and below == at + 1
    }
  }

  // The story never runs into a branch, or into a menu below its first choice.
  claim every at in 0..@marks.size {
    enters_no_branch(@marks, at, @next[at])
      and if @next[at] is some(line) and @marks.get(line) is some(:choice(_)) {
        line == at + 1 and not is_last_of_branch(@marks, at)
      }
  }

  // Without a jump, the story never goes backward, or strays into another passage.
  claim every at in 0..@marks.size { stays_in_passage(@marks, at, @next[at]) }

// Whether a branch of this depth stops just above the mark.
spec fn closes(mark: Mark, depth: Int) -> Bool {
  match mark {
    :heading => true
    :prose => false
    :choice(other) | :rejoin(other) => other <= depth
  }
}

// Whether `choice..end` is a choice and everything that is nested under it.
pub spec fn is_branch(marks: [Mark], choice: Int, end: Int) -> Bool {
  0 <= choice < end <= marks.size
    and marks[choice] is :choice(depth)
    and (end == marks.size or closes(marks[end], depth))
    and every inner in choice + 1..end { not closes(marks[inner], depth) }
}

// Whether a rejoining point of this depth, further down, would belong to the mark's own passage or
// branch, and so be out of reach from above it.
spec fn hides(mark: Mark, depth: Int) -> Bool {
  mark is :heading or (mark is :choice(other) and other < depth)
}

// Whether `point` is a later rejoining point in the same passage, at the choice's depth or
// shallower, and outside the branch of every choice in between.
spec fn can_rejoin(marks: [Mark], choice: Int, point: Int) -> Bool {
  0 <= choice < point < marks.size
    and marks[point] is :rejoin(depth)
    and every passed in choice..point { not hides(marks[passed], depth) }
}

// Whether `point` is the first place where the choice can rejoin, or none if there is no such
// place.
pub spec fn is_next_rejoin(marks: [Mark], choice: Int, point: Size?) -> Bool {
  (if point is some(found) { can_rejoin(marks, choice, found) })
    and every earlier in 0..(point else marks.size) { not can_rejoin(marks, choice, earlier) }
}

spec fn is_last_of_branch(marks: [Mark], line: Int) -> Bool {
  any choice in 0..marks.size { is_branch(marks, choice, line + 1) }
}

// Whether going down from one line to another enters no branch that begins in between.
pub spec fn enters_no_branch(marks: [Mark], from: Int, to: Size?) -> Bool {
  if to is some(line) {
    every choice in from + 1..line {
      every end in line + 1..=marks.size { not is_branch(marks, choice, end) }
    }
  }
}

// Whether the line is a choice at the same depth as `first`, with only other such choices and their
// branches in between.
pub spec fn is_in_menu(marks: [Mark], first: Int, line: Int) -> Bool {
  0 <= first <= line < marks.size
    and marks[first] is :choice(depth)
    and marks[line] == marks[first]
    and every passed in first..line {
      marks[passed] == marks[first] or not closes(marks[passed], depth)
    }
}

// Returns the first line after the choice that isn't nested under it.
fn branch_end(marks: [Mark], choice: Size, depth: Size) -> Size {
  require choice < marks.size and marks[choice] == :choice(depth)
  claim is_branch(marks, choice, result)

  for at in choice + 1..marks.size {
    match marks[at] {
      :heading => return at
      :prose => {}
      :choice(other) | :rejoin(other) => if other <= depth { return at }
    }
  }

  marks.size
}

// Works from the bottom up, since a branch that ends at another choice rejoins where that one does.
fn find_rejoins(marks: [Mark]) -> List<Size?> {
  claim result.size == marks.size
  claim every choice in 0..marks.size {
    if marks[choice] is :choice(_) { is_next_rejoin(marks, choice, result[choice]) }
  }

  var rejoins = List<Size?>.filled(marks.size, none)
  for choice in reverse 0..marks.size {
    :choice(depth) = marks[choice] else continue
    end = branch_end(marks, choice, depth)
    point: Size? = match marks.get(end) {
      some(:rejoin(_)) => end
      some(:choice(_)) => rejoins[end]
      else => none
    }

    rejoins[choice] = point
  }

  rejoins
}

pub fn Flow.new(marks: [Mark]) -> Flow {
  claim result.marks == marks

  rejoins = find_rejoins(marks)
  var ends_branch = List.filled(marks.size, false)
  for choice, mark in marks {
    invariant every done in 0..choice {
      every last in 0..marks.size {
        if is_branch(marks, done, last + 1) { ends_branch[last] }
      }
    }

    invariant every last in 0..marks.size {
      if ends_branch[last] { is_last_of_branch(marks, last) }
    }

    if mark is :choice(depth) { ends_branch[branch_end(marks, choice, depth) - 1] = true }
  }

  next = List<Size?>.filled_by(marks.size, at => match marks.get(at + 1) {
    none | some(:heading) => none
    some(:choice(_)) if ends_branch[at] => rejoins[at + 1]
    else => at + 1
  })

  Flow { marks, next, rejoins }
}

spec fn stays_in_passage(marks: [Mark], from: Int, to: Size?) -> Bool {
  if to is some(line) {
    0 <= from < line < marks.size
      and every passed in from + 1..=line { marks[passed] is not :heading }
  }
}

// Returns the choices that are offered together, given the first of them.
pub fn menu(marks: [Mark], first: Size) -> List<Size> {
  claim every line: Size { result.has(line) == is_in_menu(marks, first, line) }
  claim every at in 1..result.size { result[at - 1] < result[at] }

  var choices = List<Size>(), at = first
  :choice(depth) = marks[first] else panic("a menu begins with a choice")
  while marks.get(at) == :choice(depth) {
    choices.push(at)
    at = branch_end(marks, at, depth)
  }

  choices
}
