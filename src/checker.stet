// Finds a story's problems without playing it.
import graph
import ./flow
import ./lines { Line }
import ./prose
import ./story { Problem, Story }

// Whether the text of this line has no broken jump but those that were found.
spec fn lists_broken_jumps(found: [Problem], checked: Story, line: Line) -> Bool {
  every target: Text {
    if prose.has_jump(line.text, target) and checked.destination(line, target) fails problem {
      found.has(problem)
    }
  }
}

spec fn is_in_passage(checked: Story, heading: Int, line: Int) -> Bool {
  0 <= heading <= line < checked.flow.marks.size
    and every passed in heading + 1..=line { checked.flow.marks[passed] is not :heading }
}

// Whether this line begins a passage that doesn't begin the story, and that no jump from outside it
// leads into.
spec fn is_orphan(checked: Story, heading: Int) -> Bool {
  heading > 0
    and checked.flow.marks.get(heading) is some(:heading)
    and every from, line in checked.lines {
      every name, to in checked.names {
        if prose.has_jump(line.text, name) and is_in_passage(checked, heading, to) {
          is_in_passage(checked, heading, from)
        }
      }
    }
}

spec fn lists_passage(found: [Problem], heading: Line) -> Bool {
  if heading.name is some(name) {
    any problem in found {
      problem.line == heading.number and problem.message == "nothing leads to the passage '{name}'"
    }
  }
}

// Whether none of the lines in `next` is in an orphan, unless the line that they follow is.
spec fn enters_no_orphan(checked: Story, from: Size, next: [Size]) -> Bool {
  every heading in 0..checked.lines.size {
    every to in next {
      if is_orphan(checked, heading) and is_in_passage(checked, heading, to) {
        is_in_passage(checked, heading, from)
      }
    }
  }
}

// Returns the mistakes, the broken jumps and the passages that nothing leads to, in order of line.
pub fn problems(checked: Story) -> List<Problem> {
  // Every broken jump is listed, wherever it is.
  claim every line in checked.lines { lists_broken_jumps(result, checked, line) }

  // So is every passage that no other one jumps to.
  claim every at, line in checked.lines {
    if is_orphan(checked, at) { lists_passage(result, line) }
  }

  found = checked.mistakes + broken_jumps(checked) + unreached_passages(checked)
  found.sorted_by(problem => problem.line)
}

fn broken_jumps(checked: Story) -> List<Problem> {
  claim every line in checked.lines { lists_broken_jumps(result, checked, line) }

  var found = List<Problem>()
  for line in checked.lines {
    spec earlier = found
    targets = Set.of(prose.jumps(line.text))
    for target in targets {
      invariant every problem in earlier { found.has(problem) }
      invariant every done: Text {
        if prose.has_jump(line.text, done)
            and not _rest.has(done)
            and checked.destination(line, done) fails problem {
          found.has(problem)
        }
      }

      _ = checked.destination(line, target) catch problem { found.push(problem) }
    }
  }

  found
}

// A passage counts as reached if any of its lines is, since a jump can lead into the middle of it.
fn unreached_passages(checked: Story) -> List<Problem> {
  claim every at, line in checked.lines {
    if is_orphan(checked, at) { lists_passage(result, line) }
  }

  if checked.lines.is_empty() { return [] }
  reached = reached_lines(checked)

  var found = List<Problem>(), is_reached = false
  for at, line in reverse checked.lines {
    invariant if is_reached {
      any below in at..checked.lines.size {
        reached.has(below)
          and every passed in at..=below { checked.flow.marks[passed] is not :heading }
      }
    }

    if reached.has(at) { is_reached = true }
    if line.role is not :heading { continue }
    if not is_reached and line.name is some(name) {
      found.push(Problem { line: line.number, message: "nothing leads to the passage '{name}'" })
    }

    is_reached = false
  }

  found
}

fn reached_lines(checked: Story) -> Set<Size> {
  claim every heading in 0..checked.lines.size {
    if is_orphan(checked, heading) {
      every line in result { not is_in_passage(checked, heading, line) }
    }
  }

  start: List<Size> = [0]
  unclear = Set.of(checked.lines.filter(line => line.has_unclear_marks).map(line => line.passage))
  reached = graph.reachable(start, at => {
    if unclear.has(checked.lines[at].passage) {
      unclear_successors(checked, at)
    } else {
      successors(checked, at)
    }
  })

  // The first line to be reached in an orphan would have to follow one outside it.
  prove every heading in 0..checked.lines.size {
    if is_orphan(checked, heading) {
      reached.keys().find_where(line => is_in_passage(checked, heading, line)) is none
    }
  }

  reached
}

// Returns the lines that may be played after this one. A story only comes to a choice at the top of
// its menu, so that line stands for the whole menu.
fn successors(checked: Story, at: Size) -> List<Size> {
  claim enters_no_orphan(checked, at, result)

  if checked.lines[at].role is not :choice(_) { return exits(checked, at) }

  menu = flow.menu(checked.flow.marks, at)
  prove enters_no_orphan(checked, at, menu)
  offered = menu.filter(line => checked.choice_at(line).may_be_offered())
  var next = offered.flat_map(line => exits(checked, line))
  prove enters_no_orphan(checked, at, next)
  if offered.any(line => checked.choice_at(line).is_always_offered()) { return next }

  // The menu may run out, and then its first available fallback is taken.
  for line in menu {
    choice = checked.choice_at(line)
    if not choice.is_fallback() { continue }
    next.append(exits(checked, line))
    if choice.is_permanent() { return next }
  }

  if checked.flow.rejoins[at] is some(point) { next.push(point) }
  next
}

// Unclear marks leave a passage's menus and branches unknown, so any line further down may be next.
fn unclear_successors(checked: Story, at: Size) -> List<Size> {
  claim enters_no_orphan(checked, at, result)

  var next = exits(checked, at)
  if checked.flow.marks.get(at + 1) is not none | some(:heading) { next.push(at + 1) }
  next
}

fn exits(checked: Story, at: Size) -> List<Size> {
  claim enters_no_orphan(checked, at, result)

  line = checked.lines[at]

  // A broken jump leads nowhere, and is listed by `broken_jumps`.
  var next = prose.reachable_jumps(line.text)
    .filter_map(target => checked.destination(line, target) catch _ { none })
  if not prose.always_jumps(line.text) and checked.flow.next[at] is some(below) { next.push(below) }
  next
}
