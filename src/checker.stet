// Finds a story's problems without playing it.
import graph
import ./flow
import ./lines { Line }
import ./prose
import ./story { Problem, Story }

// Whether the text of this line has no broken jump but those that were found.
spec fn lists_broken_jumps(found: [Problem], checked: Story, line: Line) -> Bool {
  every target: Text {
    if prose.has_jump(line.text, target) and checked.destination(line, target) fails problem {
      found.has(problem)
    }
  }
}

// Returns the mistakes, the broken jumps and the passages that nothing leads to, in order of line.
pub fn problems(checked: Story) -> List<Problem> {
  // Every broken jump is listed, wherever it is.
  claim every line in checked.lines { lists_broken_jumps(result, checked, line) }

  found = checked.mistakes + broken_jumps(checked) + unreached_passages(checked)
  found.sorted_by(problem => problem.line)
}

fn broken_jumps(checked: Story) -> List<Problem> {
  claim every line in checked.lines { lists_broken_jumps(result, checked, line) }

  var found = List<Problem>()
  for at, line in checked.lines {
    invariant every done in checked.lines[..at] { lists_broken_jumps(found, checked, done) }

    spec earlier = found
    targets = Set.of(prose.jumps(line.text))
    for target in targets {
      invariant every problem in earlier { found.has(problem) }
      invariant every done: Text {
        if prose.has_jump(line.text, done)
            and not _rest.has(done)
            and checked.destination(line, done) fails problem {
          found.has(problem)
        }
      }

      _ = checked.destination(line, target) catch problem { found.push(problem) }
    }
  }

  found
}

// A passage counts as reached if any of its lines is, since a jump can lead into the middle of it.
fn unreached_passages(checked: Story) -> List<Problem> {
  if checked.lines.is_empty() { return [] }
  start: List<Size> = [0]
  reached = graph.reachable(start, at => successors(checked, at))

  var found = List<Problem>(), is_reached = false
  for at, line in reverse checked.lines {
    if reached.has(at) { is_reached = true }
    if line.role is not :heading { continue }
    if not is_reached and line.name is some(name) {
      found.push(Problem { line: line.number, message: "nothing leads to the passage '{name}'" })
    }

    is_reached = false
  }

  found
}

// Returns the lines that may be played after this one. A story only comes to a choice at the top of
// its menu, so that line stands for the whole menu.
fn successors(checked: Story, at: Size) -> List<Size> {
  if checked.lines[at].role is not :choice(_) { return exits(checked, at) }

  menu = flow.menu(checked.flow.marks, at)
  offered = menu.filter(line => checked.choice_at(line).may_be_offered())
  var next = offered.flat_map(line => exits(checked, line))
  if offered.any(line => checked.choice_at(line).is_always_offered()) { return next }

  // The menu may run out, and then its first available fallback is taken.
  for line in menu {
    choice = checked.choice_at(line)
    if not choice.is_fallback() { continue }
    next.append(exits(checked, line))
    if choice.is_permanent() { return next }
  }

  if checked.flow.rejoins[at] is some(point) { next.push(point) }
  next
}

fn exits(checked: Story, at: Size) -> List<Size> {
  line = checked.lines[at]

  // A broken jump leads nowhere, and is listed by `broken_jumps`.
  var next = prose.reachable_jumps(line.text)
    .filter_map(target => checked.destination(line, target) catch _ { none })
  if not prose.always_jumps(line.text) and checked.flow.next[at] is some(below) { next.push(below) }
  next
}
