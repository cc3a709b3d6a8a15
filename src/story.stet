// Parses a whole story. Other modules refer to a line by its index in `lines`.
import ./flow { Flow }
import ./lines { Choice, Line }
import ./mistakes { Mistake }
import ./recovery
import ./scope { Scope }
import ./source_lines { SourceLine }
import ./syntax
import ./variables { Declaration, Number }

// Something for the writer to mend, on the line with this number.
pub data Problem { line: Int, message: Text }

pub type Story {
  pub readonly lines: List<Line>,  // Blank lines, comments and VAR lines are left out.
  pub readonly flow: Flow,
  pub readonly names: Map<Text, Size>,
  pub readonly starting_values: Map<Text, Number>,  // This has every variable.
  pub readonly mistakes: List<Problem>,             // A story that has any isn't fit to play.
}
  // The flow was worked out from these lines.
  claim @flow.marks.size == @lines.size
  claim every at in 0..@lines.size { @flow.marks[at] == @lines[at].mark() }

  // Each name leads to a line that has it, and no line's name is left out.
  claim every name, at in @names { at < @lines.size and @lines[at].name == name }
  claim every line in @lines {
    if line.name is some(name) { @names.has(name) }
  }

pub fn Story.parse(source: Str) -> Story uses nothing {
  var found = List<Mistake>()
  written = source_lines.split(source, edit found)
  var parsed = parse_lines(written.story, edit found), malformed = List<SourceLine>()
  var declared = parse_declarations(written.declarations, edit malformed, edit found)
  recovery.salvage_declarations(malformed, edit declared, edit parsed)
  set_passages(edit parsed)

  repeats = repeated_names(parsed, declared)
  names = index_names(parsed)
  starting_values = index_variables(declared, repeats)

  found.append(skipped_depths(parsed))
  found.append(repeats)
  found.append(misused_names(parsed, Scope { places: names, variables: starting_values }))
  recovery.drop_side_effects(edit found)

  marks = parsed.map(line => line.mark())
  Story { lines: parsed, flow: Flow(marks), names, starting_values, mistakes: in_order(found) }
}

fn in_order(take found: List<Mistake>) -> List<Problem> {
  var problems = List<Problem>()
  for mistake in take found {
    problems.push(Problem { line: mistake.line, message: mistake.reason.message() })
  }

  problems.sort_by(problem => problem.line)
  problems
}

fn parse_lines(written: [SourceLine], edit found: List<Mistake>) -> List<Line> {
  written.map(line => lines.parse(line) catch bad {
    found.push(Mistake { line: line.number, reason: :bad_syntax(bad.message) })
    recovery.stand_in(line)
  })
}

fn parse_declarations(
  written: [SourceLine],
  edit malformed: List<SourceLine>,
  edit found: List<Mistake>,
) -> List<Declaration> {
  from written

  var declared = List<Declaration>()
  for line in written {
    declared.push(variables.parse(line)) catch bad {
      found.push(Mistake { line: line.number, reason: :bad_syntax(bad.message) })
      malformed.push(line)
    }
  }

  declared
}

fn set_passages(edit parsed: [Line]) {
  var passage: Text? = none
  for edit line in parsed {
    if line.role is :heading { passage = line.name }
    line.passage = passage
  }
}

fn skipped_depths(parsed: [Line]) -> List<Mistake> {
  var found = List<Mistake>(), open_branches = 0
  for line in parsed {
    mark = line.mark()
    if not line.has_unclear_marks
        and mark is :choice(depth) | :rejoin(depth)
        and depth > open_branches + 1 {
      found.push(Mistake { line: line.number, reason: :skipped_depth(depth) })
    }

    left_open = match mark {
      :heading => 0
      :prose => open_branches
      :choice(depth) => depth
      :rejoin(depth) => depth - 1
    }

    // Marks that may be text may close no branch.
    open_branches = if line.has_unclear_marks { max(open_branches, left_open) } else { left_open }
  }

  found
}

// Returns each name that's given to a variable or a place, after the number of its line, in order.
fn given_names(parsed: [Line], declared: [Declaration]) -> List<(Int, Str)> {
  var given = List<(Int, Str)>()
  for variable in declared { given.push((variable.line, variable.name)) }
  for line in parsed {
    if line.name is some(name) { given.push((line.number, name)) }
  }

  given.sort()
  given
}

// A name belongs to the first line that has it.
fn repeated_names(parsed: [Line], declared: [Declaration]) -> List<Mistake> {
  var repeats = List<Mistake>(), first_lines = Map<Text, Int>()
  for (line, name) in given_names(parsed, declared) {
    if first_lines.get(name) is some(first) {
      repeats.push(Mistake { line, reason: :repeated_name(name, first) })
    } else {
      first_lines[name] = line
    }
  }

  repeats
}

// A VAR line that repeats a name declares nothing.
fn index_variables(declared: [Declaration], repeats: [Mistake]) -> Map<Text, Number> {
  repeating = Set.of(repeats.map(repeat => repeat.line))
  var starting_values = Map<Text, Number>()
  for variable in declared {
    if not repeating.has(variable.line) { starting_values[variable.name] = variable.start }
  }

  starting_values
}

fn index_names(parsed: [Line]) -> Map<Text, Size> {
  claim every name, at in result { at < parsed.size and parsed[at].name == name }
  claim every line in parsed {
    if line.name is some(name) { result.has(name) }
  }

  var names = Map<Text, Size>()
  for at, line in parsed {
    name = line.name else continue
    if not names.has(name) { names[name] = at }
  }

  names
}

fn misused_names(parsed: [Line], known: Scope) -> List<Mistake> {
  var found = List<Mistake>()
  for line in parsed {
    for reason in known.mistakes(line) { found.push(Mistake { line: line.number, reason }) }
  }

  found
}

pub fn Story.choice_at(self, line: Size) -> read Choice {
  :choice(choice) = @lines[line].role else panic("a menu has only choices in it")
  choice
}

// Whether a jump may name this: the end, a passage or a rejoining point.
pub spec fn Story.is_jump_target(self, name: Str) -> Bool {
  name == syntax.end_name
    or (not @starting_values.has(name)
      and @names.get(name) is some(at)
      and @lines.get(at) is some(line)
      and line.role is not :choice(_))
}

// Returns where a jump on this line leads, or none if it ends the story. Fails if it's broken.
pub fn Story.destination(self, from: Line, target: Str) -> Size? {
  claim succeeds == @is_jump_target(target)
  claim if fails problem { problem.line == from.number }
  claim if succeeds {
    result == if target == syntax.end_name { none } else { @names.get(target) }
  }

  if target == syntax.end_name { return none }
  if @starting_values.has(target) {
    message = "broken jump: '{target}' is a variable, and not a passage or a rejoining point"
    fail Problem { line: from.number, message }
  }

  at = @names.get(target)
    else fail Problem { line: from.number, message: "broken jump: nothing is named '{target}'" }

  // Otherwise a jump could take a once-only choice for a second time.
  if @lines[at].role is :choice(_) {
    message = "broken jump: '{target}' is a choice, and not a passage or a rejoining point"
    fail Problem { line: from.number, message }
  }

  at
}
