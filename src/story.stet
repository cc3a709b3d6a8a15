// Parses a whole story. Other modules refer to a line by its index in `lines`.
import unicode
import ./characters
import ./flow { Flow }
import ./lines { Choice, Line }
import ./margins
import ./mistakes { Mistake }
import ./prose
import ./recovery
import ./scope { Scope }
import ./syntax
import ./variables { Declaration, Number }

// Something for the writer to mend, on the line with this number.
pub data Problem { line: Int, message: Text }

pub type Story {
  pub readonly lines: List<Line>,  // Blank lines, comments and VAR lines are left out.
  pub readonly flow: Flow,
  pub readonly names: Map<Text, Size>,
  pub readonly starting_values: Map<Text, Number>,  // This has every variable.
  pub readonly mistakes: List<Problem>,             // A story that has any isn't fit to play.
}
  // The flow was worked out from these lines.
  claim @flow.marks.size == @lines.size
  claim every at in 0..@lines.size { @flow.marks[at] == @lines[at].mark() }

  // Each name leads to a line that has it, and no line's name is left out.
  claim every name, at in @names { at < @lines.size and @lines[at].name == name }
  claim every line in @lines {
    if line.name is some(name) { @names.has(name) }
  }

pub fn Story.parse(source: Str) -> Story uses nothing {
  var found = List<Mistake>(), declared = List<Declaration>()
  parsed = parse_lines(source.trim_prefix("\u{feff}"), edit declared, edit found)
  check_depths(parsed, edit found)
  check_repeats(parsed, edit declared, edit found)
  names = index_names(parsed)
  starting_values = Map.of(declared, variable => (variable.name, variable.start))
  check_names(parsed, Scope { places: names, variables: starting_values }, edit found)
  recovery.drop_side_effects(edit found)

  marks = parsed.map(line => line.mark())
  Story { lines: parsed, flow: Flow(marks), names, starting_values, mistakes: in_order(found) }
}

fn in_order(take found: List<Mistake>) -> List<Problem> {
  var problems = List<Problem>()
  for mistake in take found {
    problems.push(Problem { line: mistake.line, message: mistake.reason.message() })
  }

  problems.sort_by(problem => problem.line)
  problems
}

fn parse_lines(
  source: Str,
  edit declared: List<Declaration>,
  edit found: List<Mistake>,
) -> List<Line> {
  var parsed = List<Line>(), follows_blank = false, passage: Text? = none, has_begun = false
  for index, whole in source.lines() {
    has_control = whole.chars.any(c => c != '\t' and Int(c) is 0..=31 | 127..=159)
    if has_control {
      found.push(Mistake { line: index + 1, reason: :control_character })
    }

    if characters.is_all_blank(whole) { follows_blank = true }
    content = unicode.trim(without_comment(whole))
    if characters.is_all_blank(content) { continue }

    var line = Line { number: index + 1, starts_paragraph: follows_blank }
    declaration = variables.after_keyword(content)
    match declaration {
      some(rest) => variables.declare(line.number, rest, edit declared)
      none => line.parse(content)
    } catch e {
      line.text = prose.salvage_jumps(content)
      message: Text = match e {
        syntax.BadLine(bad) => bad.message
        TooDeep(_) => "this line is nested more than {syntax.max_nesting} deep"
      }

      found.push(Mistake { line: line.number, reason: :bad_syntax(message) })
    }

    if line.role is :heading { passage = line.name }
    line.passage = passage

    // A VAR line is like a comment, but the check has to see any jumps on a malformed one.
    if declaration is not none {
      if not prose.jumps(line.text).is_empty() { parsed.push(line) }
      continue
    }

    // A passage that has only such lines above it still begins the story.
    if line.role is :heading and not has_begun { parsed.insert(0, line) } else { parsed.push(line) }
    has_begun = true
    follows_blank = false
  }

  parsed
}

// A comment has to begin a word, so that a web address can be part of the prose.
fn without_comment(line: Str) -> Str {
  if not line.contains("//") { return line }  // Most lines have none, and this is much quicker.
  var begins_word = true
  for (at, c) in unicode.char_indices(line) {
    if begins_word and line.bytes[at..].starts_with("//") {
      return margins.trim_trailing(line[..at])
    }

    if not characters.is_invisible(c) { begins_word = c.is_space() }
  }

  line
}

fn check_depths(parsed: [Line], edit found: List<Mistake>) {
  var open_branches = 0
  for line in parsed {
    mark = line.mark()
    if not line.has_unclear_marks
        and mark is :choice(depth) | :rejoin(depth)
        and depth > open_branches + 1 {
      found.push(Mistake { line: line.number, reason: :skipped_depth(depth) })
    }

    left_open = match mark {
      :heading => 0
      :prose => open_branches
      :choice(depth) => depth
      :rejoin(depth) => depth - 1
    }

    // Marks that may be text may close no branch.
    open_branches = if line.has_unclear_marks { max(open_branches, left_open) } else { left_open }
  }
}

// A name belongs to the first line that has it, so this drops any later declaration.
fn check_repeats(parsed: [Line], edit declared: List<Declaration>, edit found: List<Mistake>) {
  var named = declared.map(variable => (variable.line, variable.name))
  for line in parsed {
    if line.name is some(name) { named.push((line.number, name)) }
  }

  named.sort()
  var first_lines = Map<Text, Int>()
  for (line, name) in named {
    if first_lines.get(name) is some(first) {
      found.push(Mistake { line, reason: :repeated_name(name, first) })
    } else {
      first_lines[name] = line
    }
  }

  declared.retain(variable => first_lines.get(variable.name) == variable.line)
}

fn index_names(parsed: [Line]) -> Map<Text, Size> {
  claim every name, at in result { at < parsed.size and parsed[at].name == name }
  claim every line in parsed {
    if line.name is some(name) { result.has(name) }
  }

  var names = Map<Text, Size>()
  for at, line in parsed {
    name = line.name else continue
    if not names.has(name) { names[name] = at }
  }

  names
}

fn check_names(parsed: [Line], known: Scope, edit found: List<Mistake>) {
  for line in parsed {
    for reason in known.mistakes(line) { found.push(Mistake { line: line.number, reason }) }
  }
}

pub fn Story.choice_at(self, line: Size) -> read Choice {
  :choice(choice) = @lines[line].role else panic("a menu has only choices in it")
  choice
}

// Whether a jump may name this: the end, a passage or a rejoining point.
pub spec fn Story.is_jump_target(self, name: Str) -> Bool {
  name == syntax.end_name
    or (not @starting_values.has(name)
      and @names.get(name) is some(at)
      and @lines.get(at) is some(line)
      and line.role is not :choice(_))
}

// Returns where a jump on this line leads, or none if it ends the story. Fails if it's broken.
pub fn Story.destination(self, from: Line, target: Str) -> Size? {
  claim succeeds == @is_jump_target(target)
  claim if fails problem { problem.line == from.number }
  claim if succeeds {
    result == if target == syntax.end_name { none } else { @names.get(target) }
  }

  if target == syntax.end_name { return none }
  if @starting_values.has(target) {
    message = "broken jump: '{target}' is a variable, and not a passage or a rejoining point"
    fail Problem { line: from.number, message }
  }

  at = @names.get(target)
    else fail Problem { line: from.number, message: "broken jump: nothing is named '{target}'" }

  // Otherwise a jump could take a once-only choice for a second time.
  if @lines[at].role is :choice(_) {
    message = "broken jump: '{target}' is a choice, and not a passage or a rejoining point"
    fail Problem { line: from.number, message }
  }

  at
}
