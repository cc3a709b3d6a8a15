// All that's done to carry on after a mistake. A story that has one is never played, so this is for
// the check, where one mistake should hide no broken jump, and make nothing else look wrong.
import scan
import ./lines { Choice, Line }
import ./mistakes { Mistake, Reason }
import ./openings
import ./prose { Alternatives, Phrase, Piece }
import ./source_lines { SourceLine }
import ./syntax
import ./variables { Declaration }

// Takes the place of a line that can't be parsed, with its depth, its name and its jumps.
pub fn stand_in(written: SourceLine) -> Line {
  var line = jumps_only(written), input = scan.new(written.content)
  opening = openings.read(edit input)
  line.role = match opening {
    :heading => :heading
    :prose => :prose
    :choice(marks) => :choice(uncertain_choice(marks.depth))
    :rejoin(marks) => :rejoin(marks.depth)
  }

  if opening is :choice(marks) | :rejoin(marks) {
    line.has_unclear_marks = marks.touch_brace
    line.name = openings.read_label(edit input) catch _ { none }  // A reserved name names nothing.
  }

  line
}

// A choice that may or may not be offered, since it has words to show, and can be spent.
fn uncertain_choice(depth: Size) -> Choice { Choice.plain(depth, "?") }

const arrow_or_escape = ascii_set(`-\`)

// A line of prose that may take any of the jumps that are written on this one, or none.
fn jumps_only(written: SourceLine) -> Line {
  var input = scan.new(written.content), alternatives: Alternatives = [[]]
  while not input.is_at_end() {
    _ = input.eat_until_one_of(arrow_or_escape)
    if input.eat("->") {
      target = syntax.read_name(edit input)
      if not target.is_empty() { alternatives.push([:jump(target)]) }
    } else {
      _ = input.eat(`\`)
      _ = input.next()
    }
  }

  // The check supposes that a cycle may tell any of its alternatives.
  any_one = Piece.phrase(Phrase { order: :cycle, offset: 0 }, alternatives)
  Line { number: written.number, starts_paragraph: written.follows_blank, text: [any_one] }
}

// Keeps what can be read of malformed VAR lines, which is their names and their jumps.
pub fn salvage_declarations(
  malformed: [SourceLine],
  edit declared: List<Declaration>,
  edit parsed: List<Line>,
) {
  // A passage that has only VAR lines above it still begins the story, so its heading stays first.
  start = if parsed.first() is some(first) and first.role is :heading { 1 } else { 0 }
  for written in malformed {
    line = jumps_only(written)
    if not prose.jumps(line.text).is_empty() { parsed.push(line) }

    (name, _) = variables.split_name(written.content) catch _ { continue }
    declared.push(Declaration { line: written.number, name, start: 0 })  // Nobody sees the 0.
  }

  if not malformed.is_empty() { parsed[start..].sort_by_int(line => line.number) }
}

// Drops the mistakes that a control character on the same line may have caused.
pub fn drop_side_effects(edit found: List<Mistake>) {
  var garbled = Set<Int>()
  for mistake in found {
    if mistake.reason is :control_character { garbled.add(mistake.line) }
  }

  found.retain(mistake => not (may_be_side_effect(mistake.reason) and garbled.has(mistake.line)))
}

fn may_be_side_effect(reason: Reason) -> Bool {
  match reason {
    // Its message may also quote the line, and mustn't send a control character to the terminal.
    :bad_syntax(_) => true
    // A control character may hide the marks of `* (a) {a}`, and so turn its condition into a sum.
    :unknown_in_sum(_) | :not_a_variable(_) => true
    :control_character | :skipped_depth(_) | :repeated_name(_, _) | :unknown_in_condition(_) =>
      false
  }
}
