// Parses the text of a line, which is all that follows its marks and its name.
import scan { Scanner }
import ./changes
import ./conditions { Condition }
import ./margins
import ./prose { Alternatives, Order, Phrase, Piece }
import ./sums
import ./syntax { BadLine }

// A choice's text is written as `lead[menu_only]after`.
pub data ChoiceText { lead: List<Piece>, menu_only: List<Piece>, after: List<Piece> }

pub fn parse(edit input: Scanner) -> List<Piece> { parse_until(edit input, "") }

pub fn parse_choice(edit input: Scanner) -> ChoiceText {
  claim if succeeds {
    prose.changes_nothing(result.lead) and prose.changes_nothing(result.menu_only)
  }

  var lead = parse_until(edit input, "[]"), menu_only = List<Piece>(), after = List<Piece>()
  if input.eat("[") {
    menu_only = parse_until(edit input, "[]")
    if not input.eat("]") { fail BadLine { message: "a [ has no ] to close it" } }
    after = parse(edit input)
  } else if input.eat("]") {
    fail BadLine { message: "a ] has no [ to open it" }
  } else if lead.last() is some(:jump(_)) {
    after = lead.split_off(lead.size - 1)
  }

  if not prose.jumps(lead + menu_only).is_empty() {
    fail BadLine { message: "a jump can't be in the text that a menu shows, so put it after a ]" }
  }

  if prose.has_any_change(lead) or prose.has_any_change(menu_only) {
    fail BadLine { message: "a change can't be in the text that a menu shows, so put it after a ]" }
  }

  ChoiceText { lead, menu_only, after }
}

// Stops at the end of the line, or before any of the characters in `stops`.
fn parse_until(edit input: Scanner, stops: Str) -> List<Piece> {
  var pieces = List<Piece>()
  while not is_at_stop(input, stops) {
    if input.eat("<>") {
      pieces.push(:glue)
    } else if input.eat("->") {
      pieces.push(parse_jump(edit input, stops))
    } else if input.eat(`{`) {
      pieces.push(parse_braces(edit input))
    } else {
      words = parse_words(edit input, stops)
      if not words.is_empty() { pieces.push(:words(words)) }
    }
  }

  pieces
}

// Parses what follows an opening brace.
fn parse_braces(edit input: Scanner) -> Piece {
  max_depth syntax.max_nesting

  if input.eat("&") { return parse_phrase(edit input, :cycle) }
  if input.eat("!") { return parse_phrase(edit input, :once) }
  if read_arithmetic(edit input) is some(piece) { return piece }
  match read_formula(edit input, ":") {
    some(source) => parse_conditional(edit input, conditions.parse(source))
    none => parse_phrase(edit input, :sequence)
  }
}

// Reads a sum or a change, and its closing brace, if they come next.
fn read_arithmetic(edit input: Scanner) -> Piece? {
  var ahead = input
  source = try read_formula(edit ahead, `}`)
  piece = match changes.parse(source) {
    some(change) => Piece.change(Box.of(change))
    none => Piece.sum(Box.of(try sums.parse(source)))
  }

  input = ahead
  piece
}

fn parse_phrase(edit input: Scanner, order: Order) -> Piece {
  offset = input.offset()
  alternatives = parse_alternatives(edit input)
  if order == :sequence and alternatives.size == 1 {
    fail BadLine { message: "braces need a | between phrases, or a : after a condition" }
  }

  :phrase(Phrase { order, offset }, alternatives)
}

fn parse_conditional(edit input: Scanner, condition: Condition) -> Piece {
  var alternatives = parse_alternatives(edit input)
  if alternatives.size > 2 {
    fail BadLine { message: "a condition can have only one | after it" }
  }

  alternatives.grow_to(2, [])
  :conditional(condition, alternatives)
}

fn parse_alternatives(edit input: Scanner) -> Alternatives {
  var alternatives = Alternatives()
  loop {
    alternatives.push(parse_until(edit input, `|}`))
    if input.eat(`}`) { return alternatives }
    if not input.eat("|") { fail BadLine { message: `a { has no } to close it` } }
  }
}

// Reads the `{condition}` that says when a choice is offered, if it has one.
pub fn read_choice_condition(edit input: Scanner) -> Condition? {
  var ahead = input
  if not syntax.eat_symbol(edit ahead, `{`) or ahead.peek() is some('&' | '!') { return none }
  source = try read_formula(edit ahead, `}`)

  // A change is left to the choice's text, where it's a mistake.
  if changes.parse(source) is not none { return none }

  input = ahead
  conditions.parse(source)
}

const never_in_formula = ascii_set(`:|{}\`)

// Reads what may be a condition, a sum or a change, and then its terminator, unless what comes next
// ends in some other way.
fn read_formula(edit input: Scanner, terminator: Str) -> Str? {
  var ahead = input
  source = ahead.eat_until_one_of(never_in_formula)
  if not ahead.eat(terminator) { return none }
  input = ahead
  source
}

fn is_at_stop(input: Scanner, stops: Str) -> Bool {
  next = input.peek_byte() else return true
  stops.has(next)
}

fn parse_jump(edit input: Scanner, stops: Str) -> Piece {
  target = syntax.read_name(edit input)
  if target.is_empty() { fail BadLine { message: "-> needs a name to jump to" } }
  syntax.skip_blanks(edit input)
  if not is_at_stop(input, stops) {
    fail BadLine { message: "nothing can follow the jump to '{target}'" }
  }

  :jump(target)
}

fn parse_words(edit input: Scanner, stops: Str) -> Text {
  var words = ""
  while not is_at_stop(input, stops) {
    if input.rest.starts_with("<>") or input.rest.starts_with(`{`) { break }
    if input.rest.starts_with(`}`) { fail BadLine { message: `a } has no { to open it` } }
    if input.rest.starts_with("->") { return margins.trim_trailing(words) }
    _ = input.eat(`\`)
    words.push_char(input.next() else fail BadLine { message: `a \ needs a character after it` })
  }

  words
}
