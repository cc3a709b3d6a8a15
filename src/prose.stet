// Parses the text of a line, which is all that follows its marks.
import scan { Scanner }
import ./changes { Change }
import ./characters { is_all_blank }
import ./conditions { Condition }
import ./margins
import ./sums { Sum }
import ./syntax { BadLine }

pub type Piece =
  | words(Text)
  | glue
  | jump(target: Text)
  | sum(Box<Sum>)  // The Boxes keep the other pieces small.
  | change(Box<Change>)
  | conditional(Condition, Alternatives)  // The first is for when it holds, and the second if not.
  | phrase(Phrase, Alternatives)

pub type Alternatives = List<List<Piece>>

// A phrase that varies. Its offset tells it from the others on its line.
pub data Phrase { order: Order, offset: Size }

// After its last alternative, a sequence repeats that one, a cycle starts over, and a phrase that's
// told once says nothing.
pub type Order = sequence | cycle | once

// A choice's text is written as `lead[menu_only]after`.
pub data ChoiceText { lead: List<Piece>, menu_only: List<Piece>, after: List<Piece> }

pub fn parse(edit input: Scanner) -> List<Piece> { parse_until(edit input, "") }

pub fn parse_choice(edit input: Scanner) -> ChoiceText {
  claim if succeeds {
    changes_nothing(result.lead) and changes_nothing(result.menu_only)
  }

  var lead = parse_until(edit input, "[]"), menu_only = List<Piece>(), after = List<Piece>()
  if input.eat("[") {
    menu_only = parse_until(edit input, "[]")
    if not input.eat("]") { fail BadLine { message: "a [ has no ] to close it" } }
    after = parse(edit input)
  } else if input.eat("]") {
    fail BadLine { message: "a ] has no [ to open it" }
  } else if lead.last() is some(:jump(_)) {
    after = lead.split_off(lead.size - 1)
  }

  if not jumps(lead + menu_only).is_empty() {
    fail BadLine { message: "a jump can't be in the text that a menu shows, so put it after a ]" }
  }

  if has_changes(lead) or has_changes(menu_only) {
    fail BadLine { message: "a change can't be in the text that a menu shows, so put it after a ]" }
  }

  // No menu shows a fallback, so its glue is told with the rest of its text.
  if lead.has(:glue) and is_only_spacing(lead + menu_only) {
    return ChoiceText { lead: [], menu_only, after: lead + after }
  }

  ChoiceText { lead, menu_only, after }
}

// Stops at the end of the line, or before any of the characters in `stops`.
fn parse_until(edit input: Scanner, stops: Str) -> List<Piece> {
  var pieces = List<Piece>()
  while not is_at_stop(input, stops) {
    if input.eat("<>") {
      pieces.push(:glue)
    } else if input.eat("->") {
      pieces.push(parse_jump(edit input, stops))
    } else if input.eat(`{`) {
      pieces.push(parse_braces(edit input))
    } else {
      words = parse_words(edit input, stops)
      if not words.is_empty() { pieces.push(:words(words)) }
    }
  }

  pieces
}

// Parses what follows an opening brace.
fn parse_braces(edit input: Scanner) -> Piece {
  max_depth syntax.max_nesting

  if input.eat("&") { return parse_phrase(edit input, :cycle) }
  if input.eat("!") { return parse_phrase(edit input, :once) }
  if read_arithmetic(edit input) is some(piece) { return piece }
  match read_formula(edit input, ":") {
    some(source) => parse_conditional(edit input, conditions.parse(source))
    none => parse_phrase(edit input, :sequence)
  }
}

// Reads a sum or a change, and its closing brace, if they come next.
fn read_arithmetic(edit input: Scanner) -> Piece? {
  var ahead = input
  source = try read_formula(edit ahead, `}`)
  piece = match changes.parse(source) {
    some(change) => Piece.change(Box.of(change))
    none => Piece.sum(Box.of(try sums.parse(source)))
  }

  input = ahead
  piece
}

fn parse_phrase(edit input: Scanner, order: Order) -> Piece {
  offset = input.offset()
  alternatives = parse_alternatives(edit input)
  if order == :sequence and alternatives.size == 1 {
    fail BadLine { message: "braces need a | between phrases, or a : after a condition" }
  }

  :phrase(Phrase { order, offset }, alternatives)
}

fn parse_conditional(edit input: Scanner, condition: Condition) -> Piece {
  var alternatives = parse_alternatives(edit input)
  if alternatives.size > 2 {
    fail BadLine { message: "a condition can have only one | after it" }
  }

  alternatives.grow_to(2, [])
  :conditional(condition, alternatives)
}

fn parse_alternatives(edit input: Scanner) -> Alternatives {
  var alternatives = Alternatives()
  loop {
    alternatives.push(parse_until(edit input, `|}`))
    if input.eat(`}`) { return alternatives }
    if not input.eat("|") { fail BadLine { message: `a { has no } to close it` } }
  }
}

// Reads the `{condition}` that says when a choice is offered, if it has one.
pub fn read_choice_condition(edit input: Scanner) -> Condition? {
  var ahead = input
  if not syntax.eat_symbol(edit ahead, `{`) or ahead.peek() is some('&' | '!') { return none }
  source = try read_formula(edit ahead, `}`)

  // A change is left to the choice's text, where it's a mistake.
  if changes.parse(source) is not none { return none }

  input = ahead
  conditions.parse(source)
}

const never_in_formula = ascii_set(`:|{}\`)

// Reads what may be a condition, a sum or a change, and then its terminator, unless what comes next
// ends in some other way.
fn read_formula(edit input: Scanner, terminator: Str) -> Str? {
  var ahead = input
  source = ahead.eat_until_one_of(never_in_formula)
  if not ahead.eat(terminator) { return none }
  input = ahead
  source
}

fn is_at_stop(input: Scanner, stops: Str) -> Bool {
  next = input.peek_byte() else return true
  stops.has(next)
}

fn parse_jump(edit input: Scanner, stops: Str) -> Piece {
  target = syntax.read_name(edit input)
  if target.is_empty() { fail BadLine { message: "-> needs a name to jump to" } }
  syntax.skip_blanks(edit input)
  if not is_at_stop(input, stops) {
    fail BadLine { message: "nothing can follow the jump to '{target}'" }
  }

  :jump(target)
}

fn parse_words(edit input: Scanner, stops: Str) -> Text {
  var words = ""
  while not is_at_stop(input, stops) {
    if input.rest.starts_with("<>") or input.rest.starts_with(`{`) { break }
    if input.rest.starts_with(`}`) { fail BadLine { message: `a } has no { to open it` } }
    if input.rest.starts_with("->") { return margins.trim_trailing(words) }
    _ = input.eat(`\`)
    words.push_char(input.next() else fail BadLine { message: `a \ needs a character after it` })
  }

  words
}

// Returns the text that a piece may choose from.
pub fn Piece.alternatives(self) -> [List<Piece>] {
  match self {
    :words(_) | :glue | :jump(_) | :sum(_) | :change(_) => []
    :conditional(_, alternatives) | :phrase(_, alternatives) => alternatives
  }
}

// Returns every piece in the order that it's written, however deeply it's nested.
pub fn flatten(pieces: [Piece]) -> List<read Piece> { pieces.flat_map(piece => piece.flatten()) }

pub fn Piece.flatten(self) -> List<read Piece> {
  var all: List<read Piece> = [self]
  for inner in @alternatives() { all.append(flatten(inner)) }
  all
}

// Whether a jump to this name is written anywhere in the text.
pub spec fn has_jump(pieces: [Piece], target: Str) -> Bool {
  any piece in pieces {
    match piece {
      :words(_) | :glue | :sum(_) | :change(_) => false
      :jump(name) => name == target
      :conditional(_, alternatives) | :phrase(_, alternatives) => any inner in alternatives {
        has_jump(inner, target)
      }
    }
  }
}

// Whether a change to this variable is written anywhere in the text.
pub spec fn has_change(pieces: [Piece], name: Str) -> Bool {
  any piece in pieces {
    match piece {
      :words(_) | :glue | :jump(_) | :sum(_) => false
      :change(change) => change.name == name
      :conditional(_, alternatives) | :phrase(_, alternatives) => any inner in alternatives {
        has_change(inner, name)
      }
    }
  }
}

pub spec fn changes_nothing(pieces: [Piece]) -> Bool {
  every name: Text { not has_change(pieces, name) }
}

// Whether the text has words outside any braces, and no jump to cut it short.
pub spec fn has_fixed_words(pieces: [Piece]) -> Bool {
  (any piece in pieces { piece is :words(text) and not is_all_blank(text) })
    and every target: Text { not has_jump(pieces, target) }
}

// Returns the target of every jump, however deeply it's nested.
pub fn jumps(pieces: [Piece]) -> List<Text> {
  claim every target: Text { result.has(target) == has_jump(pieces, target) }

  var targets = List<Text>()
  for piece in pieces {
    if piece is :jump(target) { targets.push(target) }
    for inner in piece.alternatives() { targets.append(jumps(inner)) }
  }

  targets
}

// Like `jumps`, but leaves out those that an earlier jump always gets ahead of.
pub fn reachable_jumps(pieces: [Piece]) -> List<Text> {
  claim every target in result { has_jump(pieces, target) }

  var targets = List<Text>()
  for piece in pieces {
    if piece is :jump(target) { targets.push(target) }
    for inner in piece.alternatives() { targets.append(reachable_jumps(inner)) }
    if piece.always_jumps() { break }
  }

  targets
}

fn has_changes(pieces: [Piece]) -> Bool {
  claim result or changes_nothing(pieces)

  pieces.any(piece => piece is :change(_) or piece.alternatives().any(inner => has_changes(inner)))
}

// Whether the text ends in a jump, whichever alternatives are told.
pub fn always_jumps(pieces: [Piece]) -> Bool { pieces.any(piece => piece.always_jumps()) }

fn Piece.always_jumps(self) -> Bool {
  match self {
    :jump(_) => true
    :words(_) | :glue | :sum(_) | :change(_) => false
    :phrase(phrase, _) if phrase.order == :once => false
    :conditional(_, alternatives) | :phrase(_, alternatives) =>
      alternatives.all(inner => always_jumps(inner))
  }
}

// Whether the text has nothing but glue and blanks.
pub fn is_only_spacing(pieces: [Piece]) -> Bool {
  pieces.all(piece => piece is :glue or (piece is :words(text) and is_all_blank(text)))
}

// Whether the text has words to show, whichever alternatives are told.
pub fn always_has_words(pieces: [Piece]) -> Bool {
  pieces.any(piece => match piece {
    :words(text) => not is_all_blank(text)
    :sum(_) => true
    :jump(_) | :glue | :change(_) => false
    :phrase(phrase, _) if phrase.order == :once => false
    :conditional(_, alternatives) | :phrase(_, alternatives) =>
      alternatives.all(inner => always_has_words(inner))
  })
}

// Whether some of its alternatives would give the text words to show.
pub fn may_have_words(pieces: [Piece]) -> Bool {
  pieces.any(piece => match piece {
    :words(text) => not is_all_blank(text)
    :sum(_) => true
    else => piece.alternatives().any(inner => may_have_words(inner))
  })
}
