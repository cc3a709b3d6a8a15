// Parses the text of a line, which is all that follows its marks.
import scan { Scanner }
import ./syntax { BadLine }

pub type Piece = words(Text) | glue | jump(target: Text)

// A choice's text is written as `lead[menu_only]after`.
pub data ChoiceText { lead: List<Piece>, menu_only: List<Piece>, after: List<Piece> }

pub fn parse(edit input: Scanner) -> List<Piece> { parse_until(edit input, "") }

pub fn parse_choice(edit input: Scanner) -> ChoiceText {
  var lead = parse_until(edit input, "[]"), menu_only = List<Piece>(), after = List<Piece>()
  if input.eat("[") {
    menu_only = parse_until(edit input, "[]")
    if not input.eat("]") { fail BadLine { message: "a [ has no ] to close it" } }
    after = parse(edit input)
  } else if input.eat("]") {
    fail BadLine { message: "a ] has no [ to open it" }
  } else if lead.last() is some(:jump(_)) {
    after = lead.split_off(lead.size - 1)
  }

  if not jumps(lead + menu_only).is_empty() {
    fail BadLine { message: "a jump can't be in the text that a menu shows, so put it after a ]" }
  }

  ChoiceText { lead, menu_only, after }
}

// Stops at the end of the line, or before any of the characters in `stops`.
fn parse_until(edit input: Scanner, stops: Str) -> List<Piece> {
  var pieces = List<Piece>()
  while not is_at_stop(input, stops) {
    if input.eat("<>") {
      pieces.push(:glue)
    } else if input.eat("->") {
      pieces.push(parse_jump(edit input, stops))
    } else {
      words = parse_words(edit input, stops)
      if not words.is_empty() { pieces.push(:words(words)) }
    }
  }

  pieces
}

fn is_at_stop(input: Scanner, stops: Str) -> Bool {
  next = input.peek_byte() else return true
  stops.has(next)
}

fn parse_jump(edit input: Scanner, stops: Str) -> Piece {
  target = syntax.read_name(edit input)
  if target.is_empty() { fail BadLine { message: "-> needs a name to jump to" } }
  _ = input.skip_to_token()
  if not is_at_stop(input, stops) {
    fail BadLine { message: "nothing can follow the jump to '{target}'" }
  }

  :jump(target)
}

fn parse_words(edit input: Scanner, stops: Str) -> Text {
  var words = ""
  while not is_at_stop(input, stops) and not input.rest.starts_with("<>") {
    // The space before an arrow isn't part of the prose.
    if input.rest.starts_with("->") { return words.trim_end() }
    _ = input.eat(`\`)
    words.push_char(input.next() else fail BadLine { message: `a \ needs a character after it` })
  }

  words
}

// Returns the target of every jump.
pub fn jumps(pieces: [Piece]) -> List<Text> {
  pieces.filter_map(piece => if piece is :jump(target) { some(target) } else { none })
}
