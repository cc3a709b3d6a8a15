// What the parsers of a story's lines have in common.
import scan { Scanner }
import unicode

// A line that can't be understood. The message is for the writer.
pub data BadLine { message: Text }

// A jump to this name ends the story.
pub const end_name = "END"

// How deeply braces or parentheses may nest in one line, so that parsing can't overflow the stack.
pub const max_nesting = 100

// A character that takes up no room, and so doesn't part two words.
pub fn is_invisible(c: Char) -> Bool { c is '\u{200b}'..='\u{200d}' | '\u{2060}' | '\u{feff}' }

// Any kind of space, or a zero-width character, as in `Str.is_blank`. A writer can't tell these
// apart, so parsers skip them by the functions below. A Scanner's own only skip ASCII spaces.
pub fn is_blank(c: Char) -> Bool { c.is_space() or is_invisible(c) }

pub fn skip_blanks(edit input: Scanner) { _ = input.eat_chars_while(c => is_blank(c)) }

// Skips any blanks, and returns whether they part two words, which zero-width characters don't.
pub fn eat_space(edit input: Scanner) -> Bool {
  input.eat_chars_while(c => is_blank(c)).chars.any(c => c.is_space())
}

// Reads the symbol if it comes next, after any blanks.
pub fn eat_symbol(edit input: Scanner, symbol: Str) -> Bool {
  skip_blanks(edit input)
  input.eat(symbol)
}

// Reads the name that comes next, after any blanks. It's empty if there is none. An accent may be
// stored with its letter or after it, so the name is put in one normal form.
pub fn read_name(edit input: Scanner) -> Text {
  skip_blanks(edit input)
  unicode.nfc(input.eat_chars_while(c => is_name_char(c)))
}

fn is_name_char(c: Char) -> Bool {
  c == '_'
    or unicode.is_letter(c)
    or unicode.is_digit(c)
    or unicode.category(c) is :nonspacing_mark | :spacing_mark | :enclosing_mark
}

pub fn is_keyword(word: Str) -> Bool { word is "and" | "or" | "not" }

// Fails unless a place or a variable may have this name.
pub fn check_name(name: Str) {
  if name == end_name or is_keyword(name) {
    fail BadLine { message: "'{name}' is reserved, so it can't be a name" }
  }
}
