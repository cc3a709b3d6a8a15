// What the parsers of a story's lines have in common. Any blanks may come before a symbol or a
// name, so reading one skips them. Blanks beside prose may be printed, and are margins.stet's job.
import scan { Scanner }
import unicode
import ./characters { is_blank, is_invisible }

// A line that can't be understood. The message is for the writer.
pub data BadLine { message: Text }

// A jump to this name ends the story.
pub const end_name = "END"

// How deeply braces or parentheses may nest in one line, so that parsing can't overflow the stack.
pub const max_nesting = 100

// A Scanner's own functions only skip ASCII spaces.
pub fn skip_blanks(edit input: Scanner) { _ = input.eat_chars_while(c => is_blank(c)) }

// Returns the next character that can be seen, unless a space or the line's end comes first.
pub fn peek_touching(input: Scanner) -> Char? {
  next = try input.rest.chars.first_where(c => not is_invisible(c))
  if next.is_space() { none } else { next }
}

// Reads the symbol if it comes next, after any blanks.
pub fn eat_symbol(edit input: Scanner, symbol: Str) -> Bool {
  skip_blanks(edit input)
  input.eat(symbol)
}

// Reads the name that comes next, after any blanks. It's empty if there is none. An accent may be
// stored with its letter or after it, so the name is put in one normal form.
pub fn read_name(edit input: Scanner) -> Text {
  skip_blanks(edit input)
  unicode.nfc(input.eat_chars_while(c => is_name_char(c)))
}

fn is_name_char(c: Char) -> Bool {
  c == '_' or unicode.is_letter(c) or unicode.is_digit(c) or characters.is_accent(c)
}

pub fn is_keyword(word: Str) -> Bool { word is "and" | "or" | "not" }

// Fails unless a place or a variable may have this name.
pub fn check_name(name: Str) {
  if name == end_name or is_keyword(name) {
    fail BadLine { message: "'{name}' is reserved, so it can't be a name" }
  }
}
