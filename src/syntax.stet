// What the parsers of a story's lines have in common.
import scan { Scanner }
import unicode
import ./characters { has_direction_mark, is_blank, is_direction_mark }

// A line that can't be understood. The message is for the writer.
pub data BadLine { message: Text }

// A jump to this name ends the story.
pub const end_name = "END"

// How deeply braces or parentheses may nest in one line, so that parsing can't overflow the stack.
pub const max_nesting = 100

// Parsers skip blanks by these functions, since a Scanner's own only skip ASCII spaces.
pub fn skip_blanks(edit input: Scanner) { _ = input.eat_chars_while(c => is_blank(c)) }

// Skips any blanks, and returns whether they part two words, which invisible characters don't.
pub fn eat_space(edit input: Scanner) -> Bool {
  input.eat_chars_while(c => is_blank(c)).chars.any(c => c.is_space())
}

// Skips the blanks before a line's text, apart from direction marks that touch it, which are part
// of it. A bracket, glue or an arrow isn't text.
pub fn skip_to_text(edit input: Scanner) {
  (blanks, rest) = unicode.split_prefix_where(input.rest, c => is_blank(c))
  if rest.is_empty() or ["[", "<>", "->"].any(symbol => rest.starts_with(symbol)) {
    return skip_blanks(edit input)
  }

  (apart, _) = unicode.split_suffix_where(blanks, c => not c.is_space())
  _ = input.eat(apart)
  _ = input.eat_chars_while(c => is_blank(c) and not is_direction_mark(c))
}

// Drops the direction marks before a jump or a comment, unless they touch the text before them.
pub fn trim_direction_marks(text: Str) -> Str {
  (_, blanks) = unicode.split_suffix_where(text, c => is_blank(c))
  (_, apart) = unicode.split_prefix_where(blanks, c => not c.is_space())
  if has_direction_mark(apart) { text.trim_suffix(apart) } else { text }
}

// Reads the symbol if it comes next, after any blanks.
pub fn eat_symbol(edit input: Scanner, symbol: Str) -> Bool {
  skip_blanks(edit input)
  input.eat(symbol)
}

// Reads the name that comes next, after any blanks. It's empty if there is none. An accent may be
// stored with its letter or after it, so the name is put in one normal form.
pub fn read_name(edit input: Scanner) -> Text {
  skip_blanks(edit input)
  unicode.nfc(input.eat_chars_while(c => is_name_char(c)))
}

fn is_name_char(c: Char) -> Bool {
  c == '_' or unicode.is_letter(c) or unicode.is_digit(c) or characters.is_accent(c)
}

pub fn is_keyword(word: Str) -> Bool { word is "and" | "or" | "not" }

// Fails unless a place or a variable may have this name.
pub fn check_name(name: Str) {
  if name == end_name or is_keyword(name) {
    fail BadLine { message: "'{name}' is reserved, so it can't be a name" }
  }
}
