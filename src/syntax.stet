// What the parsers of a story's lines have in common.
import scan { Scanner }
import unicode

// A line that can't be understood. The message is for the writer.
pub data BadLine { message: Text }

// A jump to this name ends the story.
pub const end_name = "END"

// How deeply braces or parentheses may nest in one line, so that parsing can't overflow the stack.
pub const max_nesting = 100

// Reads the name that comes next, after any spaces. It's empty if there is none.
pub fn read_name(edit input: Scanner) -> Text {
  _ = input.skip_to_token()
  input.eat_chars_while(c => c == '_' or unicode.is_letter(c) or unicode.is_digit(c))
}

// Fails unless a passage, a choice or a rejoining point may have this name.
pub fn check_name(name: Str) {
  if name == end_name or name is "and" | "or" | "not" {
    fail BadLine { message: "'{name}' is reserved, so it can't be a name" }
  }
}
