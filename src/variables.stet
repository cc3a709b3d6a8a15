// Parses the lines that declare variables, as in `VAR coins = 5`.
import scan
import unicode
import ./characters
import ./source_lines { SourceLine }
import ./syntax { BadLine }

// What a variable can hold.
pub type Number = Int where -1_000_000_000 <= it <= 1_000_000_000

pub data Declaration { line: Int, name: Text, start: Number }

const how_to_declare = "write a variable as VAR name = number"

// Whether the line's first word is VAR.
pub fn is_declaration(content: Str) -> Bool {
  var input = scan.new(content)
  syntax.eat_symbol(edit input, "VAR") and syntax.peek_touching(input) is none
}

pub fn parse(line: SourceLine) -> Declaration {
  (name, rest) = split_name(line.content)
  start = parse_start(rest) else fail BadLine { message: how_to_declare }
  Declaration { line: line.number, name, start }
}

// Returns the name that a VAR line declares, and the rest of the line.
pub fn split_name(content: Str) -> (Text, Str) {
  var input = scan.new(content)
  _ = syntax.eat_symbol(edit input, "VAR")
  name = syntax.read_name(edit input)
  first = name.chars.first() else fail BadLine { message: how_to_declare }
  if unicode.is_digit(first) { fail BadLine { message: how_to_declare } }
  syntax.check_name(name)
  (name, input.rest)
}

fn parse_start(source: Str) -> Number? {
  var input = scan.new(source)
  if not syntax.eat_symbol(edit input, "=") { return none }
  is_negative = syntax.eat_symbol(edit input, "-")
  size = try syntax.read_name(edit input).to_int()
  if not characters.is_all_blank(input.rest) { return none }
  Number.of(if is_negative { -size } else { size })
}
