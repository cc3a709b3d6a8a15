// Parses the lines that declare variables, as in `VAR coins = 5`.
import scan
import unicode
import ./characters
import ./syntax { BadLine }

// What a variable can hold.
pub type Number = Int where -1_000_000_000 <= it <= 1_000_000_000

pub data Declaration { line: Int, name: Text, start: Number }

// If the line's first word is VAR, returns the rest of it.
pub fn after_keyword(line: Str) -> Str? {
  var input = scan.new(line)
  if not syntax.eat_symbol(edit input, "VAR") { return none }
  if syntax.peek_touching(input) is none { input.rest } else { none }
}

// Adds the variable that `name = number` declares. A readable name is added even if this fails, so
// that one mistake doesn't make the lines that use it look wrong too.
pub fn declare(line: Int, source: Str, edit declared: List<Declaration>) {
  malformed = BadLine { message: "write a variable as VAR name = number" }
  var input = scan.new(source)
  name = syntax.read_name(edit input)
  first = name.chars.first() else fail malformed
  if unicode.is_digit(first) { fail malformed }
  syntax.check_name(name)

  // A story with a mistake is never played, so nobody sees the 0.
  start = parse_start(input.rest)
  declared.push(Declaration { line, name, start: start else 0 })
  if start is none { fail malformed }
}

fn parse_start(source: Str) -> Number? {
  var input = scan.new(source)
  if not syntax.eat_symbol(edit input, "=") { return none }
  is_negative = syntax.eat_symbol(edit input, "-")
  size = try syntax.read_name(edit input).to_int()
  if not characters.is_all_blank(input.rest) { return none }
  Number.of(if is_negative { -size } else { size })
}
