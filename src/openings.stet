// Reads how a line begins: the marks that say what it is, and any name after them.
import scan { Scanner }
import ./syntax

pub type Opening = heading | prose | choice(Marks) | rejoin(Marks)

// The `*`, `+` or `-` signs that begin a line. Each is one level of depth.
pub data Marks {
  depth: Size = 0,
  has_star: Bool = false,
  has_plus: Bool = false,
  touch_brace: Bool = false,
}

// Only moves past the marks of a choice or a rejoining point.
pub fn read(edit input: Scanner) -> Opening {
  if is_heading(input.rest) { return :heading }
  if read_marks(edit input, ['*', '+']) is some(marks) { return :choice(marks) }
  if read_marks(edit input, ['-']) is some(marks) { :rejoin(marks) } else { :prose }
}

fn is_heading(source: Str) -> Bool {
  var input = scan.new(source)
  syntax.eat_symbol(edit input, "=") and syntax.peek_touching(input) == '='
}

// Reads a run of marks, such as `**` or `* *`. Marks that touch a word are left as prose, as in
// `*sigh*` and `-5 degrees`.
fn read_marks(edit input: Scanner, symbols: [Char]) -> Marks? {
  var marks: Marks? = none, so_far = Marks {}, ahead = input
  loop {
    syntax.skip_blanks(edit ahead)
    symbol = ahead.next() else return marks
    if not symbols.has(symbol) { return marks }
    so_far.depth += 1
    if symbol == '*' { so_far.has_star = true }
    if symbol == '+' { so_far.has_plus = true }

    touching = syntax.peek_touching(ahead)
    if touching is none | some('[' | '{') {
      marks = Marks { ..so_far, touch_brace: touching == '{' }
      input = ahead
    }
  }
}

// Reads `(name)`, if it comes next. Any other text in parentheses is prose.
pub fn read_label(edit input: Scanner) -> Text? {
  var ahead = input
  if not syntax.eat_symbol(edit ahead, "(") { return none }
  name = syntax.read_name(edit ahead)
  if name.is_empty() or not syntax.eat_symbol(edit ahead, ")") { return none }

  syntax.check_name(name)
  input = ahead
  name
}
