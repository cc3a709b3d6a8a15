// Reads how a line begins: the marks that say what it is, and any name after them.
import scan { Scanner }
import ./syntax

pub type Opening = heading | prose | choice(Marks) | rejoin(Marks)

// The marks that begin a line, without their spaces.
pub data Marks { symbols: Text = "", touch_brace: Bool = false }

pub fn Marks.depth(self) -> Size { @symbols.size }

// Only moves past the marks of a choice or a rejoining point.
pub fn read(edit input: Scanner) -> Opening {
  if is_heading(input.rest) { return :heading }
  if read_marks(edit input, "*+") is some(marks) { return :choice(marks) }
  if read_marks(edit input, "-") is some(marks) { :rejoin(marks) } else { :prose }
}

fn is_heading(source: Str) -> Bool {
  var input = scan.new(source)
  syntax.eat_symbol(edit input, "=") and syntax.peek_touching(input) == '='
}

// Reads a run of marks, such as `**` or `* *`. Marks that touch a word are left as prose, as in
// `*sigh*` and `-5 degrees`.
fn read_marks(edit input: Scanner, symbols: Str) -> Marks? {
  var marks = Marks {}
  loop {
    var ahead = input
    syntax.skip_blanks(edit ahead)
    run = read_run(edit ahead, symbols)
    touching = syntax.peek_touching(ahead)
    if run.is_empty() or touching is not none | some('[' | '{') { break }
    marks.symbols.add(run)
    marks.touch_brace = touching == '{'
    input = ahead
  }

  if marks.symbols.is_empty() { none } else { marks }
}

// Reads the symbols that look as if they touch each other.
fn read_run(edit input: Scanner, symbols: Str) -> Text {
  var run = ""
  while syntax.peek_touching(input) is some(next) and symbols.chars.has(next) {
    syntax.skip_blanks(edit input)
    _ = input.next()
    run.push_char(next)
  }

  run
}

// Reads `(name)`, if it comes next. Any other text in parentheses is prose.
pub fn read_label(edit input: Scanner) -> Text? {
  var ahead = input
  if not syntax.eat_symbol(edit ahead, "(") { return none }
  name = syntax.read_name(edit ahead)
  if name.is_empty() or not syntax.eat_symbol(edit ahead, ")") { return none }

  syntax.check_name(name)
  input = ahead
  name
}
