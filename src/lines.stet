// Parses one line of a story: the marks that begin it, its name, and its text.
import scan { Scanner }
import unicode
import ./characters
import ./conditions { Condition }
import ./flow { Mark }
import ./margins
import ./prose { Piece }
import ./syntax { BadLine }

pub data Line {
  number: Int,
  starts_paragraph: Bool,
  passage: Text? = none,  // The name of the passage that the line is in.
  role: Role = :prose,
  has_unclear_marks: Bool = false,  // Any of its marks may be meant as text, so `role` is a guess.
  name: Text? = none,
  text: List<Piece> = [],  // For a choice, this is the part that's only told once it's taken.
}

pub type Role = heading | prose | choice(Choice) | rejoin(depth: Size)

pub type Choice {
  pub readonly depth: Size,
  pub readonly is_once_only: Bool,
  pub readonly condition: Condition? = none,
  pub readonly lead: List<Piece> = [],  // This is shown in the menu, and also begins the branch.
  pub readonly menu_only: List<Piece> = [],
}
  claim prose.changes_nothing(@lead) and prose.changes_nothing(@menu_only)

// A fallback is taken without asking, when its menu has nothing else to offer.
pub fn Choice.is_fallback(self) -> Bool {
  // No choice is lost for want of words, unless braces or a jump are in its menu text. And none
  // that has words to show is taken without asking.
  claim result or @may_be_offered() or any piece in @lead + @menu_only {
    piece is :conditional(_, _) | :phrase(_, _) | :change(_) | :jump(_)
  }

  claim not (result and @may_be_offered())

  prose.is_only_spacing(@lead + @menu_only)
}

// Whether the choice is never spent, and never ruled out by a condition.
pub fn Choice.is_permanent(self) -> Bool { not @is_once_only and @condition is none }

// A choice is only offered while it has words to show.
pub fn Choice.may_be_offered(self) -> Bool { prose.may_have_words(@lead + @menu_only) }

pub fn Choice.is_always_offered(self) -> Bool {
  @is_permanent() and prose.always_has_words(@lead + @menu_only)
}

pub fn Line.mark(self) -> Mark {
  match @role {
    :heading => :heading
    :prose => :prose
    :choice(choice) => :choice(choice.depth)
    :rejoin(depth) => :rejoin(depth)
  }
}

// Returns every piece on the line, in its menu text too, however deeply it's nested.
pub fn Line.pieces(self) -> List<read Piece> {
  :choice(choice) = @role else return prose.flatten(@text)
  prose.flatten(choice.lead) + prose.flatten(choice.menu_only) + prose.flatten(@text)
}

// Fills in a new line from its source, which has no comment or outer spaces. The role is set even
// if this fails, so that one mistake doesn't make the lines below look wrong too.
pub fn Line.parse(edit self, source: Str) {
  var input = scan.new(source)
  if is_heading(source) {
    @role = :heading
    @starts_paragraph = true
    @name = parse_heading(source)
  } else if read_marks(edit input, "*+") is some(marks) {
    @parse_choice(edit input, marks)
  } else if read_marks(edit input, "-") is some(marks) {
    @role = :rejoin(marks.symbols.size)
    @check_marks(marks)
    @name = read_label(edit input)
    margins.skip_leading(edit input)
    @text = prose.parse(edit input)
  } else {
    @text = prose.parse(edit input)
  }
}

fn Line.parse_choice(edit self, edit input: Scanner, marks: Marks) {
  symbols = marks.symbols

  // If the line has a mistake, the check sees a choice that may or may not be offered.
  @role = :choice(Choice { depth: symbols.size, is_once_only: true, lead: [:words("?")] })
  @check_marks(marks)
  @name = read_label(edit input)
  if symbols.has('*') and symbols.has('+') {
    fail BadLine { message: "a choice can't mix * and +" }
  }

  condition = prose.read_choice_condition(edit input)
  margins.skip_leading(edit input)
  if input.is_at_end() { fail BadLine { message: "a choice needs text or a jump" } }

  text = prose.parse_choice(edit input)
  @role = :choice(Choice {
    depth: symbols.size,
    is_once_only: symbols.has('*'),
    condition,
    lead: text.lead,
    menu_only: text.menu_only,
  })

  @text = text.after
}

// Nobody can tell the mark in `*{key} Go` from the text in `*{sigh|yawn}*`.
fn Line.check_marks(edit self, marks: Marks) {
  if not marks.touch_brace { return }
  @has_unclear_marks = true
  fail BadLine { message: `the marks touch a brace: put a space after them, or \ before them` }
}

fn is_heading(source: Str) -> Bool {
  var input = scan.new(source)
  syntax.eat_symbol(edit input, "=") and syntax.peek_touching(input) == '='
}

fn parse_heading(source: Str) -> Text {
  var input = scan.new(unicode.trim_where(source, c => c == '=' or characters.is_blank(c)))
  name = syntax.read_name(edit input)
  if name.is_empty() or not input.is_at_end() {
    fail BadLine { message: "a passage needs a name that has only letters, digits and _" }
  }

  syntax.check_name(name)
  name
}

// The marks that begin a line, without their spaces.
data Marks { symbols: Text = "", touch_brace: Bool = false }

// Reads a run of marks, such as `**` or `* *`. Marks that touch a word are left as prose, as in
// `*sigh*` and `-5 degrees`.
fn read_marks(edit input: Scanner, symbols: Str) -> Marks? {
  var marks = Marks {}
  loop {
    var ahead = input
    syntax.skip_blanks(edit ahead)
    run = read_run(edit ahead, symbols)
    touching = syntax.peek_touching(ahead)
    if run.is_empty() or touching is not none | some('[' | '{') { break }
    marks.symbols.add(run)
    marks.touch_brace = touching == '{'
    input = ahead
  }

  if marks.symbols.is_empty() { none } else { marks }
}

// Reads the symbols that look as if they touch each other.
fn read_run(edit input: Scanner, symbols: Str) -> Text {
  var run = ""
  while syntax.peek_touching(input) is some(next) and symbols.chars.has(next) {
    syntax.skip_blanks(edit input)
    _ = input.next()
    run.push_char(next)
  }

  run
}

// Reads `(name)`, if it comes next. Any other text in parentheses is prose.
fn read_label(edit input: Scanner) -> Text? {
  var ahead = input
  if not syntax.eat_symbol(edit ahead, "(") { return none }
  name = syntax.read_name(edit ahead)
  if name.is_empty() or not syntax.eat_symbol(edit ahead, ")") { return none }

  syntax.check_name(name)
  input = ahead
  name
}
