// Parses one line of a story: the marks that begin it, its name, and its text.
import scan { Scanner }
import unicode
import ./characters { is_all_blank }
import ./conditions { Condition }
import ./flow { Mark }
import ./margins
import ./openings { Marks }
import ./prose { Piece }
import ./prose_parser
import ./source_lines { SourceLine }
import ./syntax { BadLine }

pub data Line {
  number: Int,
  starts_paragraph: Bool,
  passage: Text? = none,  // The name of the passage that the line is in.
  role: Role = :prose,
  has_unclear_marks: Bool = false,  // Any of its marks may be meant as text, so `role` is a guess.
  name: Text? = none,
  text: List<Piece> = [],  // For a choice, this is the part that's only told once it's taken.
}

pub type Role = heading | prose | choice(Choice) | rejoin(depth: Size)

pub type Choice {
  pub readonly depth: Size,
  pub readonly is_once_only: Bool,
  pub readonly condition: Condition? = none,
  pub readonly lead: List<Piece> = [],  // This is shown in the menu, and also begins the branch.
  pub readonly menu_only: List<Piece> = [],
}
  claim prose.changes_nothing(@lead) and prose.changes_nothing(@menu_only)

// The choice that `* words` makes, at this depth.
pub fn Choice.plain(depth: Size, words: Str) -> Choice {
  Choice { depth, is_once_only: true, lead: [:words(words)] }
}

// A fallback has nothing but glue and blanks in its menu text. It's taken without asking, when its
// menu has nothing else to offer.
pub fn Choice.is_fallback(self) -> Bool {
  // No choice is lost for want of words, unless braces or a jump are in its menu text. And none
  // that has words to show is taken without asking.
  claim result or @may_be_offered() or any piece in @lead + @menu_only {
    piece is :conditional(_, _) | :phrase(_, _) | :change(_) | :jump(_)
  }

  claim not (result and @may_be_offered())

  shown = @lead + @menu_only
  shown.all(piece => piece is :glue or (piece is :words(text) and is_all_blank(text)))
}

// Whether the choice is never spent, and never ruled out by a condition.
pub fn Choice.is_permanent(self) -> Bool { not @is_once_only and @condition is none }

// A choice is only offered while it has words to show.
pub fn Choice.may_be_offered(self) -> Bool { prose.may_have_words(@lead + @menu_only) }

pub fn Choice.is_always_offered(self) -> Bool {
  @is_permanent() and prose.always_has_words(@lead + @menu_only)
}

pub fn Line.mark(self) -> Mark {
  match @role {
    :heading => :heading
    :prose => :prose
    :choice(choice) => :choice(choice.depth)
    :rejoin(depth) => :rejoin(depth)
  }
}

// Returns every piece on the line, in its menu text too, however deeply it's nested.
pub fn Line.pieces(self) -> List<read Piece> {
  :choice(choice) = @role else return prose.flatten(@text)
  prose.flatten(choice.lead) + prose.flatten(choice.menu_only) + prose.flatten(@text)
}

pub fn parse(written: SourceLine) -> Line {
  var line = Line { number: written.number, starts_paragraph: written.follows_blank }
  line.fill_in(written.content) catch TooDeep(_) {
    fail BadLine { message: "this line is nested more than {syntax.max_nesting} deep" }
  }

  line
}

fn Line.fill_in(edit self, source: Str) {
  var input = scan.new(source)
  match openings.read(edit input) {
    :heading => {
      @role = :heading
      @starts_paragraph = true
      @name = parse_heading(source)
    }
    :choice(marks) => @parse_choice(edit input, marks)
    :rejoin(marks) => {
      check_marks(marks)
      @role = :rejoin(marks.depth)
      @name = openings.read_label(edit input)
      margins.skip_leading(edit input)
      @text = prose_parser.parse(edit input)
    }
    :prose => @text = prose_parser.parse(edit input)
  }
}

fn Line.parse_choice(edit self, edit input: Scanner, marks: Marks) {
  check_marks(marks)
  @name = openings.read_label(edit input)
  if marks.has_star and marks.has_plus { fail BadLine { message: "a choice can't mix * and +" } }

  condition = prose_parser.read_choice_condition(edit input)
  margins.skip_leading(edit input)
  if input.is_at_end() { fail BadLine { message: "a choice needs text or a jump" } }

  text = prose_parser.parse_choice(edit input)
  var choice = Choice {
    depth: marks.depth,
    is_once_only: marks.has_star,
    condition,
    lead: text.lead,
    menu_only: text.menu_only,
  }

  @text = text.after

  // No menu shows a fallback, so its glue is told with the rest of its text.
  if choice.lead.has(:glue) and choice.is_fallback() {
    @text = choice.lead + @text
    choice.lead = []
  }

  @role = :choice(choice)
}

// Nobody can tell the mark in `*{key} Go` from the text in `*{sigh|yawn}*`.
fn check_marks(marks: Marks) {
  if marks.touch_brace {
    fail BadLine { message: `the marks touch a brace: put a space after them, or \ before them` }
  }
}

fn parse_heading(source: Str) -> Text {
  var input = scan.new(unicode.trim_where(source, c => c == '=' or characters.is_blank(c)))
  name = syntax.read_name(edit input)
  if name.is_empty() or not input.is_at_end() {
    fail BadLine { message: "a passage needs a name that has only letters, digits and _" }
  }

  syntax.check_name(name)
  name
}
