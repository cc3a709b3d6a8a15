// Writes random stories, both as source and as nested blocks. The models only read the blocks, so
// they share nothing with the real parser.
import random { Rng }

pub data Draft { source: Text, subject: Subject, passages: List<Passage> }

// What a story's conditions and sums are about. With visits alone, it has no sums or changes.
pub type Subject = visits | variables | both

// The first step is the heading.
pub data Passage { name: Text, line: Int, steps: List<Step> }

// A rejoining point is a row, like any other line that isn't a choice.
pub type Step = tell(Row) | menu(List<Branch>)

pub data Row { line: Int, name: Text?, starts_paragraph: Bool, text: List<Bit> }

pub data Branch {
  is_once_only: Bool,
  condition: Question?,
  lead: List<Bit>,
  menu_only: List<Bit>,
  row: Row,  // Its text is told once the choice is taken.
  body: List<Step>,
}

pub fn Branch.is_fallback(self) -> Bool { (@lead + @menu_only).all(bit => bit is :space | :glue) }

pub type Bit =
  | word(Text)
  | space
  | glue
  | jump(target: Text)
  | sum(Formula)
  | change(name: Text, symbol: Text, Formula)
  | conditional(Question, List<Bit>, List<Bit>)
  | phrase(id: Int, Style, alternatives: List<List<Bit>>)

// Operands, each with any minus, and an operator between each two.
pub type Formula = List<Text>

pub table Style | symbol: Str {
  stopping      | ""
  cycling       | "&"
  silent        | "!"
}

pub type Question =
  | visited(name: Text)
  | compared(name: Text, symbol: Text, count: Int)
  | nonzero(Formula)
  | weighed(Formula, symbol: Text, Formula)
  | negated(Question)
  | both(Question, Question)
  | either(Question, Question)

const passage_count = 4
const max_choice_depth = 3
const max_brace_depth = 2
pub const starting_values: Map<Text, Int> = Map.of_pairs([("x", 1), ("y", 5), ("z", -7)])

const comparisons: List<Text> = ["==", "!=", "<", "<=", ">", ">="]

// These make choices that have the same text, or that look like something else in a saved list.
const awkward_words: List<Text> = ["1", "2", "2.", "q", "//", "日本\u{a0}é"]

data Author {
  rng: Rng,
  subject: Subject,
  lines: List<Text> = [],
  last_id: Int = 0,
  declared_count: Size = 0,
  points: List<Text> = [],   // The rejoining points that have been named so far.
  choices: List<Text> = [],  // Likewise the choices.
}

pub fn draft(seed: Int, subject: Subject = :visits) -> Draft {
  var author = Author { rng: random.new(u64(seed)), subject }
  passages = List.filled_by(passage_count, index => author.write_passage("p{index}"))
  while author.has_undeclared() { author.write_declaration() }
  Draft { source: author.lines.join("\n"), subject, passages }
}

fn Author.one_in(edit self, count: Int) -> Bool { @rng.below(count) == 0 }
fn Author.one_of(edit self, texts: [Text]) -> Text { texts[@rng.below(texts.size)] }

fn Author.new_id(edit self) -> Int {
  @last_id += 1
  @last_id
}

fn Author.has_undeclared(self) -> Bool {
  @subject != :visits and @declared_count < starting_values.size
}

fn Author.write_declaration(edit self) {
  variable = starting_values.entry_list()[@declared_count]
  @lines.push("VAR {variable.key} = {variable.value}")
  @declared_count += 1
}

fn Author.write_passage(edit self, name: Str) -> Passage {
  @lines.push("== {name}")
  heading = Row { line: @lines.size, name, starts_paragraph: true, text: [] }
  var steps = [Step.tell(heading)] + @write_block(1)

  // Most passages end in a jump, so that a game goes on for a while.
  if not @one_in(4) {
    steps.push(:tell(@write_row("- ", none, [:jump(@target())])))
  }

  Passage { name, line: heading.line, steps }
}

// Only a block's last menu may lack a rejoining point.
fn Author.write_block(edit self, depth: Int) -> List<Step> {
  var steps = List<Step>()
  for left in reverse 0..@rng.below(4) + (if depth == 1 { 1 } else { 0 }) {
    match @rng.below(if depth <= max_choice_depth { 8 } else { 4 }) {
      0..=2 => steps.push(:tell(@write_row("", none, @line_text())))
      3 => steps.push(:tell(@write_rejoin(depth)))
      else => {
        steps.push(:menu(List.filled_by(1 + @rng.below(3), _ => @write_branch(depth))))
        if left > 0 or @one_in(2) { steps.push(:tell(@write_rejoin(depth))) }
      }
    }
  }

  steps
}

fn Author.write_row(edit self, start: Str, name: Text?, text: [Bit]) -> Row {
  starts_paragraph = @one_in(5)
  if starts_paragraph { @lines.push("") }
  if @one_in(20) { @lines.push("// -> unseen") }
  if @has_undeclared() and @one_in(10) { @write_declaration() }
  @lines.push("{" ".repeat(@rng.below(3))}{start}{spell(text)}")
  Row { line: @lines.size, name, starts_paragraph, text }
}

fn Author.write_rejoin(edit self, depth: Int) -> Row {
  name: Text? = if @one_in(2) { "r{@points.size}" } else { none }
  if name is some(point) { @points.push(point) }
  var text = if @one_in(4) { [] } else { @line_text() }

  // Some go round on the spot, until their own count of visits lets them out.
  if name is some(point) and @subject != :variables and @one_in(8) {
    text = [Bit.conditional(:compared(point, "<", @rng.below(50)), [:jump(point)], [])] + text
  }

  // Others go round for as long as their variables say, which may be for ever.
  if name is some(point) and @subject != :visits and @one_in(4) {
    question = Question.weighed([@variable()], @one_of(["<", "!="]), ["{@rng.below(50)}"])
    text =
      @words(0, true) + [@change(), @change(), Bit.conditional(question, [:jump(point)], [])] + text
  }

  @write_row("- ".repeat(depth) + label(name), name, text)
}

fn Author.write_branch(edit self, depth: Int) -> Branch {
  is_once_only = not @one_in(3)
  name: Text? = if @one_in(4) { "c{@choices.size}" } else { none }
  if name is some(choice) { @choices.push(choice) }
  condition: Question? = if @one_in(4) { @question() } else { none }
  var lead = if @one_in(3) { [] } else { @words(0, false) }
  if lead is [:sum(_), ..] and condition is none { lead.insert(0, :glue) }  // Or it's a condition.
  menu_only = if @one_in(4) { @padded(@words(0, false)) } else { [] }
  text = if @one_in(2) { [] } else { @line_text() }

  var start = (if is_once_only { "* " } else { "+ " }).repeat(depth) + label(name)
  if condition is some(question) { start += "\{{question.spell()}} " }
  start += spell(lead)
  needs_brackets =
    not menu_only.is_empty() or not (text is [:jump(_)] or (text is [] and lead is not []))
  if needs_brackets or @one_in(2) { start += "[{spell(menu_only)}]" }
  row = @write_row(start, name, text)
  Branch { is_once_only, condition, lead, menu_only, row, body: @write_block(depth + 1) }
}

fn Author.line_text(edit self) -> List<Bit> {
  if not @one_in(4) { return @words(0, true) }
  (if @one_in(2) { @words(0, true) } else { [] }) + [Bit.jump(@target())]
}

// Returns text that doesn't begin or end with a space, since the ends of a line are trimmed.
fn Author.words(edit self, depth: Int, may_jump: Bool) -> List<Bit> {
  var text: List<Bit> = [@bit(depth, may_jump)]
  while @one_in(3) {
    if not @one_in(3) { text.push(:space) }
    text.push(@bit(depth, may_jump))
  }

  text
}

fn Author.padded(edit self, text: [Bit]) -> List<Bit> {
  List.filled(@rng.below(2), Bit.space) + text + List.filled(@rng.below(2), Bit.space)
}

fn Author.bit(edit self, depth: Int, may_jump: Bool) -> Bit {
  // A change can be wherever a jump can.
  if @subject != :visits and @one_in(3) {
    return if may_jump and @one_in(2) { @change() } else { :sum(@formula()) }
  }

  match @rng.below(if depth < max_brace_depth { 10 } else { 6 }) {
    0 => :glue
    1 => :word(@one_of(awkward_words))
    2..=5 => :word("w{@new_id()}")
    6 | 7 => :conditional(@question(), @alternative(depth, may_jump), @alternative(depth, may_jump))
    else => {
      style = Style.all[@rng.below(Style.all.size)]
      count = @rng.between(if style == :stopping { 2 } else { 1 }, 3)
      :phrase(@new_id(), style, List.filled_by(count, _ => @alternative(depth, may_jump)))
    }
  }
}

fn Author.alternative(edit self, depth: Int, may_jump: Bool) -> List<Bit> {
  text = if @one_in(4) { [] } else { @words(depth + 1, may_jump) }
  if may_jump and @one_in(4) { text + [Bit.jump(@target())] } else { @padded(text) }
}

fn Author.variable(edit self) -> Text { @one_of(starting_values.keys()) }

fn Author.change(edit self) -> Bit {
  if @one_in(3) { return :change(@variable(), "+=", ["1"]) }
  :change(@variable(), @one_of(["=", "=", "+=", "-="]), @formula())
}

fn Author.formula(edit self) -> Formula {
  var formula: Formula = [@operand()]
  while @one_in(2) {
    formula += [@one_of(["+", "+", "-", "-", "*", "/"]), @operand()]
  }

  formula
}

fn Author.operand(edit self) -> Text {
  sign = if @one_in(6) { "-" } else { "" }
  sign + match @rng.below(200) {
    0 => @one_of(["999999999", "1000000000", "1000000001"])
    1..=20 if @subject == :both => "p{@rng.below(passage_count)}"
    21..=100 => @variable()
    101..=104 => "0"
    else => "{@rng.between(1, 9)}"
  }
}

// Digits alone would name a place.
fn Author.left_formula(edit self) -> Formula {
  formula = @formula()
  if formula is [only] and only[0].is_digit() { [@variable()] } else { formula }
}

// A jump is broken if it names a variable, a choice, or a rejoining point that's never written.
fn Author.target(edit self) -> Text {
  if @subject != :visits and @one_in(50) { return @variable() }
  match @rng.below(30) {
    0 => "END"
    1 if not @choices.is_empty() => @one_of(@choices)
    2..=5 => "r{@points.size + @rng.below(4)}"
    6..=14 if not @points.is_empty() => @one_of(@points)
    else => "p{@rng.below(passage_count)}"
  }
}

fn Author.question(edit self) -> Question {
  passages = List<Text>.filled_by(passage_count, index => "p{index}")
  name = @one_of(passages + @points + @choices)
  has_sums = @subject == :variables or (@subject == :both and @one_in(2))
  match @rng.below(9) {
    0 => :negated(@question())
    1 => :both(@question(), @question())
    2 => :either(@question(), @question())
    _ if has_sums => if @one_in(3) {
      :nonzero(@left_formula())
    } else {
      :weighed(@left_formula(), @one_of(comparisons), @formula())
    }
    3 | 4 => :visited(name)
    else => {
      // A large number lets a loop run long enough to be suspected, and then end.
      count = @rng.below(if @one_in(3) { 50 } else { 4 })
      :compared(name, @one_of(comparisons), count)
    }
  }
}

fn label(name: Text?) -> Text {
  if name is some(given) { "({given}) " } else { "" }
}

fn spell(text: [Bit]) -> Text { text.map(bit => bit.spell()).join("") }

fn Bit.spell(self) -> Text {
  match self {
    :word(word) => if word == "//" { `\//` } else { word }
    :space => " "
    :glue => "<>"
    :jump(target) => " -> {target}"
    :sum(formula) => "\{{formula.join("")}}"
    :change(name, symbol, formula) => "\{{name} {symbol} {formula.join(" ")}}"
    :conditional(question, yes, []) => "\{{question.spell()}:{spell(yes)}}"
    :conditional(question, yes, no) => "\{{question.spell()}:{spell(yes)}|{spell(no)}}"
    :phrase(_, style, alternatives) =>
      "\{{style.symbol}{alternatives.map(inner => spell(inner)).join("|")}}"
  }
}

fn Question.spell(self) -> Text {
  match self {
    :visited(name) => name
    :compared(name, symbol, count) => "{name} {symbol} {count}"
    :nonzero(formula) => formula.join(" ")
    :weighed(left, symbol, right) => "{left.join(" ")} {symbol} {right.join(" ")}"
    :negated(inner) => "not {inner.spell()}"
    :both(first, second) => "({first.spell()} and {second.spell()})"
    :either(first, second) => "({first.spell()} or {second.spell()})"
  }
}

// Whether a jump to this name leads somewhere in these steps.
pub fn has_target(steps: [Step], name: Str) -> Bool {
  steps.any(step => match step {
    :tell(row) => row.name == name
    :menu(branches) => branches.any(branch => has_target(branch.body, name))
  })
}

// Returns the passage that a jump to this name leads into.
pub fn Draft.passage_with(self, name: Str) -> read Passage? {
  @passages.first_where(passage => has_target(passage.steps, name))
}
