// Conditions compare visits and variables, as in `lamp and coins < 3 * cellar`.
import scan { Scanner }
import ./characters
import ./sums { Sum, Values }
import ./syntax { BadLine }

pub type Condition =
  | compare(Box<Test>)  // The Box keeps every line and piece of a story small.
  | negation(Condition)
  | all(List<Condition>)
  | any(List<Condition>)

pub data Test { left: Sum, comparison: Comparison, right: Sum }

// Each symbol comes before any that it begins with, since they're tried in order.
pub table Comparison | symbol: Str {
  equal              | "=="
  unequal            | "!="
  at_most            | "<="
  at_least           | ">="
  fewer              | "<"
  more               | ">"
}

fn Test.passes(self, values: Values) -> Bool {
  left = @left.value(values)
  right = @right.value(values)
  match @comparison {
    :equal => left == right
    :unequal => left != right
    :at_most => left <= right
    :at_least => left >= right
    :fewer => left < right
    :more => left > right
  }
}

pub fn Test.names(self) -> List<Text> { @left.names() + @right.names() }

// Stops once the answer is known, so a sum after that can't fail.
pub fn Condition.holds(self, values: Values) -> Bool {
  match self {
    :compare(test) => test.passes(values)
    :negation(inner) => not inner.holds(values)
    :all(parts) => parts.all(part => part.holds(values))
    :any(parts) => parts.any(part => part.holds(values))
  }
}

pub fn Condition.tests(self) -> List<read Test> {
  match self {
    :compare(test) => [test]
    :negation(inner) => inner.tests()
    :all(parts) | :any(parts) => parts.flat_map(part => part.tests())
  }
}

pub fn Condition.names(self) -> List<Text> { @tests().flat_map(test => test.names()) }

pub fn parse(source: Str) -> Condition {
  var input = scan.new(source)
  condition = parse_any(edit input)
  if not characters.is_all_blank(input.rest) { fail expected(input, "'and', 'or' or a comparison") }
  condition
}

fn parse_any(edit input: Scanner) -> Condition {
  var parts: List<Condition> = [parse_all(edit input)]
  while eat_keyword(edit input, "or") { parts.push(parse_all(edit input)) }
  :any(parts)
}

fn parse_all(edit input: Scanner) -> Condition {
  var parts: List<Condition> = [parse_term(edit input)]
  while eat_keyword(edit input, "and") { parts.push(parse_term(edit input)) }
  :all(parts)
}

fn parse_term(edit input: Scanner) -> Condition {
  max_depth syntax.max_nesting + 1  // The name in the middle is a term too.

  if eat_keyword(edit input, "not") { return :negation(parse_term(edit input)) }
  if not syntax.eat_symbol(edit input, "(") { return :compare(Box.of(parse_test(edit input))) }
  inner = parse_any(edit input)
  if not syntax.eat_symbol(edit input, ")") { fail expected(input, "a )") }
  inner
}

fn parse_test(edit input: Scanner) -> Test {
  left = parse_left(edit input)
  for comparison in Comparison.all {
    if not syntax.eat_symbol(edit input, comparison.symbol) { continue }
    right = sums.read_sum(edit input) else fail expected(input, "a number of visits")
    if right.lone_operand() is some(:too_large) { fail expected(input, "a number of visits") }
    return Test { left, comparison, right }
  }

  Test { left, comparison: :unequal, right: Sum(:number(0)) }
}

// A word that stands alone here is a name, even if it's all digits.
fn parse_left(edit input: Scanner) -> Sum {
  var ahead = input
  sum = sums.read_sum(edit ahead)
  name = syntax.read_name(edit input)
  if sum is some(longer) and ahead.offset() > input.offset() {
    input = ahead
    return longer
  }

  if name.is_empty() { fail expected(input, "a name") }
  Sum(:name(name))
}

fn eat_keyword(edit input: Scanner, keyword: Str) -> Bool {
  var ahead = input
  if syntax.read_name(edit ahead) != keyword { return false }
  input = ahead
  true
}

fn expected(input: Scanner, what: Str) -> BadLine {
  BadLine { message: "expected {what} in the condition '{input.text.trim()}'" }
}
