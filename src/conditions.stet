// Conditions ask how often named places have been visited, as in `lamp and cellar < 3`.
import scan { Scanner }
import ./syntax { BadLine }

pub type Condition =
  | visits(VisitTest)
  | negation(Condition)
  | all(List<Condition>)
  | any(List<Condition>)

pub data VisitTest { name: Text, comparison: Comparison, count: Int }

// Each symbol comes before any that it begins with, since they're tried in order.
pub table Comparison | symbol: Str {
  equal              | "=="
  unequal            | "!="
  at_most            | "<="
  at_least           | ">="
  fewer              | "<"
  more               | ">"
}

fn VisitTest.passes(self, visits: Int) -> Bool {
  match @comparison {
    :equal => visits == @count
    :unequal => visits != @count
    :at_most => visits <= @count
    :at_least => visits >= @count
    :fewer => visits < @count
    :more => visits > @count
  }
}

// A name that isn't in `visits` hasn't been visited.
pub fn Condition.holds(self, visits: Map<Text, Int>) -> Bool {
  match self {
    :visits(test) => test.passes(visits.get(test.name) else 0)
    :negation(inner) => not inner.holds(visits)
    :all(parts) => parts.all(part => part.holds(visits))
    :any(parts) => parts.any(part => part.holds(visits))
  }
}

pub fn Condition.tests(self) -> List<VisitTest> {
  match self {
    :visits(test) => [test]
    :negation(inner) => inner.tests()
    :all(parts) | :any(parts) => parts.flat_map(part => part.tests())
  }
}

pub fn parse(source: Str) -> Condition {
  var input = scan.new(source)
  condition = parse_any(edit input)
  if not input.rest.is_blank() { fail expected(input, "'and', 'or' or a comparison") }
  condition
}

fn parse_any(edit input: Scanner) -> Condition {
  var parts: List<Condition> = [parse_all(edit input)]
  while eat_keyword(edit input, "or") { parts.push(parse_all(edit input)) }
  :any(parts)
}

fn parse_all(edit input: Scanner) -> Condition {
  var parts: List<Condition> = [parse_term(edit input)]
  while eat_keyword(edit input, "and") { parts.push(parse_term(edit input)) }
  :all(parts)
}

fn parse_term(edit input: Scanner) -> Condition {
  max_depth syntax.max_nesting + 1  // The name in the middle is a term too.

  if eat_keyword(edit input, "not") { return :negation(parse_term(edit input)) }
  if not syntax.eat_symbol(edit input, "(") { return :visits(parse_test(edit input)) }
  inner = parse_any(edit input)
  if not syntax.eat_symbol(edit input, ")") { fail expected(input, "a )") }
  inner
}

fn parse_test(edit input: Scanner) -> VisitTest {
  name = syntax.read_name(edit input)
  if name.is_empty() { fail expected(input, "a name") }
  for comparison in Comparison.all {
    if not syntax.eat_symbol(edit input, comparison.symbol) { continue }
    count = syntax.read_name(edit input).to_int() else fail expected(input, "a number of visits")
    return VisitTest { name, comparison, count }
  }

  VisitTest { name, comparison: :more, count: 0 }
}

fn eat_keyword(edit input: Scanner, keyword: Str) -> Bool {
  var ahead = input
  if syntax.read_name(edit ahead) != keyword { return false }
  input = ahead
  true
}

fn expected(input: Scanner, what: Str) -> BadLine {
  BadLine { message: "expected {what} in the condition '{input.text.trim()}'" }
}
