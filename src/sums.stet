// Parses sums, such as `coins - 2 * shop`, and works them out.
import scan { Scanner }
import ./characters
import ./syntax
import ./variables { Number }

// These are lists and not a tree, so that a long sum can't overflow the stack.
pub data Sum { first: Product, rest: List<(Operator, Product)> = [] }
pub data Product { first: Operand, rest: List<(Operator, Operand)> = [] }

pub type Operand =
  | number(Int)
  | name(Text)
  | negated(name: Text)
  | too_large  // A number with more digits than an Int holds.

pub table Operator | symbol: Str {
  plus             | "+"
  minus            | "-"
  times            | "*"
  divided_by       | "/"
}

// Why a sum has no value. The message is for the writer.
pub table SumError | message: Str {
  too_large        | "a number here goes beyond a billion"
  zero_divisor     | "this divides by zero"
}

// What the names in a sum stand for. A place that isn't in `visits` hasn't been visited.
pub data Values { visits: Map<Text, Int> = Map(), variables: Map<Text, Number> = Map() }

pub fn Values.get(self, name: Str) -> Int {
  if @variables.get(name) is some(value) { value } else { @visits.get(name) else 0 }
}

// One step of arithmetic, on numbers of any size. Here and below, none means an error.
pub spec fn Operator.exact(self, first: Int?, second: Int?) -> Int? {
  left = try first
  right = try second
  if self == :divided_by and right == 0 { return none }
  within_a_billion(match self {
    :plus => left + right
    :minus => left - right
    :times => left * right
    :divided_by => left / right
  })
}

pub spec fn within_a_billion(value: Int?) -> Int? {
  if value is some(number) and -1_000_000_000 <= number <= 1_000_000_000 { value } else { none }
}

pub spec fn Sum.exact(self, values: Values) -> Int? { @exact_after(@rest.size, values) }

spec fn Sum.exact_after(self, steps: Int, values: Values) -> Int? {
  (operator, product) = @rest.get(steps - 1) else return @first.exact(values)
  operator.exact(@exact_after(steps - 1, values), product.exact(values))
}

proof fn Sum.keeps_errors(self, steps: Int, values: Values) {
  require 0 <= steps <= @rest.size
  claim every earlier in 0..=steps {
    if @exact_after(earlier, values) is none { @exact_after(steps, values) is none }
  }

  if steps > 0 { @keeps_errors(steps - 1, values) }
}

spec fn Product.exact(self, values: Values) -> Int? { @exact_after(@rest.size, values) }

spec fn Product.exact_after(self, steps: Int, values: Values) -> Int? {
  (operator, operand) = @rest.get(steps - 1) else return @first.exact(values)
  operator.exact(@exact_after(steps - 1, values), operand.exact(values))
}

proof fn Product.keeps_errors(self, steps: Int, values: Values) {
  require 0 <= steps <= @rest.size
  claim every earlier in 0..=steps {
    if @exact_after(earlier, values) is none { @exact_after(steps, values) is none }
  }

  if steps > 0 { @keeps_errors(steps - 1, values) }
}

spec fn Operand.exact(self, values: Values) -> Int? {
  match self {
    :number(number) => number
    :name(name) => values.get(name)
    :negated(name) => 0 - values.get(name)
    :too_large => none
  }
}

pub fn Operator.apply(self, left: Int, right: Int) -> Number {
  claim if succeeds { @exact(left, right) == result } else { @exact(left, right) is none }

  if self == :divided_by and right == 0 { fail SumError.zero_divisor }
  answer = match self {
    :plus => left.checked_add(right)
    :minus => left.checked_sub(right)
    :times => left.checked_mul(right)
    :divided_by => left.checked_div(right)
  }

  to_number(answer else fail SumError.too_large)
}

pub fn to_number(value: Int) -> Number { Number.of(value) else fail SumError.too_large }

pub fn Sum.value(self, values: Values) -> Int {
  // The value is exact, and is only refused if it has to be.
  claim if succeeds { @exact(values) == result } else { @exact(values) is none }

  proof @keeps_errors(@rest.size, values)
  var total = @first.value(values)
  for at, (operator, product) in @rest {
    invariant @exact_after(at, values) == total

    total = operator.apply(total, product.value(values))
  }

  total
}

fn Product.value(self, values: Values) -> Int {
  claim if succeeds { @exact(values) == result } else { @exact(values) is none }

  proof @keeps_errors(@rest.size, values)
  var total = @first.value(values)
  for at, (operator, operand) in @rest {
    invariant @exact_after(at, values) == total

    total = operator.apply(total, operand.value(values))
  }

  total
}

fn Operand.value(self, values: Values) -> Int {
  match self {
    :number(number) => number
    :name(name) => values.get(name)
    :negated(name) => -values.get(name)
    :too_large => fail SumError.too_large
  }
}

pub fn Sum.new(take operand: Operand) -> Sum { Sum { first: Product { first: operand } } }

pub fn Sum.lone_operand(self) -> read Operand? {
  if @rest.is_empty() and @first.rest.is_empty() { @first.first } else { none }
}

pub fn Sum.may_fail(self) -> Bool { @lone_operand() is none | some(:too_large) }

pub fn Sum.names(self) -> List<Text> {
  @first.names() + @rest.flat_map(((_, product)) => product.names())
}

fn Product.names(self) -> List<Text> {
  operands = [@first] + @rest.map(((_, operand)) => operand)
  operands.filter_map(operand => if operand is :name(name) | :negated(name) {
    copy name
  } else {
    none
  })
}

// Returns none unless the whole of the source is a sum.
pub fn parse(source: Str) -> Sum? {
  var input = scan.new(source)
  sum = try read_sum(edit input)
  if characters.is_all_blank(input.rest) { sum } else { none }
}

// Reads the longest sum that comes next, and so leaves an operator that has no operand after it.
pub fn read_sum(edit input: Scanner) -> Sum? {
  var ahead = input
  var sum = Sum { first: try read_product(edit ahead) }
  loop {
    input = ahead
    operator = read_operator(edit ahead, [:plus, :minus]) else return sum
    product = read_product(edit ahead) else return sum
    sum.rest.push((operator, product))
  }
}

fn read_product(edit input: Scanner) -> Product? {
  var ahead = input
  var product = Product { first: try read_operand(edit ahead) }
  loop {
    input = ahead
    operator = read_operator(edit ahead, [:times, :divided_by]) else return product
    operand = read_operand(edit ahead) else return product
    product.rest.push((operator, operand))
  }
}

pub fn read_operator(edit input: Scanner, operators: [Operator]) -> Operator? {
  for operator in operators {
    if syntax.eat_symbol(edit input, operator.symbol) { return operator }
  }

  none
}

fn read_operand(edit input: Scanner) -> Operand? {
  is_negative = syntax.eat_symbol(edit input, "-")
  word = syntax.read_name(edit input)
  if word.is_empty() or syntax.is_keyword(word) { return none }
  if not word.bytes.all(byte => byte.is_digit()) {
    return if is_negative { :negated(word) } else { :name(word) }
  }

  size = word.to_int() else return :too_large
  :number(if is_negative { -size } else { size })
}
