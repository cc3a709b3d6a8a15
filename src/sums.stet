// Parses sums, such as `coins - 2 * shop`, and works them out.
import scan { Scanner }
import ./syntax
import ./variables { Number }

// These are lists and not a tree, so that a long sum can't overflow the stack.
pub data Sum { first: Product, rest: List<(Operator, Product)> = [] }
pub data Product { first: Operand, rest: List<(Operator, Operand)> = [] }

pub type Operand =
  | number(Int)
  | name(Text)
  | negated(name: Text)
  | too_large  // A number with more digits than an Int holds.

pub table Operator | symbol: Str {
  plus             | "+"
  minus            | "-"
  times            | "*"
  divided_by       | "/"
}

// Why a sum has no value. The message is for the writer.
pub table SumError | message: Str {
  too_large        | "a number here goes beyond a billion"
  zero_divisor     | "this divides by zero"
}

// What the names in a sum stand for. A place that isn't in `visits` hasn't been visited.
pub data Values { visits: Map<Text, Int> = Map(), variables: Map<Text, Number> = Map() }

pub fn Values.get(self, name: Str) -> Int {
  if @variables.get(name) is some(value) { value } else { @visits.get(name) else 0 }
}

pub fn Operator.apply(self, left: Int, right: Int) -> Number {
  if self == :divided_by and right == 0 { fail SumError.zero_divisor }
  answer = match self {
    :plus => left.checked_add(right)
    :minus => left.checked_sub(right)
    :times => left.checked_mul(right)
    :divided_by => left.checked_div(right)
  }

  to_number(answer else fail SumError.too_large)
}

pub fn to_number(value: Int) -> Number { Number.of(value) else fail SumError.too_large }

pub fn Sum.value(self, values: Values) -> Int {
  var total = @first.value(values)
  for (operator, product) in @rest { total = operator.apply(total, product.value(values)) }
  total
}

fn Product.value(self, values: Values) -> Int {
  var total = @first.value(values)
  for (operator, operand) in @rest { total = operator.apply(total, operand.value(values)) }
  total
}

fn Operand.value(self, values: Values) -> Int {
  match self {
    :number(number) => number
    :name(name) => values.get(name)
    :negated(name) => -values.get(name)
    :too_large => fail SumError.too_large
  }
}

pub fn Sum.new(take operand: Operand) -> Sum { Sum { first: Product { first: operand } } }

pub fn Sum.lone_operand(self) -> read Operand? {
  if @rest.is_empty() and @first.rest.is_empty() { @first.first } else { none }
}

pub fn Sum.may_fail(self) -> Bool { @lone_operand() is none | some(:too_large) }

pub fn Sum.names(self) -> List<Text> {
  @first.names() + @rest.flat_map(((_, product)) => product.names())
}

fn Product.names(self) -> List<Text> {
  operands = [@first] + @rest.map(((_, operand)) => operand)
  operands.filter_map(operand => if operand is :name(name) | :negated(name) {
    copy name
  } else {
    none
  })
}

// Returns none unless the whole of the source is a sum.
pub fn parse(source: Str) -> Sum? {
  var input = scan.new(source)
  sum = try read_sum(edit input)
  if input.rest.is_blank() { sum } else { none }
}

// Reads the longest sum that comes next, and so leaves an operator that has no operand after it.
pub fn read_sum(edit input: Scanner) -> Sum? {
  var ahead = input
  var sum = Sum { first: try read_product(edit ahead) }
  loop {
    input = ahead
    operator = read_operator(edit ahead, [:plus, :minus]) else return sum
    product = read_product(edit ahead) else return sum
    sum.rest.push((operator, product))
  }
}

fn read_product(edit input: Scanner) -> Product? {
  var ahead = input
  var product = Product { first: try read_operand(edit ahead) }
  loop {
    input = ahead
    operator = read_operator(edit ahead, [:times, :divided_by]) else return product
    operand = read_operand(edit ahead) else return product
    product.rest.push((operator, operand))
  }
}

pub fn read_operator(edit input: Scanner, operators: [Operator]) -> Operator? {
  for operator in operators {
    if syntax.eat_symbol(edit input, operator.symbol) { return operator }
  }

  none
}

fn read_operand(edit input: Scanner) -> Operand? {
  is_negative = syntax.eat_symbol(edit input, "-")
  word = syntax.read_name(edit input)
  if word.is_empty() or syntax.is_keyword(word) { return none }
  if not word.bytes.all(byte => byte.is_digit()) {
    return if is_negative { :negated(word) } else { :name(word) }
  }

  size = word.to_int() else return :too_large
  :number(if is_negative { -size } else { size })
}
