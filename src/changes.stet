// Parses changes to variables, such as `coins -= 2`, and makes them.
import scan
import ./sums { Operator, Sum, Values }
import ./syntax

// A plain `=` has no operator.
pub data Change { name: Text, operator: Operator?, sum: Sum }

// Returns none unless the whole of the source is a change.
pub fn parse(source: Str) -> Change? {
  var input = scan.new(source)
  name = syntax.read_name(edit input)
  operator = sums.read_operator(edit input, [:plus, :minus])
  if name.is_empty() or not input.eat("=") { return none }
  Change { name, operator, sum: try sums.parse(input.rest) }
}

spec fn Change.exact(self, values: Values) -> Int? {
  operator = @operator else return sums.within_a_billion(@sum.exact(values))
  operator.exact(values.get(@name), @sum.exact(values))
}

pub fn Change.make(self, edit values: Values) {
  // The variable reads back as its exact new value. If there's none, nothing changes.
  claim if succeeds {
    @exact(old values) == values.get(@name)
  } else {
    @exact(old values) is none and identical(values, old values)
  }

  amount = @sum.value(values)
  value = match @operator {
    some(operator) => operator.apply(values.get(@name), amount)
    none => sums.to_number(amount)
  }

  values.variables[@name] = value
}

// Returns the names that the new value depends on.
pub fn Change.inputs(self) -> List<Text> {
  if @operator is none { @sum.names() } else { [@name] + @sum.names() }
}
