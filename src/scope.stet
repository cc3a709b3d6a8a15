// Checks the names that a line's conditions, sums and changes use.
import ./conditions { Condition }
import ./lines { Line }
import ./sums { Sum }
import ./variables { Number }

// All of a story's names.
pub data Scope { places: read Map<Text, Size>, variables: read Map<Text, Number> }

// Returns a message for each name that the line can't use, from left to right.
pub fn Scope.mistakes(self, line: Line) -> Set<Text> {
  var messages = Set<Text>()
  if line.role is :choice(choice) and choice.condition is some(condition) {
    @check_condition(condition, edit messages)
  }

  for piece in line.pieces() {
    match piece {
      :words(_) | :glue | :jump(_) | :phrase(_, _) => {}
      :conditional(condition, _) => @check_condition(condition, edit messages)
      // A control character may hide the marks of `* (a) {a}`, and so turn its condition into a
      // sum.
      _ if line.has_control => {}
      :sum(sum) => @check_sum(sum, edit messages)
      :change(change) => {
        if not @variables.has(change.name) { messages.add("'{change.name}' isn't a variable") }
        @check_sum(change.sum, edit messages)
      }
    }
  }

  messages
}

fn Scope.has(self, name: Str) -> Bool { @places.has(name) or @variables.has(name) }

fn Scope.check_condition(self, condition: Condition, edit messages: Set<Text>) {
  for name in condition.names() {
    if not @has(name) {
      messages.add("a condition asks about '{name}', but nothing has that name")
    }
  }
}

fn Scope.check_sum(self, sum: Sum, edit messages: Set<Text>) {
  for name in sum.names() {
    if not @has(name) { messages.add("nothing is named '{name}'") }
  }
}
