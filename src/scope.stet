// Checks the names that a line's conditions, sums and changes use.
import ./conditions { Condition }
import ./lines { Line }
import ./mistakes { Reason }
import ./sums { Sum }
import ./variables { Number }

// All of a story's names.
pub data Scope { places: read Map<Text, Size>, variables: read Map<Text, Number> }

// Returns what's wrong with each name that the line can't use, from left to right.
pub fn Scope.mistakes(self, line: Line) -> Set<Reason> {
  var reasons = Set<Reason>()
  if line.role is :choice(choice) and choice.condition is some(condition) {
    @check_condition(condition, edit reasons)
  }

  for piece in line.pieces() {
    match piece {
      :words(_) | :glue | :jump(_) | :phrase(_, _) => {}
      :conditional(condition, _) => @check_condition(condition, edit reasons)
      :sum(sum) => @check_sum(sum, edit reasons)
      :change(change) => {
        if not @variables.has(change.name) { reasons.add(:not_a_variable(change.name)) }
        @check_sum(change.sum, edit reasons)
      }
    }
  }

  reasons
}

fn Scope.has(self, name: Str) -> Bool { @places.has(name) or @variables.has(name) }

fn Scope.check_condition(self, condition: Condition, edit reasons: Set<Reason>) {
  for name in condition.names() {
    if not @has(name) { reasons.add(:unknown_in_condition(name)) }
  }
}

fn Scope.check_sum(self, sum: Sum, edit reasons: Set<Reason>) {
  for name in sum.names() {
    if not @has(name) { reasons.add(:unknown_in_sum(name)) }
  }
}
