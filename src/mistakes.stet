// The mistakes that keep a story from being played.

pub data Mistake { line: Int, reason: Reason }

pub type Reason =
  | control_character
  | bad_syntax(message: Text)
  | skipped_depth(depth: Size)
  | repeated_name(name: Text, first_line: Int)
  | unknown_in_condition(name: Text)
  | unknown_in_sum(name: Text)
  | not_a_variable(name: Text)

pub fn Reason.message(take self) -> Text {
  match take self {
    :control_character => "this line has a control character in it"
    :bad_syntax(message) => message
    :skipped_depth(depth) =>
      "this is at depth {depth}, but isn't under a choice at depth {depth - 1}"
    :repeated_name(name, first_line) => "the name '{name}' is already used on line {first_line}"
    :unknown_in_condition(name) => "a condition asks about '{name}', but nothing has that name"
    :unknown_in_sum(name) => "nothing is named '{name}'"
    :not_a_variable(name) => "'{name}' isn't a variable"
  }
}
