// All that's done to carry on after a mistake. A story that has one is never played, so this is for
// the check, where one mistake should hide no broken jump, and make nothing else look wrong.
import ./mistakes { Mistake, Reason }

// Drops the mistakes that a control character on the same line may have caused.
pub fn drop_side_effects(edit found: List<Mistake>) {
  var garbled = Set<Int>()
  for mistake in found {
    if mistake.reason is :control_character { garbled.add(mistake.line) }
  }

  found.retain(mistake => not (may_be_side_effect(mistake.reason) and garbled.has(mistake.line)))
}

fn may_be_side_effect(reason: Reason) -> Bool {
  match reason {
    // Its message may also quote the line, and mustn't send a control character to the terminal.
    :bad_syntax(_) => true
    // A control character may hide the marks of `* (a) {a}`, and so turn its condition into a sum.
    :unknown_in_sum(_) | :not_a_variable(_) => true
    :control_character | :skipped_depth(_) | :repeated_name(_, _) | :unknown_in_condition(_) =>
      false
  }
}
