fn holds(source: Str) -> Bool {
  parse(source).holds(Values {
    visits: Map.of_pairs([("once", 1), ("twice", 2), ("notes", 1), ("12", 1)]),
    variables: Map.of_pairs([("debt", -7), ("crew", 0)]),
  })
}

test "a name alone asks whether it has been visited" {
  expect holds("once") and holds("notes") and not holds("unseen") and holds("not unseen")
}

test "each comparison is right below, at and above its number" {
  (symbol, expected) = each(
    ("==", [false, true, false]),
    ("!=", [true, false, true]),
    ("<", [false, false, true]),
    ("<=", [false, true, true]),
    (">", [true, false, false]),
    (">=", [true, true, false]),
  )
  for count in 1..=3 {
    expect holds("twice {symbol} {count}") == expected[count - 1]
  }
}

test "not binds tightest, and or loosest" {
  expect holds("once or twice and unseen") and not holds("(once or twice) and unseen")
  expect holds("not once or twice") and not holds("not (once or twice)")
}

test "a malformed condition is refused" {
  expect parse(
    each(
      "",
      "a b",
      "a = 1",
      "a > b c",
      "a > -",
      "(a + 1) * 2",
      "a < b < c",
      "(a",
      "a and",
      "a > 99999999999999999999",
    )
  ) fails BadLine { .. }
}

test "a condition compares two sums, and a sum alone holds unless it's zero" {
  expect holds("twice > once") and holds("debt<-6") and holds("debt * 2 == -twice - 12")
  expect holds("debt") and holds("-1") and not holds("crew") and not holds("(debt + 7)")
  expect holds("not twice - 2") and holds("once < 9223372036854775807")
}

test "digits name a place only when they're alone, or alone on the left" {
  expect holds("12") and holds("(12 == 1)") and not holds("1") and not holds("012")
  expect holds("12 + 0 == 12") and holds("-12 < debt") and holds("once != 12")
  expect not holds("99999999999999999999")
}

test "and and or stop once the answer is known" {
  expect not holds("crew and 1 / crew") and holds("not crew or 1 / crew")
  expect holds(each("crew or 1 / crew", "not 1 / crew and crew")) fails :zero_divisor
}

test "a condition that fits no form says what was expected" {
  (source, what) = each(
    ("a +", "'and', 'or' or a comparison"),
    ("a > 1 *", "'and', 'or' or a comparison"),
    ("(a - )", "a )"),
    ("- > 1", "a name"),
    ("a > and b", "a number of visits"),
  )
  expect parse(source) fails BadLine { message }
    and message == "expected {what} in the condition '{source}'"
}
