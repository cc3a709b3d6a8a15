fn holds(source: Str) -> Bool {
  parse(source).holds(Map.of_pairs([("once", 1), ("twice", 2), ("notes", 1)]))
}

test "a name alone asks whether it has been visited" {
  expect holds("once") and holds("notes") and not holds("unseen") and holds("not unseen")
}

test "each comparison is right below, at and above its number" {
  (symbol, expected) = each(
    ("==", [false, true, false]),
    ("!=", [true, false, true]),
    ("<", [false, false, true]),
    ("<=", [false, true, true]),
    (">", [true, false, false]),
    (">=", [true, true, false]),
  )
  for count in 1..=3 {
    expect holds("twice {symbol} {count}") == expected[count - 1]
  }
}

test "not binds tightest, and or loosest" {
  expect holds("once or twice and unseen") and not holds("(once or twice) and unseen")
  expect holds("not once or twice") and not holds("not (once or twice)")
}

test "a malformed condition is refused" {
  expect parse(
    each("", "a b", "a = 1", "a > b", "a > -1", "(a", "a and", "a > 99999999999999999999")
  ) fails BadLine { .. }
}
