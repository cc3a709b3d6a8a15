fn value(source: Str) -> Int {
  sum = parse(source) else panic("it's a sum")
  sum.value(Values {
    visits: Map.of_pairs([("shop", 2), ("12", 1), ("2nd", 3)]),
    variables: Map.of_pairs([("debt", -7), ("most", 1_000_000_000)]),
  })
}

test "a name stands for a variable or a place's visits, and digits for a number" {
  expect value("debt") == -7 and value("shop") == 2 and value("unseen") == 0
  expect value("12") == 12 and value("007") == 7 and value("2nd") == 3
  expect value("-debt") == 7 and value(" - shop ") == -2 and value("1--12") == 13
}

test "multiplying and dividing come first, and otherwise it's left to right" {
  expect value("2 + 3 * 4") == 14 and value("2 * 3 + 4") == 10 and value("20 - 9 / 2") == 16
  expect value("10 - 4 - 3") == 3 and value("10 - 4 + 3") == 9
  expect value("7 / 2 * 2") == 6 and value("2 * 7 / 2") == 7 and value("100 / 10 / 5") == 2
}

test "division rounds toward zero" {
  expect value("7 / 2") == 3 and value("debt / 2") == -3
  expect value("7 / -2") == -3 and value("debt / -2") == 3
  expect value(each("1 / 0", "0 / unseen", "0 * 1 / -0")) fails :zero_divisor
}

test "no step may go beyond a billion, even if a later one would come back" {
  expect value("most - 1 + 1") == 1_000_000_000 and value("0 - most") == -1_000_000_000
  expect value(
    each("most + 1 - 5", "-most - 1", "most * 2 / 2", "most * most * 0", "most + 1 + 1 / 0")
  ) fails :too_large
}

test "a written number beyond a billion is exact, or else an error" {
  expect value("5000000000") == 5_000_000_000 and value("5000000000 / 10") == 500_000_000
  expect value(
    each(
      "5000000000 + 0",
      "4294967296 * 4294967296",
      "9223372036854775807 + 9223372036854775807",
      "18446744073709551616",
    )
  ) fails :too_large
}

test "anything else isn't a sum" {
  expect parse(each("", "-", "--1", "+1", "1 +", "1 * * 2", "1 2", "(1)", "1.5", "a > b", "not -1"))
    is none
}
