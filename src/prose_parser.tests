fn pieces(text: Str) -> List<Piece> {
  var input = scan.new(text)
  parse(edit input)
}

fn choice(text: Str) -> ChoiceText {
  var input = scan.new(text)
  parse_choice(edit input)
}

test "a line has words, glue and a jump" {
  expect pieces("We ran <> -> café") == [:words("We ran "), :glue, :jump("café")]
  expect pieces("a - b < c [d] | e") == [:words("a - b < c [d] | e")]
  expect pieces(`\-> \<> \\`) == [:words(`-> <> \`)]
}

test "a choice's text is split at its brackets, or else at its jump" {
  expect choice("No[.], never")
    == ChoiceText { lead: [:words("No")], menu_only: [:words(".")], after: [:words(", never")] }
  expect choice("Go -> hall")
    == ChoiceText { lead: [:words("Go")], menu_only: [], after: [:jump("hall")] }
}

test "malformed text is refused" {
  expect pieces(each("->", "-> hall now", `oops \`)) fails BadLine { .. }
  expect pieces(
    each(`{a: b`, `a}`, `{a b}`, `{}`, `{1 +}`, `{(1)}`, `{a == 1}`, `{a: b|c|d}`)
  ) fails BadLine { .. }
  expect pieces(each(`{a =}`, `{= 1}`, `{a *= 2}`, `{a + = 1}`, `{a = b = 1}`)) fails BadLine { .. }
  expect choice(each("[Go", "Go]", "[Go -> hall]", "Go -> hall [on]")) fails BadLine { .. }
}
