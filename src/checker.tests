fn listed(source: [Str]) -> List<Text> {
  problems(Story.parse(source.join("\n"))).map(problem => "{problem.line}: {problem.message}")
}

test "every broken jump is listed, even where the story never goes" {
  expect listed(["* (pick) A -> a", `{pick: {-> b|-> b}|-> pick}`, "== lost", "-> c"]) == [
    "1: broken jump: nothing is named 'a'",
    "2: broken jump: nothing is named 'b'",
    "2: broken jump: 'pick' is a choice, and not a passage or a rejoining point",
    "3: nothing leads to the passage 'lost'",
    "4: broken jump: nothing is named 'c'",
  ]
}

test "passages that only lead to each other are listed" {
  expect listed(["== start", "== a", "-> b", "== b", "-> a"])
    == ["2: nothing leads to the passage 'a'", "4: nothing leads to the passage 'b'"]
}

test "a jump on a line that can't be reached leads nowhere" {
  expect listed([
    each("-> END", `{&-> END|-> END}`, "+ Stop. -> END", "+ -> END"),
    "- -> a",
    "== a",
  ]) == ["3: nothing leads to the passage 'a'"]
}

test "a passage that may be reached isn't listed" {
  first =
    each(`{a: -> END}`, `{!-> END}`, "* Stop. -> END", `+ {a} Stop. -> END`, `+ {!Stop.} -> END`)
  expect listed([first, "- -> a", "== a"]).is_empty()
  expect listed(["-> middle", "== a", "- (middle)"]).is_empty()
  expect listed([]).is_empty()
}

test "a jump that another always gets ahead of leads nowhere, and can still be broken" {
  first = each(`{a: -> END|-> END} -> a`, `{x|{&-> END}{-> a|y}}`)
  expect listed([first, "== a"]) == ["2: nothing leads to the passage 'a'"]
  expect listed([`{&-> END} -> a`]) == ["1: broken jump: nothing is named 'a'"]
  expect listed([each(`{a: -> END} -> a`, `{!-> END} -> a`), "== a"]).is_empty()
}

test "a fallback leads nowhere if its menu never runs out, or another always comes first" {
  first = each("+ Stop. -> END", `+ {Stop.|Halt.} -> END`, "+ -> END")
  expect listed([first, each("* -> a", "- -> a"), "== a"])
    == ["3: nothing leads to the passage 'a'"]
  expect listed([each("* Stop. -> END", "* -> END", `+ {a} -> END`), "+ -> a", "== a"]).is_empty()
  expect listed(["+ -> END", "* Go. -> a", "== a"]).is_empty()
}

test "a choice that never has words to show leads nowhere" {
  expect listed([each(`* {&<>} -> a`, `* [{ |}] -> a`), "== a"])
    == ["2: nothing leads to the passage 'a'"]
  expect listed([`* [{|Go.}] -> a`, "== a"]).is_empty()
}

test "a mistake in a choice doesn't cut off its branch, or the choices beside it" {
  expect listed(["+ [Go", "-> a", "+ Stop. -> END", "== a"]) == ["1: a [ has no ] to close it"]
  expect listed(["+ [Go", "* -> a", "== a"]) == ["1: a [ has no ] to close it"]
}

test "marks that touch a brace cut off no choice, and hide no other passage's problems" {
  expect listed([
    "* A",
    `-{5|6} below.`,
    "* * B -> END",
    "* C -> a",
    "== a",
    "-> END",
    "-> b",
    "== b",
  ])
    == [
      `2: the marks touch a brace: put a space after them, or \ before them`,
      "8: nothing leads to the passage 'b'",
    ]
}

test "a control character is listed, in a comment or beside another mistake" {
  expect listed([each("// Title\rHello.\r-> nowhere", "\{\u{1b}[2J: a}")])
    == ["1: this line has a control character in it"]
}

test "a mistake doesn't hide the jumps on its line" {
  expect listed([`Hi {a -> b`, "== b", "-> c", "== c", `} \-> x -> y`]) == [
    `1: a { has no } to close it`,
    `5: a } has no { to open it`,
    "5: broken jump: nothing is named 'y'",
  ]
}

test "a name can have vowel signs and accents, however they're encoded" {
  expect listed(["-> किला", "== किला", "-> บ้าน", "- (บ้าน) -> caf\u{e9}", "== cafe\u{301}"]) == []
}

test "a jump to a variable is broken" {
  expect listed(["-> coins", "VAR coins = 1"])
    == ["1: broken jump: 'coins' is a variable, and not a passage or a rejoining point"]
}

test "a malformed VAR line hides no broken jump, and cuts off no passage" {
  malformed = "write a variable as VAR name = number"
  expect listed(["VAR n = 1 -> lost", "== a"])
    == ["1: {malformed}", "1: broken jump: nothing is named 'lost'"]
  expect listed(["VAR says no. -> b", "== a", "== b"]) == ["1: {malformed}"]
  expect listed(["== a", "VAR says no. -> b", "== b"]) == ["2: {malformed}"]
}

test "a choice whose text is a sum has words to show" {
  expect listed([`+ [{1}] -> a`, "+ -> b", "== a", "== b"])
    == ["4: nothing leads to the passage 'b'"]
}
