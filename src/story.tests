import unicode
import ./author
import ./conditions { Condition }
import ./texts { texts_of }
import ./prose

fn mistakes(source: Str) -> List<Text> {
  Story.parse(source).mistakes.map(mistake => "{mistake.line}: {mistake.message}")
}

test "depth comes from the marks, and not from indentation" {
  story = Story.parse("=== a ===\n    * A\n** B\n+ + +[C]\n- - (b)\n-\n*sigh*\n-5 out\n* *so*")
  expect story.mistakes.is_empty()
  expect story.flow.marks == [
    :heading,
    :choice(1),
    :choice(2),
    :choice(3),
    :rejoin(2),
    :rejoin(1),
    :prose,
    :prose,
    :choice(1),
  ]
  expect story.names == Map.of_pairs([("a", 0), ("b", 4)])
}

test "comments, a byte-order mark and CR LF leave no trace" {
  story = Story.parse("\u{feff}a // note\r\n// note\r\nhttp://b\r\n\r\n// note\r\nc")
  expect story.lines.map(line => line.text) == [[:words("a")], [:words("http://b")], [:words("c")]]
  expect story.lines.map(line => (line.number, line.starts_paragraph))
    == [(1, false), (3, false), (6, true)]
}

test "only a single word in parentheses is a name" {
  expect Story.parse("* (lie) No\n* (say nothing)\n* \\(sigh)").names.keys() == ["lie"]
}

test "every mistake is listed once, in order" {
  expect mistakes(
    "== a\n* * Deep\n== a\n== two words\n* [Go\n* * Fine\n* + Both\n*\n- (END)\n\u{1b}"
  )
    == [
      "2: this is at depth 2, but isn't under a choice at depth 1",
      "3: the name 'a' is already used on line 1",
      "4: a passage needs a name that has only letters, digits and _",
      "5: a [ has no ] to close it",
      "7: a choice can't mix * and +",
      "8: a choice needs text or a jump",
      "9: 'END' is reserved, so it can't be a name",
      "10: this line has a control character in it",
    ]
}

test "a jump leads to a passage, a rejoining point or the end" {
  story = Story.parse("== a\n* (b) B\n- (c)")
  from = story.lines[0]
  expect story.destination(from, "a") == 0 and story.destination(from, "c") == 2
  expect story.destination(from, "END") is none
  expect story.destination(from, each("b", "d", "A")) fails Problem { line: 1, .. }
}

test "a condition can't ask about a name that isn't there" {
  expect mistakes(
    each(`{x: a}`, `* {x} A`, `* [{x or x: A}]`, `- (a) {a: {not x: b}}`, `* {1 + 1 > 2 * x} A`)
  ) == ["1: a condition asks about 'x', but nothing has that name"]
}

test "very deep nesting is a mistake, and not a crash" {
  expect mistakes(each(`{a:`.repeat(5000), `{` + "(".repeat(5000) + ":"))
    == ["1: this line is nested more than 100 deep"]
}

test "a special space doesn't turn a choice, a rejoining point or a heading into prose" {
  story = Story.parse("*\u{a0}A\n\u{200b}* B\n-\u{3000}Then.\n\u{feff}// note\n\u{feff}== b")
  expect story.flow.marks == [:choice(1), :choice(1), :rejoin(1), :heading]
}

test "a zero-width character doesn't part marks from a word, and isn't taken out of prose" {
  source = each("*\u{200b}sigh*", "\u{200d}a\u{200d}")
  expect Story.parse(source).lines.map(line => line.text) == [[:words(source)]]
}

fn conditions_on(line: Line) -> List<Condition> {
  var found = List<Condition>()
  if line.role is :choice(choice) and choice.condition is some(condition) { found.push(condition) }
  for piece in line.pieces() {
    if piece is :conditional(condition, _) { found.push(condition) }
  }

  found
}

test "a story that looks the same has the same marks, names, jumps and conditions" {
  set_time_limit(120s)
  space =
    each("\t", "\u{a0}", "\u{202f}", "\u{3000}", "\u{200b} ", " \u{feff}", "\u{2060} \u{200d}")
  for seed in 0..130 {
    written = author.draft(seed, if seed < 100 { :visits } else { :both }).source.lines()
    source = written.map(line => if line == "" { " " } else { " {line} // -> note" }).join("\n")
    plain = Story.parse(source)
    odd = Story.parse(source.replace(" ", space))
    expect odd.flow.marks == plain.flow.marks and odd.mistakes.is_empty()
    expect odd.starting_values == plain.starting_values
    for at, line in odd.lines {
      twin = plain.lines[at]
      expect line.name == twin.name and line.starts_paragraph == twin.starts_paragraph
      expect prose.jumps(line.text) == prose.jumps(twin.text)
      expect conditions_on(line) == conditions_on(twin)
    }
  }
}

test "any control character, at any place in a line, is that line's one mistake" {
  for line in ["", "== a ==", `* (a) {a} Go[.] -> END // note`, `{a b: c}`] {
    for code in 0..=159 {
      if code is 9 | 10 | 32..=126 { continue }
      for at in 0..=line.size {
        expect mistakes("{line[..at]}{Char(u8(code))}{line[at..]} ")
          == ["1: this line has a control character in it"]
      }
    }
  }
}

test "a control character hides no skipped depth, repeated name or unknown name in a condition" {
  expect mistakes("== a\n* * (a) \{x} Go[] \{y} \{z = 1}\u{7}") == [
    "2: this line has a control character in it",
    "2: this is at depth 2, but isn't under a choice at depth 1",
    "2: the name 'a' is already used on line 1",
    "2: a condition asks about 'x', but nothing has that name",
  ]
}

test "every letter, mark and digit can be in a name, which is the same in either normal form" {
  for code in 128..0x3100 {
    c = Char.of(u32(code)) else continue
    category = unicode.category(c).label
    if category[0] is not 'L' | 'M' and category != "Nd" { continue }
    story = Story.parse("- ({unicode.nfd("a{c}")}) \{{unicode.nfc("a{c}")}: Hi.}")
    expect (c, story.names.size, story.mistakes) == (c, 1, [])
  }
}

test "a condition can have 100 parentheses round it" {
  expect mistakes("- (a) \{{"(".repeat(100)}a{")".repeat(100)}: b}") == []
}

test "each kind of nesting is refused just when it's more than 100 deep" {
  for depth in 0..=102 {
    nests: List<Text> = [
      `{a:`.repeat(depth) + `}`.repeat(depth),
      `{&`.repeat(depth) + `}`.repeat(depth),
      `{` + "(".repeat(depth) + "a" + ")".repeat(depth) + `:}`,
      `{` + "not ".repeat(depth) + `a:}`,
    ]
    for nest in nests {
      expect (depth, mistakes("- (a) {nest}").is_empty()) == (depth, depth <= 100)
    }
  }
}

test "a mark that touches a brace is kept as text, or else is its line's one mistake" {
  braces = each(`{a|b}`, `{top} Go`, `{top: a}`, `{&a}`, `{`, "\u{200b}\{a|b}")
  for start in texts_of(["*", "+", "-", " "], 5) {
    story = Story.parse("== top\n{start}{braces}")
    messages = story.mistakes.map(mistake => mistake.message)
    marks = start.replace(" ", "")
    is_touching = start != "" and not start.ends_with(" ")
    if is_touching and (not marks.has('-') or marks.count("-") == marks.size) {
      expect (start, messages)
        == (start, [`the marks touch a brace: put a space after them, or \ before them`])
      continue
    }

    expect (start, messages.any(message => message.contains("touch"))) == (start, false)
    if is_touching and messages.is_empty() {
      line = story.lines[1]
      text = if line.role is :choice(choice) { choice.lead } else { line.text }
      expect text[0] is :words(words) and words.contains(start.cut_last(' ').1 else start)
    }
  }
}

test "a VAR line gives a starting value, and is otherwise like a comment" {
  story =
    Story.parse("VAR a = 5\n== top\nOne.\n\n VAR\u{a0}b=-1000000000 // note\nTwo.\nVAR é_2 = 007")
  expect story.mistakes.is_empty()
  expect story.starting_values.map((name, start) => "{name} {start}")
    == ["a 5", "b -1000000000", "é_2 7"]
  expect story.lines.map(line => (line.number, line.starts_paragraph))
    == [(2, true), (3, false), (6, true)]
}

test "VAR is prose unless it's the whole of a line's first word" {
  story = Story.parse(
    each(`\VAR a = 1`, "VARY a = 1", "VAR, a = 1", "var a = 1", "- VAR a = 1", "VAR\u{200b}a = 1")
  )
  expect story.lines.size == 1 and story.starting_values.is_empty() and story.mistakes.is_empty()
}

const malformed = "write a variable as VAR name = number"

test "a malformed VAR line still declares a readable name" {
  source = "VAR a{each("", " 5", " =", " = lots", " = 1 + 2", " = 1.5", " = +1", " = --1", " == 1", " = 1_000", " = 1000000001", " = -1000000001", " = 99999999999999999999")}"
  expect mistakes(source) == ["1: {malformed}"]
  expect Story.parse(source).starting_values.keys() == ["a"]
}

test "a variable needs a name that isn't reserved, and doesn't begin with a digit" {
  expect mistakes(each("VAR", "VAR = 1", "VAR 2a = 1", "VAR ٣ = 1", "VAR 12 = 1\n== 12"))
    == ["1: {malformed}"]
  expect mistakes("VAR not = 1") == ["1: 'not' is reserved, so it can't be a name"]
}

test "variables and places share their names" {
  expect mistakes("{each("VAR a = 1", "== a")}\n{each("VAR a = 2", "- (a)")}\n* (a) Go")
    == ["2: the name 'a' is already used on line 1", "3: the name 'a' is already used on line 1"]
}

test "a VAR line that repeats a name declares nothing" {
  expect Story.parse("== a\nVAR a = 1\nVAR b = 2\nVAR b = 3").starting_values
    == Map.of_pairs([("b", 2)])
}

test "an unknown name in a sum is listed once for its line" {
  expect mistakes(each(`{x}`, `{1 + 2 * -x} {x}`, `* Pay {x}`, `* [{x}]`, `- (a) {a: {b|{a / x}}}`))
    == ["1: nothing is named 'x'"]
}

test "only a variable can be changed" {
  name = each("shop", "coin", "12")
  expect mistakes("== shop\n\{&\{{name} {each("=", "+=", "-=")} x}}")
    == ["2: '{name}' isn't a variable", "2: nothing is named 'x'"]
}

test "a change can't be anywhere in a menu's text" {
  choice =
    each(`Pay {n -= 1}`, `[{n = 1}]`, `{n = 1} Go`, `{n} {n += 1} -> END`, `{a|{n: {n = 0}}}[]`)
  expect mistakes("VAR n = 1\n* {choice}")
    == ["2: a change can't be in the text that a menu shows, so put it after a ]"]
}
