// Makes these choices, counted from 1, and describes the last turn: its paragraphs, then its menu
// in brackets, and then any problem.
pub fn turn(source: Str, numbers: [Int] = [], line_limit: LineLimit = max_turn_lines) -> Text {
  parsed = Story.parse(source)
  if parsed.mistakes.first() is some(mistake) { return "mistake: {mistake.message}" }
  var player = Player(parsed, line_limit)
  for number in numbers { player.choose(number - 1) }

  var parts = paragraphs.join(player.told) + player.menu.map(offer => "[{offer.text}]")
  if player.problem is some(problem) { parts.push("{problem.line}: {problem.message}") }
  parts.join(" / ")
}

// Choices and branches

const nested = """
  Start.
  * A.
    * * A1.
    * * A2. -> away
  * B.
    * * B1.
    - - After B.
  - Together.
  == away
  Away.
  """

test "branches rejoin unless they jump" {
  expect turn(nested) == "Start. / [A.] / [B.]"
  expect turn(nested, [1]) == "A. / [A1.] / [A2.]"
  expect turn(nested, [1, 1]) == "A1. Together."
  expect turn(nested, [1, 2]) == "A2. / Away."
  expect turn(nested, [2, 1]) == "B1. After B. Together."
}

test "brackets separate the menu's text from the story's" {
  source = `* "No[."]," you say.`
  expect turn(source) == `["No."]`
  expect turn(source, [1]) == `"No," you say.`
}

test "a blank line begins a paragraph for every branch that reaches the line below it" {
  expect turn("* Go.\n\n* Go.\n\n- Later.", [each(1, 2)]) == "Go. / Later."
  expect turn("We ran <> -> home\n== home\n\nhome.") == "We ran home."
}

test "a once-only choice goes, and a repeatable one stays" {
  source = "- (top)\n* A\n+ B\n* C\n- -> top"
  expect turn(source, [1]) == "A / [B] / [C]"
  expect turn(source, [1, 1, 2, 1]) == "B / [B]"
}

test "an empty menu takes its fallback, or else goes on to its rejoining point" {
  source = "- (top)\n* A -> top\n* [] Once. -> top\n- Done."
  expect turn(source) == "[A]"
  expect turn(source, [1]) == "A Once. Done."
}

test "a fallback's glue is told, unless it's only for the menu" {
  glued = each("<>", "[]<>", "<>[]", "<>[ <>]", "\u{200f}<>", "<> \u{200f}")
  expect turn("un\n* {glued}-> a\n== a\nlucky") == "unlucky"
  expect turn("un\n* [<>] -> a\n== a\nlucky") == "un / lucky"
  expect turn("un\n* <> [] lucky") == "un lucky"
}

test "spaces that the writer can't see don't hide a choice" {
  expect turn("\u{a0}\u{3000}* A") == "[A]"
  expect turn("* [ ] Fallback.") == "Fallback."
}

// Passages, jumps and visits

test "a story begins at its first line, and ends with its passage" {
  expect turn("== a\nOne.\n== b\nTwo.") == "One."
  expect turn("") == ""
}

test "a broken jump stops the story only when it's reached" {
  source = "* A\n* B -> unwritten"
  expect turn(source, [1]) == "A"
  expect turn(source, [2]) == "B / 2: broken jump: nothing is named 'unwritten'"
}

test "a condition decides whether a choice is offered" {
  source = ["- (top)", `* {key} Unlock. -> END`, "* (key) Take the key.", "- -> top"].join("\n")
  expect turn(source) == "[Take the key.]"
  expect turn(source, [1]) == "Take the key. / [Unlock.]"
}

test "a condition chooses text or a jump, and the current visit counts" {
  source = [
    "== hall",
    `{hall == 1: New|Old} hall{hall > 2: , at last. -> END}.`,
    "+ [Stay] -> hall",
  ].join("\n")
  expect turn(source) == "New hall. / [Stay]"
  expect turn(source, [1]) == "Old hall. / [Stay]"
  expect turn(source, [1, 1]) == "Old hall, at last."
}

test "a jump into the middle of a passage is a visit to it, unless it comes from inside" {
  source = [
    "-> stairs",
    "== hall",
    `- (stairs) {hall == 0: Never here.}{hall == 1: First time.}{hall == 2: Back again.}`,
    "+ [Stay] -> stairs",
    "+ [Go round] -> yard",
    "== yard",
    "-> stairs",
  ].join("\n")
  expect turn(source) == "First time. / [Stay] / [Go round]"
  expect turn(source, [1]) == "First time. / [Stay] / [Go round]"
  expect turn(source, [1, 2]) == "Back again. / [Stay] / [Go round]"
}

// Phrases

// What a line says on each of its first five visits, with commas between them.
fn five_visits(line: Str) -> Text {
  turns = List.filled_by(5, earlier => turn("== a\n{line}\n+ [On] -> a", List.filled(earlier, 1)))
  turns.join(",").replace(" / ", "").replace("[On]", "")
}

test "a phrase stops, cycles or falls silent" {
  expect five_visits(`{a|b|c}`) == "a,b,c,c,c"
  expect five_visits(`{&a|b|c}`) == "a,b,c,a,b"
  expect five_visits(`{!a||c}`) == "a,,c,,"
  expect five_visits(`{Note\: a|b: c}`) == "Note: a,b: c,b: c,b: c,b: c"
}

test "each phrase keeps its own place, and moves on only when it's told" {
  expect five_visits(`{&a|b}{&a|b|c}`) == "aa,bb,ac,ba,ab"
  expect five_visits(`{&{x|y|z}|b}`) == "x,b,y,b,z"
  expect five_visits(`{a > 2: {x|y}}`) == ",,x,y,y"
  expect five_visits(`{||||end -> END}on`) == "on,on,on,on,end"
}

test "a choice is told as its menu showed it, and is hidden while it has no text" {
  source = ["- (top)", `+ {Knock|Bang|Kick}.`, `+ [{!Listen}]`, "- -> top"].join("\n")
  expect turn(source) == "[Knock.] / [Listen]"
  expect turn(source, [1]) == "Knock. / [Bang.]"
}

// Sums and changes

test "a sum is told as a word, in prose or a menu" {
  source = [
    "VAR t = -12",
    "== a",
    `It's {t}°, or ( {t / 5} ).`,
    `+ Visit {a}[ or {a + 1}] -> a`,
    `+ [{t}]`,
  ].join("\n")
  expect turn(source) == "It's -12°, or (-2). / [Visit 1 or 2] / [-12]"
  expect turn(source, [1]) == "Visit 1 / It's -12°, or (-2). / [Visit 2 or 3] / [-12]"
}

test "a phrase that looks like a sum is still words" {
  expect turn("VAR n = 1\n" + `{n|2} {&n + 1} {!-n} {n = 2|}`) == "n n + 1 -n n = 2"
}

test "an error in a sum keeps the text so far, and offers no menu" {
  expect turn("One.\nTwo \{1 / 0} three. -> END\n* Go") == "One. Two / 2: this divides by zero"
  expect turn("One.\n* Go\n* {each(`Pay {100000 * 100000}`, `[{100000 * 100000}]`)}")
    == "One. / 3: a number here goes beyond a billion"
  expect turn(`{Fine.|{1 / 0}}`) == "Fine."
}

test "a sum at the start of a choice is its condition" {
  expect turn(["VAR n = 2", `* {n - 2} Hidden`, `* {n} {n} left`].join("\n")) == "[2 left]"
}

test "an error in a choice's condition names that choice, unless it's spent" {
  expect turn("One.\n* Go\n* \{1 / 0} {each("Stay", "-> END")}") == "One. / 3: this divides by zero"
  expect turn("- (a)\n* \{a * 600000000} Go -> a\n* Stay", [1]) == "Go / [Stay]"
}

test "changes act from left to right, each time that they're told" {
  expect five_visits("VAR n = 1\n" + `{n}:{n += n}{n -= a}{n = n * 2}{n}`)
    == "1:2,2:4,4:10,10:32,32:118"
  expect five_visits("VAR n = 0\n" + `{&{n += 10}|{n > 10: {n = 0}|{n -= 1}}}{n}`) == "10,9,19,0,10"
  expect turn("VAR n = 0\n" + `{&-> a}{n = 1}` + "\n- (a) \{n}") == "0"
}

test "a choice's change waits until it's taken" {
  source =
    ["VAR n = 5", "- (a)", `+ Pay {n}[] {n -= 1}`, "+ Wait", `+ [] {n = 0}`, "- -> a"].join("\n")
  expect turn(source, [2, 2]) == "Wait / [Pay 5] / [Wait]"
  expect turn(source, [2, 1]) == "Pay 5 / [Pay 4] / [Wait]"
}
