// Plays turns that go round in a loop, to see which are stopped, and with what text and error.
import ./player { turn }

const for_ever = "the story loops here for ever, with no choice to offer"
const too_long = "the story runs for over a million lines here, with no choice to offer"

// Plays a loop that has these lines in it, for at most 2,000 lines.
fn looped(body: Str) -> Text {
  turn("- (a)\n{body}\n- -> a\n== out\nOut.\nVAR x = 0\nVAR y = 0\nVAR z = 0", line_limit: 2000)
}

// Loops that end

test "a long loop that does end is played" {
  expect turn(`- (a) {a < 5000: -> a} Done.`) == "Done."
  expect turn(`- (a) {&` + "|".repeat(200) + `Done. -> END} -> a`) == "Done."
  expect turn("- (a)\n* \{a == 200} Go.\n- -> a") == "[Go.]"
  expect turn("- (a)\n+ [] \{a == 200: Done. -> END}\n- -> a") == "Done."
  expect turn("- (a)\n* \{{"|".repeat(200)}Go.}\n- -> a") == "[Go.]"
  expect turn("- (a)\n* [\{&\{a == 200: Go.}}]\n- -> a") == "[Go.]"
  expect turn("- (a)\n" + "* -> a\n".repeat(100) + "- Done.") == "Done."
}

test "a long run of jumps back, each to another line, isn't taken for a loop" {
  chain = List<Text>.filled_by(100, at => "- (r{at + 1}) -> r{at}")
  expect turn("-> r100\n- (r0) Done. -> END\n{chain.join("\n")}") == "Done."
}

test "a loop that variables end is played, however they come to steer it" {
  expect looped(
    each(
      `{x += 1}{x == 200: -> out}`,
      `{x == 200: -> out}{x += 1}`,
      `{z: -> out}{z = y}{y = x / 200}{x += 1}`,
      `{x += 1}{y = x / 200}{z = y}{z: -> out}`,
      `{x -= 1}{x > -200: |{y = 1}}{y: -> out}`,
      `{x = a / 200}{x: -> out}`,
      `{x = 200}{a > x: -> out}{x = 0}`,
      `{x += 2}{a + 200 < x: -> out}`,
      `{` + "|".repeat(200) + `{x = 1}}{x: -> out}`,
      "\{x += 1}\n+ \{x == 200} -> out",
      `+ [] {x += 1}{x == 200: -> out}`,
    )
  ) == "Out."
  expect looped("\{x += 1}\n+ [\{x == 200: \{x}}]") == "[200]"
}

// Endless loops

test "an endless loop is reported" {
  expect turn("- (a) -> a") == "1: {for_ever}"
  expect turn("- (top)\n* A\n- -> top", [1]) == "A / 3: {for_ever}"
  expect turn("- (top)\n+ -> top") == "2: {for_ever}"
  expect turn(`- (a) {&x|y|z} {&p|q} {a > 500: late} -> a`) == "x p / 1: {for_ever}"
}

test "an endless turn is told as far as the first line that it repeats" {
  // Earlier turns don't count, and nor does passing over a choice that's spent.
  expect turn("== a\nHall.\n* Look. -> a\n- Bare. -> a", [1])
    == "Look. / Hall. Bare. / 4: {for_ever}"

  // The line may be a fallback, or be in an earlier loop that did end.
  expect turn("- (a)\n* [] Once. -> b\n+ [] Again. -> b\n- (b) B. -> a")
    == "Once. B. / 4: {for_ever}"
  expect turn("- (a) One. \{a < 3: -> a}\n- (b) Two. -> b") == "One. / 2: {for_ever}"

  // What would have been glued on is left out.
  expect turn("In\n- (a) to ( <> -> a") == "In to ( / 2: {for_ever}"
}

test "an endless loop is reported promptly, whatever counts or cycles go on inside it" {
  cycles = [2, 3, 5, 7, 11, 13, 17, 19, 23].map(size => "\{&{"w|".repeat(size - 1)}}").join(" ")
  expect turn("- (a) {cycles} -> a") == "w w w w w w w w w / 1: {for_ever}"
  expect turn("- (a) -> a\n== draft\n* \{a > 999999999} Not yet.") == "1: {for_ever}"
}

test "a loop is endless once the variables that steer it repeat, whatever the others do" {
  expect looped(
    each(
      `{x = 1 - x}{x == 2: -> out}`,
      `{x < 50: {x += 1}|{x = 0}}{x == 51: -> out}`,
      `{x += 1}`,
      `{x += 1}{x > 5:}{y = 1 - y}{y == 2: -> out}`,
      `+ {y} Go[] {x > 5: -> out}{y = x}` + "\n" + `- {x += 1}`,
    )
  ).ends_with(for_ever)
  expect looped(`{x += 1}{x < 0: -> out}`) == "3: {too_long}"
}

test "a spent choice only counts as steering in a story with no variables" {
  source = "- (a)\n* \{a < 5000} Go\n- -> a"
  expect turn(source, [1], 1000) == "Go / 1: {too_long}"
  expect turn("{source}\nVAR n = 0", [1], 1000) == "Go / 3: {for_ever}"
}

// Loops with sums that may fail

test "a loop that a sum stops gets that sum's error, and all of its text" {
  zero = each(`{1 / 0}`, `{1 / b:}`)
  late = each("\{a == 200: {zero}}", "\{{"|".repeat(199)}{zero}}")
  expect turn("- (a) x {late} -> a\n== b") == "{"x ".repeat(200)}/ 1: this divides by zero"
  expect turn(`- (a) x {a * 5000000:} -> a`)
    == "{"x ".repeat(201)}/ 1: a number here goes beyond a billion"
}

test "a variable that doesn't steer a loop can still stop it with an error" {
  expect looped(`{x = x * 2 + 1}`) == "2: a number here goes beyond a billion"
  expect looped(`{x += 1}{y = 1}{x == 200: {y = 0}}{z = 1 / y}`) == "2: this divides by zero"
  expect looped(`{a == 200: {x = 1000000001}}`) == "2: a number here goes beyond a billion"
}

test "a loop is still endless if no sum has stopped it by the limit" {
  expect turn(`- (a) {a * 2} -> a`, line_limit: 1000) == "2 / 1: {for_ever}"
}
