// Makes a writer's slips in the example story. Unlike generated stories, these are often malformed.
import random
import ./checker
import ./player { Player }
import ./prose
import ./story { Story }
import ./transcript

const example: [u8] = embed "../examples/lighthouse.story"
const strays = `* + - == ( ) [ ] { } {& {! {oil} {oil: | : <> -> ->shore ->x \ // " , ()`

fn with_slips(edit rng: random.Rng) -> Text {
  var text = example.utf8_lossy()
  insertions = strays.words().list() + ["", "", "\n", "\n* ", "\n- "]
  for _ in 0..=rng.below(3) {
    at = rng.below(text.size - 8)
    text = text[..at] + insertions[rng.below(insertions.size)] + text[at + rng.below(8)..]
  }

  text
}

test "a story with slips is refused, or plays cleanly and only breaks where the check says" {
  set_time_limit(120s)
  var rng = random.new(1), playable = 0
  for _ in 0..1500 {
    parsed = Story.parse(with_slips(edit rng))
    listed = checker.problems(parsed)
    expect parsed.mistakes.all(mistake => listed.has(mistake))
    if not parsed.mistakes.is_empty() { continue }
    playable += 1

    // Neither the player nor the check would see a jump in a menu's text.
    for line in parsed.lines {
      if line.role is :choice(choice) { expect prose.jumps(choice.lead + choice.menu_only) == [] }
    }

    var reader = Player(parsed)
    for _ in 0..20 {
      text = transcript.turn(reader, 0)
      expect not text.contains(" \n") and not text.contains("\n\n\n")
      if reader.menu.is_empty() { break }
      reader.choose(rng.below(reader.menu.size))
    }

    if reader.problem is some(problem) and problem.message.starts_with("broken jump") {
      expect listed.has(problem)
    }
  }

  // The slips have to stay varied, or they'd test little.
  expect 300 < playable < 1200
}
