import ./paragraphs { Sample, joined }

test "punctuation closes up where fragments meet" {
  expect joined("You nod|/|, slowly ||.") == ["You nod, slowly."]
  expect joined("A key (| rusty |).") == ["A key (rusty)."]
  expect joined(`She says|/|"| Hello |" and|/|"goes".`) == [`She says "Hello" and "goes".`]
  expect joined(`A 6" nail.|/|"Ouch"|/|he says.`) == [`A 6" nail. "Ouch" he says.`]
  expect joined("Quoi ? Only|/|.5 left") == ["Quoi ? Only .5 left"]
}

test "punctuation that touches a word in the next fragment keeps the space before it" {
  expect joined("A| .|38| revolver") == ["A .38 revolver"]
  expect joined("She waits.|/|...|and| waits.") == ["She waits. ...and waits."]
  expect joined(`A 6" nail.|/|"|Ouch|," he says.`) == [`A 6" nail. "Ouch," he says.`]
}

test "the end of a quotation closes up, in single quotes or wherever it was opened" {
  expect joined("'Hello |,' she says.") == ["'Hello,' she says."]
  expect joined(`I think |," you say.`) == [`I think," you say.`]
  expect joined("「你好|/|。」") == ["「你好。」"]
}

test "an empty quotation keeps the spaces on both sides of it" {
  expect joined(`He said ""|/|and left.`) == [`He said "" and left.`]
  expect joined(`"Type|/|""|/|there."`) == [`"Type "" there."`]
}

const closing_samples = ",.;:!?…)]”’。、，；：！？」』）।\u{60c}\u{61b}\u{61f}"

test "each mark of punctuation closes up on its own side" {
  for mark in "([“‘¿¡„「『（".chars { expect joined("a|/|{mark}|/|z") == ["a {mark}z"] }
  for mark in closing_samples.chars { expect joined("a|/|{mark}|/|z") == ["a{mark} z"] }
}

test "closing punctuation closes up, whichever quotation mark follows it" {
  start = each("a", `"a`, `"a" b`, "'a")
  for mark in closing_samples.chars {
    for quote in `"'“”‘’«»‹›`.chars {
      expect joined("{start}|/|{mark}{quote}|/|z") == ["{start}{mark}{quote} z"]
    }
  }
}

test "whatever came before, a quotation after a closing mark is spaced as usual" (
  before: List<Sample>,
) {
  start = before.map(sample => sample.text).join("|")
  stems: List<Text> = ["is", "12", "שם", "٣", "cafe\u{301}", "किला", "is.\u{200f}", `"so`, `a"b`]
  for stem in stems + closing_samples.chars.map(mark => "{mark}") {
    for ending in ["", ",", ")…", "\u{a0}on"] {
      text = joined("{start}|/|{stem}\"{ending}|/|So|/|\"| Hello |\"|/|z").join("\n")
      expect (stem, ending, text.ends_with(` So "Hello" z`)) == (stem, ending, true)
    }
  }
}

test "any other straight quotation mark opens and closes by turns" {
  word = each(`a"b`, `6"x`, `."5`, `a"-é`, `("`, `-"`, `'"`, `"a`, `a""`)
  expect joined("{word} so|/|\"|/|z") == ["{word} so\" z"]
}
