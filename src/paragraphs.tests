// Joins fragments that are written between bars, with / for a line break and // for a paragraph's.
fn joined(fragments: Str) -> List<Text> {
  join(fragments.split('|').map(part => match part {
    "/" => Fragment.line_break
    "//" => Fragment.paragraph_break
    "<>" => Fragment.glue
    else => Fragment.words(part)
  }))
}

test "lines join with one space, and breaks make no empty paragraphs" {
  expect joined("  The \t door |/|/| creaks. ") == ["The door creaks."]
  expect joined("//|One.|//| |//|Two.|//") == ["One.", "Two."]
  expect joined("door|s") == ["doors"]
  expect joined("/| |//").is_empty()
}

test "glue cancels breaks, and keeps written spaces" {
  expect joined("un|<>|/|//|lucky") == ["unlucky"]
  expect joined("We ran|/|//|<>| home.") == ["We ran home."]
}

test "punctuation closes up where fragments meet" {
  expect joined("You nod|/|, slowly ||.") == ["You nod, slowly."]
  expect joined("A key (| rusty |).") == ["A key (rusty)."]
  expect joined(`She says|/|"| Hello |" and|/|"goes".`) == [`She says "Hello" and "goes".`]
  expect joined(`A 6" nail.|/|"Ouch"|/|he says.`) == [`A 6" nail. "Ouch" he says.`]
  expect joined("Quoi ? Only|/|.5 left") == ["Quoi ? Only .5 left"]
}

table Sample      | text: Str {
  word            | "word"
  padded          | " two  wörds\t"
  comma           | ","
  quote           | "\""
  bracket         | "("
  space           | " "
  empty           | ""
  line_break      | "/"
  paragraph_break | "//"
  glue            | "<>"
}

test "paragraphs are clean, and hold all of the text in order" (samples: List<Sample>) {
  paragraphs = joined(samples.map(sample => sample.text).join("|"))
  for text in paragraphs {
    expect not text.is_empty() and text == text.trim() and not text.contains("  ")
  }

  written = samples.filter(sample => sample is not :line_break | :paragraph_break | :glue)
  expect paragraphs.join("").replace(" ", "")
    == written.map(sample => sample.text).join("").replace(" ", "").replace("\t", "")
}
