import ./story { Story }

test "text wraps by its width on screen" {
  expect wrap("  1. ", "one two three", 12) == "  1. one two\n     three\n"
  expect wrap("", "éé éé 日本", 7) == "éé éé\n日本\n"
  expect wrap("  1. ", "too wide", 1) == "  1. too\n     wide\n"
  expect wrap("", "one two", 0) == "one two\n"
}

table Word   | text: Str    | columns: Int {
  letter     | "a"          | 1
  short      | "on,"        | 3
  long       | "lighthouse" | 10
  accented   | "e\u{301}é"  | 2
  wide       | "日本"       | 4
  unbroken   | "10\u{a0}km" | 5
  hyphenated | "to-do"      | 5
}

type Words = List<Word> where not it.is_empty()
type SmallWidth = Int where 0 <= it <= 30

// Starts a new row whenever the next word would stick out.
fn plainly_wrapped(prefix: Str, words: [Word], width: Width) -> Text {
  var text = prefix + words[0].text, column = prefix.size + words[0].columns
  for word in words[1..] {
    if width == 0 or column + 1 + word.columns <= width {
      text += " {word.text}"
      column += 1 + word.columns
    } else {
      text += "\n{" ".repeat(prefix.size)}{word.text}"
      column = prefix.size + word.columns
    }
  }

  text + "\n"
}

test "wrapping keeps every word whole, and fills each row" (words: Words, width: SmallWidth) {
  text = words.map(word => word.text).join(" ")
  for prefix in ["", "  1. ", "  10. "] {
    expect wrap(prefix, text, width) == plainly_wrapped(prefix, words, width)
  }
}

test "the largest width wraps nothing" {
  expect wrap("  1. ", "one two", Int.max_value()) == "  1. one two\n"
}

test "a turn has one blank line after each paragraph, and one after its menu" {
  parsed = Story.parse("One two\nthree.\n\n\n<>\n\nFour.\n\nFive.\n* Go on and on.\n* Stop.")
  expect turn(Player(parsed), 11)
    == "One two\nthree.Four.\n\nFive.\n\n  1. Go on\n     and\n     on.\n  2. Stop.\n\n"
}
