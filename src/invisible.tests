// Puts characters that a writer can't see into stories.
import unicode
import ./paragraphs
import ./player { Player }
import ./story { Story }

const zero_width: List<Text> = ["\u{200b}", "\u{200c}", "\u{200d}", "\u{2060}", "\u{feff}"]

fn as_seen(text: Str) -> Text {
  var seen: Text = text
  for unseen in zero_width { seen = seen.replace(unseen, "") }
  seen
}

fn seen_words(text: Str) -> List<Text> { unicode.words(as_seen(text)).map(word => "{word}") }

// Every text of up to this many parts.
fn texts_of(parts: [Text], count: Int) -> List<Text> {
  if count == 0 { return [""] }
  [""] + texts_of(parts, count - 1).flat_map(rest => parts.map(first => first + rest))
}

test "a line prints every word that's seen, up to the first that begins with //" {
  unseen = each(zero_width)
  for line in texts_of(["a:", "//", " ", "\u{a0}", unseen], 5) {
    words = seen_words(line)
    comment = words.find_where(word => word.starts_with("//")) else words.size
    parsed = Story.parse(line)
    printed = paragraphs.join(Player(parsed).told).join(" ")
    expect (line, seen_words(printed)) == (line, copy words[..comment])
  }
}
