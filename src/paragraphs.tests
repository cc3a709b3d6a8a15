import unicode
import ./plain_paragraphs

// Joins fragments that are written between bars, with / for a line break and // for a paragraph's.
pub fn joined(fragments: Str) -> List<Text> {
  join(fragments.split('|').map(part => fragment(part)))
}

fn fragment(part: Str) -> Fragment {
  match part {
    "/" => Fragment.line_break
    "//" => Fragment.paragraph_break
    "<>" => Fragment.glue
    else => Fragment.words(part)
  }
}

test "lines join with one space, and breaks make no empty paragraphs" {
  expect joined("  The \t door |/|/| creaks. ") == ["The door creaks."]
  expect joined("//|One.|//| |//|Two.|//") == ["One.", "Two."]
  expect joined("door|s") == ["doors"]
  expect joined("/| |//").is_empty()
}

test "glue cancels breaks, and keeps written spaces" {
  expect joined("un|<>|/|//|lucky") == ["unlucky"]
  expect joined("We ran|/|//|<>| home.") == ["We ran home."]
}

test "a special space or a joiner is kept between two words, and never becomes a plain space" {
  special = each("\u{a0}", "\u{3000}", "\u{200c}", "\u{200d}")
  expect joined("a|{special}|b") == ["a{special}b"]
  expect joined("a{special}|b{special}c|{special}?") == ["a{special}b{special}c{special}?"]
  expect joined("a|{special}|/|b|//|{special}") == ["a b"]
}

test "a special space is stray at either end of a paragraph, or beside a plain space" {
  expect joined("\u{a0}a \u{a0} b\u{3000} c\u{a0}|/|d\u{a0}") == ["a b c d"]
}

test "a direction mark that's alone in its fragment is only kept if it touches a word" {
  expect joined("\u{2067}|a|\u{2069}|/|b| \u{200f}|c") == ["\u{2067}a\u{2069} b \u{200f}c"]
  expect joined("a| |\u{200f}|/|b|//|\u{200f}|//|\u{200f}| c") == ["a b", "c"]
  expect joined("un|<>|\u{200f}|/|lucky") == ["un\u{200f}lucky"]
}

pub table Sample  | text: Str {
  word            | "word"
  padded          | " two  wörds\t"
  comma           | ","
  quote           | "\""
  empty_quotes    | "\"\""
  ending_quote    | "12\","
  bracket         | "("
  punctuated      | ") and ( so ["
  space           | " "
  no_break        | "\u{a0}"
  oddly_padded    | "\u{a0}1\u{a0}km \u{a0} off\u{3000}"
  joiner          | "\u{200d}"
  direction       | "\u{200f}"
  directions      | "\u{2069} \u{2067}"
  empty           | ""
  line_break      | "/"
  paragraph_break | "//"
  glue            | "<>"
}

// Which special spaces and direction marks are kept is left to the tests against the model.
fn without_spaces(text: Str) -> Text {
  blanks = " \u{a0}\u{3000}\u{200d}\u{200f}\u{2067}\u{2069}".char_list()
  text.chars.filter(c => not blanks.has(c)).map(c => "{c}").join("")
}

test "paragraphs are clean, and hold all of the text in order" (samples: List<Sample>) {
  paragraphs = joined(samples.map(sample => sample.text).join("|"))
  for text in paragraphs {
    expect without_spaces(text) != "" and text == unicode.trim(text) and not text.contains("  ")
    expect text.split(' ').all(word => word == unicode.trim(word))
  }

  written = samples.filter(sample => sample is not :line_break | :paragraph_break | :glue)
  expect without_spaces(paragraphs.join(""))
    == without_spaces(written.map(sample => sample.text).join("")).replace("\t", "")
}

test "words and paragraphs part just where the model's do" (samples: List<Sample>) {
  fragments = samples.map(sample => fragment(sample.text))
  expect join(fragments) == plain_paragraphs.join(fragments)
}

test "any three fragments between two words are joined as the model joins them" {
  samples = Sample.all.map(sample => fragment(sample.text))
  for first in samples {
    for second in samples {
      for third in samples {
        fragments: List<Fragment> = [:words("a"), first, second, third, :words("z")]
        expect (fragments, join(fragments)) == (fragments, plain_paragraphs.join(fragments))
      }
    }
  }
}

test "cutting a word in two, as braces do, changes nothing" (before: List<Sample>) {
  start = before.map(sample => sample.text).join("|")
  parts: List<Text> = ["a", ",", "...", "(", ")", "\"", "'", "’"]
  for left in parts {
    for right in parts {
      expect joined("{start}|/|{left}|{right}|/|z") == joined("{start}|/|{left}{right}|/|z")
    }
  }
}
