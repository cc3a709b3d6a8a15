// Puts spaces between a paragraph's words, guessing which way each piece of punctuation faces.
import unicode
import ./characters

// A word may run on over several fragments.
pub data Word { text: Text, begins_fragment: Bool }

// Punctuation only closes up where two fragments meet. Inside one, the writer's spacing stands.
pub fn spaced(words: [Word]) -> Text {
  var text = "", follows_opener = false, is_quote_open = false
  for word in words {
    closes_up = word.begins_fragment and (follows_opener or word.is_closer(is_quote_open))
    if not closes_up and not text.is_empty() { text.push(' ') }
    text.add(word.text)
    follows_opener = word.is_opener(is_quote_open)
    if not word.text.has('"') { continue }

    // A special space parts two words too.
    for part in unicode.words(word.text) { is_quote_open = leaves_quote_open(part, is_quote_open) }
  }

  text
}

fn is_opening(c: Char) -> Bool {
  c is '(' | '[' | '“' | '‘' | '„' | '¿' | '¡' | '「' | '『' | '（'
}

fn is_closing(c: Char) -> Bool {
  c is ',' | '.' | ';' | ':' | '!' | '?' | '…' | ')' | ']' | '”' | '’'
    or c is '。' | '、' | '，' | '；' | '：' | '！' | '？' | '」' | '』' | '）' | '।'
    or c is '\u{60c}' | '\u{61b}' | '\u{61f}'  // Arabic's comma, semicolon and question mark.
}

fn is_quote(c: Char) -> Bool {
  c is '"' | '\'' | '“' | '”' | '‘' | '’' | '«' | '»' | '‹' | '›'
}

// Of two straight quotation marks in one word, one opens and the other closes.
fn Word.has_quote_pair(self) -> Bool { @text.count("\"") > 1 }

fn Word.is_opener(self, is_quote_open: Bool) -> Bool {
  @text.chars.all(c => is_opening(c) or (c == '"' and not is_quote_open)) and not @has_quote_pair()
}

// Any quotation mark closes if it comes after closing punctuation, as in `,'` or `.»`.
fn Word.is_closer(self, is_quote_open: Bool) -> Bool {
  (closing, _) = unicode.split_prefix_where(@text, c => is_closing(c))
  closes_quote = @text.starts_with("\"") and is_quote_open and not @has_quote_pair()
  (not closing.is_empty() or closes_quote) and @text.chars.all(c => is_closing(c) or is_quote(c))
}

// Straight quotation marks open and close by turns. But one that follows a letter, a digit or
// closing punctuation, with no letter or digit later in its word, always closes, as in `is."` and
// `12",`.
fn leaves_quote_open(word: Str, was_open: Bool) -> Bool {
  (stem, tail) =
    unicode.split_suffix_where(word, c => not unicode.is_letter(c) and not unicode.is_digit(c))
  var is_open = if stem.count("\"") % 2 == 1 { not was_open } else { was_open }
  var must_close = not stem.is_empty()
  for c in tail.chars {
    if c == '"' { is_open = not is_open and not must_close }
    if not characters.is_invisible(c) and not characters.is_accent(c) { must_close = is_closing(c) }
  }

  is_open
}
