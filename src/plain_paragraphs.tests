// A slow model of joining fragments. It writes out each paragraph with a newline wherever a space
// parts two fragments, and then reads it again at each of those, to see whether the space stays.
import unicode
import ./paragraphs { Fragment }

const zero_width = "\u{200b}\u{200c}\u{200d}\u{2060}\u{feff}"

const direction_marks =
  "\u{200e}\u{200f}\u{61c}\u{202a}\u{202b}\u{202c}\u{202d}\u{202e}\u{2066}\u{2067}\u{2068}\u{2069}"

const closing: List<Char> = ",.;:!?…)]”’。、，；：！？」』）।\u{60c}\u{61b}\u{61f}".char_list()

fn is_unseen(c: Char) -> Bool {
  zero_width.contains("{c}") or direction_marks.contains("{c}")
}

// `spaces` is all that's been written since the last word, with a newline for each break.
pub fn join(fragments: [Fragment]) -> List<Text> {
  var paragraphs = List<Text>(), breaks = List<Fragment>(), spaces = ""
  for fragment in fragments {
    text: Text = match fragment {
      :words(written) => written
      :number(number) => "{number}"
      else => {
        breaks.push(fragment)
        if fragment != :glue { spaces += "\n" }
        continue
      }
    }

    if text.chars.all(c => c.is_space() or is_unseen(c)) {
      spaces += text
      continue
    }

    (leading, trailing) = text.cut_text(unicode.trim(text))
    spaces += leading
    words = text.words().map(word => unicode.trim(word)).filter(word => word != "").join(" ")
    if breaks.has(:glue) { breaks = [] }
    (ending, beginning) = kept_at_ends(spaces)
    if paragraphs.is_empty() or breaks.has(:paragraph_break) {
      if not paragraphs.is_empty() { paragraphs[paragraphs.size - 1] += ending }
      paragraphs.push(beginning + words)
    } else {
      is_parted = breaks.has(:line_break) or spaces.has(' ') or spaces.has('\t')
      seam = if is_parted { "{ending}\n{beginning}" } else { spaces.replace("\n", "") }
      paragraphs[paragraphs.size - 1] += seam + words
    }

    breaks = []
    spaces = trailing else ""
  }

  if not paragraphs.is_empty() { paragraphs[paragraphs.size - 1] += kept_at_ends(spaces).0 }
  paragraphs.map(paragraph => close_seams(paragraph))
}

// Returns what's kept at each end of the spaces between two words.
fn kept_at_ends(spaces: Str) -> (Text, Text) {
  (first, _) = unicode.split_prefix_where(spaces, c => is_unseen(c))
  (_, last) = unicode.split_suffix_where(spaces, c => is_unseen(c))
  (if_directed(first), if_directed(last))
}

fn if_directed(unseen: Str) -> Text {
  if unseen.chars.any(c => direction_marks.contains("{c}")) { unseen } else { "" }
}

fn close_seams(paragraph: Str) -> Text {
  var closed = ""
  for part in paragraph.split('\n') {
    if closed != "" and not closes_up(closed, part) { closed += " " }
    closed += part
  }

  closed
}

// Whether the word on the left is all opening punctuation, or the one on the right is closing
// punctuation that only has more of it, or quotation marks, after it.
fn closes_up(left: Str, right: Str) -> Bool {
  words = curl_quotes("{left} {right}").split(' ').list()
  seam = left.count(" ")
  next = words[seam + 1].char_list()
  is_quotation = right.starts_with("\"") and right.cut(' ').0.count("\"") > 1
  words[seam].chars.all(c => "([“‘¿¡„「『（".char_list().has(c))
    or (not is_quotation
      and closing.has(next[0])
      and next.all(c => (closing + "'“‘«»‹›".char_list()).has(c)))
}

// Straight quotation marks open and close by turns, apart from those that always close.
fn curl_quotes(text: Str) -> Text {
  var curled = "", latest = '”'
  for (at, c) in unicode.char_indices(text) {
    if c == '"' {
      latest = if latest == '“' or always_closes(text[..at], text[at..]) { '”' } else { '“' }
    }

    curled.push_char(if c == '"' { latest } else { c })
  }

  curled
}

fn always_closes(before: Str, after: Str) -> Bool {
  previous = before.char_list().last_where(c => not is_unseen(c)) else return false
  (rest_of_word, _) = unicode.split_prefix_where(after, c => not c.is_space())
  (is_alphanumeric(previous) or closing.has(previous))
    and not rest_of_word.chars.any(c => is_alphanumeric(c))
}

fn is_alphanumeric(c: Char) -> Bool { unicode.is_letter(c) or unicode.is_digit(c) }
