// A slow model of joining fragments. It writes out each paragraph with a newline wherever a space
// parts two fragments, and then reads it again at each of those, to see whether the space stays.
import unicode
import ./paragraphs { Fragment }

pub fn join(fragments: [Fragment]) -> List<Text> {
  var paragraphs = List<Text>(), breaks = List<Fragment>(), spaces = ""
  for fragment in fragments {
    text: Text = match fragment {
      :words(written) => written
      :number(number) => "{number}"
      else => {
        breaks.push(fragment)
        continue
      }
    }

    if text.is_blank() {
      spaces += text
      continue
    }

    (leading, trailing) = text.cut_text(unicode.trim(text))
    spaces += leading
    words = text.words().map(word => unicode.trim(word)).filter(word => word != "").join(" ")
    if breaks.has(:glue) { breaks = [] }
    if paragraphs.is_empty() or breaks.has(:paragraph_break) {
      paragraphs.push(words)
    } else {
      edit paragraph = paragraphs[paragraphs.size - 1]
      if breaks.has(:line_break) or spaces.has(' ') or spaces.has('\t') { spaces = "\n" }
      paragraph += spaces + words
    }

    breaks = []
    spaces = trailing else ""
  }

  paragraphs.map(paragraph => close_seams(paragraph))
}

fn close_seams(paragraph: Str) -> Text {
  var closed = ""
  for part in paragraph.split('\n') {
    if closed != "" and not closes_up(closed, part) { closed += " " }
    closed += part
  }

  closed
}

// Whether the word on the left is all opening punctuation, or the one on the right is closing
// punctuation that only has more of it, or quotation marks, after it.
fn closes_up(left: Str, right: Str) -> Bool {
  words = curl_quotes("{left} {right}").split(' ').list()
  seam = left.count(" ")
  closing = ",.;:!?…)]”’。、，；：！？」』）।\u{60c}\u{61b}\u{61f}".char_list()
  next = words[seam + 1].char_list()
  is_quotation = right.starts_with("\"") and right.cut(' ').0.count("\"") > 1
  words[seam].chars.all(c => "([“‘¿¡„「『（".char_list().has(c))
    or (not is_quotation
      and closing.has(next[0])
      and next.all(c => (closing + "'“‘«»‹›".char_list()).has(c)))
}

// Straight quotation marks open and close by turns.
fn curl_quotes(text: Str) -> Text {
  var curled = ""
  for at, part in text.split('"').list() {
    if at > 0 {
      curled += if at % 2 == 1 { "“" } else { "”" }
    }

    curled += part
  }

  curled
}
