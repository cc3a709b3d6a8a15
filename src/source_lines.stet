// Splits a story's source into lines, and takes out its comments and blank lines.
import unicode
import ./characters { is_all_blank }
import ./margins
import ./mistakes { Mistake }
import ./variables

// `content` isn't blank, and has no comment or outer spaces.
pub data SourceLine { number: Int, content: Str, follows_blank: Bool }

pub data SourceLines { story: List<SourceLine> = [], declarations: List<SourceLine> = [] }

pub fn split(source: Str, edit found: List<Mistake>) -> SourceLines {
  var kept = SourceLines {}, follows_blank = false
  for index, whole in source.trim_prefix("\u{feff}").lines() {
    number = index + 1
    if has_control(whole) {
      found.push(Mistake { line: number, reason: :control_character })
    }

    line = SourceLine { number, content: unicode.trim(without_comment(whole)), follows_blank }
    if is_all_blank(whole) {
      follows_blank = true
    } else if variables.is_declaration(line.content) {
      kept.declarations.push(line)
    } else if not is_all_blank(line.content) {
      kept.story.push(line)
      follows_blank = false
    }
  }

  kept
}

fn has_control(line: Str) -> Bool {
  line.chars.any(c => c != '\t' and Int(c) is 0..=31 | 127..=159)
}

// A comment has to begin a word, so that a web address can be part of the prose.
fn without_comment(line: Str) -> Str {
  if not line.contains("//") { return line }  // Most lines have none, and this is much quicker.
  var begins_word = true
  for (at, c) in unicode.char_indices(line) {
    if begins_word and line.bytes[at..].starts_with("//") {
      return margins.trim_trailing(line[..at])
    }

    if not characters.is_invisible(c) { begins_word = c.is_space() }
  }

  line
}
