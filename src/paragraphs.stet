// Joins the fragments of text that a story produces into clean paragraphs.
import unicode
import ./characters { has_direction_mark, looks_blank }
import ./punctuation { Word }

pub type Fragment =
  | words(Str)  // This is borrowed from the story, so a loop doesn't copy its prose on each lap.
  | number(Int)
  | line_break  // This becomes a space.
  | paragraph_break
  | glue  // This cancels the breaks on both sides of it, but keeps written spaces.

// What has come since the last word.
data Gap {
  has_space: Bool = false,
  has_line_break: Bool = false,
  has_paragraph_break: Bool = false,
  has_glue: Bool = false,
  // No-break spaces, zero-width joiners and the like. They're kept if nothing else parts the words.
  special: Text = "",
  // The invisible characters that touch the last word. This is set at the first space or break.
  ending: Text? = none,
  // Those that have come since the latest space or break, and so may touch the next word.
  invisible: Text = "",
}

fn Gap.add(edit self, blanks: Str) {
  if blanks.bytes.any(byte => byte.is_space()) { @has_space = true } else { @special.add(blanks) }
  for c in blanks.chars {
    if c.is_space() { @part() } else { @invisible.push_char(c) }
  }
}

fn Gap.part(edit self) {
  if @ending is none { @ending = @invisible }
  @invisible.clear()
}

// Of the invisible characters between two words that are parted, just these are printed.
fn Gap.marks_on_last_word(self) -> Str {
  touching = @ending else @invisible
  if has_direction_mark(touching) { touching } else { "" }
}

fn Gap.marks_on_next_word(self) -> Str {
  if has_direction_mark(@invisible) { @invisible } else { "" }
}

fn Gap.separates_paragraphs(self) -> Bool { @has_paragraph_break and not @has_glue }
fn Gap.separates_words(self) -> Bool { @has_space or (@has_line_break and not @has_glue) }

data Paragraph { words: List<Word> = [] }

// Call this once nothing more will be joined to the last word.
fn Paragraph.end_word(edit self, gap: Gap) {
  if edit @words.last() is some(word) { word.text += gap.marks_on_last_word() }
}

fn Paragraph.add(edit self, gap: Gap, fragment: Str) {
  if gap.separates_words() { @end_word(gap) }
  var begins_fragment = true
  for padded in fragment.words() {
    text = unicode.trim(padded)
    if text.is_empty() { continue }
    if begins_fragment and not gap.separates_words() and not @words.is_empty() {
      @words[@words.size - 1].text += gap.special + text
    } else {
      marks = if begins_fragment { gap.marks_on_next_word() } else { "" }
      @words.push(Word { text: marks + text, begins_fragment })
    }

    begins_fragment = false
  }
}

pub spec fn has_words(fragments: [Fragment]) -> Bool {
  any fragment in fragments {
    fragment is :number(_) or (fragment is :words(text) and not looks_blank(text))
  }
}

fn end_paragraph(edit paragraphs: List<Paragraph>, gap: Gap) {
  if edit paragraphs.last() is some(paragraph) { paragraph.end_word(gap) }
}

// Adds text that isn't blank, and begins a new gap after it.
fn add_words(edit paragraphs: List<Paragraph>, edit gap: Gap, text: Str) {
  (leading, rest) = unicode.split_prefix_where(text, c => c.is_space())
  (words, trailing) = unicode.split_suffix_where(rest, c => c.is_space())
  gap.add(leading)
  if paragraphs.is_empty() or gap.separates_paragraphs() {
    end_paragraph(edit paragraphs, gap)
    paragraphs.push(Paragraph {})
  }

  paragraphs[paragraphs.size - 1].add(gap, words)
  gap = Gap {}
  gap.add(trailing)
}

pub fn join(fragments: [Fragment]) -> List<Text> {
  claim result.is_empty() == not has_words(fragments)
  claim if not fragments.has(:paragraph_break) { result.size <= 1 }

  var paragraphs = List<Paragraph>(), gap = Gap {}
  for at, fragment in fragments {
    invariant paragraphs.is_empty() == not has_words(fragments[..at])

    // The proof is found without this, but only by a long search.
    invariant if not fragments.has(:paragraph_break) {
      paragraphs.size <= 1 and not gap.has_paragraph_break
    }

    match fragment {
      :line_break => {
        gap.has_line_break = true
        gap.part()
      }
      :paragraph_break => {
        gap.has_paragraph_break = true
        gap.part()
      }
      :glue => gap.has_glue = true
      :words(text) if looks_blank(text) => gap.add(text)
      :words(text) => add_words(edit paragraphs, edit gap, text)
      :number(number) => add_words(edit paragraphs, edit gap, "{number}")
    }
  }

  end_paragraph(edit paragraphs, gap)
  paragraphs.map(paragraph => punctuation.spaced(paragraph.words))
}
