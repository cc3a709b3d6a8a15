// Joins the fragments of text that a story produces into clean paragraphs.
import unicode
import ./characters { has_direction_mark, is_all_blank, is_invisible }
import ./punctuation { Word }

pub type Fragment =
  | words(Str)  // This is borrowed from the story, so a loop doesn't copy its prose on each lap.
  | number(Int)
  | line_break  // This becomes a space.
  | paragraph_break
  | glue  // This cancels the breaks on both sides of it, but keeps written spaces.

// What has come since the last word.
data Gap {
  blanks: Text = "",  // If the gap doesn't separate its words, all of these are printed.
  breaks: Breaks? = none,
  has_paragraph_break: Bool = false,
  has_glue: Bool = false,
}

// Where a gap's first and last breaks came, as offsets into its blanks.
data Breaks { first: Size, last: Size }

// Keeps the memory that the blanks had, since a turn may have millions of gaps.
fn Gap.clear(edit self) {
  @blanks.clear()
  self = Gap { blanks: replace(edit @blanks, "") }
}

fn Gap.add_break(edit self) {
  @breaks = Breaks { first: @breaks?.first else @blanks.size, last: @blanks.size }
}

fn Gap.separates_paragraphs(self) -> Bool { @has_paragraph_break and not @has_glue }

// Only a plain space counts here, so that a special one, such as a no-break space, is kept.
fn Gap.separates_words(self) -> Bool {
  (@breaks is not none and not @has_glue) or @blanks.bytes.any(byte => byte.is_space())
}

// What a gap that does separate its words leaves on the end of the one before it.
fn Gap.kept_on_last_word(self) -> Str {
  if @blanks.is_ascii() { return "" }  // Most gaps are, and this is quicker.
  unbroken = @blanks[..(@breaks?.first else @blanks.size)]
  (touching, _) = unicode.split_prefix_where(unbroken, c => is_invisible(c))
  if has_direction_mark(touching) { touching } else { "" }
}

// What it leaves on the start of the one after it.
fn Gap.kept_on_next_word(self) -> Str {
  if @blanks.is_ascii() { return "" }
  unbroken = @blanks[(@breaks?.last else 0)..]
  (_, touching) = unicode.split_suffix_where(unbroken, c => is_invisible(c))
  if has_direction_mark(touching) { touching } else { "" }
}

data Paragraph { words: List<Word> = [] }

// Call this once nothing more will be joined to the last word.
fn Paragraph.end_word(edit self, gap: Gap) {
  if edit @words.last() is some(word) { word.text += gap.kept_on_last_word() }
}

fn Paragraph.add(edit self, gap: Gap, fragment: Str) {
  is_separate = gap.separates_words()
  if is_separate { @end_word(gap) }
  var begins_fragment = true
  for padded in fragment.words() {
    text = unicode.trim(padded)
    if text.is_empty() { continue }
    if begins_fragment and not is_separate and not @words.is_empty() {
      @words[@words.size - 1].text += gap.blanks + text
    } else {
      kept = if begins_fragment { gap.kept_on_next_word() } else { "" }
      @words.push(Word { text: kept + text, begins_fragment })
    }

    begins_fragment = false
  }
}

pub spec fn has_words(fragments: [Fragment]) -> Bool {
  any fragment in fragments {
    fragment is :number(_) or (fragment is :words(text) and not is_all_blank(text))
  }
}

fn end_paragraph(edit paragraphs: List<Paragraph>, gap: Gap) {
  if edit paragraphs.last() is some(paragraph) { paragraph.end_word(gap) }
}

// Adds text that isn't blank, and begins a new gap after it.
fn add_words(edit paragraphs: List<Paragraph>, edit gap: Gap, text: Str) {
  (leading, rest) = unicode.split_prefix_where(text, c => c.is_space())
  (words, trailing) = unicode.split_suffix_where(rest, c => c.is_space())
  gap.blanks.add(leading)
  if paragraphs.is_empty() or gap.separates_paragraphs() {
    end_paragraph(edit paragraphs, gap)
    paragraphs.push(Paragraph {})
  }

  paragraphs[paragraphs.size - 1].add(gap, words)
  gap.clear()
  gap.blanks.add(trailing)
}

pub fn join(fragments: [Fragment]) -> List<Text> {
  claim result.is_empty() == not has_words(fragments)
  claim if not fragments.has(:paragraph_break) { result.size <= 1 }

  var paragraphs = List<Paragraph>(), gap = Gap {}
  for at, fragment in fragments {
    invariant paragraphs.is_empty() == not has_words(fragments[..at])

    // The proof is found without this, but only by a long search.
    invariant if not fragments.has(:paragraph_break) {
      paragraphs.size <= 1 and not gap.has_paragraph_break
    }

    match fragment {
      :line_break => gap.add_break()
      :paragraph_break => {
        gap.has_paragraph_break = true
        gap.add_break()
      }
      :glue => gap.has_glue = true
      :words(text) if is_all_blank(text) => gap.blanks.add(text)
      :words(text) => add_words(edit paragraphs, edit gap, text)
      :number(number) => add_words(edit paragraphs, edit gap, "{number}")
    }
  }

  end_paragraph(edit paragraphs, gap)
  paragraphs.map(paragraph => punctuation.spaced(paragraph.words))
}
