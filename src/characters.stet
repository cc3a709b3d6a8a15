// The kinds of character that parsing and printing have to agree on.
import unicode

// These keep right-to-left text, such as Hebrew and Arabic, in order. They're always called by
// their full name, since "marks" alone are the `*`, `+` and `-` that begin a line.
pub fn is_direction_mark(c: Char) -> Bool {
  c is '\u{200e}' | '\u{200f}' | '\u{61c}' | '\u{202a}'..='\u{202e}' | '\u{2066}'..='\u{2069}'
}

pub fn has_direction_mark(text: Str) -> Bool { text.chars.any(c => is_direction_mark(c)) }

// A zero-width character or a direction mark. It takes up no room, so it doesn't part two words.
pub fn is_invisible(c: Char) -> Bool {
  c is '\u{200b}'..='\u{200d}' | '\u{2060}' | '\u{feff}' or is_direction_mark(c)
}

pub fn is_blank(c: Char) -> Bool { c.is_space() or is_invisible(c) }

// Use this in place of `Str.is_blank`, which takes a direction mark for text.
pub fn is_all_blank(text: Str) -> Bool { text.chars.all(c => is_blank(c)) }

// An accent or a vowel sign that's stored after its letter.
pub fn is_accent(c: Char) -> Bool {
  unicode.category(c) is :nonspacing_mark | :spacing_mark | :enclosing_mark
}
