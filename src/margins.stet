// Finds where a line's prose begins and ends. The blanks between it and the syntax are its margins,
// which aren't printed. But a direction mark that touches the prose is part of it.
import scan { Scanner }
import unicode
import ./characters { has_direction_mark, is_blank, is_direction_mark, is_invisible }
import ./syntax

// Skips the margin that follows a line's marks, name and condition.
pub fn skip_leading(edit input: Scanner) {
  (blanks, rest) = unicode.split_prefix_where(input.rest, c => is_blank(c))
  if rest.is_empty() or ["[", "<>", "->"].any(symbol => rest.starts_with(symbol)) {
    return syntax.skip_blanks(edit input)  // There's no prose for them to touch.
  }

  (loose, _) = unicode.split_suffix_where(blanks, c => is_invisible(c))
  _ = input.eat(loose)
  _ = input.eat_chars_while(c => is_invisible(c) and not is_direction_mark(c))
}

// Drops the margin that comes before a jump or a comment. That's all the blanks that don't touch
// the prose if a direction mark is among them, and otherwise just the plain spaces at the end.
pub fn trim_trailing(text: Str) -> Str {
  (_, blanks) = unicode.split_suffix_where(text, c => is_blank(c))
  (_, loose) = unicode.split_prefix_where(blanks, c => is_invisible(c))
  if has_direction_mark(loose) { text.trim_suffix(loose) } else { text.trim_end() }
}
