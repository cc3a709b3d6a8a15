// A saved list of choices. Each line is a menu's number, a choice's text, or both, as in `2. Run`.
import unicode
import ./characters
import ./story { Problem }

pub data Entry { line: Int, pick: Pick }
pub type Pick = number(Int) | text(Text) | both(Int, Text)

const byte_order_mark = "\u{feff}"

// At the start of an entry's line, this turns it into a comment.
pub const undone_mark = "// undone: "

pub fn parse(source: Str) -> List<Entry> uses nothing {
  var entries = List<Entry>()
  for index, whole in source.trim_prefix(byte_order_mark).lines() {
    content = whole.trim()
    if content.is_empty() or content.starts_with("//") { continue }
    entries.push(Entry { line: index + 1, pick: parse_pick(content) })
  }

  entries
}

// Returns the offset of the line that has the list's last entry.
pub fn last_entry_start(source: Str) -> Size? {
  line = (try parse(source).last()).line
  var start = source.size - source.trim_prefix(byte_order_mark).size
  for _ in 1..line { start += source[start..].find_or_end('\n') + 1 }
  start
}

pub fn parse_pick(content: Str) -> Pick {
  (digits, rest) = content.cut_text(". ")
  number = digits.to_int() else return :text(content)

  // No menu numbers a choice as +1 or 007.
  if digits != "{number}" { return :text(content) }
  if rest is some(text) { :both(number, text.trim()) } else { :number(number) }
}

pub fn format_pick(index: Size, text: Str) -> Text { "{index + 1}. {text}" }

// A choice's own text may look like a number, or begin with one.
fn Pick.whole_text(self) -> Text {
  match self {
    :number(number) => "{number}"
    :text(text) => text
    :both(number, text) => "{number}. {text}"
  }
}

// Returns the pick's index in a menu. The text counts for more than the number, so that a list
// still takes the same path after the writer has added or moved choices.
pub fn Pick.index_in(self, menu: [Text]) -> Size? {
  claim if result is some(index) { index < menu.size }

  // A choice that was saved with its text is never mistaken for one that says something else.
  claim if self is :text(text) | :both(_, text) {
    wanted = if menu.has(text) { text } else { @whole_text() }
    if result is some(index) { menu[index] == wanted } else { not menu.has(wanted) }
  }

  // No choice's own text is refused.
  claim if menu.has(@whole_text()) { result is not none }

  // A typed number, and the entry that's saved for it, find the same choice, even among twins.
  claim every index, shown in menu {
    if (self is :number(number) and number == index + 1)
        or (self is :both(saved, text) and saved == index + 1 and text == shown) {
      result == index
    }
  }

  match self {
    :number(number) if 1 <= number <= menu.size => number - 1
    :both(number, text) if 1 <= number <= menu.size and menu[number - 1] == text => number - 1
    :both(_, text) if menu.has(text) => menu.find(text)
    else => menu.find(@whole_text())
  }
}

// An older save may have direction marks that its menu no longer shows, as from `* <U+200F>[Go]`.
fn Pick.index_by_sight(self, menu: [Text]) -> Size? {
  :both(number, text) = self else return none
  if not characters.has_direction_mark(text) { return none }
  Pick.both(number, as_seen(text)).index_in(menu.map(shown => as_seen(shown)))
}

fn as_seen(text: Str) -> Text {
  var visible = ""
  for c in text.chars {
    if not characters.is_invisible(c) { visible.push_char(c) }
  }

  unicode.words(visible).join(" ")
}

// Finds the entry as `index_in` does, or else by sight, if it was saved with a direction mark.
// Fails with the reason if it isn't on the menu.
pub fn Entry.find_in(self, menu: [Text]) -> Size {
  if (@pick.index_in(menu) else @pick.index_by_sight(menu)) is some(index) { return index }

  message = match @pick {
    _ if menu.is_empty() => "the story ended before this choice"
    :number(number) => "the menu has no choice {number}"
    :text(text) | :both(_, text) => "the menu has no choice '{text}'"
  }

  fail Problem { line: @line, message }
}

test "a line is a number, a text or both" {
  expect parse("// note\n2\n\n Run. Now \r\n1. 2. Go") == [
    Entry { line: 2, pick: :number(2) },
    Entry { line: 4, pick: :text("Run. Now") },
    Entry { line: 5, pick: :both(1, "2. Go") },
  ]
}

test "marking the last entry as undone leaves just the others, however the list is laid out" {
  shapes = ["", "\t2. é // x ", "undo", "// undone: 1", "\u{feff}", "a\rb"]
  written = [each(shapes), each(shapes), each(shapes)]
  var source = each("", byte_order_mark) + written.join(each("\n", "\r\n"))
  var entries = parse(source)
  while entries.pop() is not none {
    source.insert(try last_entry_start(source), undone_mark)
    expect parse(source) == entries
  }

  expect last_entry_start(source) is none
}

test "the text finds a choice that has moved, and the number settles a tie" {
  menu: List<Text> = ["Wait", "Run", "Run"]
  expect Pick.both(1, "Run").index_in(menu) == 1
  expect Pick.both(3, "Run").index_in(menu) == 2
  expect Pick.both(1, "Hide").index_in(menu) is none
  expect Pick.number(each(-1, 0, 4)).index_in(menu) is none
}

test "a saved choice reads back as it was written" (index: u16, words: List<Text>) {
  // A menu shows its words with single spaces between them.
  text = "{words.join(" ")} .".words().list().join(" ")
  expect parse(format_pick(index, text)) == [Entry { line: 1, pick: :both(Int(index) + 1, text) }]
}

test "a choice's text finds it, unless it's also a choice's number or saved entry" {
  texts: List<Text> = ["Go", "1", "2", "3", "0", "-1", "+1", "01", "1.", "1. Go", "2. Go", "3. Go"]
  for first in texts {
    for second in texts {
      menu: List<Text> = [first, second]
      for text in menu {
        numbered = ["1", "2"].find(text) else menu.find_where(other => text.ends_with(". {other}"))
        expect (menu, parse_pick(text).index_in(menu)) == (menu, numbered else menu.find(text))
      }
    }
  }
}
