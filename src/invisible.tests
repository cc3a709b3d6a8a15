// Puts characters that a writer can't see into stories.
import random
import unicode
import ./author
import ./checker
import ./paragraphs
import ./player { Player }
import ./story { Story }
import ./texts { texts_of }

const zero_width: List<Text> = ["\u{200b}", "\u{200c}", "\u{200d}", "\u{2060}", "\u{feff}"]

const direction_marks: List<Text> = "\u{200e}\u{200f}\u{61c}\u{202a}\u{202b}\u{202c}\u{202d}\u{202e}\u{2066}\u{2067}\u{2068}\u{2069}".chars.map(
  c => "{c}"
)

const invisibles: List<Text> = zero_width + direction_marks

fn as_seen(text: Str) -> Text {
  var seen: Text = text
  for unseen in invisibles { seen = seen.replace(unseen, "") }
  seen
}

fn seen_words(text: Str) -> List<Text> { unicode.words(as_seen(text)).map(word => "{word}") }

test "a line prints every word that's seen, up to the first that begins with //" {
  unseen = each(invisibles)
  for line in texts_of(["a:", "//", " ", "\u{a0}", unseen], 5) {
    words = seen_words(line)
    comment = words.find_where(word => word.starts_with("//")) else words.size
    parsed = Story.parse(line)
    printed = paragraphs.join(Player(parsed).told).join(" ")
    expect (line, seen_words(printed)) == (line, copy words[..comment])
  }
}

// Whether the line has no name, number, escape or symbol that runs across this offset. Each of the
// marks that begin a line stands by itself.
fn is_seam(line: Str, at: Size) -> Bool {
  if at == 0 or at == line.size or line.bytes[..=at].all(byte => "*+-= ".has(byte)) { return true }
  pair = line.bytes[at - 1..=at]
  symbols = `-> <> // <= >= == != += -= {& {! \/`
  not pair.all(byte => byte > 127 or byte.is_letter() or byte.is_digit())
    and not symbols.words().any(symbol => symbol.bytes == pair)
}

fn sprinkled(line: Str, edit rng: random.Rng) -> Text {
  var text = ""
  for (at, c) in unicode.char_indices("{line}\n") {
    while is_seam(line, at) and rng.below(4) == 0 { text += invisibles[rng.below(invisibles.size)] }

    text.push_char(c)
  }

  text
}

// Plays a story, and returns what's seen of each paragraph and choice, and the lines of its menus.
fn seen_game(parsed: Story) -> List<Text> {
  var seen = List<Text>(), reader = Player(parsed, 200), rng = random.new(1)
  for _ in 0..20 {
    for text in paragraphs.join(reader.told) { seen.push(seen_words(text).join("")) }
    for offer in reader.menu { seen.push("{offer.line}. {seen_words(offer.text).join("")}") }
    if reader.problem is some(problem) { seen.push("{problem.line}: {problem.message}") }
    if reader.menu.is_empty() { break }
    reader.choose(rng.below(reader.menu.size))
  }

  seen
}

test "invisible characters change no menu, path, word or paragraph of a generated story" {
  set_time_limit(120s)
  subject = each(author.Subject.visits, :both)
  for seed in 0..200 {
    var rng = random.new(u64(seed)), source = ""
    for line in author.draft(seed, subject).source.lines() {
      comment = if line != "" and rng.below(4) == 0 { " // -> note" } else { "" }
      written = if rng.below(2) == 0 { line.replace("* *", "**") } else { "{line}" }
      source += sprinkled(written + comment, edit rng)
    }

    plain = Story.parse(as_seen(source))
    odd = Story.parse(source)
    expect (source, checker.problems(odd)) == (source, checker.problems(plain))
    expect (source, seen_game(odd)) == (source, seen_game(plain))
  }
}

// The words that have a letter, with all that touches them.
fn lettered_words(text: Str) -> List<Text> {
  text.words().filter(word => word.has('a')).map(word => "{word}")
}

test "a direction mark that touches a word is kept, and alone makes no paragraph or menu text" {
  set_time_limit(120s)
  start = each("", "- ", "- (n)", "* ", "* (n) ", `* {1 + 1}`)
  end = each("", " -> END", " // note")
  for text in texts_of(["a", `{&a}`, " ", "\u{200f}", "\{&\u{2067}}"], 5) {
    parsed = Story.parse("{start}{text}{end}")
    words = lettered_words(text.replace(`{&`, "").replace(`}`, ""))
    if words.is_empty() and not parsed.mistakes.is_empty() { continue }

    reader = Player(parsed)
    printed = paragraphs.join(reader.told) + reader.menu_texts()
    expected: List<List<Text>> = if words.is_empty() { [] } else { [words] }
    expect (text, printed.map(shown => lettered_words(shown))) == (text, expected)
  }
}

test "a direction mark beside a choice's syntax is no part of its text" {
  line = each("*_ Go", "* _ Go", "*_[Go]", "* _[Go]", "* (a)_ Go", "* Go _-> END", "* Go _// note")
  parsed = Story.parse(line.replace("_", each(direction_marks)))
  expect Player(parsed).menu_texts() == ["Go"]
}

test "a zero-width character at the start of a choice's text is skipped" {
  parsed = Story.parse("* {each("", "(a)", `{1 + 1} `)}{each(zero_width)}Go")
  expect Player(parsed).menu_texts() == ["Go"]
}
