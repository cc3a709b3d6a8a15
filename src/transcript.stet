// Lays out a story's turns as text. Nothing here can use the clock, random numbers or the terminal,
// so a transcript depends only on the story, the choices and the width.
import unicode
import unicode/wrapping
import ./choice_list { Entry }
import ./game { Game }
import ./paragraphs
import ./player { Player }

// The columns to wrap at, or 0 to keep each paragraph on one line.
pub type Width = Int where it >= 0, "can't be negative"

// The latest turn's paragraphs and menu, each with a blank line after it.
pub fn turn(player: Player, width: Width) -> Text uses nothing {
  var text = ""
  for paragraph in paragraphs.join(player.told) { text.add("{wrap("", paragraph, width)}\n") }
  for index, offer in player.menu { text.add(wrap("  {index + 1}. ", offer.text, width)) }
  if not player.menu.is_empty() { text.add("\n") }
  text
}

pub const prompt = "> "
pub const undo_answer = "{prompt}undo\n\n"

pub fn answer(index: Size) -> Text { "{prompt}{index + 1}\n\n" }

// Adds the current turn to `text`, and then the turn that follows each entry. Fails at the first
// entry that isn't on its menu.
pub fn replay(edit game: Game, entries: [Entry], width: Width, edit text: Text) uses nothing {
  text.add(turn(game.player, width))
  for entry in entries {
    if game.player.problem is not none { return }
    index = entry.find_in(game.player.menu_texts())
    game.choose(index)
    text.add(answer(index) + turn(game.player, width))
  }
}

// The rows after the first are indented as far as `prefix` is wide.
fn wrap(prefix: Str, text: Str, width: Width) -> Text {
  if width == 0 { return "{prefix}{text}\n" }
  rows =
    wrapping.at_spaces(text, F64(width - prefix.size), word => F64(unicode.display_width(word)))
  indent = " ".repeat(prefix.size)
  "{prefix}{rows.join("\n{indent}")}\n"
}
