// Prints to the reader, and asks her for choices.
import io
import ./choice_list
import ./transcript

pub type Answer = choose(index: Size) | undo | quit

// Whether a choice is typed or piped, it appears in the output just as it does in a replay.
pub fn ask(edit input: io.Reader, menu: [Text], can_undo: Bool) -> Answer {
  is_echoed = Terminal.is_terminal(:input) and Terminal.is_terminal(:output)
  loop {
    if is_echoed { print(transcript.prompt) }
    line = input.read_line() else {
      if is_echoed { print("\n") }
      return :quit
    }

    typed = line.utf8_lossy()
    if typed.trim() is "q" | "quit" { return :quit }
    if typed.trim() is "u" | "undo" {
      if not can_undo {
        io.print_error("There's nothing to undo.")
        continue
      }

      print(if is_echoed { "\n" } else { transcript.undo_answer })
      return :undo
    }

    if choice_list.parse_pick(typed.trim()).index_in(menu) is some(index) {
      print(if is_echoed { "\n" } else { transcript.answer(index) })
      return :choose(index)
    }

    io.print_error("Type a number from 1 to {menu.size}, u to undo, or q to quit.")
  }
}

pub fn print(text: Str) { io.with_stdout(add => add(text)) }
