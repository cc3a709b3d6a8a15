// Prints to the reader, and asks her for choices.
import io
import ./choice_list
import ./transcript

// Returns an index into the menu, or none if the reader quits. Whether the answer is typed or
// piped, it appears in the output just as it does in a replay.
pub fn ask(edit input: io.Reader, menu: [Text]) -> Size? {
  is_echoed = Terminal.is_terminal(:input) and Terminal.is_terminal(:output)
  loop {
    if is_echoed { print(transcript.prompt) }
    line = input.read_line() else {
      if is_echoed { print("\n") }
      return none
    }

    typed = line.utf8_lossy()
    if typed.trim() is "q" | "quit" { return none }
    if choice_list.parse_pick(typed.trim()).index_in(menu) is some(index) {
      print(if is_echoed { "\n" } else { transcript.answer(index) })
      return index
    }

    io.print_error("Type a number from 1 to {menu.size}, or q to quit.")
  }
}

pub fn print(text: Str) { io.with_stdout(add => add(text)) }
