// Saves and resumes games through the real command.
import server/scenarios {
  CommandResult, becomes_true, check_all_or_nothing, read_file, run_command, start_command,
  write_file,
}
import ./main { after_leave, after_wave, gate, opening, with_tool, write_story }

test "a saved game can be resumed and replayed" with scenarios {
  with_tool(() => {
    expect run_command("play gate --save game", input: "1\nq\n")
      == CommandResult { stdout: opening + after_wave }
    resumed = run_command("play gate --save game", input: "2\n")
    expect resumed == CommandResult { stdout: opening + after_wave + after_leave }
    expect read_file("game") == "1. Wave.\n2. Leave\n"
    expect run_command("replay gate game") == resumed
  })
}

test "saving keeps what was there, and leaves other files alone" with scenarios {
  with_tool(() => {
    write_file("game", "// mine\n1")
    expect run_command("play gate --save game", input: "2\n").exit_code == 0
    expect read_file("game") == "// mine\n1\n2. Leave\n"

    write_file("notes", "Buy milk")
    expect run_command("play gate --save notes", input: "1\n").exit_code == 1
    expect run_command("play gate --save ./gate", input: "1\n") == CommandResult {
      exit_code: 2,
      stderr: "story: choices can't be saved in the story's own file\n",
    }

    expect read_file("notes") == "Buy milk" and read_file("gate") == gate
  })
}

test "a resumed game can undo an earlier sitting's choice, and its save follows" with scenarios {
  with_tool(() => {
    write_file("game", "1. Wave.\n")
    expect run_command("play gate --save game", input: "u\nu\n3\n") == CommandResult {
      stdout: "{opening}{after_wave}> undo\n\n{opening}> 3\n\nYou walk home.\n\n",
      stderr: "There's nothing to undo.\n",
    }

    expect read_file("game") == "// undone: 1. Wave.\n3. Leave\n"
    expect run_command(each("play gate --save game", "replay gate game"))
      == run_command("play gate", input: "3\n")
  })
}

test "with nothing to undo, no save is written" with scenarios {
  with_tool(() => {
    expect run_command("play gate --save game", input: "u\n")
      == CommandResult { stdout: opening, stderr: "There's nothing to undo.\n" }
    expect read_file("game") is none
  })
}

test "a direction mark that touches a word is printed, and its save resumes" with scenarios {
  with_tool(() => {
    write_story([
      "\u{200f}שלום.\u{200f}",
      "* \u{200f}כן!\u{200f}",
      "* לא",
      "- \u{200f}סוף.\u{200f} // note",
    ])
    write_file("list", "1. \u{200f}כן!\u{200f}\n")
    expect run_command(each("replay s.story list", "play s.story --save list")) == CommandResult {
      stdout: "\u{200f}שלום.\u{200f}\n\n  1. \u{200f}כן!\u{200f}\n  2. לא\n\n"
        + "> 1\n\n\u{200f}כן!\u{200f} \u{200f}סוף.\u{200f}\n\n",
    }
  })
}

test "an older save resumes, even if it has a direction mark that's now skipped" with scenarios {
  with_tool(() => {
    write_story(["* \u{200f}[Go] Left.", "* \u{200f} Go", "* Go on \u{200f}-> END"])
    (saved, told) = each(
      ("1. \u{200f}Go", "> 1\n\nLeft."),
      ("2. \u{200f} Go", "> 2\n\nGo"),
      ("3. Go on \u{200f}", "> 3\n\nGo on"),
    )
    write_file("game", saved)
    expect run_command("play s.story --save game")
      == CommandResult { stdout: "  1. Go\n  2. Go\n  3. Go on\n\n{told}\n\n" }

    write_file("game", "1. \u{200f}Goon")
    expect run_command("play s.story --save game").exit_code == 1
  })
}

// Starts two games on one save, and answers both once each has printed `shown`. Just one of them
// may succeed, and this returns its answer.
fn winning_answer(shown: Str, answers: (Str, Str)) -> Text {
  first = start_command("play gate --save game")
  second = start_command("play gate --save game")
  expect becomes_true(1s, () => first.stdout() == shown and second.stdout() == shown)
  first.type_text("{answers.0}\nq\n")
  second.type_text("{answers.1}\nq\n")

  codes = (first.wait_for_exit(1m), second.wait_for_exit(1m))
  expect codes is (some(0), some(2)) | (some(2), some(0))
  if codes.0 == 0 { answers.0 } else { answers.1 }
}

test "two games at once can't mix their choices in one file" with scenarios {
  with_tool(() => {
    saved = winning_answer(opening, ("1", "2"))
    expect read_file("game") == if saved == "1" { "1. Wave.\n" } else { "2. Wait\n" }
  })
}

test "of two games at once, one can't undo a choice that the other goes on from" with scenarios {
  with_tool(() => {
    write_file("game", "1. Wave.\n")
    saved = winning_answer(opening + after_wave, each(("u", "1"), ("1", "u"), ("u", "u")))
    expect read_file("game")
      == if saved == "u" { "// undone: 1. Wave.\n" } else { "1. Wave.\n1. Wait\n" }
  })
}

test "whatever fails, a choice is saved whole or not at all" with scenarios {
  with_tool(() => {
    write_file("game", "1. Wave.\n")
    check_all_or_nothing("play gate --save game", input: "2\n", reads: ["replay gate game"])
  })
}

test "whatever fails, an undo is saved whole or not at all" with scenarios {
  with_tool(() => {
    write_file("game", "1. Wave.\n1. Wait\n")
    check_all_or_nothing("play gate --save game", input: "u\n", reads: ["replay gate game"])
  })
}
