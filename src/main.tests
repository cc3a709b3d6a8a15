// These tests run the real main on a simulated machine. So do saving.tests, undoing.tests,
// writing.tests, generated_games.tests and examples.tests, which share the setup here.
import server/scenarios {
  CommandResult, becomes_true, read_file, run_command, start_command, write_file,
}

pub const gate = """
  A guard blocks
  the gate.

  - (talk)
  * Wave.
  + [Wait] Time passes.
  * [Leave] -> road
  - He yawns. -> talk

  === road ===
  You walk home.
  """

pub const opening = "A guard blocks the gate.\n\n  1. Wave.\n  2. Wait\n  3. Leave\n\n"
pub const after_wave = "> 1\n\nWave. He yawns.\n\n  1. Wait\n  2. Leave\n\n"
pub const after_leave = "> 2\n\nYou walk home.\n\n"

// The machine starts with the story `gate`, and a `list` of choices that finishes it.
pub fn with_tool(scene: fn()) {
  scenarios.run(main, autostart: false, files: [("gate", gate), ("list", "1\nLeave\n")], scene)
}

pub fn write_story(written: [Str]) { write_file("s.story", written.join("\n") + "\n") }

// Replaying and playing

test "replay prints the transcript" with scenarios {
  with_tool(() => {
    expect run_command("replay gate list")
      == CommandResult { stdout: opening + after_wave + after_leave }
    expect run_command("replay gate list --width 12").stdout.starts_with("A guard\nblocks the\n")
  })
}

test "replay says when the list and the story don't fit" with scenarios {
  with_tool(() => {
    write_file("list", "1")
    expect run_command("replay gate list") == CommandResult {
      stdout: opening + after_wave,
      stderr: "story: the choices ran out before the end\n",
    }

    write_file("list", "1. Wave.\n1. Wave.")
    expect run_command("replay gate list") == CommandResult {
      exit_code: 1,
      stdout: opening + after_wave,
      stderr: "list:2: the menu has no choice 'Wave.'\n",
    }

    write_file("list", "4")
    expect run_command("replay gate list").stderr == "list:1: the menu has no choice 4\n"
    write_file("list", "3\n1")
    expect run_command("replay gate list").stderr == "list:2: the story ended before this choice\n"
  })
}

test "a list may have comments, blank lines and numbers that have changed" with scenarios {
  with_tool(() => {
    write_story(["- (talk)", "* Wave.", "+ [Wait] Time passes.", "- He yawns. -> talk"])
    write_file("list", "// mine\n\n1. Wait\nWave.\n")
    expect run_command("replay s.story list") == CommandResult {
      stdout: "  1. Wave.\n  2. Wait\n\n"
        + "> 2\n\nTime passes. He yawns.\n\n  1. Wave.\n  2. Wait\n\n"
        + "> 1\n\nWave. He yawns.\n\n  1. Wait\n\n",
      stderr: "story: the choices ran out before the end\n",
    }
  })
}

test "playing prints the same transcript as replaying" with scenarios {
  with_tool(() => {
    expect run_command("play gate", input: "1\n 2 \n") == run_command("replay gate list")
    write_story([each("* Go -> x", "* [Go")])
    expect run_command("play s.story", input: "1\n") == run_command("replay s.story list")
  })
}

test "a wrong answer is asked again, and the reader can quit" with scenarios {
  with_tool(() => {
    expect run_command("play gate", input: "0\n4\n\nwhat\n1\n{each("q\n2\n", "")}")
      == CommandResult {
        stdout: opening + after_wave,
        stderr: "Type a number from 1 to 3, u to undo, or q to quit.\n".repeat(4),
      }
  })
}

test "q quits, even if a choice says the same" with scenarios {
  with_tool(() => {
    word = each("q", "quit")
    write_story(["* {word}"])
    expect run_command("play s.story --save game", input: "{word}\n")
      == CommandResult { stdout: "  1. {word}\n\n" }
    expect read_file("game") is none
  })
}

test "a choice that begins with a number can be listed or typed by its text" with scenarios {
  with_tool(() => {
    write_story(["* -1", "* +1", "* 1984", "* 1066. Hastings"])
    text = each("+1", "-1", "1984", "1066. Hastings")
    write_file("list", text)
    replayed = run_command("replay s.story list")
    expect replayed.exit_code == 0 and replayed.stdout.ends_with("\n\n{text}\n\n")
    expect run_command("play s.story", input: text) == replayed
  })
}

test "a terminal shows the prompt before it waits" with scenarios {
  with_tool(() => {
    process = start_command("play gate", has_terminal: true)
    expect becomes_true(1s, () => process.terminal_output().ends_with("> "))
    process.type_text("3\r")
    expect process.wait_for_exit(1s) == 0
    expect process.terminal_output().contains("You walk home.")
    expect process.terminal_output().count("> ") == 1
  })
}

// Problems and exit codes

test "a mistake stops a story at once, and a broken jump when it's reached" with scenarios {
  with_tool(() => {
    write_story(["Hi.", "* [Go"])
    expect run_command("replay s.story list")
      == CommandResult { exit_code: 1, stderr: "s.story:2: a [ has no ] to close it\n" }
    write_story(["Hi.", "-> x"])
    expect run_command("replay s.story list") == CommandResult {
      exit_code: 1,
      stdout: "Hi.\n\n",
      stderr: "s.story:2: broken jump: nothing is named 'x'\n",
    }
  })
}

test "a broken jump that a list leads to is the story's problem, and not the list's"
    with scenarios {
  with_tool(() => {
    write_story(["* Stay.", "* Go on. -> unwritten"])
    write_file("list", "2\n1\n")
    expect run_command("replay s.story list") == CommandResult {
      exit_code: 1,
      stdout: "  1. Stay.\n  2. Go on.\n\n> 2\n\nGo on.\n\n",
      stderr: "s.story:2: broken jump: nothing is named 'unwritten'\n",
    }
  })
}

test "check lists the problems, and exits with 1 if there are any" with scenarios {
  with_tool(() => {
    expect run_command("check gate") == CommandResult { stdout: "No problems found.\n" }
    write_story(["* [Go", "* Run -> rode", "== road"])
    expect run_command("check s.story") == CommandResult {
      exit_code: 1,
      stdout: "s.story:1: a [ has no ] to close it\n"
        + "s.story:2: broken jump: nothing is named 'rode'\n"
        + "s.story:3: nothing leads to the passage 'road'\n",
    }
  })
}

test "mistakes of several kinds hide no problem, and cut off no passage" with scenarios {
  with_tool(() => {
    write_story([
      "VAR says no. -> b",
      "=== a ===",
      "* (pick) Go -> pick",
      "* [Stay -> c",
      "=== b ===",
      "\u{7}* (d) \{d} Hi",
      "=== c ===",
      "=== lost ===",
      "-> lost",
    ])
    expect run_command("check s.story") == CommandResult {
      exit_code: 1,
      stdout: "s.story:1: write a variable as VAR name = number\n"
        + "s.story:3: broken jump: 'pick' is a choice, and not a passage or a rejoining point\n"
        + "s.story:4: a [ has no ] to close it\n"
        + "s.story:6: this line has a control character in it\n"
        + "s.story:8: nothing leads to the passage 'lost'\n",
    }
  })
}

test "a missing file or a wrong option exits with 2" with scenarios {
  with_tool(() => {
    expect run_command("replay x list")
      == CommandResult { exit_code: 2, stderr: "story: \"x\": no such file or folder\n" }
    expect run_command("replay gate list --width=-1").exit_code == 2
  })
}

test "exit code 1 always names a line to mend, and any other refusal exits with 2" with scenarios {
  command = each("play A --save B", "replay A B")
  with_tool(() => {
    files = [
      "gate", "./gate", "list", "s.story", "bytes", "missing", "no/folder", "gate/inside", ".",
    ]
    for first in files {
      for second in files {
        write_file("list", "1\n")
        write_story(["* [Go"])
        write_file("bytes", [u8(255)])
        line = command.replace("A", first).replace("B", second)
        ran = run_command(line, input: "1\n")
        names_line = ran.stderr.starts_with("{first}:1: ") or ran.stderr.starts_with("{second}:1: ")
        is_refused = ran.stderr != "" and not ran.stderr.contains("the choices ran out")
        expected = if names_line { 1 } else if is_refused { 2 } else { 0 }
        expect (line, Int(ran.exit_code)) == (line, expected)
      }
    }
  })
}

test "a reader that goes away ends the tool with 141" with scenarios {
  with_tool(() => {
    process = start_command("replay gate list")
    process.close_output()
    expect process.wait_for_exit(1m) == 141
  })
}
