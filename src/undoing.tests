// Takes back choices through the real command. Undos in a saved game are in saving.tests.
import server/scenarios { CommandResult, becomes_true, run_command, start_command, write_file }
import ./main { after_wave, opening, with_tool, write_story }

const fork = [
  `=== fork ===`,
  `The road forks at an old oak tree.`,
  `* [Left] You reach a ford.`,
  `  * * [Wade] You drown.`,
  `* [Right] You reach home.`,
]

test "an undo prints the turn before again, wrapped as it was" with scenarios {
  with_tool(() => {
    write_story(fork)
    expect run_command("play s.story --width 20", input: "1\nu\n2\n") == CommandResult {
      stdout: "The road forks at an\nold oak tree.\n\n  1. Left\n  2. Right\n\n"
        + "> 1\n\nYou reach a ford.\n\n  1. Wade\n\n"
        + "> undo\n\nThe road forks at an\nold oak tree.\n\n  1. Left\n  2. Right\n\n"
        + "> 2\n\nYou reach home.\n\n",
    }
  })
}

test "undos put back visits and variables, as far as the first menu" with scenarios {
  with_tool(() => {
    write_story([
      `VAR coins = 5`,
      `=== shop ===`,
      `Visit {shop}, with {coins} coins.`,
      `+ {coins >= 2} [Buy] {coins -= 2} You pay. -> shop`,
      `* [Leave] You keep {coins}.`,
    ])
    expect run_command("play s.story", input: "1\n1\nundo\n  u \nu\n2\n") == CommandResult {
      stdout: "Visit 1, with 5 coins.\n\n  1. Buy\n  2. Leave\n\n"
        + "> 1\n\nYou pay.\n\nVisit 2, with 3 coins.\n\n  1. Buy\n  2. Leave\n\n"
        + "> 1\n\nYou pay.\n\nVisit 3, with 1 coins.\n\n  1. Leave\n\n"
        + "> undo\n\nYou pay.\n\nVisit 2, with 3 coins.\n\n  1. Buy\n  2. Leave\n\n"
        + "> undo\n\nVisit 1, with 5 coins.\n\n  1. Buy\n  2. Leave\n\n"
        + "> 2\n\nYou keep 5.\n\n",
      stderr: "There's nothing to undo.\n",
    }
  })
}

test "an undo puts back the phrases in text and in menus" with scenarios {
  with_tool(() => {
    write_story([
      `=== hall ===`,
      `It is {dawn|noon|dusk|night}.`,
      `+ I {&wait|sit|pace}.[] {!A bell rings.} -> hall`,
      `* [Go] Gone.`,
    ])
    expect run_command("play s.story", input: "1\n1\nu\n1\nu\nu\n1\nq\n") == CommandResult {
      stdout: "It is dawn.\n\n  1. I wait.\n  2. Go\n\n"
        + "> 1\n\nI wait. A bell rings.\n\nIt is noon.\n\n  1. I sit.\n  2. Go\n\n"
        + "> 1\n\nI sit.\n\nIt is dusk.\n\n  1. I pace.\n  2. Go\n\n"
        + "> undo\n\nI wait. A bell rings.\n\nIt is noon.\n\n  1. I sit.\n  2. Go\n\n"
        + "> 1\n\nI sit.\n\nIt is dusk.\n\n  1. I pace.\n  2. Go\n\n"
        + "> undo\n\nI wait. A bell rings.\n\nIt is noon.\n\n  1. I sit.\n  2. Go\n\n"
        + "> undo\n\nIt is dawn.\n\n  1. I wait.\n  2. Go\n\n"
        + "> 1\n\nI wait. A bell rings.\n\nIt is noon.\n\n  1. I sit.\n  2. Go\n\n",
    }
  })
}

test "a fallback is undone with the choice that led to it" with scenarios {
  with_tool(() => {
    write_story([
      `=== yard ===`,
      `A yard{bite:, and a sore leg}.`,
      `+ [Kennel] -> kennel`,
      `* [Leave] You go.`,
      `=== kennel ===`,
      `* -> bite`,
      `- The kennel is empty. -> yard`,
      `=== bite ===`,
      `The dog bites. -> yard`,
    ])
    expect run_command("play s.story", input: "1\nu\n1\n1\nu\n2\n") == CommandResult {
      stdout: "A yard.\n\n  1. Kennel\n  2. Leave\n\n"
        + "> 1\n\nThe dog bites.\n\nA yard, and a sore leg.\n\n  1. Kennel\n  2. Leave\n\n"
        + "> undo\n\nA yard.\n\n  1. Kennel\n  2. Leave\n\n"
        + "> 1\n\nThe dog bites.\n\nA yard, and a sore leg.\n\n  1. Kennel\n  2. Leave\n\n"
        + "> 1\n\nThe kennel is empty.\n\nA yard, and a sore leg.\n\n  1. Kennel\n  2. Leave\n\n"
        + "> undo\n\nThe dog bites.\n\nA yard, and a sore leg.\n\n  1. Kennel\n  2. Leave\n\n"
        + "> 2\n\nYou go.\n\n",
    }
  })
}

test "Undo is a wrong answer, and the choice that ends the story can't be undone" with scenarios {
  with_tool(() => {
    write_story(fork)
    expect run_command("play s.story", input: "1\nUndo\n1\nu\n2\n") == CommandResult {
      stdout: "The road forks at an old oak tree.\n\n  1. Left\n  2. Right\n\n"
        + "> 1\n\nYou reach a ford.\n\n  1. Wade\n\n"
        + "> 1\n\nYou drown.\n\n",
      stderr: "Type a number from 1 to 1, u to undo, or q to quit.\n",
    }
  })
}

test "a choice that stops the story with an error can't be undone" with scenarios {
  with_tool(() => {
    write_story([
      `VAR n = 1`,
      `=== top ===`,
      `There are {n}.`,
      `+ [Add] {n += 1} -> top`,
      `+ [Share] Each gets {6 / n}. {n -= 1} -> top`,
    ])
    expect run_command("play s.story", input: "2\n1\nu\n2\nu\n") == CommandResult {
      exit_code: 1,
      stdout: "There are 1.\n\n  1. Add\n  2. Share\n\n"
        + "> 2\n\nEach gets 6.\n\nThere are 0.\n\n  1. Add\n  2. Share\n\n"
        + "> 1\n\nThere are 1.\n\n  1. Add\n  2. Share\n\n"
        + "> undo\n\nEach gets 6.\n\nThere are 0.\n\n  1. Add\n  2. Share\n\n"
        + "> 2\n\nEach gets\n\n",
      stderr: "s.story:5: this divides by zero\n",
    }
  })
}

test "u and undo win over a choice with the same text" with scenarios {
  with_tool(() => {
    write_story([`=== spell ===`, `Pick a word.`, `* u`, `* undo`, `- -> spell`])
    expect run_command("play s.story", input: "1\nundo\n2\nu\nq\n") == CommandResult {
      stdout: "Pick a word.\n\n  1. u\n  2. undo\n\n"
        + "> 1\n\nu\n\nPick a word.\n\n  1. undo\n\n"
        + "> undo\n\nPick a word.\n\n  1. u\n  2. undo\n\n"
        + "> 2\n\nundo\n\nPick a word.\n\n  1. u\n\n"
        + "> undo\n\nPick a word.\n\n  1. u\n  2. undo\n\n",
    }
  })
}

test "in a list, u and undo are a choice's text" with scenarios {
  with_tool(() => {
    word = each("u", "undo")
    write_story(["* Go", "- ", "* {word}"])
    write_file("list", "1\n{word}\n")
    expect run_command(each("replay s.story list", "play s.story --save list"))
      == CommandResult { stdout: "  1. Go\n\n> 1\n\nGo\n\n  1. {word}\n\n> 1\n\n{word}\n\n" }
  })
}

test "an undo that's typed at a terminal isn't printed again" with scenarios {
  with_tool(() => {
    process = start_command("play gate", has_terminal: true)
    for asked, answer in ["u", "1", "u", "q"] {
      expect becomes_true(1s, () => process.terminal_output().count("> ") == asked + 1)
      process.type_text("{answer}\r")
    }

    expect process.wait_for_exit(1s) == 0

    // This terminal doesn't echo what's typed, so its output is just the program's.
    waved = after_wave.trim_prefix("> 1\n")
    expect process.terminal_output().replace("\r", "")
      == "{opening}> There's nothing to undo.\n> {waved}> \n{opening}> "
  })
}
