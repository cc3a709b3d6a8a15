// These tests run the real main on a simulated machine.
import random
import server/scenarios {
  CommandResult, becomes_true, check_all_or_nothing, read_file, run_command, start_command,
  write_file,
}
import ./author
import ./model

const gate = """
  A guard blocks
  the gate.

  - (talk)
  * Wave.
  + [Wait] Time passes.
  * [Leave] -> road
  - He yawns. -> talk

  === road ===
  You walk home.
  """

const opening = "A guard blocks the gate.\n\n  1. Wave.\n  2. Wait\n  3. Leave\n\n"
const after_wave = "> 1\n\nWave. He yawns.\n\n  1. Wait\n  2. Leave\n\n"
const after_leave = "> 2\n\nYou walk home.\n\n"

fn with_tool(scene: fn()) {
  scenarios.run(main, autostart: false, files: [("gate", gate), ("list", "1\nLeave\n")], scene)
}

test "replay prints the transcript" with scenarios {
  with_tool(() => {
    expect run_command("replay gate list")
      == CommandResult { stdout: opening + after_wave + after_leave }
    expect run_command("replay gate list --width 12").stdout.starts_with("A guard\nblocks the\n")
  })
}

test "replay says when the list and the story don't fit" with scenarios {
  with_tool(() => {
    write_file("list", "1")
    expect run_command("replay gate list") == CommandResult {
      stdout: opening + after_wave,
      stderr: "story: the choices ran out before the end\n",
    }

    write_file("list", "1. Wave.\n1. Wave.")
    expect run_command("replay gate list") == CommandResult {
      exit_code: 1,
      stdout: opening + after_wave,
      stderr: "list:2: the menu has no choice 'Wave.'\n",
    }

    write_file("list", "4")
    expect run_command("replay gate list").stderr == "list:1: the menu has no choice 4\n"
    write_file("list", "3\n1")
    expect run_command("replay gate list").stderr == "list:2: the story ended before this choice\n"
  })
}

test "a mistake stops a story at once, and a broken jump when it's reached" with scenarios {
  with_tool(() => {
    write_file("bad", "Hi.\n* [Go")
    expect run_command("replay bad list")
      == CommandResult { exit_code: 1, stderr: "bad:2: a [ has no ] to close it\n" }
    write_file("bad", "Hi.\n-> x")
    expect run_command("replay bad list") == CommandResult {
      exit_code: 1,
      stdout: "Hi.\n\n",
      stderr: "bad:2: broken jump: nothing is named 'x'\n",
    }
  })
}

test "playing prints the same transcript as replaying" with scenarios {
  with_tool(() => {
    expect run_command("play gate", input: "1\n 2 \n") == run_command("replay gate list")
    write_file("bad", each("* Go -> x", "* [Go"))
    expect run_command("play bad", input: "1\n") == run_command("replay bad list")
  })
}

test "a wrong answer is asked again, and the reader can quit" with scenarios {
  with_tool(() => {
    expect run_command("play gate", input: "0\n4\n\nwhat\n1\n{each("q\n2\n", "")}")
      == CommandResult {
        stdout: opening + after_wave,
        stderr: "Type a number from 1 to 3, u to undo, or q to quit.\n".repeat(4),
      }
  })
}

test "q quits, even if a choice says the same" with scenarios {
  with_tool(() => {
    word = each("q", "quit")
    write_file("story", "* {word}")
    expect run_command("play story --save game", input: "{word}\n")
      == CommandResult { stdout: "  1. {word}\n\n" }
    expect read_file("game") is none
  })
}

test "a choice that begins with a number can be listed or typed by its text" with scenarios {
  with_tool(() => {
    write_file("story", "* -1\n* +1\n* 1984\n* 1066. Hastings")
    text = each("+1", "-1", "1984", "1066. Hastings")
    write_file("list", text)
    replayed = run_command("replay story list")
    expect replayed.exit_code == 0 and replayed.stdout.ends_with("\n\n{text}\n\n")
    expect run_command("play story", input: text) == replayed
  })
}

test "a terminal shows the prompt before it waits" with scenarios {
  with_tool(() => {
    process = start_command("play gate", has_terminal: true)
    expect becomes_true(1s, () => process.terminal_output().ends_with("> "))
    process.type_text("3\r")
    expect process.wait_for_exit(1s) == 0
    expect process.terminal_output().contains("You walk home.")
    expect process.terminal_output().count("> ") == 1
  })
}

test "a saved game can be resumed and replayed" with scenarios {
  with_tool(() => {
    expect run_command("play gate --save game", input: "1\nq\n")
      == CommandResult { stdout: opening + after_wave }
    resumed = run_command("play gate --save game", input: "2\n")
    expect resumed == CommandResult { stdout: opening + after_wave + after_leave }
    expect read_file("game") == "1. Wave.\n2. Leave\n"
    expect run_command("replay gate game") == resumed
  })
}

// A game of a generated story, as the model plays it. The transcript isn't wrapped.
data ModelGame {
  source: Text,
  transcript: Text = "",
  turns: List<Text> = [],  // The text and menu of each turn that has a menu.
  numbers: List<Text> = [],
  saved: List<Text> = [],
}

fn generated_game(seed: Int) -> ModelGame {
  draft = author.draft(seed)
  var game = ModelGame { source: draft.source }, rng = random.new(u64(seed))
  picks = List<Int>.filled_by(12, _ => rng.below(6))
  for at, turn in model.turns(draft, picks) {
    start = game.transcript.size
    for paragraph in turn.paragraphs { game.transcript += "{paragraph}\n\n" }
    :menu(texts) = turn.ending else break
    for index, text in texts { game.transcript += "  {index + 1}. {text}\n" }
    game.transcript += "\n"
    game.turns.push(game.transcript[start..])

    number = ((picks.get(at) else break) % texts.size) + 1
    game.transcript += "> {number}\n\n"
    game.numbers.push("{number}\n")
    game.saved.push("{number}. {texts[number - 1]}\n")
  }

  game
}

test "a generated game has one transcript, whether it's typed, replayed or resumed" with scenarios {
  set_time_limit(120s)
  first_seed = 20 * each(0..10)
  with_tool(() => {
    for seed in first_seed..first_seed + 20 {
      game = generated_game(seed)
      write_file("story", game.source)
      write_file("list", game.numbers.join(""))
      expect run_command("replay story list --width 0").stdout == game.transcript

      width = "--width {seed % 40}"
      replayed = run_command("replay story list {width}")
      typed = run_command("play story {width}", input: game.numbers.join(""))
      expect typed.stdout == replayed.stdout and typed.exit_code == replayed.exit_code
      expect typed.stderr
        == replayed.stderr.trim_prefix("story: the choices ran out before the end\n")
      expect run_command("play story {width}", input: game.saved.join("")) == typed

      // The reader quits after every few choices, and later goes on from her save.
      write_file("game", "")
      var made = 0
      for sitting in game.numbers.chunks(1 + seed % 5) {
        resumed = run_command("play story --save game {width}", input: sitting.join("") + "q\n")
        made += sitting.size
        expect typed.stdout.starts_with(resumed.stdout)
        expect made < game.numbers.size or resumed == typed
        expect read_file("game") == game.saved[..made].join("")
      }

      expect run_command("play story --save game {width}") == typed
      expect run_command("replay story game {width}") == replayed
    }
  })
}

test "saving keeps what was there, and leaves other files alone" with scenarios {
  with_tool(() => {
    write_file("game", "// mine\n1")
    expect run_command("play gate --save game", input: "2\n").exit_code == 0
    expect read_file("game") == "// mine\n1\n2. Leave\n"

    write_file("notes", "Buy milk")
    expect run_command("play gate --save notes", input: "1\n").exit_code == 1
    expect run_command("play gate --save ./gate", input: "1\n") == CommandResult {
      exit_code: 2,
      stderr: "story: choices can't be saved in the story's own file\n",
    }

    expect read_file("notes") == "Buy milk" and read_file("gate") == gate
  })
}

test "two games at once can't mix their choices in one file" with scenarios {
  with_tool(() => {
    first = start_command("play gate --save game")
    second = start_command("play gate --save game")
    expect becomes_true(1s, () => first.stdout() == opening and second.stdout() == opening)
    first.type_text("1\nq\n")
    second.type_text("2\nq\n")

    codes = (first.wait_for_exit(1m), second.wait_for_exit(1m))
    expect codes is (some(0), some(2)) | (some(2), some(0))
    expect read_file("game") == if codes.0 == 0 { "1. Wave.\n" } else { "2. Wait\n" }
  })
}

test "whatever fails, a choice is saved whole or not at all" with scenarios {
  with_tool(() => {
    write_file("game", "1. Wave.\n")
    check_all_or_nothing("play gate --save game", input: "2\n", reads: ["replay gate game"])
  })
}

test "check lists the problems, and exits with 1 if there are any" with scenarios {
  with_tool(() => {
    expect run_command("check gate") == CommandResult { stdout: "No problems found.\n" }
    write_file("bad", "* [Go\n* Run -> rode\n== road")
    expect run_command("check bad") == CommandResult {
      exit_code: 1,
      stdout: "bad:1: a [ has no ] to close it\n"
        + "bad:2: broken jump: nothing is named 'rode'\n"
        + "bad:3: nothing leads to the passage 'road'\n",
    }
  })
}

const touching = `the marks touch a brace: put a space after them, or \ before them`

test "marks that touch a brace are a mistake, and the story isn't played" with scenarios {
  with_tool(() => {
    write_file(
      "story",
      [
        "=== yard ===",
        "It is",
        `-{5|6} degrees.`,
        `*{yard} Go -> gate`,
        "+ Stay",
        `* *{sigh|yawn}* he says.`,
        "=== gate ===",
        "Out.",
      ].join("\n"),
    )
    expect run_command("check story") == CommandResult {
      exit_code: 1,
      stdout: "story:3: {touching}\nstory:4: {touching}\nstory:6: {touching}\n",
    }

    write_file("story", "It is\n-\{5|6} degrees.\n")
    expect run_command(each("play story", "replay story list"))
      == CommandResult { exit_code: 1, stderr: "story:2: {touching}\n" }
  })
}

test "a space or a backslash says whether marks before a brace are text" with scenarios {
  with_tool(() => {
    write_file(
      "story",
      [
        "=== yard ===",
        "It is",
        `\-{5|6} degrees.`,
        `\*{sigh|yawn}* he says.`,
        "*[Stay] You stay.",
        `* {yard} Go.`,
        `* -{5|6} degrees?`,
      ].join("\n"),
    )
    expect run_command("play story", input: "1\n") == CommandResult {
      stdout: "It is -5 degrees. *sigh* he says.\n\n  1. Stay\n  2. Go.\n  3. -5 degrees?\n\n"
        + "> 1\n\nYou stay.\n\n",
    }
  })
}

test "an endless turn shows how it began, whether it's played, replayed or resumed" with scenarios {
  with_tool(() => {
    write_file("story", "=== hall ===\nThe hall.\n* [Look] Dust.\n* [Listen] Nothing.\n- -> hall\n")
    expected = CommandResult {
      exit_code: 1,
      stdout: "The hall.\n\n  1. Look\n  2. Listen\n\n> 1\n\nDust.\n\n"
        + "The hall.\n\n  1. Listen\n\n> 1\n\nNothing.\n\nThe hall.\n\n",
      stderr: "story:5: the story loops here for ever, with no choice to offer\n",
    }

    expect run_command("play story --save game", input: "1\n1\n") == expected
    expect run_command("replay story game") == expected
    expect run_command("play story --save game") == expected
  })
}

fn write_story(written: [Str]) { write_file("s.story", written.join("\n") + "\n") }

test "a shop keeps count, and a list of choices resumes it" with scenarios {
  with_tool(() => {
    write_story([
      `VAR coins = 5`,
      `VAR buns = 0`,
      "",
      `=== shop ===`,
      `You have {coins} coin{coins != 1:s}.`,
      `+ {coins >= 2} [Buy a bun] You pay {coins -= 2}{buns += 1}. -> shop`,
      `+ {buns} Eat one of {buns}[.], {buns -= 1} leaving {buns}. -> shop`,
      `* [Leave] You came {shop} times, and are {2 - coins} short.`,
    ])
    bought = "You have 5 coins.\n\n  1. Buy a bun\n  2. Leave\n\n"
      + "> 1\n\nYou pay.\n\nYou have 3 coins.\n\n  1. Buy a bun\n  2. Eat one of 1.\n"
      + "  3. Leave\n\n"
      + "> 1\n\nYou pay.\n\nYou have 1 coin.\n\n  1. Eat one of 2.\n  2. Leave\n\n"
    expect run_command("play s.story --save g.choices", input: "1\n1\n")
      == CommandResult { stdout: bought }
    expect read_file("g.choices") == "1. Buy a bun\n1. Buy a bun\n"
    expect run_command("play s.story --save g.choices", input: "1\n2\n") == CommandResult {
      stdout: bought
        + "> 1\n\nEat one of 2, leaving 1.\n\nYou have 1 coin.\n\n  1. Eat one of 1.\n"
        + "  2. Leave\n\n"
        + "> 2\n\nYou came 4 times, and are 1 short.\n\n",
    }
  })
}

test "sums are printed and compared" with scenarios {
  with_tool(() => {
    write_story([
      `=== 12 ===`,
      `{2 + 3 * 4} {t / 2} {10 - 4 - 3} {-t * 2} {12}.`,
      `{t: Set.|Zero.} {12 == 1: First visit.} {t + 19 == 12: Twelve.}`,
      `VAR t = -7`,
      `{t > 0: {t = 100}|{t = 0}} {t and 5 / t > 1: No.|Safe at {t}.}`,
      `\VAR is prose.`,
    ])
    expect run_command("play s.story") == CommandResult {
      stdout: "14 -3 3 14 12. Set. First visit. Twelve. Safe at 0. VAR is prose.\n\n",
    }
  })
}

test "only the changes that are told act" with scenarios {
  with_tool(() => {
    write_story([
      `=== well ===`,
      `VAR luck = 0`,
      `{&{luck += 10}|{luck -= 1}}Luck is {luck}.`,
      `* {luck == 10} [Wish] {luck = 11} -> well`,
      `* {well == 1} [Spit] {luck -= 100}`,
      `* [] {luck += well} It ends at {luck}.`,
    ])
    expect run_command("play s.story", input: "1\n") == CommandResult {
      stdout: "Luck is 10.\n\n  1. Wish\n  2. Spit\n\n" + "> 1\n\nLuck is 10. It ends at 12.\n\n",
    }
  })
}

test "variables end one loop, and repeat in another" with scenarios {
  with_tool(() => {
    write_story([
      `VAR n = 5000`,
      `=== a ===`,
      `{n -= 1}{n > 0: -> a}`,
      `Lift off after {a}.`,
      `+ [Spin] -> b`,
      `=== b ===`,
      `Flip {n = 1 - n}{n}. {n < 2: -> b}`,
    ])
    expect run_command("play s.story", input: "1\n") == CommandResult {
      exit_code: 1,
      stdout: "Lift off after 5000.\n\n  1. Spin\n\n" + "> 1\n\nFlip 1.\n\n",
      stderr: "s.story:7: the story loops here for ever, with no choice to offer\n",
    }
  })
}

test "a step beyond a billion stops the story" with scenarios {
  with_tool(() => {
    write_story([
      `VAR gold = 999999999`,
      `You own {gold += 1}{gold}.`,
      `* [Invest] You sign. {gold = gold + 1 - 5} Never told.`,
    ])
    expect run_command("play s.story", input: "1\n") == CommandResult {
      exit_code: 1,
      stdout: "You own 1000000000.\n\n  1. Invest\n\n" + "> 1\n\nYou sign.\n\n",
      stderr: "s.story:3: a number here goes beyond a billion\n",
    }
  })
}

test "dividing by zero in a choice's condition leaves no menu" with scenarios {
  with_tool(() => {
    write_story([`VAR crew = 0`, `Share it out.`, `* Keep it.`, `* {10 / crew > 1} Split it.`])
    expect run_command("play s.story") == CommandResult {
      exit_code: 1,
      stdout: "Share it out.\n\n",
      stderr: "s.story:4: this divides by zero\n",
    }
  })
}

test "check lists the mistakes with variables" with scenarios {
  with_tool(() => {
    write_story([
      `VAR coins = 3`,
      `VAR trust = lots`,
      `VAR coins = 4`,
      `=== shop ===`,
      `You have {coin}.`,
      `{shop += 1}`,
      `{trust += 1}`,
      `* Pay {coins -= 1} -> lost`,
      `* [Go] -> coins`,
    ])
    expect run_command("check s.story") == CommandResult {
      exit_code: 1,
      stdout: "s.story:2: write a variable as VAR name = number\n"
        + "s.story:3: the name 'coins' is already used on line 1\n"
        + "s.story:5: nothing is named 'coin'\ns.story:6: 'shop' isn't a variable\n"
        + "s.story:8: a change can't be in the text that a menu shows, so put it after a ]\n"
        + "s.story:8: broken jump: nothing is named 'lost'\n"
        + "s.story:9: broken jump: 'coins' is a variable, and not a passage or a rejoining point\n",
    }
  })
}

test "an undo prints the turn before again, wrapped as it was" with scenarios {
  with_tool(() => {
    write_story([
      `=== fork ===`,
      `The road forks at an old oak tree.`,
      `* [Left] You reach a ford.`,
      `  * * [Wade] You drown.`,
      `* [Right] You reach home.`,
    ])
    expect run_command("play s.story --width 20", input: "1\nu\n2\n") == CommandResult {
      stdout: "The road forks at an\nold oak tree.\n\n  1. Left\n  2. Right\n\n"
        + "> 1\n\nYou reach a ford.\n\n  1. Wade\n\n"
        + "> undo\n\nThe road forks at an\nold oak tree.\n\n  1. Left\n  2. Right\n\n"
        + "> 2\n\nYou reach home.\n\n",
    }
  })
}

test "undos put back visits and variables, as far as the first menu" with scenarios {
  with_tool(() => {
    write_story([
      `VAR coins = 5`,
      `=== shop ===`,
      `Visit {shop}, with {coins} coins.`,
      `+ {coins >= 2} [Buy] {coins -= 2} You pay. -> shop`,
      `* [Leave] You keep {coins}.`,
    ])
    expect run_command("play s.story", input: "1\n1\nundo\n  u \nu\n2\n") == CommandResult {
      stdout: "Visit 1, with 5 coins.\n\n  1. Buy\n  2. Leave\n\n"
        + "> 1\n\nYou pay.\n\nVisit 2, with 3 coins.\n\n  1. Buy\n  2. Leave\n\n"
        + "> 1\n\nYou pay.\n\nVisit 3, with 1 coins.\n\n  1. Leave\n\n"
        + "> undo\n\nYou pay.\n\nVisit 2, with 3 coins.\n\n  1. Buy\n  2. Leave\n\n"
        + "> undo\n\nVisit 1, with 5 coins.\n\n  1. Buy\n  2. Leave\n\n"
        + "> 2\n\nYou keep 5.\n\n",
      stderr: "There's nothing to undo.\n",
    }
  })
}

test "an undo puts back the phrases in text and in menus" with scenarios {
  with_tool(() => {
    write_story([
      `=== hall ===`,
      `It is {dawn|noon|dusk|night}.`,
      `+ I {&wait|sit|pace}.[] {!A bell rings.} -> hall`,
      `* [Go] Gone.`,
    ])
    expect run_command("play s.story", input: "1\n1\nu\n1\nu\nu\n1\nq\n") == CommandResult {
      stdout: "It is dawn.\n\n  1. I wait.\n  2. Go\n\n"
        + "> 1\n\nI wait. A bell rings.\n\nIt is noon.\n\n  1. I sit.\n  2. Go\n\n"
        + "> 1\n\nI sit.\n\nIt is dusk.\n\n  1. I pace.\n  2. Go\n\n"
        + "> undo\n\nI wait. A bell rings.\n\nIt is noon.\n\n  1. I sit.\n  2. Go\n\n"
        + "> 1\n\nI sit.\n\nIt is dusk.\n\n  1. I pace.\n  2. Go\n\n"
        + "> undo\n\nI wait. A bell rings.\n\nIt is noon.\n\n  1. I sit.\n  2. Go\n\n"
        + "> undo\n\nIt is dawn.\n\n  1. I wait.\n  2. Go\n\n"
        + "> 1\n\nI wait. A bell rings.\n\nIt is noon.\n\n  1. I sit.\n  2. Go\n\n",
    }
  })
}

test "a fallback is undone with the choice that led to it" with scenarios {
  with_tool(() => {
    write_story([
      `=== yard ===`,
      `A yard{bite:, and a sore leg}.`,
      `+ [Kennel] -> kennel`,
      `* [Leave] You go.`,
      `=== kennel ===`,
      `* -> bite`,
      `- The kennel is empty. -> yard`,
      `=== bite ===`,
      `The dog bites. -> yard`,
    ])
    expect run_command("play s.story", input: "1\nu\n1\n1\nu\n2\n") == CommandResult {
      stdout: "A yard.\n\n  1. Kennel\n  2. Leave\n\n"
        + "> 1\n\nThe dog bites.\n\nA yard, and a sore leg.\n\n  1. Kennel\n  2. Leave\n\n"
        + "> undo\n\nA yard.\n\n  1. Kennel\n  2. Leave\n\n"
        + "> 1\n\nThe dog bites.\n\nA yard, and a sore leg.\n\n  1. Kennel\n  2. Leave\n\n"
        + "> 1\n\nThe kennel is empty.\n\nA yard, and a sore leg.\n\n  1. Kennel\n  2. Leave\n\n"
        + "> undo\n\nThe dog bites.\n\nA yard, and a sore leg.\n\n  1. Kennel\n  2. Leave\n\n"
        + "> 2\n\nYou go.\n\n",
    }
  })
}

test "u and undo win over a choice with the same text" with scenarios {
  with_tool(() => {
    write_story([`=== spell ===`, `Pick a word.`, `* u`, `* undo`, `- -> spell`])
    expect run_command("play s.story", input: "1\nundo\n2\nu\nq\n") == CommandResult {
      stdout: "Pick a word.\n\n  1. u\n  2. undo\n\n"
        + "> 1\n\nu\n\nPick a word.\n\n  1. undo\n\n"
        + "> undo\n\nPick a word.\n\n  1. u\n  2. undo\n\n"
        + "> 2\n\nundo\n\nPick a word.\n\n  1. u\n\n"
        + "> undo\n\nPick a word.\n\n  1. u\n  2. undo\n\n",
    }
  })
}

test "Undo is a wrong answer, and the choice that ends the story can't be undone" with scenarios {
  with_tool(() => {
    write_story([
      `=== fork ===`,
      `The road forks at an old oak tree.`,
      `* [Left] You reach a ford.`,
      `  * * [Wade] You drown.`,
      `* [Right] You reach home.`,
    ])
    expect run_command("play s.story", input: "1\nUndo\n1\nu\n2\n") == CommandResult {
      stdout: "The road forks at an old oak tree.\n\n  1. Left\n  2. Right\n\n"
        + "> 1\n\nYou reach a ford.\n\n  1. Wade\n\n"
        + "> 1\n\nYou drown.\n\n",
      stderr: "Type a number from 1 to 1, u to undo, or q to quit.\n",
    }
  })
}

test "a choice that stops the story with an error can't be undone" with scenarios {
  with_tool(() => {
    write_story([
      `VAR n = 1`,
      `=== top ===`,
      `There are {n}.`,
      `+ [Add] {n += 1} -> top`,
      `+ [Share] Each gets {6 / n}. {n -= 1} -> top`,
    ])
    expect run_command("play s.story", input: "2\n1\nu\n2\nu\n") == CommandResult {
      exit_code: 1,
      stdout: "There are 1.\n\n  1. Add\n  2. Share\n\n"
        + "> 2\n\nEach gets 6.\n\nThere are 0.\n\n  1. Add\n  2. Share\n\n"
        + "> 1\n\nThere are 1.\n\n  1. Add\n  2. Share\n\n"
        + "> undo\n\nEach gets 6.\n\nThere are 0.\n\n  1. Add\n  2. Share\n\n"
        + "> 2\n\nEach gets\n\n",
      stderr: "s.story:5: this divides by zero\n",
    }
  })
}

test "an undo that's typed at a terminal isn't printed again" with scenarios {
  with_tool(() => {
    process = start_command("play gate", has_terminal: true)
    for asked, answer in ["u", "1", "u", "q"] {
      expect becomes_true(1s, () => process.terminal_output().count("> ") == asked + 1)
      process.type_text("{answer}\r")
    }

    expect process.wait_for_exit(1s) == 0

    // This terminal doesn't echo what's typed, so its output is just the program's.
    waved = after_wave.trim_prefix("> 1\n")
    expect process.terminal_output().replace("\r", "")
      == "{opening}> There's nothing to undo.\n> {waved}> \n{opening}> "
  })
}

test "a resumed game can undo an earlier sitting's choice, and its save follows" with scenarios {
  with_tool(() => {
    write_file("game", "1. Wave.\n")
    expect run_command("play gate --save game", input: "u\nu\n3\n") == CommandResult {
      stdout: "{opening}{after_wave}> undo\n\n{opening}> 3\n\nYou walk home.\n\n",
      stderr: "There's nothing to undo.\n",
    }

    expect read_file("game") == "// undone: 1. Wave.\n3. Leave\n"
    expect run_command(each("play gate --save game", "replay gate game"))
      == run_command("play gate", input: "3\n")
  })
}

test "a generated game's undos print its turns again, and leave no trace in a replay"
    with scenarios {
  set_time_limit(120s)
  first_seed = 20 * each(0..5)
  with_tool(() => {
    for seed in first_seed..first_seed + 20 {
      game = generated_game(seed)
      if game.numbers.is_empty() { continue }
      write_file("story", game.source)

      // The last choice may end the story, so she goes back from the one before, and starts again.
      made = game.saved[..game.saved.size - 1]
      write_file("game", made.join(""))
      var expected = run_command("replay story game --width 0").stdout
      for turn in reverse game.turns[..made.size] { expected += "> undo\n\n{turn}" }
      expected += game.transcript.trim_prefix(game.turns[0])

      input = "u\n".repeat(made.size) + game.numbers.join("")
      expect run_command("play story --save game --width 0", input: input).stdout == expected
      expect run_command("replay story game --width 0").stdout == game.transcript
      expect read_file("game") == (made.map(line => "// undone: {line}") + game.saved).join("")
    }
  })
}

test "in a list, u and undo are a choice's text" with scenarios {
  with_tool(() => {
    word = each("u", "undo")
    write_file("story", "* Go\n- \n* {word}")
    write_file("list", "1\n{word}\n")
    expect run_command(each("replay story list", "play story --save list"))
      == CommandResult { stdout: "  1. Go\n\n> 1\n\nGo\n\n  1. {word}\n\n> 1\n\n{word}\n\n" }
  })
}

test "with nothing to undo, no save is written" with scenarios {
  with_tool(() => {
    expect run_command("play gate --save game", input: "u\n")
      == CommandResult { stdout: opening, stderr: "There's nothing to undo.\n" }
    expect read_file("game") is none
  })
}

test "of two games at once, one can't undo a choice that the other goes on from" with scenarios {
  with_tool(() => {
    write_file("game", "1. Wave.\n")
    first = start_command("play gate --save game")
    second = start_command("play gate --save game")
    resumed = opening + after_wave
    expect becomes_true(1m, () => first.stdout() == resumed and second.stdout() == resumed)
    answers = each(("u", "1"), ("1", "u"), ("u", "u"))
    first.type_text("{answers.0}\nq\n")
    second.type_text("{answers.1}\nq\n")

    codes = (first.wait_for_exit(1m), second.wait_for_exit(1m))
    expect codes is (some(0), some(2)) | (some(2), some(0))
    saved = if codes.0 == 0 { answers.0 } else { answers.1 }
    expect read_file("game")
      == if saved == "u" { "// undone: 1. Wave.\n" } else { "1. Wave.\n1. Wait\n" }
  })
}

test "whatever fails, an undo is saved whole or not at all" with scenarios {
  with_tool(() => {
    write_file("game", "1. Wave.\n1. Wait\n")
    check_all_or_nothing("play gate --save game", input: "u\n", reads: ["replay gate game"])
  })
}

test "a web address keeps its line, with any invisible character in it" with scenarios {
  with_tool(() => {
    write_story([
      "The note says https:\u{200b}//example.org is the key. // hint",
      "\u{200b}// secret",
      "Try https:\u{2060}//example.com too, or https:\u{200e}//example.net now.",
    ])
    expect run_command("play s.story --width 0") == CommandResult {
      stdout: "The note says https:\u{200b}//example.org is the key. "
        + "Try https:\u{2060}//example.com too, or https:\u{200e}//example.net now.\n\n",
    }
  })
}

test "a direction mark doesn't run one branch into another" with scenarios {
  with_tool(() => {
    write_story(["* [Buy] You pay.", "\u{200f}* [Leave] You are robbed.", "- Night falls."])
    expect run_command("play s.story", input: "1\n")
      == CommandResult { stdout: "  1. Buy\n  2. Leave\n\n> 1\n\nYou pay. Night falls.\n\n" }
  })
}

test "direction marks hide no variable, heading, comment, condition or name" with scenarios {
  with_tool(() => {
    write_story([
      "\u{200e}VAR key = 0\u{200e}",
      "\u{202b}=== hall ===\u{202c}",
      "You have \{\u{2066}key\u{2069}} keys.",
      "\u{200f}",
      "You go on.",
      "\u{61c}// secret",
      "* \u{200f}-> vault\u{200f}",
      "\u{2067}=== vault ===",
      "* \u{200f}\{key} Open the vault",
      "* \u{200f}(stay) [Stay] You stay.",
      "\u{200f}- You stayed \{stay} time.",
    ])
    expect run_command("play s.story", input: "1\n") == CommandResult {
      stdout: "You have 0 keys.\n\nYou go on.\n\n  1. Stay\n\n"
        + "> 1\n\nYou stay. You stayed 1 time.\n\n",
    }
  })
}

test "a direction mark that touches a word is printed, and its save resumes" with scenarios {
  with_tool(() => {
    write_story([
      "\u{200f}שלום.\u{200f}",
      "* \u{200f}כן!\u{200f}",
      "* לא",
      "- \u{200f}סוף.\u{200f} // note",
    ])
    write_file("list", "1. \u{200f}כן!\u{200f}\n")
    expect run_command(each("replay s.story list", "play s.story --save list")) == CommandResult {
      stdout: "\u{200f}שלום.\u{200f}\n\n  1. \u{200f}כן!\u{200f}\n  2. לא\n\n"
        + "> 1\n\n\u{200f}כן!\u{200f} \u{200f}סוף.\u{200f}\n\n",
    }
  })
}

test "an older save resumes, even if it has a direction mark that's now skipped" with scenarios {
  with_tool(() => {
    write_story(["* \u{200f}[Go] Left.", "* \u{200f} Go", "* Go on \u{200f}-> END"])
    (saved, told) = each(
      ("1. \u{200f}Go", "> 1\n\nLeft."),
      ("2. \u{200f} Go", "> 2\n\nGo"),
      ("3. Go on \u{200f}", "> 3\n\nGo on"),
    )
    write_file("game", saved)
    expect run_command("play s.story --save game")
      == CommandResult { stdout: "  1. Go\n  2. Go\n  3. Go on\n\n{told}\n\n" }

    write_file("game", "1. \u{200f}Goon")
    expect run_command("play s.story --save game").exit_code == 1
  })
}

test "a fallback with glue is taken, and the check follows it" with scenarios {
  with_tool(() => {
    write_story(["You climb", "* <> -> door", "=== door ===", ", slowly."])
    expect run_command("play s.story") == CommandResult { stdout: "You climb, slowly.\n\n" }
    expect run_command("check s.story") == CommandResult { stdout: "No problems found.\n" }

    write_story([
      "=== yard ===",
      `You {wait.|climb}`,
      "* [Look] -> yard",
      "* <> -> door",
      "=== door ===",
      ", slowly.",
    ])
    expect run_command("play s.story", input: "1\n")
      == CommandResult { stdout: "You wait.\n\n  1. Look\n\n> 1\n\nYou climb, slowly.\n\n" }
  })
}

test "an unpaired quotation mark doesn't turn the later ones round" with scenarios {
  with_tool(() => {
    write_story([
      `=== shop ===`,
      `She holds a 12" record.`,
      `"{shop: Come again|Bye}," she says.`,
      "",
      `"Which will it be?`,
      `* [Red] Red`,
      `* [Blue] Blue`,
      `- it is." She nods.`,
      `"{shop: Good|Bad}`,
      `" is all she adds.`,
    ])
    expect run_command("play s.story", input: "1\n") == CommandResult {
      stdout: "She holds a 12\" record. \"Come again,\" she says.\n\n"
        + "\"Which will it be?\n\n  1. Red\n  2. Blue\n\n"
        + "> 1\n\nRed it is.\" She nods. \"Good\" is all she adds.\n\n",
    }
  })
}

const example_story: [u8] = embed "../examples/lighthouse.story"
const example_choices: [u8] = embed "../examples/lighthouse.choices"
const example_transcript: [u8] = embed "../examples/lighthouse.transcript"

test "the example has no problems, and always gives its transcript" with scenarios {
  with_tool(() => {
    write_file("example", example_story)
    write_file("list", example_choices)
    expected = CommandResult { stdout: example_transcript.utf8_lossy() }
    expect run_command("check example").exit_code == 0
    expect run_command("replay example list") == expected
    expect run_command("play example", input: "2\n1\n2\n1\n1\n1\n1\n1\n") == expected
  })
}

const readme: [u8] = embed "../README.md"
const shop_story: [u8] = embed "../examples/shop.story"
const shop_transcript: [u8] = embed "../examples/shop.transcript"

test "the shop in the README runs as it's shown" with scenarios {
  shown = readme.utf8_lossy().replace("\n    ", "\n")
  expect shown.contains(shop_story.utf8_lossy()) and shown.contains(shop_transcript.utf8_lossy())
  with_tool(() => {
    write_file("shop", shop_story)
    expect run_command("check shop").exit_code == 0
    expect run_command("play shop", input: "1\n1\n1\n")
      == CommandResult { stdout: shop_transcript.utf8_lossy() }
  })
}

test "a missing file or a wrong option exits with 2" with scenarios {
  with_tool(() => {
    expect run_command("replay x list")
      == CommandResult { exit_code: 2, stderr: "story: \"x\": no such file or folder\n" }
    expect run_command("replay gate list --width=-1").exit_code == 2
  })
}

test "exit code 1 always names a line to mend, and any other refusal exits with 2" with scenarios {
  command = each("play A --save B", "replay A B")
  with_tool(() => {
    files = ["gate", "./gate", "list", "bad", "bytes", "missing", "no/folder", "gate/inside", "."]
    for first in files {
      for second in files {
        write_file("list", "1\n")
        write_file("bad", "* [Go")
        write_file("bytes", [u8(255)])
        line = command.replace("A", first).replace("B", second)
        ran = run_command(line, input: "1\n")
        names_line = ran.stderr.starts_with("{first}:1: ") or ran.stderr.starts_with("{second}:1: ")
        is_refused = ran.stderr != "" and not ran.stderr.contains("the choices ran out")
        expected = if names_line { 1 } else if is_refused { 2 } else { 0 }
        expect (line, Int(ran.exit_code)) == (line, expected)
      }
    }
  })
}

test "a reader that goes away ends the tool with 141" with scenarios {
  with_tool(() => {
    process = start_command("replay gate list")
    process.close_output()
    expect process.wait_for_exit(1m) == 141
  })
}
