// Plays and checks each part of the story format through the real command.
import server/scenarios { CommandResult, read_file, run_command, write_file }
import ./main { with_tool, write_story }

// Marks and choices

test "a nested branch rejoins at its depth or shallower, within its passage" with scenarios {
  with_tool(() => {
    write_story([
      "Start.",
      "* A.",
      "  * * A1.",
      "  * * A2.",
      "* B.",
      "  * * B1.",
      "  - - After B.",
      "- Together.",
      "* C.",
      "  * * C1.",
      "  - - After C.",
      "=== next ===",
      "- Never told. -> unwritten",
    ])
    expect run_command("play s.story", input: "1\n2\n1\n1\n") == CommandResult {
      stdout: "Start.\n\n  1. A.\n  2. B.\n\n"
        + "> 1\n\nA.\n\n  1. A1.\n  2. A2.\n\n"
        + "> 2\n\nA2. Together.\n\n  1. C.\n\n"
        + "> 1\n\nC.\n\n  1. C1.\n\n"
        + "> 1\n\nC1. After C.\n\n",
    }
  })
}

const touching = `the marks touch a brace: put a space after them, or \ before them`

test "marks that touch a brace are a mistake, and the story isn't played" with scenarios {
  with_tool(() => {
    write_story([
      "=== yard ===",
      "It is",
      `-{5|6} degrees.`,
      `*{yard} Go -> gate`,
      "+ Stay",
      `* *{sigh|yawn}* he says.`,
      "=== gate ===",
      "Out.",
    ])
    expect run_command("check s.story") == CommandResult {
      exit_code: 1,
      stdout: "s.story:3: {touching}\ns.story:4: {touching}\ns.story:6: {touching}\n",
    }

    write_story(["It is", "-\{5|6} degrees."])
    expect run_command(each("play s.story", "replay s.story list"))
      == CommandResult { exit_code: 1, stderr: "s.story:2: {touching}\n" }
  })
}

test "a space or a backslash says whether marks before a brace are text" with scenarios {
  with_tool(() => {
    write_story([
      "=== yard ===",
      "It is",
      `\-{5|6} degrees.`,
      `\*{sigh|yawn}* he says.`,
      "*[Stay] You stay.",
      `* {yard} Go.`,
      `* -{5|6} degrees?`,
    ])
    expect run_command("play s.story", input: "1\n") == CommandResult {
      stdout: "It is -5 degrees. *sigh* he says.\n\n  1. Stay\n  2. Go.\n  3. -5 degrees?\n\n"
        + "> 1\n\nYou stay.\n\n",
    }
  })
}

test "a fallback with glue is taken, and the check follows it" with scenarios {
  with_tool(() => {
    write_story(["You climb", "* <> -> door", "=== door ===", ", slowly."])
    expect run_command("play s.story") == CommandResult { stdout: "You climb, slowly.\n\n" }
    expect run_command("check s.story") == CommandResult { stdout: "No problems found.\n" }

    write_story([
      "=== yard ===",
      `You {wait.|climb}`,
      "* [Look] -> yard",
      "* <> -> door",
      "=== door ===",
      ", slowly.",
    ])
    expect run_command("play s.story", input: "1\n")
      == CommandResult { stdout: "You wait.\n\n  1. Look\n\n> 1\n\nYou climb, slowly.\n\n" }
  })
}

// Variables

test "a shop keeps count, and a list of choices resumes it" with scenarios {
  with_tool(() => {
    write_story([
      `VAR coins = 5`,
      `VAR buns = 0`,
      "",
      `=== shop ===`,
      `You have {coins} coin{coins != 1:s}.`,
      `+ {coins >= 2} [Buy a bun] You pay {coins -= 2}{buns += 1}. -> shop`,
      `+ {buns} Eat one of {buns}[.], {buns -= 1} leaving {buns}. -> shop`,
      `* [Leave] You came {shop} times, and are {2 - coins} short.`,
    ])
    bought = "You have 5 coins.\n\n  1. Buy a bun\n  2. Leave\n\n"
      + "> 1\n\nYou pay.\n\nYou have 3 coins.\n\n  1. Buy a bun\n  2. Eat one of 1.\n"
      + "  3. Leave\n\n"
      + "> 1\n\nYou pay.\n\nYou have 1 coin.\n\n  1. Eat one of 2.\n  2. Leave\n\n"
    expect run_command("play s.story --save g.choices", input: "1\n1\n")
      == CommandResult { stdout: bought }
    expect read_file("g.choices") == "1. Buy a bun\n1. Buy a bun\n"
    expect run_command("play s.story --save g.choices", input: "1\n2\n") == CommandResult {
      stdout: bought
        + "> 1\n\nEat one of 2, leaving 1.\n\nYou have 1 coin.\n\n  1. Eat one of 1.\n"
        + "  2. Leave\n\n"
        + "> 2\n\nYou came 4 times, and are 1 short.\n\n",
    }
  })
}

test "sums are printed and compared" with scenarios {
  with_tool(() => {
    write_story([
      `=== 12 ===`,
      `{2 + 3 * 4} {t / 2} {10 - 4 - 3} {-t * 2} {12}.`,
      `{t: Set.|Zero.} {12 == 1: First visit.} {t + 19 == 12: Twelve.}`,
      `VAR t = -7`,
      `{t > 0: {t = 100}|{t = 0}} {t and 5 / t > 1: No.|Safe at {t}.}`,
      `\VAR is prose.`,
    ])
    expect run_command("play s.story") == CommandResult {
      stdout: "14 -3 3 14 12. Set. First visit. Twelve. Safe at 0. VAR is prose.\n\n",
    }
  })
}

test "only the changes that are told act" with scenarios {
  with_tool(() => {
    write_story([
      `=== well ===`,
      `VAR luck = 0`,
      `{&{luck += 10}|{luck -= 1}}Luck is {luck}.`,
      `* {luck == 10} [Wish] {luck = 11} -> well`,
      `* {well == 1} [Spit] {luck -= 100}`,
      `* [] {luck += well} It ends at {luck}.`,
    ])
    expect run_command("play s.story", input: "1\n") == CommandResult {
      stdout: "Luck is 10.\n\n  1. Wish\n  2. Spit\n\n" + "> 1\n\nLuck is 10. It ends at 12.\n\n",
    }
  })
}

test "a step beyond a billion stops the story" with scenarios {
  with_tool(() => {
    write_story([
      `VAR gold = 999999999`,
      `You own {gold += 1}{gold}.`,
      `* [Invest] You sign. {gold = gold + 1 - 5} Never told.`,
    ])
    expect run_command("play s.story", input: "1\n") == CommandResult {
      exit_code: 1,
      stdout: "You own 1000000000.\n\n  1. Invest\n\n" + "> 1\n\nYou sign.\n\n",
      stderr: "s.story:3: a number here goes beyond a billion\n",
    }
  })
}

test "dividing by zero in a choice's condition leaves no menu" with scenarios {
  with_tool(() => {
    write_story([`VAR crew = 0`, `Share it out.`, `* Keep it.`, `* {10 / crew > 1} Split it.`])
    expect run_command("play s.story") == CommandResult {
      exit_code: 1,
      stdout: "Share it out.\n\n",
      stderr: "s.story:4: this divides by zero\n",
    }
  })
}

test "check lists the mistakes with variables" with scenarios {
  with_tool(() => {
    write_story([
      `VAR coins = 3`,
      `VAR trust = lots`,
      `VAR coins = 4`,
      `=== shop ===`,
      `You have {coin}.`,
      `{shop += 1}`,
      `{trust += 1}`,
      `* Pay {coins -= 1} -> lost`,
      `* [Go] -> coins`,
    ])
    expect run_command("check s.story") == CommandResult {
      exit_code: 1,
      stdout: "s.story:2: write a variable as VAR name = number\n"
        + "s.story:3: the name 'coins' is already used on line 1\n"
        + "s.story:5: nothing is named 'coin'\ns.story:6: 'shop' isn't a variable\n"
        + "s.story:8: a change can't be in the text that a menu shows, so put it after a ]\n"
        + "s.story:8: broken jump: nothing is named 'lost'\n"
        + "s.story:9: broken jump: 'coins' is a variable, and not a passage or a rejoining point\n",
    }
  })
}

// Loops

test "an endless turn shows how it began, whether it's played, replayed or resumed" with scenarios {
  with_tool(() => {
    write_story(["=== hall ===", "The hall.", "* [Look] Dust.", "* [Listen] Nothing.", "- -> hall"])
    expected = CommandResult {
      exit_code: 1,
      stdout: "The hall.\n\n  1. Look\n  2. Listen\n\n> 1\n\nDust.\n\n"
        + "The hall.\n\n  1. Listen\n\n> 1\n\nNothing.\n\nThe hall.\n\n",
      stderr: "s.story:5: the story loops here for ever, with no choice to offer\n",
    }

    expect run_command("play s.story --save game", input: "1\n1\n") == expected
    expect run_command("replay s.story game") == expected
    expect run_command("play s.story --save game") == expected
  })
}

test "variables end one loop, and repeat in another" with scenarios {
  with_tool(() => {
    write_story([
      `VAR n = 5000`,
      `=== a ===`,
      `{n -= 1}{n > 0: -> a}`,
      `Lift off after {a}.`,
      `+ [Spin] -> b`,
      `=== b ===`,
      `Flip {n = 1 - n}{n}. {n < 2: -> b}`,
    ])
    expect run_command("play s.story", input: "1\n") == CommandResult {
      exit_code: 1,
      stdout: "Lift off after 5000.\n\n  1. Spin\n\n" + "> 1\n\nFlip 1.\n\n",
      stderr: "s.story:7: the story loops here for ever, with no choice to offer\n",
    }
  })
}

// Punctuation and invisible characters

test "an unpaired quotation mark doesn't turn the later ones round" with scenarios {
  with_tool(() => {
    write_story([
      `=== shop ===`,
      `She holds a 12" record.`,
      `"{shop: Come again|Bye}," she says.`,
      "",
      `"Which will it be?`,
      `* [Red] Red`,
      `* [Blue] Blue`,
      `- it is." She nods.`,
      `"{shop: Good|Bad}`,
      `" is all she adds.`,
    ])
    expect run_command("play s.story", input: "1\n") == CommandResult {
      stdout: "She holds a 12\" record. \"Come again,\" she says.\n\n"
        + "\"Which will it be?\n\n  1. Red\n  2. Blue\n\n"
        + "> 1\n\nRed it is.\" She nods. \"Good\" is all she adds.\n\n",
    }
  })
}

test "a web address keeps its line, with any invisible character in it" with scenarios {
  with_tool(() => {
    write_story([
      "The note says https:\u{200b}//example.org is the key. // hint",
      "\u{200b}// secret",
      "Try https:\u{2060}//example.com too, or https:\u{200e}//example.net now.",
    ])
    expect run_command("play s.story --width 0") == CommandResult {
      stdout: "The note says https:\u{200b}//example.org is the key. "
        + "Try https:\u{2060}//example.com too, or https:\u{200e}//example.net now.\n\n",
    }
  })
}

test "a direction mark doesn't run one branch into another" with scenarios {
  with_tool(() => {
    write_story(["* [Buy] You pay.", "\u{200f}* [Leave] You are robbed.", "- Night falls."])
    expect run_command("play s.story", input: "1\n")
      == CommandResult { stdout: "  1. Buy\n  2. Leave\n\n> 1\n\nYou pay. Night falls.\n\n" }
  })
}

test "direction marks hide no variable, heading, comment, condition or name" with scenarios {
  with_tool(() => {
    write_story([
      "\u{200e}VAR key = 0\u{200e}",
      "\u{202b}=== hall ===\u{202c}",
      "You have \{\u{2066}key\u{2069}} keys.",
      "\u{200f}",
      "You go on.",
      "\u{61c}// secret",
      "* \u{200f}-> vault\u{200f}",
      "\u{2067}=== vault ===",
      "* \u{200f}\{key} Open the vault",
      "* \u{200f}(stay) [Stay] You stay.",
      "\u{200f}- You stayed \{stay} time.",
    ])
    expect run_command("play s.story", input: "1\n") == CommandResult {
      stdout: "You have 0 keys.\n\nYou go on.\n\n  1. Stay\n\n"
        + "> 1\n\nYou stay. You stayed 1 time.\n\n",
    }
  })
}

test "an invisible character inside a symbol splits it" with scenarios {
  with_tool(() => {
    write_story(["* \u{200f}[Go] Left -\u{200f}> door \{\u{200f}&a|b}", "* Stay"])
    write_file("game", "1. \u{200f}Go\n")
    expect run_command("play s.story --save game") == CommandResult {
      stdout: "  1. Go\n  2. Stay\n\n> 1\n\nLeft -\u{200f}> door \u{200f}&a\n\n",
    }
  })
}

test "blanks that are alone in braces are only printed where they touch a word" with scenarios {
  with_tool(() => {
    write_story([
      "\{&\u{2067}}Walk\{&\u{2069}}",
      "10\{&\u{a0}}km. \{&\u{200f}}",
      "A key (",
      "rusty",
      ").",
      "",
      "\{&\u{200f}}",
      "",
      "End.",
    ])
    expect run_command("play s.story")
      == CommandResult { stdout: "\u{2067}Walk\u{2069} 10\u{a0}km. A key (rusty).\n\nEnd.\n\n" }
  })
}
