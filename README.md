# story

Plays a branching story that's written in a plain text file. Build it with `stet build -o tmp/story`.

    tmp/story play examples/lighthouse.story
    tmp/story play examples/lighthouse.story --save tmp/game.choices
    tmp/story replay examples/lighthouse.story examples/lighthouse.choices
    tmp/story check examples/lighthouse.story

- **play** asks for each choice by its number. `u` takes back a choice, and `q` quits. With `--save`,
  it resumes from that list of choices, and adds each new one to it.
- **replay** follows a list and prints the transcript. Each line of the list is a number, a choice's
  text, or both, as in `2. Go back down.` The text wins, so a list survives reordered choices.
- **check** lists broken jumps, passages that nothing leads to, and mistakes, as `FILE:LINE: message`.

Text wraps at 72 columns, or at `--width N`, where 0 means no wrapping. The exit code is 1 for a
problem in the story or the list, and 2 for a wrong option or a file that can't be read or saved.

A save can't tell that its story has changed, so a saved `Yes` will answer a new question that's put
ahead of its own. To reopen a finished save, delete its last choice.

## Undo

At any menu, `u` or `undo` takes back the latest choice that still stands. The game prints the turn
before that choice again, and asks again. You can repeat this all the way back to the first menu, even
in a game that you've resumed.

- The choice counts as never taken, and so does all that its turn did. Visits, variables, phrases,
  once-only choices and fallbacks are as they were. A fallback is no step of its own.
- The game exits as soon as the story ends or stops with an error, so that last choice can't be taken
  back. There's no redo.
- If a choice's own text is `u` or `undo`, take it by its number.
- With `--save`, the choice's line becomes a comment, as in `// undone: 2. Go back down.` So nothing is
  erased, and resuming or replaying the list follows just the choices that stand.

An undo silently plays earlier choices again, so the first in a long game takes about as long as
resuming it would. Going further back is usually much quicker.

## Writing a story

    === gate ===
    {A guard blocks the gate.|The guard is still there.}

    * (asked) "Let me in[."]," you say.
      * * Plead.
      * * Threaten.
      - - He is unmoved.
    * {asked} [Offer a coin] He steps aside. -> town
    + [Wait] Time passes.
    - He {&yawns|scratches his nose}. -> gate

    === town ===
    You're in{gate > 3: , at long last}.

| Write | For |
|-|-|
| `=== name ===` | A passage. The story begins at the top of the file, and ends at the bottom of a passage unless it jumps. |
| `* text` | A once-only choice. `* *` or `**` is one level deeper. Put a space after the marks. Indentation doesn't matter. |
| `+ text` | A choice that can be taken again. |
| `* both[menu]story` | Text for both places, for the menu only, and for the story only. |
| `* {condition} text` | A choice that's only offered while the condition holds. |
| `* -> name` | A fallback, taken without asking when the menu is empty. With `+` it can be taken again. Its menu text may have glue and spaces, as in `* <> -> name`. |
| `- text` | A rejoining point. `- -` is one level deeper. Without one, the lines below a menu belong to its last choice. |
| `* (name)`, `- (name)` | A name for a choice or a rejoining point. It comes before any condition. |
| `-> name`, `-> END` | A jump to a passage, to a rejoining point or to the end. |
| `{a\|b\|c}` | A phrase that moves on at each visit, and then stays at its last. |
| `{&a\|b}`, `{!a\|b}` | One that cycles, and one that falls silent. |
| `{condition: a\|b}` | `a` if the condition holds, or else `b`, which is optional. |
| `VAR name = 5` | A variable, and the number that it starts with. |
| `{coins}`, `{coins * 2}` | The value of a sum. |
| `{coins = 0}`, `{coins += 1}`, `{coins -= 2}` | A change to a variable. |
| `<>` | Glue, which cancels a line or paragraph break, as in `You climb <> -> door`. |
| `// note` | A comment, at a line's start or after a space. |
| `\` | Makes the next character plain text, as in `\{`, `\-` or `{Note\: a\|b}`. |

The marks that begin a line can't touch a brace. `*{key} Go` and `-{5|6} degrees` are mistakes, and
the story isn't played. Put a space after marks, as in `* {key} Go`, or `\` before what's meant as
text, as in `\-{5|6} degrees` and `* \*{sigh|yawn}*`.

Some slips are read as something else, and **check** doesn't list them:
- `* (Lie) At home.` names the choice, and doesn't print `(Lie)`. `* \(Lie)` prints the word.
- `{!key}` and `{key || pick}` are phrases. For conditions, write `{not key}` and `{key or pick}`.
- A choice has just one condition. In `* {key} {pick} Go`, the second is printed as a number, so write
  `* {key and pick} Go`.

`//` begins a comment only at a line's start or after a space, with zero-width characters and direction
marks ignored. So `https://example.org` is prose, even if it was pasted with one in it, and so is
`Hello.// fix this`.

Direction marks, for Hebrew and Arabic, are U+200E, U+200F, U+061C, U+202A to U+202E and U+2066 to
U+2069. Like zero-width characters, they're skipped around marks, names, headings, `VAR` lines,
conditions, sums, jumps and comments. A line with nothing else is blank, and alone they make no
paragraph or menu text. One that touches a word is printed, even at the start or end of a choice's text.

An invisible character inside a name or a symbol splits it. The symbols include `->`, `<>`, `//`, `>=`,
`{&` and `{!`. So `-<U+200F>> door` is prose, and `{<U+200F>&a|b}` prints its `&`, and **check** lists
neither.

A name has letters, digits and `_`. Names are case-sensitive, and shared by the whole file. `END`, `and`,
`or` and `not` are reserved. A visit counts as it begins, so inside a passage its own count is at least 1.

A story with a mistake in it (bad syntax, a skipped depth, a repeated or unknown name, or a change that
isn't allowed) isn't played. A broken jump only stops it when it's reached, so drafts can be played.

Braces can hold jumps and other braces. A condition is a name, which holds once that place has been
visited, or a comparison of visits or variables such as `gate >= 2`, with `==`, `!=`, `<`, `<=`, `>` or
`>=`. Combine them with `not`, `and`, `or` and parentheses. Spaces inside braces are part of the text,
so write `door{many:s}` to add to a word.

Lines run together into one paragraph. A new one begins at a passage, after a choice is made, and at
any line but a choice that has a blank line above it.

Where lines or braces meet, punctuation closes up, so the player has to guess which way a straight `"`
faces. They open and close by turns in each paragraph. But one that directly follows a letter, a digit
or closing punctuation, and has no letter or digit later in its word, always closes, as in `is."` and
`12",`. The next one then opens. Curly quotation marks, `“` and `”`, need no guess.

## Variables

This is examples/shop.story:

    VAR coins = 5
    VAR buns = 0

    === shop ===
    You have {coins} coin{coins != 1:s}.
    + {coins >= 2} [Buy a bun] {coins -= 2}{buns += 1} You pay. -> shop
    * [Leave] You leave {buns: with {buns} in your bag|hungry}.

If you choose 1 each time, it plays like this:

    You have 5 coins.

      1. Buy a bun
      2. Leave

    > 1

    You pay.

    You have 3 coins.

      1. Buy a bun
      2. Leave

    > 1

    You pay.

    You have 1 coin.

      1. Leave

    > 1

    You leave with 2 in your bag.

- **Declaring.** A line whose first word is `VAR` gives a variable its starting whole number. Wherever
  the line stands, it holds from the story's start, and is otherwise like a comment, so it never resets
  anything. A variable can't share a place's name, or begin with a digit. Write `\VAR` for prose.
- **Sums** have whole numbers, variables and names of places, which stand for their visits. Each may have
  a minus, and they're joined by `+`, `-`, `*` and `/`. Multiplying and dividing come first, and otherwise
  it's left to right. Division rounds toward zero. Parentheses only group conditions, and not sums.
- **Printing.** `{coins - 2}` tells its value, in prose or a menu. At the very start of a choice it's a
  condition, so to begin with a number, write `* [{coins} coins]` or `* <>{coins} coins`.
- **Changes** print nothing, and act each time they're told, from left to right. One in an alternative
  that isn't told does nothing, so `{coins: {coins -= 1}}` stops at zero. A change can't be in the text
  that a menu shows, so put it after a `]`, as in `* Pay.[] {coins -= 1}`.
- **Conditions** may compare two sums, as in `coins >= 2 * buns`. A sum alone holds unless it's zero.
  `and` and `or` stop once the answer is known, so `buns and coins / buns > 1` is safe. Digits that stand
  alone as a condition, or alone on a comparison's left, name a place: write `coins > 2`, not `2 < coins`.
- **Errors.** Dividing by zero stops the story, and so does a step of a sum, or a variable, that would go
  beyond 1,000,000,000 either way. The turn prints its text so far and no menu, and an error that names
  the line, with exit code 1. **check** lists unknown names and misplaced changes, but works out no sums.

A save is only a list of choices, and the variables are worked out again as it's followed.

## Loops

**check** doesn't find loops, or conditions that can never hold, so play the story too. A menu that
you return to needs a `+` choice or a way out, such as a fallback that jumps elsewhere. Otherwise, once
its `*` choices are used up, the story may end there or go round for ever.

A turn runs from one choice to the next menu, and may tell at most 1,000,000 lines. Each heading, line
of prose, rejoining point and choice that's taken, even a fallback, counts each time it's told. Blank
lines, comments and choices that are only offered don't. A turn is stopped at the line that would be
one too many, even if its loop would have ended, or sooner if it's found to be endless. It then prints
its text up to the first line that it had already told, and an error, with exit code 1. A turn's text
has no limit of its own, so a runaway loop with many braces can take much memory before it's stopped:
over 2 GB, for one line with 50 phrases.

A loop that variables bring to an end, such as `{fuel -= 1}{fuel > 0: -> burn}`, is never called endless.
One is found to be endless once all that steers it has repeated, variables included.

## What's proved, and what's tested

The proofs cover which of a story's lines are told and offered, and what its sums come to. Every rule
below also relies on these jobs, which are only tested:
- Reading the story, your answers and a list of choices. That includes telling which choices are
  once-only, what their menu text is, and whether an answer is a number, a text or `u`.
- Counting visits, looking up a name's value, working out a condition, and picking an alternative in
  braces. These decide which of a line's jumps and changes are reached.
- Stopping with an error just when there is one, with the right message and line.
- Printing the text, including its spaces, paragraphs and numbers, and how much a stopped turn prints.

Proved, for every story and every run of choices:
- **Branches rejoin.** When a branch ends without a jump, the next line told is the next rejoining
  point at its depth or shallower, in the same passage and outside other choices' branches. The story
  ends there only if there is none. A branch is only entered by its own choice or by a jump.
- **The player goes where the story leads.** The choice that's picked is the one that's told. A jump
  is only taken if it's written on the line just told, and goes to the line with that name. A turn
  only stops at a menu, at an end or with an error.
- **Every turn ends,** and tells at most 1,000,000 lines. A turn that stops with an error offers no menu.
- **A menu** offers only its own choices, in order, and only those whose conditions hold. It offers
  every such choice that isn't used up. That's only tested for a choice whose words are all in braces.
- **Only a fallback** is taken without asking. A fallback has no words to show, and a choice that has
  none is a fallback, unless its menu text has braces. That a fallback is taken just when its menu has
  nothing to offer, which one is taken, and which characters count as blank, are only tested.
- **A once-only choice** is never offered or told again once it has been taken, unless its turn is
  undone. No other choice is ever used up.
- **An undo** takes back just the latest choice that stands. After any choices and undos, the turn's
  text, its menu and all that the story remembers are just what they'd be if only the choices that stand
  had been made. That it's only refused when no choice stands is only tested.
- **A variable** keeps its value through a turn, unless that turn tells a line that has a change to it.
  Offering a menu, or asking a condition, changes none. That each change that's reached acts once, from
  left to right, is only tested.
- **Numbers are exact.** A sum or a change gives its exact value, or else it fails. It fails just when
  it divides by zero, a step or the variable would go beyond a billion, or a written number is too long
  to hold.
- **The check** lists every broken jump, however deep in braces. It also lists every passage that no
  jump from outside leads into, unless it begins the story. That it lists passages whose only ways in
  can't be reached, and lists nothing wrongly, is only tested.
- **A saved choice** finds the very choice that was taken, as long as its menu hasn't changed. If the
  menu has changed, it finds a choice with the saved text whenever there is one. Where two have that
  text, it may be the wrong one. That an older save finds a choice whose direction marks are now
  skipped is only tested.
- **Saving** only adds to the file, and puts a new choice at the end. It refuses the story's own file.
  Only tests cover that each choice is written correctly, that an undo makes the right line a comment,
  surviving a crash, and two games at once.

The compiler checks that nothing else writes a file, and that the code which parses a story, plays it
and lays out its transcript can't use the clock, random numbers or anything else outside it. Indexes
and arithmetic that it can't prove safe are checked at run time.

Tested against separate, slow models:
- The player, on 2,000 generated stories, paragraph by paragraph. They mix nested choices, fallbacks,
  named places, conditions, every kind of phrase, jumps in braces, glue, blank lines, broken jumps,
  and loops that do and don't end. They're played again with a limit of a few lines on each turn.
- The player, on 2,000 more with variables, sums, changes and their errors, at 1,000 lines a turn. That a
  loop is still found endless while a variable that doesn't steer it counts on is tested by examples.
- Undo, by random choices and undos in 600 stories with and without variables, if they reach a menu. On
  100 without, the real command resumes a save, goes back to its first menu, and plays on.
- All that the check lists, on 2,000 stories of each kind. On 30 without variables, a mistake on any line
  but a heading has to hide no broken jump, and cut off no passage. On 1,000, so do marks that touch a brace.
- The transcript, on 200 without variables, through the real commands. It has to be the same whether the
  choices are typed, replayed, or saved and resumed in several sittings.
- Paragraphs, on drawn fragments, with every space and break compared, and wrapping, on drawn words.

With zero-width characters and direction marks scattered between their words and symbols, 400 generated
stories have to give the same problems, menus, paths, words and paragraphs as without them.

The example story is also checked and played with random slips in it. The messages for mistakes, the
command line, and turns of a million lines, are tested by examples.
