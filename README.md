# story

`story` plays a branching story that you write in a plain text file. You can play it in the terminal,
replay a list of choices, or check it for broken jumps and passages that nothing leads to.

## A first story

This is examples/bridge.story. Each `*` begins a choice, and the `-` is the point where their branches
rejoin. The arrow jumps to the passage that's named `town`.

    A troll guards the bridge.

    * Pay the toll.
      He bites your coin.
    * Sing him a song.
      He wipes away a tear.
    - Then he waves you across. -> town

    === town ===
    You reach the town by dusk.

Build the program from this folder. The last line that the build prints is `build: passed.`

    $ stet build -o tmp/story

**Play** the story, and type a choice's number at the `>`. Here the reader types 2.

    $ tmp/story play examples/bridge.story
    A troll guards the bridge.

      1. Pay the toll.
      2. Sing him a song.

    > 2

    Sing him a song. He wipes away a tear. Then he waves you across.

    You reach the town by dusk.

**Replay** follows a list of choices, and asks you nothing. The only line in examples/bridge.choices is
`Pay the toll.`

    $ tmp/story replay examples/bridge.story examples/bridge.choices
    A troll guards the bridge.

      1. Pay the toll.
      2. Sing him a song.

    > 1

    Pay the toll. He bites your coin. Then he waves you across.

    You reach the town by dusk.

**Check** lists mistakes, broken jumps and passages that nothing leads to.

    $ tmp/story check examples/bridge.story
    No problems found.

If you misspell the jump as `-> twon`, it tells you which lines to look at.

    $ tmp/story check examples/bridge.story
    examples/bridge.story:7: broken jump: nothing is named 'twon'
    examples/bridge.story:9: nothing leads to the passage 'town'

A broken jump only stops a story when it's reached, so you can play a draft. A story with a mistake isn't
played at all. A mistake is bad syntax, a skipped depth, a repeated or unknown name, or a change that
isn't allowed.

The rest of this page covers [writing](#writing-a-story), [playing](#playing-a-story),
[what to watch for](#what-to-watch-for), [what's proved](#whats-proved) and
[what's only tested](#whats-only-tested). NOTES.md has the finer rules.

## Writing a story

This story has nested choices, a condition, and phrases that change on each visit. There's a longer one
in examples/lighthouse.story.

    === gate ===
    {A guard blocks the gate.|The guard is still there.}

    * (asked) "Let me in[."]," you say.
      * * Plead.
      * * Threaten.
      - - He is unmoved.
    * {asked} [Offer a coin] He steps aside. -> town
    + [Wait] Time passes.
    - He {&yawns|scratches his nose}. -> gate

    === town ===
    You're in{gate > 3: , at long last}.

| Write | For |
|-|-|
| `=== name ===` | A passage. The story begins at the top of the file, and ends at the bottom of a passage unless it jumps. |
| `* text` | A once-only choice. `* *` or `**` is one level deeper. Put a space after the marks. Indentation doesn't matter. |
| `+ text` | A choice that can be taken again. |
| `* both[menu]story` | Text for both places, for the menu only, and for the story only. |
| `* {condition} text` | A choice that's only offered while the condition holds. |
| `* -> name` | A fallback, taken without asking when the menu is empty. With `+` it can be taken again. Its menu text may have glue and spaces, as in `* <> -> name`. |
| `- text` | A rejoining point. `- -` is one level deeper. Without one, the lines below a menu belong to its last choice. |
| `* (name)`, `- (name)` | A name for a choice or a rejoining point. It comes before any condition. |
| `-> name`, `-> END` | A jump to a passage, to a rejoining point or to the end. |
| `{a\|b\|c}` | A phrase that moves on at each visit, and then stays at its last. |
| `{&a\|b}`, `{!a\|b}` | One that cycles, and one that falls silent. |
| `{condition: a\|b}` | `a` if the condition holds, or else `b`, which is optional. |
| `VAR name = 5` | A variable, and the number that it starts with. |
| `{coins}`, `{coins * 2}` | The value of a sum. |
| `{coins = 0}`, `{coins += 1}`, `{coins -= 2}` | A change to a variable. |
| `<>` | Glue, which cancels a line or paragraph break, as in `You climb <> -> door`. |
| `// note` | A comment, at a line's start or after a space. |
| `\` | Makes the next character plain text, as in `\{`, `\-` or `{Note\: a\|b}`. |

### Names and conditions

A passage, a choice or a rejoining point that has a name is a *place*. A name has letters, digits and `_`.
Names are case-sensitive, and shared by the whole file. `END`, `and`, `or` and `not` are reserved.

The simplest condition is a place's name, such as `asked`, which holds once that place has been visited.
A condition can also compare visits or variables, as in `gate >= 2`, with `==`, `!=`, `<`, `<=`, `>` or
`>=`. Combine conditions with `not`, `and`, `or` and parentheses. A visit counts as it begins, so inside
a passage its own count is at least 1.

### Paragraphs and braces

Lines run together into one paragraph. A new one begins at a passage, after a choice is made, and at
any line but a choice that has a blank line above it.

Braces can hold jumps and other braces. Spaces inside braces are part of the text, so write
`door{many:s}` to add to a word.

### Variables

A variable holds a whole number. This is examples/shop.story:

    VAR coins = 5
    VAR buns = 0

    === shop ===
    You have {coins} coin{coins != 1:s}.
    + {coins >= 2} [Buy a bun] {coins -= 2}{buns += 1} You pay. -> shop
    * [Leave] You leave {buns: with {buns} in your bag|hungry}.

If you choose 1 each time, it plays like this:

    You have 5 coins.

      1. Buy a bun
      2. Leave

    > 1

    You pay.

    You have 3 coins.

      1. Buy a bun
      2. Leave

    > 1

    You pay.

    You have 1 coin.

      1. Leave

    > 1

    You leave with 2 in your bag.

- **Declaring.** A line whose first word is `VAR` gives a variable its starting whole number. Wherever
  the line stands, it holds from the story's start, and is otherwise like a comment, so it never resets
  anything. A variable can't share a place's name, or begin with a digit. Write `\VAR` for prose.
- **Sums** have whole numbers, variables and names of places, which stand for their visits. Each may have
  a minus, and they're joined by `+`, `-`, `*` and `/`. Multiplying and dividing come first, and otherwise
  it's left to right. Division rounds toward zero. Parentheses only group conditions, and not sums.
- **Printing.** `{coins - 2}` tells its value, in prose or a menu. At the very start of a choice it's a
  condition, so to begin with a number, write `* [{coins} coins]` or `* <>{coins} coins`.
- **Changes** print nothing, and act each time they're told, from left to right. One in an alternative
  that isn't told does nothing, so `{coins: {coins -= 1}}` stops at zero. A change can't be in the text
  that a menu shows, so put it after a `]`, as in `* Pay.[] {coins -= 1}`.
- **Conditions** may compare two sums, as in `coins >= 2 * buns`. A sum alone holds unless it's zero.
  `and` and `or` stop once the answer is known, so `buns and coins / buns > 1` is safe. Digits that stand
  alone as a condition, or alone on a comparison's left, name a place: write `coins > 2`, not `2 < coins`.
- **Errors.** Dividing by zero stops the story, and so does a step of a sum, or a variable, that would go
  beyond 1,000,000,000 either way. The turn prints its text so far and no menu, and an error that names
  the line, with exit code 1. **check** lists unknown names and misplaced changes, but works out no sums.

## Playing a story

At a menu, type a choice's number or its text. Type `u` to take back a choice, or `q` to quit.

Text wraps at 72 columns, or at `--width N`, where 0 means no wrapping. The exit code is 1 for a
problem in the story or the list, and 2 for a wrong option or a file that can't be read or saved.

### Saves and lists of choices

With `--save`, a game resumes from that list of choices, if it exists, and adds each new choice to it.

    $ tmp/story play examples/lighthouse.story --save tmp/game.choices

A save is only a list of choices, so **replay** can follow it, and variables are worked out again each
time. Each line of a list is a number, a choice's text, or both, as in `2. Go back down.` The text wins,
so a list survives reordered choices. Where two choices have that text, it may then find the wrong one.

A save can't tell that its story has changed, so a saved `Yes` will answer a new question that's put
ahead of its own. To reopen a finished save, delete its last choice.

### Undo

At any menu, `u` or `undo` takes back the latest choice that still stands. The game prints the turn
before that choice again, and asks again. You can repeat this all the way back to the first menu, even
in a game that you've resumed, or from a list that you wrote by hand.

- The choice counts as never taken, and so does all that its turn did. Visits, variables, phrases,
  once-only choices and fallbacks are as they were. A fallback is no step of its own.
- The game exits as soon as the story ends or stops with an error, so that last choice can't be taken
  back. There's no redo.
- If a choice's own text is `u` or `undo`, take it by its number.
- With `--save`, the choice's line becomes a comment, as in `// undone: 2. Go back down.` So nothing is
  erased, and resuming or replaying the list prints just the choices that stand.

An undo silently plays earlier choices again, so the first in a long game takes about as long as
resuming it would. Going further back is usually much quicker.

## What to watch for

### Slips

The marks that begin a line can't touch a brace. `*{key} Go` and `-{5|6} degrees` are mistakes, and
the story isn't played. Put a space after marks, as in `* {key} Go`, or `\` before what's meant as
text, as in `\-{5|6} degrees` and `* \*{sigh|yawn}*`.

Some slips are read as something else, and **check** doesn't list them:
- `* (Lie) At home.` names the choice, and doesn't print `(Lie)`. `* \(Lie)` prints the word.
- `{!key}` and `{key || pick}` are phrases. For conditions, write `{not key}` and `{key or pick}`.
- A choice has just one condition. In `* {key} {pick} Go`, the second is printed as a number, so write
  `* {key and pick} Go`.
- `//` begins a comment only at a line's start or after a space. So `https://example.org` is prose, but
  so is `Hello.// fix this`.

### Loops

**check** doesn't find loops, or conditions that can never hold, so play the story too. A menu that
you return to needs a `+` choice or a way out, such as a fallback that jumps elsewhere. Otherwise, once
its `*` choices are used up, the story may end there or go round for ever.

A turn runs from one choice to the next menu, and may tell at most 1,000,000 lines. Each heading, line
of prose, rejoining point and choice that's taken, even a fallback, counts each time it's told. Blank
lines, comments and choices that are only offered don't. A turn is stopped at the line that would be
one too many, even if its loop would have ended, or sooner if it's found to be endless. It then prints
its text up to the first line that it had already told, and an error, with exit code 1. A turn's text
has no limit of its own, so a runaway loop with many braces can take much memory before it's stopped:
over 2 GB, for one line with 50 phrases.

A loop that variables bring to an end, such as `{fuel -= 1}{fuel > 0: -> burn}`, is never called endless.
One is found to be endless once all that steers it has repeated, variables included.

### Quotation marks

Where lines or braces meet, punctuation closes up, so the player has to guess which way a straight `"`
faces. They open and close by turns in each paragraph. But one that directly follows a letter, a digit
or closing punctuation, and has no letter or digit later in its word, always closes, as in `is."` and
`12",`. The next one then opens. Curly quotation marks, `“` and `”`, need no guess.

### Invisible characters

Pasted text may have zero-width characters in it, and Hebrew and Arabic use direction marks. Both kinds
are skipped around a line's marks, names, headings, `VAR` lines, conditions, sums, jumps and comments.
They aren't spaces, so one in a pasted web address doesn't begin a comment. A line with nothing else is
blank, and alone they make no paragraph or menu text. A direction mark that touches a word is printed,
even at the start or end of a choice's text.

An invisible character inside a name or a symbol splits it. The symbols include `->`, `<>`, `//`, `>=`,
`{&` and `{!`. So `-<U+200F>> door` is prose, and `{<U+200F>&a|b}` prints its `&`, and **check** lists
neither.

The zero-width characters are U+200B to U+200D, U+2060 and U+FEFF. The direction marks are U+200E,
U+200F, U+061C, U+202A to U+202E and U+2066 to U+2069.

## What's proved

`stet prove` shows that these rules hold for every story and every run of choices. They cover which lines
are told and offered, and what sums come to. They rely on reading the story, working out its conditions
and printing its text, which are [only tested](#whats-only-tested).

- **Branches rejoin.** When a branch ends without a jump, the next line told is the next rejoining
  point at its depth or shallower, in the same passage and outside other choices' branches. The story
  ends there only if there is none. A branch is only entered by its own choice or by a jump.
- **The player goes where the story leads.** The choice that's picked is the one that's told. A jump
  is only taken if it's written on the line just told, and goes to the line with that name. A turn
  only stops at a menu, at an end or with an error.
- **Every turn ends,** and tells at most 1,000,000 lines. A turn that stops with an error offers no menu.
- **A menu** offers only its own choices, in order, and only those whose conditions hold. It offers
  every such choice that isn't used up, and has words outside braces.
- **Only a fallback** is taken without asking. A fallback has no words to show, and a choice that has
  none is a fallback, unless its menu text has braces.
- **A once-only choice** is never offered or told again once it has been taken, unless its turn is
  undone. No other choice is ever used up.
- **An undo** takes back just the latest choice that stands. After any choices and undos, the turn's
  text, its menu and all that the story remembers are just what they'd be if only the choices that stand
  had been made.
- **A variable** keeps its value through a turn, unless that turn tells a line that has a change to it.
  Offering a menu, or asking a condition, changes none.
- **Numbers are exact.** A sum or a change gives its exact value, or else it fails. It fails just when
  it divides by zero, a step or the variable would go beyond a billion, or a written number is too long
  to hold.
- **The check** lists every broken jump, however deep in braces. It also lists every passage that no
  jump from outside leads into, unless it begins the story.
- **A saved choice** finds the very choice that was taken, as long as its menu hasn't changed. If the
  menu has changed, it finds a choice with the saved text whenever there is one.
- **Saving** only adds to the file, and puts a new choice at the end. It refuses the story's own file.

The compiler checks that nothing else writes a file, and that the code which parses a story, plays it
and lays out its transcript can't use the clock, random numbers or anything else outside it. Indexes
and arithmetic that it can't prove safe are checked at run time.

## What's only tested

`stet test --scripts` tries the rest on examples and generated stories. Every proved rule relies on
these jobs:
- Reading the story, your answers and a list of choices. That includes telling which choices are
  once-only, what their menu text is, and whether an answer is a number, a text or `u`.
- Counting visits, looking up a name's value, working out a condition, and picking an alternative in
  braces. These decide which of a line's jumps and changes are reached.
- Stopping with an error just when there is one, with the right message and line.
- Printing the text, including its spaces, paragraphs and numbers, and how much a stopped turn prints.

These rules are only tested too:
- **Menus.** A choice whose words are all in braces is offered when they aren't empty. The first fallback
  that's available is taken just when its menu has nothing to offer. The right characters count as blank.
- **Undo** is only refused when no choice stands.
- **Each change** that's reached acts once, from left to right.
- **A loop** that would end isn't called endless, and one whose steering repeats is.
- **The check** lists passages whose only ways in can't be reached, and lists nothing wrongly. A mistake
  on any line but a heading hides no broken jump, and cuts off no passage.
- **The transcript** is the same whether the choices are typed, replayed, or saved and resumed.
- **Saving** writes each choice correctly, and an undo makes the right line a comment. A save survives a
  crash, and two games at once. A saved choice is found even if it has direction marks that its menu lacks.
- **Invisible characters** between words and symbols change no problem, menu, path, word or paragraph.

The player, undo, the check, paragraphs and wrapping are each compared with a separate, slow model on
generated inputs. The lighthouse story is also checked and played with random slips in it. The messages
for mistakes, the command line, turns of a million lines, and endless loops that keep a count which
doesn't steer them, are tested by examples.
