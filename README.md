# story

Plays a branching story that's written in a plain text file. Build it with `stet build -o tmp/story`.

    tmp/story play examples/lighthouse.story
    tmp/story play examples/lighthouse.story --save tmp/game.choices
    tmp/story replay examples/lighthouse.story examples/lighthouse.choices
    tmp/story check examples/lighthouse.story

- **play** asks for each choice by its number, and `q` quits. With `--save`, it resumes from that
  list of choices, and adds each new one to it.
- **replay** follows a list and prints the transcript. Each line of the list is a number, a choice's
  text, or both, as in `2. Go back down.` The text wins, so a list survives reordered choices.
- **check** lists broken jumps, passages that nothing leads to, and mistakes, as `FILE:LINE: message`.

Text wraps at 72 columns, or at `--width N`, where 0 means no wrapping. The exit code is 1 for a
problem in the story or the list, and 2 for a wrong option or a file that can't be read or saved.

## Writing a story

    === gate ===
    {A guard blocks the gate.|The guard is still there.}

    * (asked) "Let me in[."]," you say.
      * * Plead.
      * * Threaten.
      - - He is unmoved.
    * {asked} [Offer a coin] He steps aside. -> town
    + [Wait] Time passes.
    - He {&yawns|scratches his nose}. -> gate

    === town ===
    You're in{gate > 3: , at long last}.

| Write | For |
|-|-|
| `=== name ===` | A passage. The story begins at the top of the file, and ends at the bottom of a passage unless it jumps. |
| `* text` | A once-only choice. `* *` or `**` is one level deeper. Put a space after the marks. Indentation doesn't matter. |
| `+ text` | A choice that can be taken again. |
| `* both[menu]story` | Text for both places, for the menu only, and for the story only. |
| `* {condition} text` | A choice that's only offered while the condition holds. |
| `* -> name` | A fallback, taken without asking when the menu is empty. With `+` it can be taken again. |
| `- text` | A rejoining point. `- -` is one level deeper. Without one, the lines below a menu belong to its last choice. |
| `* (name)`, `- (name)` | A name for a choice or a rejoining point. It comes before any condition. |
| `-> name`, `-> END` | A jump to a passage, to a rejoining point or to the end. |
| `{a\|b\|c}` | A phrase that moves on at each visit, and then stays at its last. |
| `{&a\|b}`, `{!a\|b}` | One that cycles, and one that falls silent. |
| `{condition: a\|b}` | `a` if the condition holds, or else `b`, which is optional. |
| `<>` | Glue, which cancels a line or paragraph break, as in `You climb <> -> door`. |
| `// note` | A comment. |
| `\` | Makes the next character plain text, as in `\{`, `\-` or `{Note\: a\|b}`. |

Braces can hold jumps and other braces. A condition is a name, which holds once that place has been
visited, or a count of visits such as `gate >= 2`, with `==`, `!=`, `<`, `<=`, `>` or `>=`. Combine
them with `not`, `and`, `or` and parentheses.

Lines run together into one paragraph. A new one begins at a passage, after a choice is made, and at
a line that has a blank line above it.

## What's proved, and what's tested

Proved:
- Given a story's marks, the place worked out for each branch to continue is the next rejoining point
  at its depth or shallower, in the same passage and outside other choices' branches. It's the end
  only if there is none. Reading the marks, and going to that place, are only tested.
- A once-only choice is never offered or taken again once it has been taken. That `*` is read as
  once-only, and that the other choices are still offered, are only tested.
- Looking up a saved choice's text in a menu gives a choice with just that text, and finds one
  whenever there is one. Reading the list is only tested.

The compiler checks that the code which plays a story and lays out its transcript can't use the
clock, random numbers or anything else outside it. That `play` and `replay` agree is tested.

The rest is only tested: parsing, conditions, phrases, paragraphs, the check, noticing endless loops,
and saving, which is tried with crashes and with two games at once. The player is also compared with
a separate model on 2,000 generated stories.
