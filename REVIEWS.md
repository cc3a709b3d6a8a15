# Reviews

## 2027-01-08, at 1b11f67

One small bug, in spacing. I found none in undo, saving, variables or the check.

### What I tried
- 3,600 generated stories with variables, loops and nested choices, with about 20,000 undos. Each turn's
  words and menu matched a separate player that I wrote. A quarter were also played with `--save`.
- Undo in a terminal and through pipes, in hand-written saves (BOM, CR LF, comments), and back and forth
  in a game of 100,000 choices.
- Saves that are links, the story itself, the game's own input or output, or changed during the game.
  Two games on one save, and 25 kills while saving.
- About 50 odd stories: prose that looks like marks, Unicode spaces, extreme widths and runaway loops.

### Bug: after an unpaired `"`, a paragraph's later quotation marks are spaced the wrong way round
Play this, and choose 1. The speech opens before the menu, and closes after it.

    === shop ===
    "Which will it be?
    * [Red] Red
    * [Blue] Blue
    - it is." She nods.
    "{shop: Come again|Bye}," she says.

- Right: `Red it is." She nods. "Come again," she says.` Rule 4 allows no stray spaces, and NOTES.md
  has no space after opening punctuation that stands alone.
- Printed: `Red it is." She nods." Come again," she says.`

An inch mark does the same. With `She holds a 12" record.` above that last line, it prints
`She holds a 12" record." Come again," she says.` Without the inch mark, the spacing is right.

### For the owner to decide
I saw each of these. They follow the documents or look deliberate, but could hurt a writer or a player.

1. **A save can take the wrong branch, with no warning, if two choices have the same text.** In a menu of
   `+ [Door] left` and `+ [Door] right`, save choice 2. Add `+ [Wait]` above them, and the save goes left.
   README.md says that a list survives reordered choices. Should such an entry get a warning?
2. **A mistyped last choice finishes a save for good.** If it ends the story or reaches a broken jump,
   resuming prints that turn and exits without reading `u`. The ticket asks for this, but the only way
   back is to edit the save by hand, and nothing says so.
3. **`* <> -> door` is never offered, and never taken as a fallback.** The story passes over it, and the
   check is silent if anything else leads to `door`. `* [] <> -> door` works. Should the first be a
   fallback too, or a mistake?
4. **Some likely slips are printed to the player, and the check finds no problem.**
   - `Hello.// fix this` prints the comment. No document says that `//` needs a space before it.
   - `* {a} {b} Go`, meant as two conditions, is offered as `1 Go` when `b` is 1.
   - `* {!key} Knock`, meant as `not key`, is offered as `key Knock`.
   - `*(asked) Ask` is prose.
5. **An endless loop with a counter is slow to be reported, if it passes a large menu.** Take a hub that
   tells `{day += 1}`, has only choices whose conditions fail, and ends in `- -> hub`. The error takes 3 s
   with 50 choices, 24 s with 500 and 95 s with 2,000. Without the counter it comes at once.
6. **A runaway loop can take gigabytes,** as README.md warns. A two-line passage with 50 phrases took
   1.2 GB before its error.
