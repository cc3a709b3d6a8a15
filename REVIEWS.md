# Reviews

## 2027-01-08, at 1b11f67

One small bug, in spacing. I found none in undo, saving, variables or the check.

### What I tried
- 3,600 generated stories with variables, loops and nested choices, with about 20,000 undos. Each turn's
  words and menu matched a separate player that I wrote. A quarter were also played with `--save`.
- Undo in a terminal and through pipes, in hand-written saves (BOM, CR LF, comments), and back and forth
  in a game of 100,000 choices.
- Saves that are links, the story itself, the game's own input or output, or changed during the game.
  Two games on one save, and 25 kills while saving.
- About 50 odd stories: prose that looks like marks, Unicode spaces, extreme widths and runaway loops.

### Bug: after an unpaired `"`, a paragraph's later quotation marks are spaced the wrong way round
Play this, and choose 1. The speech opens before the menu, and closes after it.

    === shop ===
    "Which will it be?
    * [Red] Red
    * [Blue] Blue
    - it is." She nods.
    "{shop: Come again|Bye}," she says.

- Right: `Red it is." She nods. "Come again," she says.` Rule 4 allows no stray spaces, and NOTES.md
  has no space after opening punctuation that stands alone.
- Printed: `Red it is." She nods." Come again," she says.`

An inch mark does the same. With `She holds a 12" record.` above that last line, it prints
`She holds a 12" record." Come again," she says.` Without the inch mark, the spacing is right.

### For the owner to decide
I saw each of these. They follow the documents or look deliberate, but could hurt a writer or a player.

1. **A save can take the wrong branch, with no warning, if two choices have the same text.** In a menu of
   `+ [Door] left` and `+ [Door] right`, save choice 2. Add `+ [Wait]` above them, and the save goes left.
   README.md says that a list survives reordered choices. Should such an entry get a warning?
2. **A mistyped last choice finishes a save for good.** If it ends the story or reaches a broken jump,
   resuming prints that turn and exits without reading `u`. The ticket asks for this, but the only way
   back is to edit the save by hand, and nothing says so.
3. **`* <> -> door` is never offered, and never taken as a fallback.** The story passes over it, and the
   check is silent if anything else leads to `door`. `* [] <> -> door` works. Should the first be a
   fallback too, or a mistake?
4. **Some likely slips are printed to the player, and the check finds no problem.**
   - `Hello.// fix this` prints the comment. No document says that `//` needs a space before it.
   - `* {a} {b} Go`, meant as two conditions, is offered as `1 Go` when `b` is 1.
   - `* {!key} Knock`, meant as `not key`, is offered as `key Knock`.
   - `*(asked) Ask` is prose.
5. **An endless loop with a counter is slow to be reported, if it passes a large menu.** Take a hub that
   tells `{day += 1}`, has only choices whose conditions fail, and ends in `- -> hub`. The error takes 3 s
   with 50 choices, 24 s with 500 and 95 s with 2,000. Without the counter it comes at once.
6. **A runaway loop can take gigabytes,** as README.md warns. A two-line passage with 50 phrases took
   1.2 GB before its error.

## 2027-01-08, second review, at ac034e2

Two bugs, both with invisible characters in a story. The first is likely to meet a writer in Hebrew or
Arabic, and the second is rare. The code is as it was in the review above, so its bug is still open.

### What I tried
- Rules 11 and 14, against builds from before variables (cf29417) and before undo (49fdd6c). Of 20,000
  generated stories, half with random slips, about 12,000 played in the older build, and their
  transcripts all matched. None of the 20,000 caused a panic. The check listed every broken jump that
  play reached, and in the stories without slips, it listed no passage that play entered.
- 31 very large stories, such as 100,000 passages, choices, variables or mistakes, a line of a million
  words, and choices 3,000 deep. Each was played and checked in under a second.
- Odd save paths (long, not UTF-8, a dangling link, a missing folder), stories and lists from pipes,
  files that aren't UTF-8, a full or closed output, and wrong options.
- About 100 small stories, with escapes, glue, right-to-left text and prose that looks like syntax.
- Not tried: a save that the player may not write, since I ran as root.

Below, `<U+200F>` stands for that one invisible character.

### Bug 1: a text direction mark hides a line's marks, so the story runs into another branch
Writers of right-to-left text put U+200F before a line's punctuation, to keep it on the correct side.
Play this, and choose 1.

    * [Buy] You pay.
    <U+200F>* [Leave] You are robbed.
    - Night falls.

- Right: a menu of `Buy` and `Leave`, and then `You pay. Night falls.` NOTES.md says that zero-width
  characters are skipped around marks, names, conditions, jumps and comments, and rule 1 that a branch
  never runs into one that I didn't choose. With U+200B in its place, the story plays that way.
- Printed: a menu of just `Buy`, and then `You pay. * [Leave] You are robbed. Night falls.` Any change
  to a variable in that branch is made too. The check finds no problem.

U+200E, U+061C and U+202B also hide a choice's mark. In each of these, too, the check is silent:
- After `VAR key = 0`, `* <U+200F>{key} Open the vault` is offered, as `0 Open the vault`.
- `<U+200F>=== b ===` is printed as prose, and the passage above runs on into it.
- `<U+200F>- Both` is no rejoining point, and `<U+200F>// secret` is printed to the player.
- A line that has only U+200F doesn't part two paragraphs, and between blank lines it prints an empty one.

### Bug 2: a zero-width character before a web address's `//` drops the rest of the line
Text that's pasted from a web page can have one there, as a place to wrap.

    The note says https:<U+200B>//example.org is the key.

- Right: the whole sentence, as it's printed without that character. Rule 4 loses none of my words, and
  NOTES.md has zero-width characters skipped around comments, not counted as spaces.
- Printed: `The note says https:` The check finds no problem. U+2060 does the same.

### For the owner to decide
I saw each of these. They follow the documents, but could hurt a writer or a player.

1. **A save can answer a question that the player was never asked.** Save `1. Yes` to "Take the map?".
   Add "Drink the poison?" above it, also with `Yes` and `No`. Resuming drinks the poison, with no
   warning. No menu has twins here, unlike question 1 above. Should a save notice that its story has changed?
2. **One word in parentheses at the start of a choice vanishes.** `* (Lie) At home.` is offered as
   `At home.`, and `- (sighs) Well.` prints `Well.`, since each is read as a name. The check is silent.
   Should it list a name that nothing uses?
3. **`||` for `or` makes a phrase, and the check is silent.** With both variables at 0,
   `* {key || pick} Open the door` is offered, as `key Open the door`. `{key || pick: It opens.}` prints `key`.
4. **A line that begins with `... ` joins the sentence before it.** `He waits.` above `... and then?`
   prints `He waits.... and then?`
