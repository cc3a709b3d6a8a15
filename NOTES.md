# Notes

## Rules that must always hold
1. A branch that ends without a jump continues at the next rejoining point at its depth or
   shallower, and never runs into a branch that I didn't choose.
2. A once-only choice never returns after I take it, unless I undo the turn that took it.
3. The same choices always produce exactly the same transcript, whether I type them or replay them,
   and even when it ends in an error.
4. Paragraphs are clean: none of my words is lost, and there are no stray spaces or empty paragraphs.
5. The check lists every broken jump, and every passage that nothing leads to.
6. Saving never loses the choices that I saved before, or overwrites my story.
7. Every turn comes to a menu, an end or an error within 1,000,000 lines. One that ends within that
   limit prints all of its text, so a loop that variables bring to an end is never called endless.
8. A variable changes only when a change to it is told. Offering a menu, or asking a condition, never
   changes one.
9. Every number is exact, or the story stops with an error.
10. After an undo, the story goes on exactly as if that choice had never been made.
11. Adding an invisible character beside a mark, a name, a condition, a jump or a comment's `//` never
    changes which choices are offered, or where the story goes.

## Other rules

### Reading a story
- Files are UTF-8. A story may have no control characters but tabs, even in its comments. Braces,
  and a condition's parentheses, nest at most 100 deep.
- A name's letters may be of any script, and it's the same name however its accents are encoded.
- A repeated name belongs to the first line that has it, whether that's a variable or a place.
- `VAR` is only a line's first word if a space or the line's end follows it. `VAR,` and `- VAR` are prose.
- A change at the very start of a choice is in its menu text, and isn't read as a condition.
- A phrase's alternatives are words, even if they look like sums or changes, as in `{&n + 1}`.

### Playing
- A branch never rejoins inside another choice's branch. The branches that weren't taken are skipped
  whole, with the rejoining points inside them.
- A jump to a named choice is broken, since it could take a once-only choice again. A jump to a named
  rejoining point may lead into a branch, without taking the choice above it.
- A jump from outside into the middle of a passage is a visit to that passage.
- A menu first asks the condition of every choice that isn't spent, even a fallback's, and then tells
  the text of those that hold. The first error stops it, and names that choice's line.
- A phrase moves on only when it's told. In a choice's menu text, that's each time it's offered. A
  choice whose text comes out empty isn't offered.
- A menu with nothing to offer and no fallback continues at its rejoining point.
- A fallback tells its glue, unless that's inside its `[ ]`.
- A written number may be beyond a billion. One beyond 9,223,372,036,854,775,807 gives the error for a
  billion when it's reached, but alone on a comparison's right, it's a mistake.

### Loops
- A loop is steered by whatever on its lines decides a jump, a choice or its menu text, or a variable
  that steers. That includes an alternative that isn't told.
- In a story with a `VAR` line, a spent choice doesn't steer, and nor does the text that follows any
  choice but a fallback on its line. In a story without one, both do. So there, a spent
  `* {a < 5000000} Go` keeps a loop through `a` from being called endless, and it gets the limit's error.
- A loop that only a sum's error could stop is left to run. If the error comes within the turn's million
  lines, as in `{n = n * 2} -> top`, it gets that error. If not, as in `{n += 1} -> top`, it's called endless.
- Passing over a choice that a turn has taken isn't coming to that line again, so it doesn't cut short
  a stopped turn's text.

### The check
- The check follows the story from its start. It supposes that any condition may go either way, that
  a phrase may tell any of its alternatives, and that once-only choices may run out. A jump that can't
  be reached even so, such as a fallback's beside a choice that's always offered, leads nowhere.
- A line that can't be parsed, such as one with a change in its menu text, has just one mistake of syntax.
  The names that it uses aren't looked up, and it may take any jump that's written on it, or none.
- A malformed `VAR` line still declares its name, unless that's reserved or begins with a digit.
- Marks that touch a brace are their line's one mistake, even if they mix `*` and `+` or skip a depth.
  Until they're mended, the lines below may have any depth that some reading of them allows, and the
  check supposes that the story may go on to any later line of their passage.
- On a line with a control character, neither bad syntax nor a wrong name in a sum or a change is listed.

### Spaces and punctuation
- Where two fragments meet, there's no space before closing punctuation or after opening punctuation,
  if it stands alone. So `, slowly` and `,'` close up, and `.5` and `.{38|45}` don't.
- A straight `"` still directly follows a letter if accents or invisible characters come between them.
  Any kind of space ends its word.
- `'`, `«` and `»` may open or close, so a space beside one stays, unless closing punctuation begins
  its word. Chinese and Japanese lines are joined with a space, and only wrap at spaces.
- A special space, such as a no-break one, counts as a plain one around marks, names, conditions, jumps
  and comments. It's printed between two words, but not beside a plain space or at a paragraph's ends.

### Invisible characters
- An invisible character is no space. It may stand between the marks that begin a line, or between a
  heading's `=` signs, and it doesn't part marks from a word or a brace.
- Invisible characters in prose are printed, apart from these:
  - At the start of a choice's or a rejoining point's text, they're skipped up to the first direction
    mark that touches the text. A `[`, glue and a jump aren't text.
  - Those that a space parts from the last word before a jump or a comment are dropped, if a direction
    mark is among them.
  - Those that are alone in their fragment are dropped, unless they're inside a word, or touch one and
    include a direction mark. What counts is the text as it's told, even across a brace.

### Answers, lists and saves
- A list may have blank lines, and lines that begin with `//`.
- A list that runs out before the story does is fine: replay stops at that menu, and says so on
  standard error. A choice that isn't on its menu, or comes after the end, is an error.
- In a list, `2` or `2. Go` is first read as a number or a saved choice. If that finds nothing, it's
  read as a choice's own text. `02` and `+2` are always text.
- A saved choice that has a direction mark, and isn't on its menu, finds a choice that looks the same.
- An answer that's typed is read like a line of a list, but `q` and `quit` always quit, and `u` and
  `undo` always undo. In a list, all four are a choice's text.
- A game stops with an error if something else changes its save file.
