# Notes

## Open questions about the spec
- **Should an invisible character inside a symbol be skipped too?** Rule 15 covers one that's beside a
  mark, a name, a condition, a jump or a `//`. One inside `->`, `<>`, `//`, `>=`, `{&` or `{!` still
  splits it, as one inside a name does, since rule 11 keeps older stories as they were. So
  `-<U+200F>> door` is prose, and `{<U+200F>&a|b}` prints its `&`, and the check is silent.

## Rules that must always hold
1. A branch that ends without a jump continues at the next rejoining point at its depth or
   shallower, and never runs into a branch that I didn't choose.
2. A once-only choice never returns after I take it, unless I undo the turn that took it.
3. The same choices always produce exactly the same transcript, whether I type them or replay them,
   and even when it ends in an error.
4. Paragraphs are clean: none of my words is lost, and there are no stray spaces or empty paragraphs.
5. The check lists every broken jump, and every passage that nothing leads to.
6. Saving never loses the choices that I saved before, or overwrites my story.
7. Every turn comes to a menu, an end or an error, within 1,000,000 lines.
8. A turn that ends within that limit prints all of its text.
9. A variable changes only when a change to it is told. Offering a menu, or asking a condition, never
   changes one.
10. Every number is exact, or the story stops with an error.
11. A story with no `VAR` line that played before there were variables prints just what it did, and
    its saves still resume. This and rule 14 give way only to the rules for direction marks, fallbacks
    with glue, straight quotation marks, where `//` begins a comment, and the exit code for saving in
    the story's own file.
12. A loop that variables bring to an end is never called endless.
13. After an undo, the story goes on exactly as if that choice had never been made.
14. A game in which I never ask to undo prints the same transcript as it did before there was undo.
15. Adding a direction mark or a zero-width character beside a mark, a name, a condition, a jump or a
    comment's `//` never changes which choices are offered, or where the story goes.

## Other rules
- A story with a mistake in it (bad syntax, a skipped depth, a repeated or unknown name, or a change
  that isn't allowed) isn't played. A broken jump only stops it when it's reached, so drafts can be played.
- Marks that touch a brace are their line's one mistake, even if they mix `*` and `+` or skip a depth.
  A zero-width character or a direction mark doesn't part them from it. Until they're mended, the lines
  below may have any depth that some reading of them allows, and the check supposes that the story may
  go on to any later line of their passage.
- Names are case-sensitive, and shared by the whole file. `END`, `and`, `or` and `not` are reserved.
- A name has letters of any script, with their accents however they're encoded, digits and `_`.
- A branch never rejoins inside another choice's branch. The branches that weren't taken are skipped
  whole, with the rejoining points inside them.
- If its passage has no rejoining point for a branch, the story ends there. It never runs on into the
  next passage.
- A jump to a named choice is broken, since it could take a once-only choice again. A jump to a named
  rejoining point may lead into a branch, without taking the choice above it.
- `VAR` is only a line's first word if a space or the line's end follows it. `VAR,` and `- VAR` are prose.
- A `VAR` line whose name is reserved, or begins with a digit, declares nothing. A repeated name belongs
  to the first line that has it, whether that's a variable or a place.
- A change at the very start of a choice is in its menu text, and isn't read as a condition. A change
  in menu text is its line's one mistake of syntax, and that line's names aren't looked up.
- A written number may be beyond a billion. Only each step's result, and each variable, is held to that.
- A written number beyond 9,223,372,036,854,775,807 gives the error for a billion when it's reached.
  Alone on a comparison's right, it's a mistake.
- A menu first asks the condition of every choice that isn't spent, even a fallback's, and then tells
  the text of those that hold. The first error stops it, and names that choice's line.
- A visit counts as it begins, so inside a passage its own count is at least 1. A jump from outside
  into the middle of a passage is a visit to it too.
- A menu with nothing to offer and no fallback continues at its rejoining point.
- A blank line above a fallback is the menu's layout, so the fallback's text runs on from the last.
- A fallback tells its glue, unless that's inside its `[ ]`.
- A space inside braces is text, so `door{many: s}` gives "door s".
- A phrase moves on only when it's told. In a choice's menu text, that's each time it's offered. A
  choice whose text comes out empty isn't offered.
- A turn that would loop for ever is stopped with an error, once all that steers it has repeated.
  If it comes to the limit first, it gets the limit's error.
- A loop that only a sum's error could stop is left to run. If the error comes within the turn's million
  lines, as in `{n = n * 2} -> top`, it gets that error. If not, as in `{n += 1} -> top`, it's called endless.
- A variable steers a loop if it's named on the loop's lines, even in an alternative that isn't told, by
  a condition that decides a jump, an unspent choice or its text, or by a sum or a condition that
  decides another variable that steers.
- Passing over a choice that a turn has taken isn't coming to that line again, so it doesn't cut short
  a stopped turn's text.
- The check follows the story from its start. It supposes that any condition may go either way, that
  a phrase may tell any of its alternatives, and that once-only choices may run out. A jump that can't
  be reached even so, such as a fallback's beside a choice that's always offered, leads nowhere.
  A line that it can't parse may take any jump that's written on it, or none.
- To give no false alarms, the check looks no further. It doesn't list a loop, or a passage behind a
  condition that can never hold, as in `* {vault} Go -> vault`.
- Where two fragments meet, there's no space before closing punctuation or after opening punctuation,
  if it stands alone. So `, slowly` and `,'` close up, and `.5` and `.{38|45}` don't.
- A straight `"` still directly follows a letter if accents or invisible characters come between them.
  Any kind of space ends its word.
- `'`, `«` and `»` may open or close, so a space beside one stays, unless closing punctuation begins
  its word. Chinese and Japanese lines are joined with a space, and only wrap at spaces.
- A special space, such as a no-break one, is kept between two words. It's dropped beside a plain
  space and at the ends of a paragraph, and so is a zero-width character that's alone in its fragment.
- Around marks, names, conditions, jumps and comments, any kind of space counts as a plain one.
- A zero-width character or a direction mark may stand between the marks that begin a line, or a
  heading's `=` signs.
- A direction mark touches a word if it does so as the text is told, even across a brace. One between a
  line's marks and a `[` or glue is skipped. One that touches no word in prose is printed, unless it's
  alone in its fragment, or only a jump or a comment follows it.
- A list that runs out before the story does is fine: replay stops at that menu, and says so on
  standard error. A choice that isn't on its menu, or comes after the end, is an error.
- In a list, `2` or `2. Go` is first read as a number or a saved choice. If that finds nothing, it's
  read as a choice's own text. `02` and `+2` are always text.
- A saved choice that has a direction mark, and isn't on its menu, finds a choice that looks the same.
  Older saves may have marks that are now skipped.
- An answer that's typed is read like a line of a list, but `q` and `quit` always quit, and `u` and
  `undo` always undo. In a list, all four are a choice's text.
- A resumed game can undo the choices of earlier sittings, even those written by hand. Resuming or
  replaying a save prints only the choices that still stand, with no `> undo`.
- A list may have blank lines, and lines that begin with `//`.
- A game stops with an error if something else changes its save file.
- Files are UTF-8. A story may have no control characters but tabs, even in its comments. Braces,
  and a condition's parentheses, nest at most 100 deep.
