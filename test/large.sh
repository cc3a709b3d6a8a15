#!/bin/sh
# Runs each command on stories that are far larger than a weekend's writing.
set -eu

# A chain of 50,000 passages, with a choice in each.
awk 'BEGIN {
  for (i = 0; i < 50000; i++) {
    printf "== p%d\nRoom %d is {new|old}.\n* {p%d} Left.\n* Right.\n- -> p%d\n", i, i, i, i + 1
    print 1 + i % 2 > "choices"
  }
  print "== p50000\nDone."
}' > chain.story
"$PROGRAM" check chain.story > out
"$PROGRAM" replay chain.story choices > replayed
"$PROGRAM" play chain.story < choices > played
cmp replayed played
grep -qx Done. replayed

# Going back 2,000 choices from the chain's last menu, and on again, ends just the same.
{ head -n 49999 choices; yes u | head -n 2000; tail -n 2001 choices; } > answers
"$PROGRAM" play chain.story < answers > played
test "$(grep -cx '> undo' played)" -eq 2000
test "$(tail -n 18000 played)" = "$(tail -n 18000 replayed)"

# A game of 200,000 choices, undone all the way to its first menu.
printf '== top\n{top}\n+ [Again] -> top\n' > count.story
{ yes 1 | head -n 200000; yes u | head -n 200000; } > answers
{ seq 1 200001; seq 200000 -1 1; } > expected
"$PROGRAM" play count.story < answers > played
grep '^[0-9]' played | cmp - expected

# One menu of 100,000 choices, each with a broken jump.
awk 'BEGIN { for (i = 0; i < 100000; i++) printf "* Door %d -> missing%d\n", i, i }' > wide.story
test "$("$PROGRAM" check wide.story | grep -c 'broken jump')" -eq 100000
test "$("$PROGRAM" play wide.story < /dev/null | grep -c Door)" -eq 100000

# One line of 400,000 words.
awk 'BEGIN { for (i = 0; i < 200000; i++) printf "word {a|b} " }' > long.story
test "$("$PROGRAM" play long.story < /dev/null | wc -w)" -eq 400000

# A loop that's steered through a chain of 100,000 variables, and then one sum of them all.
awk 'BEGIN {
  for (i = 0; i <= 100000; i++) printf "VAR v%d = 0\n", i
  printf "- (top) {v0 += 1}"
  for (i = 1; i <= 100000; i++) printf "{v%d = v%d}", i, i - 1
  printf "{v100000 < 20: -> top}\n{0"
  for (i = 1; i <= 100000; i++) printf " + v%d", i
  print "}"
}' > sums.story
test "$("$PROGRAM" play sums.story < /dev/null)" = 2000000

# Long runs of direction marks and quotation marks, in each place that they're looked for.
awk 'function many(text) { for (i = 0; i < 200000; i++) printf "%s", text }
BEGIN {
  mark = "\342\200\217"
  many("a\""); many("\""); many("{&" mark "}"); many(" " mark); print "// note"
  many(mark); printf "*"; many(" " mark); printf "Go"; many(" " mark); print "-> END"
}' > runs.story
"$PROGRAM" check runs.story > out
test "$("$PROGRAM" play runs.story < /dev/null | tail -n 2)" = "$(printf '  1. \342\200\217Go')"
