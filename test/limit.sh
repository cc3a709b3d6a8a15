#!/bin/sh
# Runs turns that are just at the limit of a million lines, and past it.
set -eu

# expect_turns OUTPUT LINE COMMAND…, where LINE is the one that's past the limit, or - if none is.
expect_turns() {
  printf "$1" > expected_out
  if [ "$2" = - ]; then
    expected_code=0
    : > expected_err
  else
    expected_code=1
    echo "story:$2: the story runs for over a million lines here, with no choice to offer" > expected_err
  fi

  shift 2
  code=0
  "$PROGRAM" "$@" < /dev/null > out 2> err || code=$?
  diff expected_err err
  cmp expected_out out
  test "$code" = "$expected_code"
}

printf '=== a ===\nTick. {a < 3000000: -> a}\n' > story
expect_turns 'Tick.\n\n' 1 play story

printf '=== a ===\n// Just at the limit.\n\n{!Tick.}{a < 500000: -> a|Done.}\n' > story
expect_turns 'Tick.\n\nDone.\n\n' - play story

printf 'Start. -> a\n=== a ===\n{!Tick.}{a < 500000: -> a|Done.}\n' > story
expect_turns 'Start.\n\nTick.\n\n' 3 play story

# Each turn counts afresh, from the choice that begins it.
cat > story <<'END'
=== a ===
{a < 300000: -> a}
* Again. -> b
=== b ===
{b < 300000: -> b|Done.}
* Once more. -> c
=== c ===
Tick. {c < 1000000: -> c}
END
printf '1\n1\n' > choices
transcript='  1. Again.\n\n> 1\n\nAgain.\n\nDone.\n\n  1. Once more.\n\n> 1\n\nOnce more.\n\nTick.\n\n'
expect_turns "$transcript" 8 replay story choices
expect_turns "$transcript" 8 play story --save choices

# A loop that ends in time prints everything, and offering a menu isn't one more line.
printf '=== a ===\nTick. {a < 500000: -> a}\n* Go.\n' > story
test "$("$PROGRAM" play story < /dev/null | grep -c -e Tick -e Go)" -eq 500001

# With no loop at all, every line up to the limit is printed.
awk 'BEGIN { for (i = 0; i < 999999; i++) print "-"; print "Last."; print "Too many." }' > story
expect_turns 'Last.\n\n' 1000001 play story

# A variable may end a loop just at the limit, and VAR lines don't count.
printf 'VAR n = 0\n=== a ===\nVAR m = 0\n{n += 1}{n < 500000: -> a|{n}}\n' > story
expect_turns '500000\n\n' - play story

printf 'VAR n = 0\n=== a ===\n{n += 1}{n} {n <= 500000: -> a}\n' > story
expect_turns '1\n\n' 2 play story

# A count that steers nothing doesn't hide that a loop is endless.
printf 'VAR n = 0\n=== a ===\n{n += 1}{n} -> a\n' > story
test "$("$PROGRAM" play story < /dev/null 2> err || echo "exit $?")" = "$(printf '1\n\nexit 1')"
test "$(cat err)" = 'story:3: the story loops here for ever, with no choice to offer'

# A spent choice's condition keeps a loop from being called endless, unless there's a VAR line.
printf -- '- (a) Hall.\n* {a < 5000000} Go.\n- -> a\n' > story
printf '1\n' > choices
expect_turns 'Hall.\n\n  1. Go.\n\n> 1\n\nGo. Hall.\n\n' 1 replay story choices
echo 'VAR n = 0' >> story
test "$("$PROGRAM" play story < choices 2> err || echo "exit $?")" = "$(cat out; echo 'exit 1')"
test "$(cat err)" = 'story:3: the story loops here for ever, with no choice to offer'
