#!/bin/sh
# Tests the output and exit codes of the built program, $PROGRAM. It runs in an empty folder.
set -eu

# Runs a command, saves what it prints in the files out and err, and checks its exit code.
expect_exit() {
  expected_code=$1
  shift
  code=0
  "$@" > out 2> err || code=$?
  if [ "$code" != "$expected_code" ]; then
    echo "$*: expected exit code $expected_code, but got $code: $(cat err)"
    exit 1
  fi
}

expect_text() {
  grep -qF -- "$2" "$1" || { echo "expected '$2' in $1, but got: $(cat "$1")"; exit 1; }
}

printf 'Hello.\n* Wave.\n- Bye.\n' > hello.story
printf '1\n' > choices
printf 'Hello.\n\n  1. Wave.\n\n> 1\n\nWave. Bye.\n\n' > expected
expect_exit 0 "$PROGRAM" replay hello.story choices
diff expected out

# A link to the story is still the story.
cp hello.story before
ln hello.story hard
ln -s hello.story soft
for link in hard soft; do
  expect_exit 2 "$PROGRAM" play hello.story --save "$link" < choices
  expect_text err "the story's own file"
  cmp before hello.story
done

expect_exit 2 "$PROGRAM" replay missing choices
expect_text err 'no such file or folder'

expect_exit 0 "$PROGRAM" --help
expect_text out usage
