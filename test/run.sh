#!/bin/sh
# Runs the built program, $PROGRAM, as README.md says to.
set -eu

"$PROGRAM" example > party.txt
"$PROGRAM" plan party.txt > first
test "$(grep -c '(the cake)' first)" = 4

# A reprint matches the first copy, and another seed doesn't.
"$PROGRAM" plan party.txt | cmp - first
"$PROGRAM" plan party.txt --seed 2 > second
if cmp -s first second; then echo "the seed made no difference"; exit 1; fi

# A printout that couldn't be written isn't taken for a whole one.
if [ -c /dev/full ]; then
  code=0
  "$PROGRAM" plan party.txt --html > /dev/full 2> error || code=$?
  test "$code" = 3
  grep -q 'the output is incomplete' error
fi
