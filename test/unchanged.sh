#!/bin/sh
# The example's usual plan stays as it is, so that a lost slip can be printed again. The checksums of
# another seed and a repair are kept too, to show when a change to the search moves their trails.
set -eu

"$PROGRAM" example > party
sed '/^place: Shed/,/^$/{/riddle/d;}' party > locked
"$PROGRAM" plan party --save hidden > /dev/null

prints() {
  expected=$1
  shift
  "$PROGRAM" "$@" > printout
  if [ "$(cksum < printout)" != "$expected" ]; then echo "hunt $* has changed"; exit 1; fi
}

prints '3291720462 6000' example
prints '3833873069 15924' plan party
prints '2018556219 19054' plan party --seed 2 --html
prints '3163547656 3797' repair locked hidden
