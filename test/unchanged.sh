#!/bin/sh
# Hunts with no "extra time" line print just what they did before there was such a line. The
# checksums are those of the program as it was then.
set -eu

"$PROGRAM" example > party
sed '/^place: Shed/,/^$/{/riddle/d;}' party > locked
sed '/^place: Flower pots/,/^place: Garage/{/riddle/d;}' party > cramped
"$PROGRAM" plan party --save hidden > /dev/null

prints() {
  expected=$1
  shift
  "$PROGRAM" "$@" > printout
  if [ "$(cksum < printout)" != "$expected" ]; then echo "hunt $* has changed"; exit 1; fi
}

prints '3291720462 6000' example
prints '3833873069 15924' plan party
prints '2018556219 19054' plan party --seed 2 --html
prints '276105219 13422' plan cramped
prints '3163547656 3797' repair locked hidden
prints '3272939615 18666' repair cramped hidden --seed 3 --html
