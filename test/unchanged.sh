#!/bin/sh
# The same files and seed give the same trails, so that a lost slip can be printed again. These
# checksums show when a change to the search moves them. Between them, they use every kind of try.
set -eu

# Prints a hunt file with $1 teams, $2 hiding places around the start, and a length of $3.
park() {
  printf 'start: Gate\ncake: Hut\nlength: %s\nplace: Gate\n' "$3"
  printf 'place: Hut\nwalk to Gate: 20s\nriddle 1: Hut\n'
  for team in $(seq "$1"); do printf 'team: T%s\nreading level: 1\n' "$team"; done
  for place in $(seq "$2"); do
    printf 'place: P%s\nwalk to Gate: 20s\nriddle 1: Number %s\n' "$place" "$place"
  done
}

# Gives an extra time of $1 to the places that match $2.
slow_down() { awk -v time="$1" -v names="^place: ($2)\$" '1; $0 ~ names { print "extra time:", time }'; }

# Puts all of a park's hiding places in sight of each other.
open_up() { awk '1; /^place: P/ { for (other = 1; other <= count; other++) print "sees: P" other; count++ }'; }

# A refusal's words count too, since they come from the search's last try.
prints() {
  expected=$1
  shift
  "$PROGRAM" "$@" > printout 2>&1 || echo "exit code $?" >> printout
  if [ "$(cksum < printout)" != "$expected" ]; then echo "hunt $* has changed"; exit 1; fi
}

"$PROGRAM" example > party
sed '/^place: Shed/,/^$/{/riddle/d;}' party > locked
prints '3291720462 6000' example
prints '3833873069 15924' plan party --save hidden
prints '2018556219 19054' plan party --seed 2 --html
prints '3163547656 3797' repair locked hidden

# A cramped garden. With seed 3, a stricter try and then a rehearsed one do best.
sed '/^place: Flower pots/,/^place: Garage/{/riddle/d;}' party > cramped
prints '119359174 13502' plan cramped
prints '2999962452 13497' plan cramped --seed 3
prints '1745248792 18757' repair cramped hidden --seed 3 --html

# Slow stops. The short hunt's seeds need a hotter try, the longer tries and one of any length.
slow_down 10m 'Fridge|Bath|Apple tree' < party > slow
park 4 4 5m | slow_down 6m P1 > short
park 4 5 30m | slow_down 10m 'P1|P2' > hopeless
prints '1795829516 12125' plan slow
prints '1829149029 4348' repair slow hidden
prints '1010241542 3709' plan short --seed 1
prints '1581717860 3709' plan short --seed 2
prints '1573701519 3709' plan short --seed 3
prints '2493312476 188' plan hopeless

# Open ground. Seed 1's trails are found without sight and polished, and seed 2's mind it throughout.
park 4 15 30m | open_up > lawn
park 5 15 30m | open_up > fuller_lawn
prints '1251279659 10420' plan lawn --seed 1 --save on_lawn
prints '3155978647 10417' plan lawn --seed 2
prints '670920212 4152' repair fuller_lawn on_lawn
