# Reviews

## 2027-01-09, after `extra time` (at 05a3e21)
One small bug, and some gaps for the owner to decide. I saw no panic, no lost data, and no wrong stop
or arrival in a printed trail.

### What I tried
- 1,500 made-up gardens of 5 to 8 places and 2 to 4 teams, most with slow stops. Each plan was then
  repaired after an edit. A separate model checked the rules and every arrival, and searched for better
  trails. It also looked for missed plans in 3,000 more small gardens, and missed lengths in 300 larger.
- The example with 1 to 15 slow stops, and repairs of three of its plans with each stop locked or slowed.
- Odd names, riddles and times, a byte order mark, CR LF, UTF-16, a file given twice over, the files
  swapped, the printout as input, and a saved plan cut short.
- `--save` to a taken name, a dangling link, a missing folder and a file that can't grow, and two saves
  to one name at once.
- Up to 30 teams in 500 places, and a hunt of 24 hours. No run took more than 16 seconds.

### Bugs
**1. One riddle is accepted under two places if a copy has dots or dashes on both sides of a space or
a line break.** In README.md's first file, change the two level 1 riddles of Swing and Shed to:

    riddle 1: I am made of wood. / What am I?
    riddle 1: I am made of wood... / ...what am I?

- Right answer: exit 2, with "Swing has this riddle too". NOTES.md says that line breaks and punctuation
  don't make two riddles different, except between digits and in Morse, and this is neither. With
  `I am made of wood... what am I?` as the second, the file is refused.
- What it did: `plan` exits with 0 and no warning. The Foxes hear the same words twice running, for
  Swing in clue 1 and for Shed in clue 2, so the clue doesn't lead to exactly one stop.
- It also accepts `I am made of wood. / - What am I?` and `I am made of wood . . . what am I?`.

### For the owner to decide
README.md or NOTES.md allows each of these, or doesn't say, but a parent could be hurt by it.

1. **Should a short `length` lead to "no trails" when a longer one finds some?** Take four teams of
   level 1, and `length: 5m`. The cake and four stops are each 20s from the start, with a level 1
   riddle, and one stop has `extra time: 5m`. That exits with 1 for 10 of seeds 1 to 20, including the
   default. With `length: 20m` it finds trails that end by 10:20, which keep every rule at any length.
   NOTES.md says that a hunt is made longer if need be, and the message doesn't suggest a longer one.
   It's rare: at the default `gap` and `finish within`, 6 of 1,535 small gardens that had a plan were
   refused. With a `finish within` or `gap` of their own, some were refused for all 20 seeds.
2. **Should a repair run far over to leave envelopes?** Save the example's plan, and give Fridge, Bath
   and Apple tree `extra time: 10m`. The repair leaves 32 envelopes, and warns that the 30-minute hunt
   takes 50. Taking out those places' riddles leaves 23 and takes 30 minutes, as does planning afresh.
   The warning suggests neither.
3. **Is the repair's search good enough in a cramped garden?** Of 691 small repairs, at least 22 left
   fewer envelopes than they could, at worst 2 in place of 8. Another 7 found no trails though there
   were some, and 4 of those failed for all 20 seeds. All 29 had an `extra time` line.
4. **Should a saved plan show that it's whole?** One that's cut short just before a `team` line is
   accepted. The lost teams count as new, so their envelopes are added again and their old ones stay
   out there, with no warning. `--save` itself left no part of a file when its write failed.
5. **Should a changed `hide` line move the envelopes?** The repair walk sends you to the new spot to
   take out envelopes that are at the old one. Those that stay aren't moved, so one place can end up
   with envelopes at two spots.
6. **Should a riddle keep its spaces?** `S _ _ _ _   S _ _ _` becomes `S _ _ _ _ S _ _ _`, which loses
   the gap between the words.
7. **Are brackets punctuation?** `I am made of wood. / (What am I?)` counts as a different riddle from
   the same words without them, so two places can have it.
