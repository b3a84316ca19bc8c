# Reviews

## 2027-01-09, after `extra time` (at 05a3e21)
One small bug, and some gaps for the owner to decide. I saw no panic, no lost data, and no wrong stop
or arrival in a printed trail.

### What I tried
- 1,500 made-up gardens of 5 to 8 places and 2 to 4 teams, most with slow stops. Each plan was then
  repaired after an edit. A separate model checked the rules and every arrival, and searched for better
  trails. It also looked for missed plans in 3,000 more small gardens, and missed lengths in 300 larger.
- The example with 1 to 15 slow stops, and repairs of three of its plans with each stop locked or slowed.
- Odd names, riddles and times, a byte order mark, CR LF, UTF-16, a file given twice over, the files
  swapped, the printout as input, and a saved plan cut short.
- `--save` to a taken name, a dangling link, a missing folder and a file that can't grow, and two saves
  to one name at once.
- Up to 30 teams in 500 places, and a hunt of 24 hours. No run took more than 16 seconds.

### Bugs
**1. One riddle is accepted under two places if a copy has dots or dashes on both sides of a space or
a line break.** In README.md's first file, change the two level 1 riddles of Swing and Shed to:

    riddle 1: I am made of wood. / What am I?
    riddle 1: I am made of wood... / ...what am I?

- Right answer: exit 2, with "Swing has this riddle too". NOTES.md says that line breaks and punctuation
  don't make two riddles different, except between digits and in Morse, and this is neither. With
  `I am made of wood... what am I?` as the second, the file is refused.
- What it did: `plan` exits with 0 and no warning. The Foxes hear the same words twice running, for
  Swing in clue 1 and for Shed in clue 2, so the clue doesn't lead to exactly one stop.
- It also accepts `I am made of wood. / - What am I?` and `I am made of wood . . . what am I?`.

### For the owner to decide
README.md or NOTES.md allows each of these, or doesn't say, but a parent could be hurt by it.

1. **Should a short `length` lead to "no trails" when a longer one finds some?** Take four teams of
   level 1, and `length: 5m`. The cake and four stops are each 20s from the start, with a level 1
   riddle, and one stop has `extra time: 5m`. That exits with 1 for 10 of seeds 1 to 20, including the
   default. With `length: 20m` it finds trails that end by 10:20, which keep every rule at any length.
   NOTES.md says that a hunt is made longer if need be, and the message doesn't suggest a longer one.
   It's rare: at the default `gap` and `finish within`, 6 of 1,535 small gardens that had a plan were
   refused. With a `finish within` or `gap` of their own, some were refused for all 20 seeds.
2. **Should a repair run far over to leave envelopes?** Save the example's plan, and give Fridge, Bath
   and Apple tree `extra time: 10m`. The repair leaves 32 envelopes, and warns that the 30-minute hunt
   takes 50. Taking out those places' riddles leaves 23 and takes 30 minutes, as does planning afresh.
   The warning suggests neither.
3. **Is the repair's search good enough in a cramped garden?** Of 691 small repairs, at least 22 left
   fewer envelopes than they could, at worst 2 in place of 8. Another 7 found no trails though there
   were some, and 4 of those failed for all 20 seeds. All 29 had an `extra time` line.
4. **Should a saved plan show that it's whole?** One that's cut short just before a `team` line is
   accepted. The lost teams count as new, so their envelopes are added again and their old ones stay
   out there, with no warning. `--save` itself left no part of a file when its write failed.
5. **Should a changed `hide` line move the envelopes?** The repair walk sends you to the new spot to
   take out envelopes that are at the old one. Those that stay aren't moved, so one place can end up
   with envelopes at two spots.
6. **Should a riddle keep its spaces?** `S _ _ _ _   S _ _ _` becomes `S _ _ _ _ S _ _ _`, which loses
   the gap between the words.
7. **Are brackets punctuation?** `I am made of wood. / (What am I?)` counts as a different riddle from
   the same words without them, so two places can have it.

## 2027-01-09, a second look (at 4ac12a5)
Two more bugs, one of them small. I saw no panic, no lost data and no broken rule in a printed trail.
The bug and the questions above are still open.

### What I tried
- 400 made-up gardens of 9 to 20 places and 1 to 5 teams, each repaired up to six times in a row. The
  edits moved or swapped the start and the cake, added or removed teams and places, changed levels,
  paces, walks and sight lines, and reordered the file. In 2,581 printouts, a separate model checked the
  warnings, the parents' walking times and counts, and the envelopes that would be out there. All agreed.
- Open ground where every place sees every other, a start that's far from the hiding places, up to 30
  teams, and a late fifth team in the example.
- Riddles in Arabic, Hebrew, Hindi, Chinese and Japanese, and sums, codes and emoji.
- Piping `example` into `plan` and `repair`, extreme seeds, odd names for `--save`, and a full or closed
  output.
- I couldn't look at the page, since there was no browser.

### Bugs
**1. Where the places see each other, the hunt can be cut to one or two stops, though there's room for
the full length.** Four teams walk ten minutes to a park, which has 15 hiding places in the open:

```python
print("start: House\ncake: Hut\nlength: 30m\nclue time: 1m")
for team in range(4):
    print(f"team: T{team}\nreading level: 1")
print("place: House\nplace: Park\nwalk to House: 10m")
print("place: Hut\nwalk to Park: 10s\nriddle 1: hut")
for place in range(15):
    print(f"place: P{place}\nwalk to Park: 10s\nriddle 1: number {place}")
    for other in range(place):
        print(f"sees: P{other}")
```

- Right answer: about 30 minutes, with warnings that the teams can see each other. NOTES.md says that
  this is allowed, and that avoiding it "gives way to the length". Such trails exist. Without the `sees`
  lines, `plan` gives each team 15 clues and ends at 29:50. Save that and `repair` it with the lines put
  back, and all 60 envelopes stay, so it keeps every rule.
- What it did: each team gets one or two stops, and is at the cake at 12:30 or 13:50. Ten minutes of that
  are the walk to the park, and the teams still see each other. The warning says "Another --seed, more
  places or easier riddles may help", but it's the same for seeds 1 to 20, and with 40 places.
- It isn't only a cramped garden or so long a walk. With 20 places, eight teams and a walk of 5m, the hunt
  ends by 8:50.
- It also happens with no long walk, and is then slow. Take 30 teams and the default times, with the cake
  and 30 places each 20s from the start, and those 30 in sight of each other. `plan` works for nearly five
  minutes, and gives one stop each, ending at 5:00. With no `sees` it takes 9 seconds and ends at 29:00,
  and those trails keep every rule with them. 28 teams get the full length.

**2. One riddle is accepted under two places if the copies differ only in Hindi or Arabic punctuation,
or in the kind of hyphen.** In README.md's first file, change the level 1 riddles of Swing and Shed to:

    riddle 1: मैं लकड़ी का हूँ। / मैं कौन हूँ?
    riddle 1: मैं लकड़ी का हूँ / मैं कौन हूँ?

- Right answer: exit 2, with "Swing has this riddle too". They differ by one full stop, and NOTES.md says
  that punctuation doesn't count. README.md excepts only brackets and the dots of the bug above.
- What it did: `plan` exits with 0 and no warning, and the Foxes hear the same words for two stops.
- It also accepts copies that differ by an Arabic `،` or `؟`, by Japanese `「」` or `：`, by `I´m` for
  `I'm`, or by a U+2010 or non-breaking U+2011 hyphen in `see-saw`.

### For the owner to decide
1. **Should a riddle be able to have a spaced slash?** `What is 6 / 2?` is printed as the lines
   `What is 6` and `2?`, with no warning. And `What is -2 + 5?` is refused as a copy of `What is 2 + 5?`.
2. **Should lines below a commented-out `place` be refused?** In README.md's first file, put
   `# place: Pond` and `riddle 2: Fish swim in me.` just above `place: Kitchen`. The riddle becomes the
   Shed's, and the Owls are sent there with it. Only the setup walk shows that.
3. **Should direction marks be ignored like other invisible characters?** A U+200E or U+200F, which can
   come with pasted Hebrew or Arabic, gets the file refused for "a control character" that can't be seen.
4. **Should a repair say where to look at a new start?** Save the example's plan and make Sofa the start.
   The walk says to take out the Frogs' clue 3 there, but leaves out "under the left cushion".
5. **Should the repair search harder before it replaces everything?** This adds to question 3 above. For
   29 of 300 repairs that took out six or more envelopes, one of seeds 2 to 5 left more. At worst, a fifth
   team in a garden of 14 places left none of 33, and `--seed 4` left 24. The printout suggests no seed.
6. **Should README.md's times allow for sight lines?** It says that four teams take under a second. In
   100 places, for two hours with `clue time: 1m`, they take 2 seconds, or 30 if all are in sight of each
   other.

## Since these reviews
The three bugs above are fixed. The owner has settled the first review's questions 1 and 7, and the
second's question 6 and the slash in its question 1. On the others, the behavior stands.
