# Notes

## Rules that must always hold
1. Every clue sends its team to that team's next stop and nowhere else, and the last one sends it to
   the cake. So riddles that differ only in marks that don't count are never accepted under two places.
2. No team is sent to the same place twice, or back to the start, even if the start has riddles.
3. No team stops at the cake, stops in sight of it or walks past it before its last clue. Teams are
   expected to take the quickest way, and if a way by the cake is just as quick, that counts as passing it.
4. No team gets a riddle above its reading level.
5. At the expected pace, no two teams are at one stop at the same time before the finish. The start
   isn't a stop, and all the teams get their first clue there together.
6. The teams reach the cake at about the same time, so slower teams get fewer clues.
7. Each printed arrival allows for the extra time of every stop before it on that trail, exactly once.
8. No rule of the hunt is given up for the length. The hunt is made shorter or longer if need be.
9. If a plan fills its time without the sight lines that don't involve the cake, it does with them too,
   for the same seed.
10. A parent who follows the setup walk hides every clue once, where its team will look for it.
11. A parent who hid the saved plan and then follows the repair walk has exactly the new trails' clues
    out there, rightly labeled, with none missing, doubled or left over.
12. A repaired hunt keeps every rule of a planned one.
13. If no team is new, and the remaining teams' saved clues still keep every rule, all of those clues
    stay, whatever the seed or length.
14. `--save` never replaces a file, and saves nothing unless trails are found.
15. Where a team's reading level is indented, an unindented clue time never becomes that team's alone.
16. A place is said to be unused because of the way to it only if no team can get round to it.

## Other rules

### Trails
- A team may walk past any place but the cake, including one where it has stopped or will stop.
- A team gets the hardest riddle that it can read, and then the one that other teams have had least,
  counting the riddles that stay in a repair. Places with a riddle at exactly its level are slightly
  preferred.
- A place that no team can be sent to has no effect on the trails, unless they walk through it. One
  that's behind the cake can be used if a team can get round to it from another stop.
- A team can be seen at a stop for its clue time and the stop's extra time. To keep teams out of each
  other's sight, a finish may move anywhere within a tenth of the length. If the hunt is further off
  than that anyway, it may go another twentieth.

### Warnings
- There's a warning if any team is more than a tenth off the length.
- Another `--seed` is suggested for a planned hunt that's too short, and when the search finds no
  trails. It isn't for a hunt that's too long, a repair of any length, or a team that has no stop or no
  riddle for the cake.
- Three flaws are avoided as far as the length allows, and get a warning: two teams on the same walk
  from one stop to the next, two teams stopped in sight of each other, and a walk to a stop through a
  place that sees the cake. Each place from which a team could see the cake early is always named, and
  that includes the start. Of the other flaws, the first eight are listed and the rest are counted.
- A place with riddles that goes unused is named if it sees the cake, is too hard for every team, or
  can't be got to without passing the cake. One that just wasn't needed gets no line.

### The hunt file
- A file is refused for an unknown or repeated setting, two different times for one walk, a place with
  no way to the start, a control character, a line break other than LF or CR LF between two lines, or a
  time under a second or over a day.
- An `extra time` at the start or the cake's place isn't shown, but is still refused if it's bad or
  repeated.
- Names ignore case, extra spaces and invisible characters, and a place's name can't have a comma
  or a colon.
- Two riddles with the same groups of dots and dashes are copies, even if a space or a mark that doesn't
  count makes those Morse in just one of them, as in `Wood. - What?` and `"Wood". - What?`.
- A raised dot (`·`) is a dot in Morse. Between digits, all quotes are alike, and a wide mark is like a
  narrow one.
- If the blanks before a line's first word include an odd line break, such as a lone CR, only those
  after it count as an indent, as in an editor.

### Printing, saving and repairing
- The slips are printed in the order of the setup walk or the repair walk. Each names where it's
  hidden, and never its answer. The setup walk doesn't show the start's `hide`.
- A name that's taken is refused for `--save` before the search, so that exits with 2 even if there
  are no trails. The plan is saved before it's printed: nothing is printed if it can't be saved, and it
  stays saved if the printout is lost.
- A saved plan's `cake` line may be anywhere, but a clue has to be below a team. A trail that goes
  straight to the cake is read, and is then replaced, since it has no stop.
- A repair uses any trails that it finds, even where `plan` finds none. It only fails, in `plan`'s
  words, if neither search finds any.
- A first clue is taken out at the start, even if the start has moved.
- Of the places that the hunt file still has, the cake's is last on the repair walk. Moving the cake
  doesn't by itself put a place on the walk.
- A repair spells names as the hunt file does, or else as the saved plan first does. The label of an
  envelope to take out is spelled as it was saved.
