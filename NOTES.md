# Notes

## Open questions about the spec
- **Does "share a stop" mean at the same time?** I took it so, since the hiding places are shared.
  The start isn't a stop: all the teams get their first clue there together.
- **What are the places in sight of each other for?** The spec lists them and gives no rule. A place
  in sight of the cake is never a stop. Two teams stopping in sight of each other is avoided but
  allowed, with a warning, since a small garden would otherwise have no plan at all.
- **Is "similar length" time, distance or clues?** I took time, so that the race is fair. Slower
  teams get fewer clues.
- **Is walking past a place a visit?** Only for the cake. A team may walk past any other place,
  including one where it has stopped or will stop.

## Rules that must always hold
1. Every clue sends its team to that team's next stop, and the last one sends it to the cake.
2. No team is sent to the same place twice, or back to the start.
3. No team stops at the cake, stops in sight of it or walks past it before its last clue.
4. No team gets a riddle above its reading level.
5. At the expected pace, no two teams are at one stop together before the finish.
6. The teams reach the cake at about the same time.
7. A parent who follows the setup walk hides every clue once, where its team will look for it.
