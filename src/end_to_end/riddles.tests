// Which riddles are accepted, and how they're printed and saved.
import server/scenarios
import ../main { with_tool }
import ./helpers { cut_line, run_plan, titled }

test "commas between numbers, and dots that touch a digit, tell two riddles apart" with scenarios {
  with_tool(() => {
    party = """
      start: Door
      cake: Kitchen
      length: 5m

      team: Foxes
        reading level: 1

      place: Door
        walk to Swing: 20s
        walk to Kitchen: 10s
      place: Swing
        riddle 1: 1, 2, 3
        riddle 2: I am 5. / - What am I?
      place: Kitchen
        riddle 1: 1 2 3
        riddle 2: I am 5. / What am I?

      """
    expect run_plan(party) == titled("""
      Trails
      ------
      The times say when each team should arrive, in minutes and seconds.

      Foxes: 2 clues, reading level 1
          2:20  Swing
          4:50  Kitchen (the cake)

      Setup walk
      ----------
      You need 2 envelopes, and 0:50 for the walking. Put each slip in its own
      envelope, with the team's name on the outside. Tell the teams to open only
      their own.

      1. Door (the start). Keep these to hand out:
         [ ] Foxes, clue 1 of 2 leads to Swing:
               1, 2, 3

      2. Swing (walk 0:20). Hide:
         [ ] Foxes, clue 2 of 2 leads to Kitchen:
               1 2 3

      3. Kitchen (walk 0:30). Put the cake here.

      Clue slips
      ----------

      {cut_line}
        Foxes, clue 1 of 2

            1, 2, 3

        (hand out at the start)
      {cut_line}
        Foxes, clue 2 of 2

            1 2 3

        (hidden at Swing)
      {cut_line}

      """)
  })
}
