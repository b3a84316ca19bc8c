// What the parents are told when a hunt isn't as they wished, or can't be planned at all.
import server/scenarios { CommandResult }
import ../main { with_tool }
import ./helpers { cut_line, run_plan, run_repair, titled }
import ./parties { pond_party, porch_party, porch_places, porch_printout }

test "a short hunt and a search that finds nothing both suggest another seed" with scenarios {
  with_tool(() => {
    warning = "You asked for 30:00, but a team finishes at 4:30. Another --seed, more\n"
      + "  places or easier riddles may help."
    expect run_plan(porch_party("length: 30m\nteam: Foxes\n  reading level: 1"))
      == porch_printout("2:10", "4:30", warning)

    crowded = run_plan(
      porch_party("length: 4m30s\nteam: Foxes\n  reading level: 1\nteam: Owls\n  reading level: 1")
    )
    expect crowded.exit_code == 1 and crowded.stdout == ""
    expect crowded.stderr.ends_with("\n  Another --seed may find trails.\n")
  })
}

test "of two unused places by the cake, only the one with no way round is named" with scenarios {
  with_tool(() => {
    places = porch_places
      + "place: Swing\n  walk to Kitchen: 10s\n  walk to Porch: 25s\n  riddle 1: Go up, up, up!\n"
      + "place: Pantry\n  walk to Kitchen: 5s\n  riddle 1: I keep the jam.\n"
    expect run_plan(porch_party("length: 4m30s\nteam: Foxes\n  reading level: 1", places))
      == porch_printout("2:10", "4:30", "Pantry isn't used, since the way to it passes the cake.")
  })
}

test "unused places and a start that sees the cake are named, and a long riddle is wrapped"
    with scenarios {
  with_tool(() => {
    party = """
      title: Mia's party
      start: Door
      cake: Kitchen
      length: 5m

      team: Foxes
        reading level: 1
        pace: fast

      place: Door
        walk to Swing: 25s
        walk to Kitchen: 10s
        walk to Window: 5s
        walk to Shed: 30s
        sees: Kitchen
      place: Swing
        riddle 1: Sit on me and hold on tight, then kick your legs with all your might, and up you go.
      place: Window
        riddle 1: Look out of me.
      place: Shed
        riddle 2: I'm a little wooden house.
      place: Kitchen
        hide: on the table
        sees: Window
        riddle 1: We cook in here.

      """
    stdout = """
      Mia's party
      ===========

      Good to know
      ------------
      - Window isn't used, since the cake can be seen from it.
      - Shed isn't used, since no team can read its riddles.
      - The cake can be seen from Door, where the teams start.

      Trails
      ------
      The times say when each team should arrive, in minutes and seconds.

      Foxes: 2 clues, reading level 1
          2:19  Swing
          4:46  Kitchen (the cake)

      Setup walk
      ----------
      You need 2 envelopes, and 1:00 for the walking. Put each slip in its own
      envelope, with the team's name on the outside. Tell the teams to open only
      their own.

      1. Door (the start). Keep these to hand out:
         [ ] Foxes, clue 1 of 2 leads to Swing:
               Sit on me and hold on tight, then kick your legs with all your might,
               and up you go.

      2. Swing (walk 0:25). Hide:
         [ ] Foxes, clue 2 of 2 leads to Kitchen:
               We cook in here.

      3. Kitchen, on the table (walk 0:35). Put the cake here.

      Clue slips
      ----------

      {cut_line}
        Foxes, clue 1 of 2

            Sit on me and hold on tight, then kick your legs with all your might,
            and up you go.

        (hand out at the start)
      {cut_line}
        Foxes, clue 2 of 2

            We cook in here.

        (hidden at Swing)
      {cut_line}

      """
    expect run_plan(party) == CommandResult { stdout }
  })
}

const pond_warnings_and_trails = """
  Good to know
  ------------
  - Owls may see the cake from Hall on the way to Pond.
  - Foxes and Owls can see each other at 2:25, from Swing and Pond.

  Trails
  ------
  The times say when each team should arrive, in minutes and seconds.

  Foxes: 2 clues, reading level 1
      2:20  Swing
      4:50  Kitchen (the cake)

  Owls: 2 clues, reading level 2
      2:25  Pond
      4:50  Kitchen (the cake)

  """

test "a glimpse of the cake and teams in sight of each other are named" with scenarios {
  with_tool(() => {
    expect run_plan(pond_party) == titled("""
      {pond_warnings_and_trails}
      Setup walk
      ----------
      You need 4 envelopes, and 1:30 for the walking. Put each slip in its own
      envelope, with the team's name on the outside. Tell the teams to open only
      their own.

      1. Door (the start). Keep these to hand out:
         [ ] Foxes, clue 1 of 2 leads to Swing:
               Sit on me.
         [ ] Owls, clue 1 of 2 leads to Pond:
               Frogs and lilies share my bed.

      2. Swing, in the tire (walk 0:20). Hide:
         [ ] Foxes, clue 2 of 2 leads to Kitchen:
               We cook in here.

      3. Pond (walk 0:45). Hide:
         [ ] Owls, clue 2 of 2 leads to Kitchen:
               Pots and pans are my best friends.

      4. Kitchen (walk 0:25). Put the cake here.

      Clue slips
      ----------

      {cut_line}
        Foxes, clue 1 of 2

            Sit on me.

        (hand out at the start)
      {cut_line}
        Owls, clue 1 of 2

            Frogs and lilies share my bed.

        (hand out at the start)
      {cut_line}
        Foxes, clue 2 of 2

            We cook in here.

        (hidden at Swing)
      {cut_line}
        Owls, clue 2 of 2

            Pots and pans are my best friends.

        (hidden at Pond)
      {cut_line}

      """)
  })
}

test "a repair that adds a team has the same warnings, and spells an old label as it was saved"
    with scenarios {
  with_tool(() => {
    hidden = "cake: Kitchen\nteam: FOXES\n  to Swing: Sit on me.\n  to Kitchen: We bake in here.\n"
    expect run_repair(pond_party, hidden) == titled("""
      {pond_warnings_and_trails}
      Repair walk
      -----------
      Envelopes to leave: 1. To take out: 1. To add: 3.

      1. Door (the start):
         [ ] Add Owls, clue 1 of 2, which leads to Pond:
               Frogs and lilies share my bed.

      2. Swing, in the tire (walk 0:20):
         [ ] Take out FOXES, clue 2 of 2
         [ ] Add Foxes, clue 2 of 2, which leads to Kitchen:
               We cook in here.

      3. Pond (walk 0:45):
         [ ] Add Owls, clue 2 of 2, which leads to Kitchen:
               Pots and pans are my best friends.

      Clue slips
      ----------

      {cut_line}
        Owls, clue 1 of 2

            Frogs and lilies share my bed.

        (hand out at the start)
      {cut_line}
        Foxes, clue 2 of 2

            We cook in here.

        (hidden at Swing)
      {cut_line}
        Owls, clue 2 of 2

            Pots and pans are my best friends.

        (hidden at Pond)
      {cut_line}

      """)
  })
}

test "only the team that can't read the cake's riddle is named" with scenarios {
  with_tool(() => {
    expect run_plan(pond_party.replace("  riddle 1: We cook in here.\n", "")) == CommandResult {
      exit_code: 1,
      stderr: "hunt: Foxes can't be sent to the cake: Kitchen needs a riddle of level 1 or below.\n",
    }
  })
}
