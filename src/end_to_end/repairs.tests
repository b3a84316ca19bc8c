// Repairs, from the saved plan to the printout.
import server/scenarios { CommandResult, read_file, run_command, write_file }
import ../main { with_tool }
import ../samples { yard_file }
import ./helpers { cut_line, titled }

test "a bad or missing saved plan exits with 2, and is named with the line or the team"
    with scenarios {
  with_tool(() => {
    write_file("hidden", "cake: Cake\nteam: Red\n  at Swing: Up I go\n")
    expect run_command("repair yard hidden --save next") == CommandResult {
      exit_code: 2,
      stderr: "hunt: hidden, line 3: \"at Swing\" isn't known here. A saved plan can have: cake, team, to PLACE\n",
    }

    write_file("hidden", "cake: Cake\nteam: Owls\n  to Swing: Up I go\n")
    expect run_command("repair yard hidden --save next") == CommandResult {
      exit_code: 2,
      stderr: "hunt: hidden: the trail of Owls doesn't end at the cake, Cake\n",
    }

    expect run_command("repair yard x --save next")
      == CommandResult { exit_code: 2, stderr: "hunt: x: no such file or folder\n" }
    expect read_file("next") is none
  })
}

test "a repair that has a bad hunt file or no trails fails as plan does" with scenarios {
  with_tool(() => {
    expect run_command("plan yard --save hidden").exit_code == 0
    write_file(
      "edited",
      each(
        yard_file.replace("start: Door", "start: Dor"),
        yard_file.replace("riddle 1: Blow", "riddle 2: Blow"),
        yard_file
          .replace("riddle 1: Tools", "#")
          .replace("riddle 1: A hut", "#")
          .replace("riddle 2: Frogs", "#"),
      ),
    )

    result = run_command("repair edited hidden --seed 3 --save next")
    expect result.exit_code != 0 and result == run_command("plan edited --seed 3")
    expect read_file("next") is none
  })
}

const swing_party = """
  start: Door
  cake: Kitchen
  length: 5m

  team: Foxes
    reading level: 1

  place: Door
    walk to Swing: 20s
    walk to Kitchen: 10s
  place: Swing
    hide: under the seat
    riddle 1: Sit on me. / Go up, up, up!
  place: Kitchen
    riddle 1: We cook in here.

  """

test "a saved plan stays whole with a new start, a longer length and better readers"
    with scenarios {
  with_tool(() => {
    write_file("party.txt", swing_party)
    expect run_command("plan party.txt --save hidden.txt") == titled("""
      Trails
      ------
      The times say when each team should arrive, in minutes and seconds.

      Foxes: 2 clues, reading level 1
          2:20  Swing
          4:50  Kitchen (the cake)

      Setup walk
      ----------
      You need 2 envelopes, and 0:50 for the walking. Put each slip in its own
      envelope, with the team's name on the outside. Tell the teams to open only
      their own.

      1. Door (the start). Keep these to hand out:
         [ ] Foxes, clue 1 of 2 leads to Swing:
               Sit on me.
               Go up, up, up!

      2. Swing, under the seat (walk 0:20). Hide:
         [ ] Foxes, clue 2 of 2 leads to Kitchen:
               We cook in here.

      3. Kitchen (walk 0:30). Put the cake here.

      Clue slips
      ----------

      {cut_line}
        Foxes, clue 1 of 2

            Sit on me.
            Go up, up, up!

        (hand out at the start)
      {cut_line}
        Foxes, clue 2 of 2

            We cook in here.

        (hidden at Swing)
      {cut_line}

      """)

    write_file(
      "edited.txt",
      """
        start: Porch
        cake: Kitchen
        length: 8m

        team: Foxes
          reading level: 2

        place: Porch
          walk to Door: 5s
        place: Door
          walk to Swing: 20s
          walk to Kitchen: 10s
          walk to Shed: 30s
        place: Swing
          hide: under the seat
          riddle 1: Sit on me. / Go up, up, up!
          riddle 2: Back and forth and to and fro.
        place: Shed
          riddle 2: I'm a little wooden house.
        place: Kitchen
          riddle 1: We cook in here.

        """,
    )
    expect run_command("repair edited.txt hidden.txt") == titled("""
      Good to know
      ------------
      - You asked for 8:00, but a team finishes at 4:55.

      Trails
      ------
      The times say when each team should arrive, in minutes and seconds.

      Foxes: 2 clues, reading level 2
          2:25  Swing
          4:55  Kitchen (the cake)

      Repair walk
      -----------
      Envelopes to leave: 2. To take out: 0. To add: 0.

      """)

    result = run_command("plan party.txt --save party.txt")
    expect result.exit_code == 2 and result.stdout == "" and result.stderr.contains("exists")
  })
}

const locked_shed_party = """
  start: Door
  cake: Kitchen
  length: 10m

  team: Foxes
    reading level: 1
  team: Owls
    reading level: 2

  place: Door
    walk to Swing: 20s
    walk to Gate: 25s
    walk to Kitchen: 25s
  place: Swing
    hide: under the seat
    walk to Shed: 15s
    walk to Pond: 25s
    riddle 1: Sit on me. / Go up, up, up!
  place: Shed
    walk to Oak: 15s
  place: Pond
    hide: by the big stone
    walk to Oak: 20s
    walk to Gate: 20s
    riddle 1: Fish swim in me.
    riddle 2: Frogs and lilies share my bed.
  place: Oak
    walk to Kitchen: 35s
    riddle 1: I am a big tree.
  place: Gate
    riddle 1: I open and shut.
  place: Kitchen
    riddle 1: We cook in here.

  """

const locked_shed_plan = """
  cake: Kitchen
  team: Foxes
    to Swing: Sit on me. / Go up, up, up!
    to Shed: The rake is in me.
    to Oak: I am a big tree.
    to Kitchen: We cook in here.
  team: Owls
    to Oak: I am a big tree.
    to Gate: I open and shut.
    to Swing: Sit on me. / Go up, up, up!
    to Kitchen: We cook in here.

  """

test "a locked shed is repaired, and that repair is repaired when a team stays home"
    with scenarios {
  with_tool(() => {
    write_file("party.txt", locked_shed_party)
    write_file("hidden.txt", locked_shed_plan)
    expect run_command("repair party.txt hidden.txt --save hidden2.txt") == titled("""
      Trails
      ------
      The times say when each team should arrive, in minutes and seconds.

      Foxes: 4 clues, reading level 1
          2:20  Swing
          4:45  Pond
          7:05  Oak
          9:40  Kitchen (the cake)

      Owls: 4 clues, reading level 2
          2:50  Oak
          5:30  Gate
          8:15  Swing
         11:00  Kitchen (the cake)

      Repair walk
      -----------
      Envelopes to leave: 6. To take out: 2. To add: 2.

      1. Swing, under the seat (walk 0:20):
         [ ] Take out Foxes, clue 2 of 4
         [ ] Add Foxes, clue 2 of 4, which leads to Pond:
               Fish swim in me.

      2. Shed (walk 0:15):
         [ ] Take out Foxes, clue 3 of 4

      3. Pond, by the big stone (walk 0:35):
         [ ] Add Foxes, clue 3 of 4, which leads to Oak:
               I am a big tree.

      Clue slips
      ----------

      {cut_line}
        Foxes, clue 2 of 4

            Fish swim in me.

        (hidden at Swing)
      {cut_line}
        Foxes, clue 3 of 4

            I am a big tree.

        (hidden at Pond)
      {cut_line}

      """)

    later = locked_shed_party
      .replace("team: Foxes\n  reading level: 1\n", "")
      .replace("We cook", "We bake")
    write_file("later.txt", later)
    expect run_command("repair later.txt hidden2.txt") == titled("""
      Trails
      ------
      The times say when each team should arrive, in minutes and seconds.

      Owls: 4 clues, reading level 2
          2:50  Oak
          5:30  Gate
          8:15  Swing
         11:00  Kitchen (the cake)

      Repair walk
      -----------
      Envelopes to leave: 3. To take out: 5. To add: 1.

      1. Door (the start):
         [ ] Take out Foxes, clue 1 of 4

      2. Swing, under the seat (walk 0:20):
         [ ] Take out Foxes, clue 2 of 4
         [ ] Take out Owls, clue 4 of 4
         [ ] Add Owls, clue 4 of 4, which leads to Kitchen:
               We bake in here.

      3. Pond, by the big stone (walk 0:25):
         [ ] Take out Foxes, clue 3 of 4

      4. Oak (walk 0:20):
         [ ] Take out Foxes, clue 4 of 4

      Clue slips
      ----------

      {cut_line}
        Owls, clue 4 of 4

            We bake in here.

        (hidden at Swing)
      {cut_line}

      """)
  })
}

test "a saved plan that's cut short is refused by its last team" with scenarios {
  with_tool(() => {
    write_file("party.txt", locked_shed_party)
    write_file(
      "hidden.txt",
      locked_shed_plan.cut_text("I open and shut.\n").0 + "I open and shut.\n",
    )
    result = run_command("repair party.txt hidden.txt")
    expect result.exit_code == 2 and result.stdout == "" and result.stderr.contains("Owls")
  })
}

test "a trail that loses a clue is replaced whole, and a place that's gone comes last"
    with scenarios {
  with_tool(() => {
    write_file("party.txt", swing_party.replace("length: 5m", "length: 7m"))
    write_file(
      "hidden.txt",
      """
        # hidden at ten
        cake: Kitchen
        team: Foxes
          to Swing: Sit on me. / Go up, up, up!
          to Shed: The rake is in me.
          to Kitchen: We cook in here.

        """,
    )
    expect run_command("repair party.txt hidden.txt") == titled("""
      Good to know
      ------------
      - You asked for 7:00, but a team finishes at 4:50.

      Trails
      ------
      The times say when each team should arrive, in minutes and seconds.

      Foxes: 2 clues, reading level 1
          2:20  Swing
          4:50  Kitchen (the cake)

      Repair walk
      -----------
      Envelopes to leave: 0. To take out: 3. To add: 2.

      1. Door (the start):
         [ ] Take out Foxes, clue 1 of 3
         [ ] Add Foxes, clue 1 of 2, which leads to Swing:
               Sit on me.
               Go up, up, up!

      2. Swing, under the seat (walk 0:20):
         [ ] Take out Foxes, clue 2 of 3
         [ ] Add Foxes, clue 2 of 2, which leads to Kitchen:
               We cook in here.

      3. Shed (no longer listed):
         [ ] Take out Foxes, clue 3 of 3

      Clue slips
      ----------

      {cut_line}
        Foxes, clue 1 of 2

            Sit on me.
            Go up, up, up!

        (hand out at the start)
      {cut_line}
        Foxes, clue 2 of 2

            We cook in here.

        (hidden at Swing)
      {cut_line}

      """)
  })
}

test "the cake moves to an old stop, and a riddle that's now too hard is replaced" with scenarios {
  with_tool(() => {
    write_file(
      "party.txt",
      """
        start: Door
        cake: Shed
        length: 10m

        team: Owls
          reading level: 1

        place: Door
          walk to Swing: 20s
          walk to Kitchen: 10s
        place: Swing
          hide: under the seat
          walk to Pond: 20s
          riddle 1: Sit on me. / Go up, up, up!
          riddle 2: Back and forth and to and fro.
        place: Pond
          hide: by the big stone
          walk to Shed: 25s
          riddle 1: Fish swim in me.
        place: Shed
          riddle 1: The rake is in me.
        place: Kitchen
          riddle 1: We cook in here.

        """,
    )
    write_file(
      "hidden.txt",
      """
        cake: Kitchen
        team: Owls
          to Swing: Back and forth and to and fro.
          to Pond: Fish swim in me.
          to Shed: The rake is in me.
          to Kitchen: We cook in here.

        """,
    )
    expect run_command("repair party.txt hidden.txt") == titled("""
      Trails
      ------
      The times say when each team should arrive, in minutes and seconds.

      Owls: 4 clues, reading level 1
          2:20  Swing
          4:40  Pond
          7:30  Kitchen
         10:45  Shed (the cake)

      Repair walk
      -----------
      Envelopes to leave: 1. To take out: 3. To add: 3.
      Move the cake from Kitchen to Shed.

      1. Door (the start):
         [ ] Take out Owls, clue 1 of 4
         [ ] Add Owls, clue 1 of 4, which leads to Swing:
               Sit on me.
               Go up, up, up!

      2. Kitchen (walk 0:10):
         [ ] Add Owls, clue 4 of 4, which leads to Shed:
               The rake is in me.

      3. Pond, by the big stone (walk 0:50):
         [ ] Take out Owls, clue 3 of 4
         [ ] Add Owls, clue 3 of 4, which leads to Kitchen:
               We cook in here.

      4. Shed (walk 0:25):
         [ ] Take out Owls, clue 4 of 4

      Clue slips
      ----------

      {cut_line}
        Owls, clue 1 of 4

            Sit on me.
            Go up, up, up!

        (hand out at the start)
      {cut_line}
        Owls, clue 4 of 4

            The rake is in me.

        (hidden at Kitchen)
      {cut_line}
        Owls, clue 3 of 4

            We cook in here.

        (hidden at Pond)
      {cut_line}

      """)
  })
}
