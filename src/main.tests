// These tests run the real main on a simulated machine.
import server/scenarios {
  CommandResult, main_host, read_file, run_command, start_command, write_file,
}
import ./end_to_end/helpers { cut_line, run_plan, titled }
import ./samples { yard_file }

pub fn with_tool(scene: fn()) {
  scenarios.run(main, autostart: false, files: [("yard", yard_file)], scene)
}

test "plan prints the trails" with scenarios {
  with_tool(() => {
    result = run_command("plan yard")
    expect result.exit_code == 0 and result.stderr == ""
    expect result.stdout.contains("Red: 3 clues, reading level 1")
  })
}

test "--html prints a web page" with scenarios {
  with_tool(() => {
    expect run_command("plan yard --html").stdout.starts_with("<!doctype html>")
  })
}

test "example prints the sample file" with scenarios {
  with_tool(() => {
    expect run_command("example") == CommandResult { stdout: example }
  })
}

test "a mistake in the file, or a missing file, exits with 2" with scenarios {
  with_tool(() => {
    write_file("typo", yard_file.replace("start: Door", "start: Dor"))
    expect run_command("plan typo") == CommandResult {
      exit_code: 2,
      stderr: "hunt: typo, line 2: there's no place called \"Dor\"\n",
    }

    write_file("empty", "")
    expect run_command("plan empty") == CommandResult {
      exit_code: 2,
      stderr: "hunt: empty: the top needs a \"start: PLACE\" line\n",
    }

    expect run_command("plan x")
      == CommandResult { exit_code: 2, stderr: "hunt: x: no such file or folder\n" }
  })
}

test "with no plan, nothing is printed and it exits with 1" with scenarios {
  with_tool(() => {
    write_file("hard", yard_file.replace("riddle 1: Blow", "riddle 2: Blow"))
    expect run_command("plan hard") == CommandResult {
      exit_code: 1,
      stderr: "hunt: Red can't be sent to the cake: Cake needs a riddle of level 1 or below.\n",
    }
  })
}

test "a reader that goes away ends the tool with 141" with scenarios {
  with_tool(() => {
    process = start_command("example")
    process.close_output()
    expect process.wait_for_exit(1m) == 141
  })
}

test "a clue time for everyone that's typed below the last team is refused" with scenarios {
  with_tool(() => {
    party = example
      .replace("  clue time: 2m30s\n", "")
      .replace("clue time: 2m\n", "")
      .replace("pace: fast\n", "pace: fast\nclue time: 3m\n")
    write_file("party", party)
    result = run_command("plan party")
    expect result.exit_code == 2 and result.stdout == ""
    expect result.stderr
      == "hunt: party, line 18: this clue time isn't indented, but its team's "
        + "reading level is. Move it to the top, above the first team, if it's for everyone, or else "
        + "indent it\n"
  })
}

const porch_places = """
  place: Hall
    walk to Porch: 10s
    walk to Kitchen: 10s
  place: Porch
    riddle 1: Wipe your feet on me.
  place: Kitchen
    riddle 1: We cook in here.

  """

// Plans a hunt from the hall to the kitchen. `settings` begins on line 3.
fn plan_party(settings: Str, places: Str = porch_places) -> CommandResult {
  write_file("party.txt", "start: Hall\ncake: Kitchen\n{settings}\n{places}")
  run_command("plan party.txt")
}

// The Foxes get to the porch and then the kitchen at these times.
fn porch_printout(porch: Str, kitchen: Str, warning: Str? = none) -> CommandResult {
  var stdout = "Treasure hunt\n=============\n"
  if warning is some(text) { stdout += "\nGood to know\n------------\n- {text}\n" }

  stdout += """

    Trails
    ------
    The times say when each team should arrive, in minutes and seconds.

    Foxes: 2 clues, reading level 1
        {porch}  Porch
        {kitchen}  Kitchen (the cake)

    Setup walk
    ----------
    You need 2 envelopes, and 0:30 for the walking. Put each slip in its own
    envelope, with the team's name on the outside. Tell the teams to open only
    their own.

    1. Hall (the start). Keep these to hand out:
       [ ] Foxes, clue 1 of 2 leads to Porch:
             Wipe your feet on me.

    2. Porch (walk 0:10). Hide:
       [ ] Foxes, clue 2 of 2 leads to Kitchen:
             We cook in here.

    3. Kitchen (walk 0:20). Put the cake here.

    Clue slips
    ----------

    - - - - - - - - - - - - - - - - - - - - - - - - - - - - - - - - - - - - - - -
      Foxes, clue 1 of 2

          Wipe your feet on me.

      (hand out at the start)
    - - - - - - - - - - - - - - - - - - - - - - - - - - - - - - - - - - - - - - -
      Foxes, clue 2 of 2

          We cook in here.

      (hidden at Porch)
    - - - - - - - - - - - - - - - - - - - - - - - - - - - - - - - - - - - - - - -

    """
  CommandResult { stdout }
}

test "a stray clue time is refused by its line, above or below the reading level" with scenarios {
  with_tool(() => {
    below = plan_party("length: 6m30s\nteam: Foxes\n  reading level: 1\n\nclue time: 3m\n")
    expect below.exit_code == 2 and below.stdout == "" and below.stderr.contains("line 7:")

    above = plan_party(
      "length: 6m30s\nteam: Foxes\nclue time: 3m\n\treading level: 1\nteam: Owls\n  reading level: 1"
    )
    expect above.exit_code == 2 and above.stdout == "" and above.stderr.contains("line 5:")
  })
}

test "a team has its own clue time in a file with no indents, or with uneven ones" with scenarios {
  with_tool(() => {
    flat = "length: 6m30s\nteam: Foxes\nreading level: 1\nclue time: 3m"
    expect plan_party(flat, porch_places.replace("  ", "")) == porch_printout("3:10", "6:30")

    uneven = "team: Foxes\n    reading level: 1\npace: normal\n clue time: 3m"
    expect plan_party("length: 6m30s\nclue time: 1m\n{uneven}") == porch_printout("3:10", "6:30")
  })
}

test "a short hunt and a search that finds nothing both suggest another seed" with scenarios {
  with_tool(() => {
    warning = "You asked for 30:00, but a team finishes at 4:30. Another --seed, more\n"
      + "  places or easier riddles may help."
    expect plan_party("length: 30m\nteam: Foxes\n  reading level: 1")
      == porch_printout("2:10", "4:30", warning)

    crowded =
      plan_party("length: 4m30s\nteam: Foxes\n  reading level: 1\nteam: Owls\n  reading level: 1")
    expect crowded.exit_code == 1 and crowded.stdout == ""
    expect crowded.stderr.ends_with("\n  Another --seed may find trails.\n")
  })
}

test "of two unused places by the cake, only the one with no way round is named" with scenarios {
  with_tool(() => {
    places = porch_places
      + "place: Swing\n  walk to Kitchen: 10s\n  walk to Porch: 25s\n  riddle 1: Go up, up, up!\n"
      + "place: Pantry\n  walk to Kitchen: 5s\n  riddle 1: I keep the jam.\n"
    expect plan_party("length: 4m30s\nteam: Foxes\n  reading level: 1", places)
      == porch_printout("2:10", "4:30", "Pantry isn't used, since the way to it passes the cake.")
  })
}

test "--save writes what's hidden, and prints the same as without it" with scenarios {
  with_tool(() => {
    expect plan_party("length: 4m30s\nteam: Foxes\n  reading level: 1").exit_code == 0
    expect run_command("plan party.txt --save hidden") == porch_printout("2:10", "4:30")
    expect read_file("hidden")
      == "cake: Kitchen\nteam: Foxes\n  to Porch: Wipe your feet on me.\n  to Kitchen: We cook in here.\n"
  })
}

test "--save leaves a file that exists alone, even if there are no trails" with scenarios {
  with_tool(() => {
    file = yard_file.replace("riddle 1: Blow", each("riddle 1: Blow", "riddle 2: Blow"))
    write_file("party", file)
    expect run_command("plan party --save party")
      == CommandResult { exit_code: 2, stderr: "hunt: party already exists. Save to a new name\n" }
    expect read_file("party") == file
  })
}

test "nothing is saved if there are no trails" with scenarios {
  with_tool(() => {
    write_file("hard", yard_file.replace("riddle 1: Blow", "riddle 2: Blow"))
    expect run_command("plan hard --save hidden") == run_command("plan hard")
    expect read_file("hidden") is none
  })
}

test "a plan that can't be saved isn't printed, and it exits with 3" with scenarios {
  with_tool(() => {
    main_host().edit_disk(disk => { disk.free_bytes = 0 })
    result = run_command("plan yard --save {each("hidden", "no/such/folder")}")
    expect result.exit_code == 3 and result.stdout == ""
    expect result.stderr.starts_with("hunt: the plan couldn't be saved: ")
    expect read_file("hidden") is none
  })
}

test "of two runs that save to one name at once, only one prints its plan" with scenarios {
  with_tool(() => {
    for team in ["Foxes", "Owls"] {
      settings = "start: Hall\ncake: Kitchen\nlength: 4m30s\nteam: {team}\n  reading level: 1"
      write_file(team, "{settings}\n{porch_places}")
    }

    scenarios.check_concurrent("plan Foxes --save hidden", "plan Owls --save hidden")
  })
}

test "a bad or missing saved plan exits with 2, and is named with the line or the team"
    with scenarios {
  with_tool(() => {
    write_file("hidden", "cake: Cake\nteam: Red\n  at Swing: Up I go\n")
    expect run_command("repair yard hidden --save next") == CommandResult {
      exit_code: 2,
      stderr: "hunt: hidden, line 3: \"at Swing\" isn't known here. A saved plan can have: cake, team, to PLACE\n",
    }

    write_file("hidden", "cake: Cake\nteam: Owls\n  to Swing: Up I go\n")
    expect run_command("repair yard hidden --save next") == CommandResult {
      exit_code: 2,
      stderr: "hunt: hidden: the trail of Owls doesn't end at the cake, Cake\n",
    }

    expect run_command("repair yard x --save next")
      == CommandResult { exit_code: 2, stderr: "hunt: x: no such file or folder\n" }
    expect read_file("next") is none
  })
}

test "a repair that has a bad hunt file or no trails fails as plan does" with scenarios {
  with_tool(() => {
    expect run_command("plan yard --save hidden").exit_code == 0
    write_file(
      "edited",
      each(
        yard_file.replace("start: Door", "start: Dor"),
        yard_file.replace("riddle 1: Blow", "riddle 2: Blow"),
        yard_file
          .replace("riddle 1: Tools", "#")
          .replace("riddle 1: A hut", "#")
          .replace("riddle 2: Frogs", "#"),
      ),
    )

    result = run_command("repair edited hidden --seed 3 --save next")
    expect result.exit_code != 0 and result == run_command("plan edited --seed 3")
    expect read_file("next") is none
  })
}

test "a repair can be saved, but not over the plan that it repairs" with scenarios {
  with_tool(() => {
    expect run_command("plan yard --save hidden").exit_code == 0
    expect run_command("repair yard hidden --save hidden")
      == CommandResult { exit_code: 2, stderr: "hunt: hidden already exists. Save to a new name\n" }

    page = run_command("repair yard hidden --html --save next").stdout
    expect page.contains("<p>Envelopes to leave: 6. To take out: 0. To add: 0.</p>")
    expect read_file("next") == read_file("hidden")
  })
}

const swing_party = """
  start: Door
  cake: Kitchen
  length: 5m

  team: Foxes
    reading level: 1

  place: Door
    walk to Swing: 20s
    walk to Kitchen: 10s
  place: Swing
    hide: under the seat
    riddle 1: Sit on me. / Go up, up, up!
  place: Kitchen
    riddle 1: We cook in here.

  """

test "a saved plan stays whole with a new start, a longer length and better readers"
    with scenarios {
  with_tool(() => {
    write_file("party.txt", swing_party)
    expect run_command("plan party.txt --save hidden.txt") == titled("""
      Trails
      ------
      The times say when each team should arrive, in minutes and seconds.

      Foxes: 2 clues, reading level 1
          2:20  Swing
          4:50  Kitchen (the cake)

      Setup walk
      ----------
      You need 2 envelopes, and 0:50 for the walking. Put each slip in its own
      envelope, with the team's name on the outside. Tell the teams to open only
      their own.

      1. Door (the start). Keep these to hand out:
         [ ] Foxes, clue 1 of 2 leads to Swing:
               Sit on me.
               Go up, up, up!

      2. Swing, under the seat (walk 0:20). Hide:
         [ ] Foxes, clue 2 of 2 leads to Kitchen:
               We cook in here.

      3. Kitchen (walk 0:30). Put the cake here.

      Clue slips
      ----------

      {cut_line}
        Foxes, clue 1 of 2

            Sit on me.
            Go up, up, up!

        (hand out at the start)
      {cut_line}
        Foxes, clue 2 of 2

            We cook in here.

        (hidden at Swing)
      {cut_line}

      """)

    write_file(
      "edited.txt",
      """
        start: Porch
        cake: Kitchen
        length: 8m

        team: Foxes
          reading level: 2

        place: Porch
          walk to Door: 5s
        place: Door
          walk to Swing: 20s
          walk to Kitchen: 10s
          walk to Shed: 30s
        place: Swing
          hide: under the seat
          riddle 1: Sit on me. / Go up, up, up!
          riddle 2: Back and forth and to and fro.
        place: Shed
          riddle 2: I'm a little wooden house.
        place: Kitchen
          riddle 1: We cook in here.

        """,
    )
    expect run_command("repair edited.txt hidden.txt") == titled("""
      Good to know
      ------------
      - You asked for 8:00, but a team finishes at 4:55.

      Trails
      ------
      The times say when each team should arrive, in minutes and seconds.

      Foxes: 2 clues, reading level 2
          2:25  Swing
          4:55  Kitchen (the cake)

      Repair walk
      -----------
      Envelopes to leave: 2. To take out: 0. To add: 0.

      """)

    result = run_command("plan party.txt --save party.txt")
    expect result.exit_code == 2 and result.stdout == "" and result.stderr.contains("exists")
  })
}

const locked_shed_party = """
  start: Door
  cake: Kitchen
  length: 10m

  team: Foxes
    reading level: 1
  team: Owls
    reading level: 2

  place: Door
    walk to Swing: 20s
    walk to Gate: 25s
    walk to Kitchen: 25s
  place: Swing
    hide: under the seat
    walk to Shed: 15s
    walk to Pond: 25s
    riddle 1: Sit on me. / Go up, up, up!
  place: Shed
    walk to Oak: 15s
  place: Pond
    hide: by the big stone
    walk to Oak: 20s
    walk to Gate: 20s
    riddle 1: Fish swim in me.
    riddle 2: Frogs and lilies share my bed.
  place: Oak
    walk to Kitchen: 35s
    riddle 1: I am a big tree.
  place: Gate
    riddle 1: I open and shut.
  place: Kitchen
    riddle 1: We cook in here.

  """

const locked_shed_plan = """
  cake: Kitchen
  team: Foxes
    to Swing: Sit on me. / Go up, up, up!
    to Shed: The rake is in me.
    to Oak: I am a big tree.
    to Kitchen: We cook in here.
  team: Owls
    to Oak: I am a big tree.
    to Gate: I open and shut.
    to Swing: Sit on me. / Go up, up, up!
    to Kitchen: We cook in here.

  """

test "a locked shed is repaired, and that repair is repaired when a team stays home"
    with scenarios {
  with_tool(() => {
    write_file("party.txt", locked_shed_party)
    write_file("hidden.txt", locked_shed_plan)
    expect run_command("repair party.txt hidden.txt --save hidden2.txt") == titled("""
      Trails
      ------
      The times say when each team should arrive, in minutes and seconds.

      Foxes: 4 clues, reading level 1
          2:20  Swing
          4:45  Pond
          7:05  Oak
          9:40  Kitchen (the cake)

      Owls: 4 clues, reading level 2
          2:50  Oak
          5:30  Gate
          8:15  Swing
         11:00  Kitchen (the cake)

      Repair walk
      -----------
      Envelopes to leave: 6. To take out: 2. To add: 2.

      1. Swing, under the seat (walk 0:20):
         [ ] Take out Foxes, clue 2 of 4
         [ ] Add Foxes, clue 2 of 4, which leads to Pond:
               Fish swim in me.

      2. Shed (walk 0:15):
         [ ] Take out Foxes, clue 3 of 4

      3. Pond, by the big stone (walk 0:35):
         [ ] Add Foxes, clue 3 of 4, which leads to Oak:
               I am a big tree.

      Clue slips
      ----------

      {cut_line}
        Foxes, clue 2 of 4

            Fish swim in me.

        (hidden at Swing)
      {cut_line}
        Foxes, clue 3 of 4

            I am a big tree.

        (hidden at Pond)
      {cut_line}

      """)

    later = locked_shed_party
      .replace("team: Foxes\n  reading level: 1\n", "")
      .replace("We cook", "We bake")
    write_file("later.txt", later)
    expect run_command("repair later.txt hidden2.txt") == titled("""
      Trails
      ------
      The times say when each team should arrive, in minutes and seconds.

      Owls: 4 clues, reading level 2
          2:50  Oak
          5:30  Gate
          8:15  Swing
         11:00  Kitchen (the cake)

      Repair walk
      -----------
      Envelopes to leave: 3. To take out: 5. To add: 1.

      1. Door (the start):
         [ ] Take out Foxes, clue 1 of 4

      2. Swing, under the seat (walk 0:20):
         [ ] Take out Foxes, clue 2 of 4
         [ ] Take out Owls, clue 4 of 4
         [ ] Add Owls, clue 4 of 4, which leads to Kitchen:
               We bake in here.

      3. Pond, by the big stone (walk 0:25):
         [ ] Take out Foxes, clue 3 of 4

      4. Oak (walk 0:20):
         [ ] Take out Foxes, clue 4 of 4

      Clue slips
      ----------

      {cut_line}
        Owls, clue 4 of 4

            We bake in here.

        (hidden at Swing)
      {cut_line}

      """)
  })
}

test "a saved plan that's cut short is refused by its last team" with scenarios {
  with_tool(() => {
    write_file("party.txt", locked_shed_party)
    write_file(
      "hidden.txt",
      locked_shed_plan.cut_text("I open and shut.\n").0 + "I open and shut.\n",
    )
    result = run_command("repair party.txt hidden.txt")
    expect result.exit_code == 2 and result.stdout == "" and result.stderr.contains("Owls")
  })
}

test "a trail that loses a clue is replaced whole, and a place that's gone comes last"
    with scenarios {
  with_tool(() => {
    write_file("party.txt", swing_party.replace("length: 5m", "length: 7m"))
    write_file(
      "hidden.txt",
      """
        # hidden at ten
        cake: Kitchen
        team: Foxes
          to Swing: Sit on me. / Go up, up, up!
          to Shed: The rake is in me.
          to Kitchen: We cook in here.

        """,
    )
    expect run_command("repair party.txt hidden.txt") == titled("""
      Good to know
      ------------
      - You asked for 7:00, but a team finishes at 4:50.

      Trails
      ------
      The times say when each team should arrive, in minutes and seconds.

      Foxes: 2 clues, reading level 1
          2:20  Swing
          4:50  Kitchen (the cake)

      Repair walk
      -----------
      Envelopes to leave: 0. To take out: 3. To add: 2.

      1. Door (the start):
         [ ] Take out Foxes, clue 1 of 3
         [ ] Add Foxes, clue 1 of 2, which leads to Swing:
               Sit on me.
               Go up, up, up!

      2. Swing, under the seat (walk 0:20):
         [ ] Take out Foxes, clue 2 of 3
         [ ] Add Foxes, clue 2 of 2, which leads to Kitchen:
               We cook in here.

      3. Shed (no longer listed):
         [ ] Take out Foxes, clue 3 of 3

      Clue slips
      ----------

      {cut_line}
        Foxes, clue 1 of 2

            Sit on me.
            Go up, up, up!

        (hand out at the start)
      {cut_line}
        Foxes, clue 2 of 2

            We cook in here.

        (hidden at Swing)
      {cut_line}

      """)
  })
}

test "the cake moves to an old stop, and a riddle that's now too hard is replaced" with scenarios {
  with_tool(() => {
    write_file(
      "party.txt",
      """
        start: Door
        cake: Shed
        length: 10m

        team: Owls
          reading level: 1

        place: Door
          walk to Swing: 20s
          walk to Kitchen: 10s
        place: Swing
          hide: under the seat
          walk to Pond: 20s
          riddle 1: Sit on me. / Go up, up, up!
          riddle 2: Back and forth and to and fro.
        place: Pond
          hide: by the big stone
          walk to Shed: 25s
          riddle 1: Fish swim in me.
        place: Shed
          riddle 1: The rake is in me.
        place: Kitchen
          riddle 1: We cook in here.

        """,
    )
    write_file(
      "hidden.txt",
      """
        cake: Kitchen
        team: Owls
          to Swing: Back and forth and to and fro.
          to Pond: Fish swim in me.
          to Shed: The rake is in me.
          to Kitchen: We cook in here.

        """,
    )
    expect run_command("repair party.txt hidden.txt") == titled("""
      Trails
      ------
      The times say when each team should arrive, in minutes and seconds.

      Owls: 4 clues, reading level 1
          2:20  Swing
          4:40  Pond
          7:30  Kitchen
         10:45  Shed (the cake)

      Repair walk
      -----------
      Envelopes to leave: 1. To take out: 3. To add: 3.
      Move the cake from Kitchen to Shed.

      1. Door (the start):
         [ ] Take out Owls, clue 1 of 4
         [ ] Add Owls, clue 1 of 4, which leads to Swing:
               Sit on me.
               Go up, up, up!

      2. Kitchen (walk 0:10):
         [ ] Add Owls, clue 4 of 4, which leads to Shed:
               The rake is in me.

      3. Pond, by the big stone (walk 0:50):
         [ ] Take out Owls, clue 3 of 4
         [ ] Add Owls, clue 3 of 4, which leads to Kitchen:
               We cook in here.

      4. Shed (walk 0:25):
         [ ] Take out Owls, clue 4 of 4

      Clue slips
      ----------

      {cut_line}
        Owls, clue 1 of 4

            Sit on me.
            Go up, up, up!

        (hand out at the start)
      {cut_line}
        Owls, clue 4 of 4

            The rake is in me.

        (hidden at Kitchen)
      {cut_line}
        Owls, clue 3 of 4

            We cook in here.

        (hidden at Pond)
      {cut_line}

      """)
  })
}

const sandbox_party = """
  start: Door
  cake: Kitchen
  length: 10m

  team: Foxes
    reading level: 1

  place: Door
    walk to Sandbox: 20s
    walk to Kitchen: 10s
  place: Sandbox
    hide: buried under the bucket
    extra time: 3m
    walk to Swing: 20s
    riddle 1: Dig in my sand.
  place: Swing
    walk to Kitchen: 10s
    riddle 1: Sit on me. / Go up, up, up!
  place: Kitchen
    riddle 1: We cook in here.

  """

const trails_heading = """
  Trails
  ------
  The times say when each team should arrive, in minutes and seconds.

  """

// The Foxes go by the sandbox and the swing. Whatever their times, the rest is the same.
fn sandbox_printout(rows: [Str]) -> CommandResult {
  titled("""
    {trails_heading}
    Foxes: 3 clues, reading level 1
        {rows.join("\n    ")}

    Setup walk
    ----------
    You need 3 envelopes, and 0:50 for the walking. Put each slip in its own
    envelope, with the team's name on the outside. Tell the teams to open only
    their own.

    1. Door (the start). Keep these to hand out:
       [ ] Foxes, clue 1 of 3 leads to Sandbox:
             Dig in my sand.

    2. Sandbox, buried under the bucket (walk 0:20). Hide:
       [ ] Foxes, clue 2 of 3 leads to Swing:
             Sit on me.
             Go up, up, up!

    3. Swing (walk 0:20). Hide:
       [ ] Foxes, clue 3 of 3 leads to Kitchen:
             We cook in here.

    4. Kitchen (walk 0:10). Put the cake here.

    Clue slips
    ----------

    {cut_line}
      Foxes, clue 1 of 3

          Dig in my sand.

      (hand out at the start)
    {cut_line}
      Foxes, clue 2 of 3

          Sit on me.
          Go up, up, up!

      (hidden at Sandbox)
    {cut_line}
      Foxes, clue 3 of 3

          We cook in here.

      (hidden at Swing)
    {cut_line}

    """)
}

test "a slow stop is marked, and puts off the later arrivals" with scenarios {
  with_tool(() => {
    expect run_plan(sandbox_party)
      == sandbox_printout(["2:20  Sandbox (3:00 extra)", "7:40  Swing", "9:50  Kitchen (the cake)"])
  })
}

test "extra times add up, and are the same for a slow team with its own clue time" with scenarios {
  with_tool(() => {
    party = sandbox_party
      .replace("length: 10m", "length: 8m")
      .replace("level: 1\n", "level: 1\n  pace: slow\n  clue time: 1m30s\n")
      .replace("extra time: 3m", "extra time: 1m30s")
      .replace("place: Swing\n", "place: Swing\n  extra time: 45s\n")
    expect run_plan(party) == sandbox_printout([
      "2:00  Sandbox (1:30 extra)",
      "5:30  Swing (0:45 extra)",
      "8:00  Kitchen (the cake)",
    ])
  })
}

fn short_sandbox_party() -> Text {
  sandbox_party.replace("length: 10m", "length: 7m").replace("extra time: 3m", "extra time: 2m15s")
}

test "a trail with a slow stop may get fewer clues" with scenarios {
  with_tool(() => {
    expect run_plan(short_sandbox_party()) == titled("""
      {trails_heading}
      Foxes: 2 clues, reading level 1
          2:20  Sandbox (2:15 extra)
          7:05  Kitchen (the cake)

      Setup walk
      ----------
      You need 2 envelopes, and 0:50 for the walking. Put each slip in its own
      envelope, with the team's name on the outside. Tell the teams to open only
      their own.

      1. Door (the start). Keep these to hand out:
         [ ] Foxes, clue 1 of 2 leads to Sandbox:
               Dig in my sand.

      2. Sandbox, buried under the bucket (walk 0:20). Hide:
         [ ] Foxes, clue 2 of 2 leads to Kitchen:
               We cook in here.

      3. Kitchen (walk 0:30). Put the cake here.

      Clue slips
      ----------

      {cut_line}
        Foxes, clue 1 of 2

            Dig in my sand.

        (hand out at the start)
      {cut_line}
        Foxes, clue 2 of 2

            We cook in here.

        (hidden at Sandbox)
      {cut_line}

      """)
  })
}

test "an extra time does nothing at the start, at the cake or on the way" with scenarios {
  with_tool(() => {
    party = """
      start: Door
      cake: Kitchen
      length: 5m

      team: Foxes
        reading level: 1

      place: Door
        extra time: 1m
        walk to Sandbox: 10s
        walk to Kitchen: 10s
      place: Sandbox
        extra time: 3m
        walk to Swing: 10s
      place: Swing
        riddle 1: Sit on me. / Go up, up, up!
      place: Kitchen
        extra time: 2m
        riddle 1: We cook in here.

      """
    expect run_plan(party) == titled("""
      {trails_heading}
      Foxes: 2 clues, reading level 1
          2:20  Swing
          4:50  Kitchen (the cake)

      Setup walk
      ----------
      You need 2 envelopes, and 0:50 for the walking. Put each slip in its own
      envelope, with the team's name on the outside. Tell the teams to open only
      their own.

      1. Door (the start). Keep these to hand out:
         [ ] Foxes, clue 1 of 2 leads to Swing:
               Sit on me.
               Go up, up, up!

      2. Swing (walk 0:20). Hide:
         [ ] Foxes, clue 2 of 2 leads to Kitchen:
               We cook in here.

      3. Kitchen (walk 0:30). Put the cake here.

      Clue slips
      ----------

      {cut_line}
        Foxes, clue 1 of 2

            Sit on me.
            Go up, up, up!

        (hand out at the start)
      {cut_line}
        Foxes, clue 2 of 2

            We cook in here.

        (hidden at Swing)
      {cut_line}

      """)
  })
}

test "a repair allows for a new extra time, and leaves the envelopes" with scenarios {
  with_tool(() => {
    write_file("party.txt", short_sandbox_party())
    write_file(
      "hidden.txt",
      """
        cake: Kitchen
        team: Foxes
          to Sandbox: Dig in my sand.
          to Swing: Sit on me. / Go up, up, up!
          to Kitchen: We cook in here.

        """,
    )
    expect run_command("repair party.txt hidden.txt") == titled("""
      Good to know
      ------------
      - You asked for 7:00, but a team finishes at 9:05.

      {trails_heading}
      Foxes: 3 clues, reading level 1
          2:20  Sandbox (2:15 extra)
          6:55  Swing
          9:05  Kitchen (the cake)

      Repair walk
      -----------
      Envelopes to leave: 3. To take out: 0. To add: 0.

      """)
  })
}

test "an extra time that's repeated, under a team or bad is refused by its line" with scenarios {
  with_tool(() => {
    (text, mistake, line) = each(
      ("extra time: 3m", "extra time: 3m\n  extra time: 1m", 14),
      ("reading level: 1", "reading level: 1\n  extra time: 1m", 7),
      ("extra time: 3m", "extra time: 0s", 13),
    )
    result = run_plan(sandbox_party.replace(text, mistake))
    expect result.exit_code == 2 and result.stdout == "" and result.stderr.contains("line {line}:")
  })
}

// A hunt by way of the sandbox and the swing, with these riddles for those and for the kitchen.
fn riddle_party(sandbox: Str, swing: Str, kitchen: Str = "We cook in here.") -> Text {
  """
    start: Door
    cake: Kitchen
    length: 7m

    team: Foxes
      reading level: 1

    place: Door
      walk to Sandbox: 20s
      walk to Kitchen: 10s
    place: Sandbox
      walk to Swing: 20s
      riddle 1: {sandbox}
    place: Swing
      walk to Kitchen: 10s
      riddle 1: {swing}
    place: Kitchen
      riddle 1: {kitchen}

    """
}

const riddle_party_trails = """
  {trails_heading}
  Foxes: 3 clues, reading level 1
      2:20  Sandbox
      4:40  Swing
      6:50  Kitchen (the cake)

  """

// Each riddle is given as the lines that should be printed.
fn riddle_printout(sandbox: [Str], swing: [Str], kitchen: [Str]) -> CommandResult {
  (in_walk, on_slip) = ("\n         ", "\n      ")
  titled("""
    {riddle_party_trails}
    Setup walk
    ----------
    You need 3 envelopes, and 0:50 for the walking. Put each slip in its own
    envelope, with the team's name on the outside. Tell the teams to open only
    their own.

    1. Door (the start). Keep these to hand out:
       [ ] Foxes, clue 1 of 3 leads to Sandbox:
             {sandbox.join(in_walk)}

    2. Sandbox (walk 0:20). Hide:
       [ ] Foxes, clue 2 of 3 leads to Swing:
             {swing.join(in_walk)}

    3. Swing (walk 0:20). Hide:
       [ ] Foxes, clue 3 of 3 leads to Kitchen:
             {kitchen.join(in_walk)}

    4. Kitchen (walk 0:10). Put the cake here.

    Clue slips
    ----------

    {cut_line}
      Foxes, clue 1 of 3

          {sandbox.join(on_slip)}

      (hand out at the start)
    {cut_line}
      Foxes, clue 2 of 3

          {swing.join(on_slip)}

      (hidden at Sandbox)
    {cut_line}
      Foxes, clue 3 of 3

          {kitchen.join(on_slip)}

      (hidden at Swing)
    {cut_line}

    """)
}

test "a sum keeps its slash, and its envelope stays in a repair" with scenarios {
  with_tool(() => {
    write_file(
      "party.txt",
      riddle_party(
        "What is 6 / 2? / Dig for that many shells.",
        "Count to 3 / and sit on me.",
        "We cook in here at 5. / 4 cakes wait.",
      ),
    )
    expect run_command("plan party.txt --save hidden.txt") == riddle_printout(
      ["What is 6 / 2?", "Dig for that many shells."],
      ["Count to 3", "and sit on me."],
      ["We cook in here at 5.", "4 cakes wait."],
    )
    expect run_command("repair party.txt hidden.txt") == titled("""
      {riddle_party_trails}
      Repair walk
      -----------
      Envelopes to leave: 3. To take out: 0. To add: 0.

      """)
  })
}

test "a riddle that's only punctuated differently is refused as a copy" with scenarios {
  with_tool(() => {
    for (sandbox, swing) in [
      ("I am made of wood. / What am I?", "I am made of wood... / ...what am I?"),
      ("I am made of wood. / What am I?", "I am made of wood. / - What am I?"),
      ("I am made of wood. / What am I?", "I am made of wood . . . what am I?"),
      ("I am made of wood. / What am I?", "I am made of wood. / (What am I?)"),
      ("मैं लकड़ी का हूँ। / मैं कौन हूँ?", "मैं लकड़ी का हूँ / मैं कौन हूँ?"),
      ("أنا من خشب، من أنا؟", "أنا من خشب من أنا"),
      ("問題：「私は何」", "問題 私は何"),
      ("I'm by the see-saw. / What am I?", "I´m by the see\u{2011}saw. / (What am I?)"),
      ("I'm by the see-saw.", "I'm by the see\u{2010}saw."),
    ] {
      expect run_plan(riddle_party(sandbox, swing)) == CommandResult {
        exit_code: 2,
        stderr: "hunt: party.txt, line 16: Sandbox has this riddle too, so it would lead two ways\n",
      }
    }
  })
}

test "the brackets of a sum tell two riddles apart, and Morse is a riddle" with scenarios {
  with_tool(() => {
    (sandbox, swing, kitchen) =
      ("Go to box (2 + 3) x 4.", "Go to box 2 + (3 x 4).", "-.-. .- -.- .")
    expect run_plan(riddle_party(sandbox, swing, kitchen))
      == riddle_printout([sandbox], [swing], [kitchen])
  })
}

test "a riddle with no words is refused by its line" with scenarios {
  with_tool(() => {
    expect run_plan(riddle_party("Dig in my sand.", each("???", "...", "/"))) == CommandResult {
      exit_code: 2,
      stderr: "hunt: party.txt, line 16: this riddle has no words\n",
    }
  })
}

test "a saved plan that has a riddle with no words can be repaired" with scenarios {
  with_tool(() => {
    write_file(
      "party.txt",
      riddle_party("Dig in my sand.", "What is 8 / 4? / Swing that many times."),
    )
    write_file(
      "hidden.txt",
      """
        cake: Kitchen
        team: Foxes
          to Sandbox: Dig in my sand.
          to Swing: ???
          to Kitchen: We cook in here.

        """,
    )
    expect run_command("repair party.txt hidden.txt") == titled("""
      {riddle_party_trails}
      Repair walk
      -----------
      Envelopes to leave: 2. To take out: 1. To add: 1.

      1. Sandbox (walk 0:20):
         [ ] Take out Foxes, clue 2 of 3
         [ ] Add Foxes, clue 2 of 3, which leads to Swing:
               What is 8 / 4?
               Swing that many times.

      Clue slips
      ----------

      {cut_line}
        Foxes, clue 2 of 3

            What is 8 / 4?
            Swing that many times.

        (hidden at Sandbox)
      {cut_line}

      """)
  })
}
