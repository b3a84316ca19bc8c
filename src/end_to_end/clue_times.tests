// Whose a clue time is, by where it's typed and how it's indented.
import server/scenarios { run_command, write_file }
import ../main { with_tool }
import ../samples { garden_file }
import ./helpers { run_plan }
import ./parties { porch_party, porch_places, porch_printout }

test "a clue time for everyone that's typed below the last team is refused" with scenarios {
  with_tool(() => {
    party = garden_file
      .replace("  clue time: 2m30s\n", "")
      .replace("clue time: 2m\n", "")
      .replace("pace: fast\n", "pace: fast\nclue time: 3m\n")
    write_file("party", party)
    result = run_command("plan party")
    expect result.exit_code == 2 and result.stdout == ""
    expect result.stderr
      == "hunt: party, line 18: this clue time isn't indented, but its team's "
        + "reading level is. Move it to the top, above the first team, if it's for everyone, or else "
        + "indent it\n"
  })
}

test "a stray clue time is refused by its line, above or below the reading level" with scenarios {
  with_tool(() => {
    below =
      run_plan(porch_party("length: 6m30s\nteam: Foxes\n  reading level: 1\n\nclue time: 3m\n"))
    expect below.exit_code == 2 and below.stdout == "" and below.stderr.contains("line 7:")

    above = run_plan(
      porch_party(
        "length: 6m30s\nteam: Foxes\nclue time: 3m\n\treading level: 1\nteam: Owls\n  reading level: 1"
      )
    )
    expect above.exit_code == 2 and above.stdout == "" and above.stderr.contains("line 5:")
  })
}

test "a team has its own clue time in a file with no indents, or with uneven ones" with scenarios {
  with_tool(() => {
    flat = "length: 6m30s\nteam: Foxes\nreading level: 1\nclue time: 3m"
    expect run_plan(porch_party(flat, porch_places.replace("  ", "")))
      == porch_printout("3:10", "6:30")

    uneven = "team: Foxes\n    reading level: 1\npace: normal\n clue time: 3m"
    expect run_plan(porch_party("length: 6m30s\nclue time: 1m\n{uneven}"))
      == porch_printout("3:10", "6:30")
  })
}
