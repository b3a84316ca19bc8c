// What --save writes, and when it doesn't.
import server/scenarios { CommandResult, main_host, read_file, run_command, write_file }
import ../main { with_tool }
import ../samples { yard_file }
import ./helpers { run_plan, run_repair }
import ./parties { pond_party, porch_party, porch_places, porch_printout }

test "--save writes what's hidden, and prints the same as without it" with scenarios {
  with_tool(() => {
    expect run_plan(porch_party("length: 4m30s\nteam: Foxes\n  reading level: 1")).exit_code == 0
    expect run_command("plan party.txt --save hidden") == porch_printout("2:10", "4:30")
    expect read_file("hidden")
      == "cake: Kitchen\nteam: Foxes\n  to Porch: Wipe your feet on me.\n  to Kitchen: We cook in here.\n"
  })
}

test "--save leaves a file that exists alone, even if there are no trails" with scenarios {
  with_tool(() => {
    file = yard_file.replace("riddle 1: Blow", each("riddle 1: Blow", "riddle 2: Blow"))
    write_file("party", file)
    expect run_command("plan party --save party")
      == CommandResult { exit_code: 2, stderr: "hunt: party already exists. Save to a new name\n" }
    expect read_file("party") == file
  })
}

test "nothing is saved if there are no trails" with scenarios {
  with_tool(() => {
    write_file("hard", yard_file.replace("riddle 1: Blow", "riddle 2: Blow"))
    expect run_command("plan hard --save hidden") == run_command("plan hard")
    expect read_file("hidden") is none
  })
}

test "a plan that can't be saved isn't printed, and it exits with 3" with scenarios {
  with_tool(() => {
    main_host().edit_disk(disk => { disk.free_bytes = 0 })
    result = run_command("plan yard --save {each("hidden", "no/such/folder")}")
    expect result.exit_code == 3 and result.stdout == ""
    expect result.stderr.starts_with("hunt: the plan couldn't be saved: ")
    expect read_file("hidden") is none
  })
}

test "of two runs that save to one name at once, only one prints its plan" with scenarios {
  with_tool(() => {
    for team in ["Foxes", "Owls"] {
      settings = "start: Hall\ncake: Kitchen\nlength: 4m30s\nteam: {team}\n  reading level: 1"
      write_file(team, "{settings}\n{porch_places}")
    }

    scenarios.check_concurrent("plan Foxes --save hidden", "plan Owls --save hidden")
  })
}

test "a repair can be saved, but not over the plan that it repairs" with scenarios {
  with_tool(() => {
    expect run_command("plan yard --save hidden").exit_code == 0
    expect run_command("repair yard hidden --save hidden")
      == CommandResult { exit_code: 2, stderr: "hunt: hidden already exists. Save to a new name\n" }

    page = run_command("repair yard hidden --html --save next").stdout
    expect page.contains("<p>Envelopes to leave: 6. To take out: 0. To add: 0.</p>")
    expect read_file("next") == read_file("hidden")
  })
}

test "a mistake in the saved plan is reported before a name that's taken" with scenarios {
  with_tool(() => {
    hidden = """
      cake: Kitchen
      team: Foxes
        to Swing: Sit on me.
        to swing: Sit on me.
        to Kitchen: We cook in here.

      """
    expect run_repair(pond_party, hidden, "--save hidden.txt") == CommandResult {
      exit_code: 2,
      stderr: "hunt: hidden.txt, line 4: the trail of Foxes already goes to Swing\n",
    }
  })
}
