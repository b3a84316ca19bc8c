// These tests run the real main on a simulated machine, and so do those in end_to_end/.
import server/scenarios { CommandResult, run_command, start_command, write_file }
import ./samples { yard_file }

pub fn with_tool(scene: fn()) {
  scenarios.run(main, autostart: false, files: [("yard", yard_file)], scene)
}

test "plan prints the trails" with scenarios {
  with_tool(() => {
    result = run_command("plan yard")
    expect result.exit_code == 0 and result.stderr == ""
    expect result.stdout.contains("Red: 3 clues, reading level 1")
  })
}

test "--html prints a web page" with scenarios {
  with_tool(() => {
    expect run_command("plan yard --html").stdout.starts_with("<!doctype html>")
  })
}

test "example prints the sample file" with scenarios {
  with_tool(() => {
    expect run_command("example") == CommandResult { stdout: example }
  })
}

test "a mistake in the file, or a missing file, exits with 2" with scenarios {
  with_tool(() => {
    write_file("typo", yard_file.replace("start: Door", "start: Dor"))
    expect run_command("plan typo") == CommandResult {
      exit_code: 2,
      stderr: "hunt: typo, line 2: there's no place called \"Dor\"\n",
    }

    write_file("empty", "")
    expect run_command("plan empty") == CommandResult {
      exit_code: 2,
      stderr: "hunt: empty: the top needs a \"start: PLACE\" line\n",
    }

    expect run_command("plan x")
      == CommandResult { exit_code: 2, stderr: "hunt: x: no such file or folder\n" }
  })
}

test "with no plan, nothing is printed and it exits with 1" with scenarios {
  with_tool(() => {
    write_file("hard", yard_file.replace("riddle 1: Blow", "riddle 2: Blow"))
    expect run_command("plan hard") == CommandResult {
      exit_code: 1,
      stderr: "hunt: Red can't be sent to the cake: Cake needs a riddle of level 1 or below.\n",
    }
  })
}

test "a reader that goes away ends the tool with 141" with scenarios {
  with_tool(() => {
    process = start_command("example")
    process.close_output()
    expect process.wait_for_exit(1m) == 141
  })
}
