// What an extra time does to the trails and the printout.
import server/scenarios
import ../main { with_tool }
import ./helpers { Clue, foxes_printout, foxes_trail, run_plan, run_repair, titled }
import ./parties { SandboxParty, sandbox_clues }

const slow_party = SandboxParty { length: "10m", buried_for: "3m" }
const short_party = SandboxParty { length: "7m", buried_for: "2m15s" }

// The Foxes go by the sandbox and the swing, and arrive at these times.
fn slow_clues(arrivals: [Str; 3], sandbox_extra: Str, swing_extra: Text? = none) -> List<Clue> {
  var clues = sandbox_clues
  for at, time in arrivals { clues[at].arrives = time }
  clues[0].spot = "buried under the bucket"
  clues[0].extra = sandbox_extra
  clues[1].extra = swing_extra
  clues
}

test "a slow stop is marked, and puts off the later arrivals" with scenarios {
  with_tool(() => {
    clues = slow_clues(["2:20", "7:40", "9:50"], sandbox_extra: "3:00")
    expect run_plan(slow_party.file()) == foxes_printout(clues, walking: "0:50")
  })
}

test "extra times add up, and are the same for a slow team with its own clue time" with scenarios {
  with_tool(() => {
    party = SandboxParty { length: "8m", buried_for: "1m30s" }.file()
      .replace("level: 1\n", "level: 1\n  pace: slow\n  clue time: 1m30s\n")
      .replace("place: Swing\n", "place: Swing\n  extra time: 45s\n")
    clues = slow_clues(["2:00", "5:30", "8:00"], sandbox_extra: "1:30", swing_extra: "0:45")
    expect run_plan(party) == foxes_printout(clues, walking: "0:50")
  })
}

test "a trail with a slow stop may get fewer clues" with scenarios {
  with_tool(() => {
    clues = [
      Clue { ..sandbox_clues[0], spot: "buried under the bucket", extra: "2:15" },
      Clue { ..sandbox_clues[2], arrives: "7:05", walk: "0:30" },
    ]
    expect run_plan(short_party.file()) == foxes_printout(clues, walking: "0:50")
  })
}

test "an extra time does nothing at the start, at the cake or on the way" with scenarios {
  with_tool(() => {
    party = """
      start: Door
      cake: Kitchen
      length: 5m

      team: Foxes
        reading level: 1

      place: Door
        extra time: 1m
        walk to Sandbox: 10s
        walk to Kitchen: 10s
      place: Sandbox
        extra time: 3m
        walk to Swing: 10s
      place: Swing
        riddle 1: Sit on me. / Go up, up, up!
      place: Kitchen
        extra time: 2m
        riddle 1: We cook in here.

      """
    clues = [
      Clue { ..sandbox_clues[1], arrives: "2:20", walk: "0:20" },
      Clue { ..sandbox_clues[2], arrives: "4:50", walk: "0:30" },
    ]
    expect run_plan(party) == foxes_printout(clues, walking: "0:50")
  })
}

test "a repair allows for a new extra time, and leaves the envelopes" with scenarios {
  with_tool(() => {
    hidden = """
      cake: Kitchen
      team: Foxes
        to Sandbox: Dig in my sand.
        to Swing: Sit on me. / Go up, up, up!
        to Kitchen: We cook in here.

      """
    expect run_repair(short_party.file(), hidden) == titled("""
      Good to know
      ------------
      - You asked for 7:00, but a team finishes at 9:05.

      {foxes_trail(slow_clues(["2:20", "6:55", "9:05"], sandbox_extra: "2:15"))}
      Repair walk
      -----------
      Envelopes to leave: 3. To take out: 0. To add: 0.

      """)
  })
}

test "an extra time that's repeated, under a team or bad is refused by its line" with scenarios {
  with_tool(() => {
    (text, mistake, line) = each(
      ("extra time: 3m", "extra time: 3m\n  extra time: 1m", 14),
      ("reading level: 1", "reading level: 1\n  extra time: 1m", 7),
      ("extra time: 3m", "extra time: 0s", 13),
    )
    result = run_plan(slow_party.file().replace(text, mistake))
    expect result.exit_code == 2 and result.stdout == "" and result.stderr.contains("line {line}:")
  })
}
