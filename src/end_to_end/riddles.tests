// Which riddles are accepted, and how they're printed and saved.
import server/scenarios { CommandResult, run_command, write_file }
import ../main { with_tool }
import ./helpers { Clue, cut_line, foxes_printout, foxes_trail, run_plan, titled }
import ./parties { SandboxParty, sandbox_clues }

// Each riddle is given as the lines that should be printed.
fn clues_with(riddles: [List<Text>]) -> List<Clue> {
  List.filled_by(riddles.size, at => Clue { ..sandbox_clues[at], riddle: riddles[at] })
}

test "a sum keeps its slash, and its envelope stays in a repair" with scenarios {
  with_tool(() => {
    party = SandboxParty {
      sandbox: "What is 6 / 2? / Dig for that many shells.",
      swing: "Count to 3 / and sit on me.",
      kitchen: "We cook in here at 5. / 4 cakes wait.",
    }

    clues = clues_with([
      ["What is 6 / 2?", "Dig for that many shells."],
      ["Count to 3", "and sit on me."],
      ["We cook in here at 5.", "4 cakes wait."],
    ])
    expect run_plan(party.file(), "--save hidden.txt") == foxes_printout(clues, walking: "0:50")
    expect run_command("repair party.txt hidden.txt") == titled("""
      {foxes_trail(sandbox_clues)}
      Repair walk
      -----------
      Envelopes to leave: 3. To take out: 0. To add: 0.

      """)
  })
}

test "a riddle that's only punctuated differently is refused as a copy" with scenarios {
  with_tool(() => {
    for (sandbox, swing) in [
      ("I am made of wood. / What am I?", "I am made of wood... / ...what am I?"),
      ("I am made of wood. / What am I?", "I am made of wood. / - What am I?"),
      ("I am made of wood. / What am I?", "I am made of wood . . . what am I?"),
      ("I am made of wood. / What am I?", "I am made of wood. / (What am I?)"),
      ("मैं लकड़ी का हूँ। / मैं कौन हूँ?", "मैं लकड़ी का हूँ / मैं कौन हूँ?"),
      ("أنا من خشب، من أنا؟", "أنا من خشب من أنا"),
      ("問題：「私は何」", "問題 私は何"),
      ("I'm by the see-saw. / What am I?", "I´m by the see\u{2011}saw. / (What am I?)"),
      ("I'm by the see-saw.", "I'm by the see\u{2010}saw."),
    ] {
      expect run_plan(SandboxParty { sandbox, swing }.file()) == CommandResult {
        exit_code: 2,
        stderr: "hunt: party.txt, line 16: Sandbox has this riddle too, so it would lead two ways\n",
      }
    }
  })
}

test "the brackets of a sum tell two riddles apart, and Morse is a riddle" with scenarios {
  with_tool(() => {
    (sandbox, swing, kitchen) =
      ("Go to box (2 + 3) x 4.", "Go to box 2 + (3 x 4).", "-.-. .- -.- .")
    expect run_plan(SandboxParty { sandbox, swing, kitchen }.file())
      == foxes_printout(clues_with([[sandbox], [swing], [kitchen]]), walking: "0:50")
  })
}

test "a riddle with no words is refused by its line" with scenarios {
  with_tool(() => {
    expect run_plan(SandboxParty { swing: each("???", "...", "/") }.file()) == CommandResult {
      exit_code: 2,
      stderr: "hunt: party.txt, line 16: this riddle has no words\n",
    }
  })
}

test "a saved plan that has a riddle with no words can be repaired" with scenarios {
  with_tool(() => {
    write_file(
      "party.txt",
      SandboxParty { swing: "What is 8 / 4? / Swing that many times." }.file(),
    )
    write_file(
      "hidden.txt",
      """
        cake: Kitchen
        team: Foxes
          to Sandbox: Dig in my sand.
          to Swing: ???
          to Kitchen: We cook in here.

        """,
    )
    expect run_command("repair party.txt hidden.txt") == titled("""
      {foxes_trail(sandbox_clues)}
      Repair walk
      -----------
      Envelopes to leave: 2. To take out: 1. To add: 1.

      1. Sandbox (walk 0:20):
         [ ] Take out Foxes, clue 2 of 3
         [ ] Add Foxes, clue 2 of 3, which leads to Swing:
               What is 8 / 4?
               Swing that many times.

      Clue slips
      ----------

      {cut_line}
        Foxes, clue 2 of 3

            What is 8 / 4?
            Swing that many times.

        (hidden at Sandbox)
      {cut_line}

      """)
  })
}

test "commas between numbers, and dots that touch a digit, tell two riddles apart" with scenarios {
  with_tool(() => {
    party = """
      start: Door
      cake: Kitchen
      length: 5m

      team: Foxes
        reading level: 1

      place: Door
        walk to Swing: 20s
        walk to Kitchen: 10s
      place: Swing
        riddle 1: 1, 2, 3
        riddle 2: I am 5. / - What am I?
      place: Kitchen
        riddle 1: 1 2 3
        riddle 2: I am 5. / What am I?

      """
    clues = [
      Clue { to: "Swing", riddle: ["1, 2, 3"], arrives: "2:20", walk: "0:20" },
      Clue { to: "Kitchen", riddle: ["1 2 3"], arrives: "4:50", walk: "0:30" },
    ]
    expect run_plan(party) == foxes_printout(clues, walking: "0:50")
  })
}
