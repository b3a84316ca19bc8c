// Runs the commands on the simulated machine, and says what they should print.
import server/scenarios { CommandResult, run_command, write_file }

pub fn run_plan(party: Str, options: Str = "") -> CommandResult {
  write_file("party.txt", party)
  run_command("plan party.txt {options}")
}

pub fn run_repair(party: Str, hidden: Str, options: Str = "") -> CommandResult {
  write_file("party.txt", party)
  write_file("hidden.txt", hidden)
  run_command("repair party.txt hidden.txt {options}")
}

pub const cut_line = "- - - - - - - - - - - - - - - - - - - - - - - - - - - - - - - - - - - - - - -"

pub fn titled(sections: Str) -> CommandResult {
  CommandResult { stdout: "Treasure hunt\n=============\n\n{sections}" }
}

// A clue of the Foxes' trail, with the lines of its riddle as they should be printed.
pub data Clue {
  to: Text,
  riddle: List<Text>,
  arrives: Text,
  walk: Text,  // the parents' time, from the place before
  spot: Text? = none,
  extra: Text? = none,
}

// The section on the trails, when the Foxes are the only team.
pub fn foxes_trail(clues: [Clue]) -> Text {
  var text = """
    Trails
    ------
    The times say when each team should arrive, in minutes and seconds.

    Foxes: {clues.size} clues, reading level 1

    """
  for at, clue in clues {
    text += "    {clue.arrives}  {clue.to}"
    if clue.extra is some(extra) { text += " ({extra} extra)" }
    text += if at == clues.size - 1 { " (the cake)\n" } else { "\n" }
  }

  text
}

// The whole printout, when the setup walk follows the Foxes' trail and takes `walking` in all.
pub fn foxes_printout(
  clues: [Clue],
  walking: Str,
  start: Str = "Door",
  warning: Str? = none,
) -> CommandResult {
  var steps = "", slips = ""
  var directions = "{start} (the start). Keep these to hand out:", footer = "hand out at the start"
  for at, clue in clues {
    label = "Foxes, clue {at + 1} of {clues.size}"
    steps += "{at + 1}. {directions}\n   [ ] {label} leads to {clue.to}:\n"
    steps += "         {clue.riddle.join("\n         ")}\n\n"
    slips += "  {label}\n\n      {clue.riddle.join("\n      ")}\n\n  ({footer})\n{cut_line}\n"

    spot = if clue.spot is some(text) { ", {text}" } else { "" }
    task = if at == clues.size - 1 { "Put the cake here." } else { "Hide:" }
    directions = "{clue.to}{spot} (walk {clue.walk}). {task}"
    footer = "hidden at {clue.to}"
  }

  warnings = if warning is some(text) { "Good to know\n------------\n- {text}\n\n" } else { "" }
  titled("""
    {warnings}{foxes_trail(clues)}
    Setup walk
    ----------
    You need {clues.size} envelopes, and {walking} for the walking. Put each slip in its own
    envelope, with the team's name on the outside. Tell the teams to open only
    their own.

    {steps}{clues.size + 1}. {directions}

    Clue slips
    ----------

    {cut_line}
    {slips}
    """)
}
