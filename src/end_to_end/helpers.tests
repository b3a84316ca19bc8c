// Runs the commands on the simulated machine, and says what they should print.
import server/scenarios { CommandResult, run_command, write_file }

pub fn run_plan(party: Str, options: Str = "") -> CommandResult {
  write_file("party.txt", party)
  run_command("plan party.txt {options}")
}

pub fn run_repair(party: Str, hidden: Str, options: Str = "") -> CommandResult {
  write_file("party.txt", party)
  write_file("hidden.txt", hidden)
  run_command("repair party.txt hidden.txt {options}")
}

pub const cut_line = "- - - - - - - - - - - - - - - - - - - - - - - - - - - - - - - - - - - - - - -"

pub fn titled(sections: Str) -> CommandResult {
  CommandResult { stdout: "Treasure hunt\n=============\n\n{sections}" }
}
