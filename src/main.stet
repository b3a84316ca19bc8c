// The command line. It exits with 1 if there's no plan, with 2 for a mistake in the arguments or
// a file, and with 3 if output was lost or the plan couldn't be saved.
import cli
import io
import ./html_report
import ./hunt { Hunt }
import ./hunt_file
import ./outline { Mistake }
import ./plan { Plan }
import ./plan_file { SavedPlan }
import ./planner { NoPlan }
import ./printout
import ./text_report

const example: Str = embed "../examples/garden.txt"

// Plans a treasure hunt in which each team has its own trail of clues to the cake.
type Command =
  | example  // print a hunt file to start from
  | plan(file: cli.File, Options)  // print the trails, the setup walk and the clue slips
  | repair(file: cli.File, plan: cli.File, Options)  // mend a saved plan to suit the edited file

data Options {
  html: Bool,       // print a web page, to open in a browser and print on paper
  seed: Int = 1,    // another number gives other trails
  save: cli.File?,  // also write what's hidden to this new file, so that it can be repaired
}

Command is cli.Cli
Options is cli.Cli { save as "--save PLAN" }

data BadFile { message: Text }

fn bad_file(file: cli.File, mistake: Mistake) -> BadFile {
  line = if mistake.line is some(number) { ", line {number}" } else { "" }
  BadFile { message: "{file.text()}{line}: {mistake.message}" }
}

type NotSaved = name_taken(Text) | not_written(Text)

fn not_saved(file: cli.File, failure: io.Error) -> NotSaved {
  if failure.reason is :exists {
    :name_taken(file.text())
  } else {
    :not_written(failure.unquoted())
  }
}

// The search can take minutes, so this is asked first. `save` would refuse the name too.
fn check_name_is_free(file: cli.File) {
  is_taken = io.exists(file.path()) catch e { fail not_saved(file, e) }
  if is_taken { fail NotSaved.name_taken(file.text()) }
}

fn save(file: cli.File, made: Plan) {
  io.save_new(file.path(), plan_file.write(made)) catch e { fail not_saved(file, e) }
}

fn read_hunt(file: cli.File) -> Hunt {
  hunt_file.read(io.read_text(file.path())) catch Mistake(e) { fail bad_file(file, e) }
}

fn read_saved_plan(file: cli.File, hunt: Hunt) -> SavedPlan {
  plan_file.read(io.read_text(file.path()), hunt) catch Mistake(e) { fail bad_file(file, e) }
}

// Plans the hunt, or repairs it if there's a saved plan, and returns what to print.
fn plan_or_repair(file: cli.File, saved_file: cli.File?, options: Options) -> Text {
  hunt = read_hunt(file)
  saved: SavedPlan? = if saved_file is some(name) { read_saved_plan(name, hunt) } else { none }
  if options.save is some(target) { check_name_is_free(target) }

  made = match saved {
    none => planner.plan_hunt(hunt, options.seed)
    some(hidden) => planner.repair_hunt(hunt, hidden, options.seed)
  }

  if options.save is some(target) { save(target, made) }

  pages = match saved {
    none => printout.for_plan(made)
    some(hidden) => printout.for_repair(made, hidden)
  }

  if options.html { html_report.render(pages) } else { text_report.render(pages) }
}

fn output_of(command: Command) -> Text {
  match command {
    :example => example
    :plan(file, options) => plan_or_repair(file, none, options)
    :repair(file, plan, options) => plan_or_repair(file, plan, options)
  }
}

fn report_error(exit_code: u8, message: Str) -> u8 {
  io.print_error("hunt: {message}")
  exit_code
}

fn print(text: Str) -> u8 {
  io.with_stdout(add => add(text)) catch e {
    return report_error(3, "the output is incomplete: {e}")
  }

  0
}

fn main() -> u8 {
  command = cli.read<Command>("hunt") catch e { return cli.report(e) }
  text = output_of(command) catch e {
    return match e {
      io.Error(failure) => report_error(2, failure.unquoted())
      BadFile(bad) => report_error(2, bad.message)
      NotSaved(:name_taken(name)) => report_error(2, "{name} already exists. Save to a new name")
      NotSaved(:not_written(reason)) => report_error(3, "the plan couldn't be saved: {reason}")
      NoPlan(reasons) => report_error(1, reasons.lines.join("\n  "))
    }
  }

  print(text)
}
