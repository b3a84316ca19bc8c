// The command line. It exits with 1 if there's no plan, with 2 for a mistake in the arguments or
// the file, and with 3 if output was lost.
import cli
import io
import ./html_report
import ./hunt_file
import ./outline { Mistake }
import ./planner { NoPlan }
import ./text_report

const example: Str = embed "../examples/garden.txt"

// Plans a treasure hunt in which each team has its own trail of clues to the cake.
type Command =
  | example                        // print a hunt file to start from
  | plan(file: cli.File, Options)  // print the trails, the setup walk and the clue slips

data Options {
  html: Bool,     // print a web page, to open in a browser and print on paper
  seed: Int = 1,  // another number gives other trails
}

Command is cli.Cli
Options is cli.Cli

fn printout(file: cli.File, options: Options) -> Text {
  hunt = hunt_file.read(io.read_text(file.path()))
  made = planner.plan_hunt(hunt, options.seed)
  if options.html { html_report.render(made) } else { text_report.render(made) }
}

fn report_error(exit_code: u8, message: Str) -> u8 {
  io.print_error("hunt: {message}")
  exit_code
}

fn print(text: Str) -> u8 {
  io.with_stdout(add => add(text)) catch e {
    return report_error(3, "the output is incomplete: {e}")
  }

  0
}

fn main() -> u8 {
  command = cli.read<Command>("hunt") catch e { return cli.report(e) }
  :plan(file, options) = command else return print(example)

  text = printout(file, options) catch e {
    return match e {
      io.Error(failure) => report_error(2, failure.unquoted())
      Mistake(mistake) => {
        line = if mistake.line is some(number) { ", line {number}" } else { "" }
        report_error(2, "{file.text()}{line}: {mistake.message}")
      }
      NoPlan(reasons) => report_error(1, reasons.lines.join("\n  "))
    }
  }

  print(text)
}
