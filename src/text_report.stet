// The printout as plain text.
import unicode
import unicode/wrapping
import ./printout { Printout, Slip, Task, Timetable, Walk, times_note }

const page_width = 78

fn heading(title: Str, underline: Str) -> Text {
  "{title}\n{underline.repeat(unicode.display_width(title))}\n"
}

fn wrapped(text: Str, width: Int) -> List<Text> {
  wrapping.at_spaces(text, F64(width), word => F64(unicode.display_width(word)))
}

// Wraps the text, with `prefix` before its first line and the others lined up below.
fn hanging(prefix: Str, text: Str) -> Text {
  lines = wrapped(text, page_width - prefix.size)
  "{prefix}{lines.join("\n" + " ".repeat(prefix.size))}\n"
}

fn warnings_section(warnings: [Text]) -> Text {
  if warnings.is_empty() { return "" }

  "\n" + heading("Good to know", "-") + warnings.map(warning => hanging("- ", warning)).join("")
}

fn trails_section(timetables: [Timetable]) -> Text {
  var text = "\n" + heading("Trails", "-") + "{times_note}\n"
  for timetable in timetables {
    text += "\n{timetable.heading}\n"
    for arrival in timetable.arrivals { text += "{arrival.time.pad_start(8)}  {arrival.place}\n" }
  }

  text
}

fn task_item(task: Task) -> Text {
  lines = task.riddle else return hanging("   [ ] ", task.text)
  hanging("   [ ] ", "{task.text}:") + lines.map(line => hanging("         ", line)).join("")
}

fn walk_section(walk: Walk) -> Text {
  var text = "\n" + heading(walk.heading, "-")
  for line in walk.instructions { text += hanging("", line) }
  for index, step in walk.steps {
    text += "\n" + hanging("{index + 1}. ", step.directions)
    for task in step.tasks { text += task_item(task) }
  }

  if walk.last_directions is some(last) { text += "\n" + hanging("{walk.steps.size + 1}. ", last) }

  text
}

fn slips_section(slips: [Slip]) -> Text {
  if slips.is_empty() { return "" }

  cut_line = "- ".repeat(page_width / 2).trim_end() + "\n"
  var text = "\n" + heading("Clue slips", "-") + "\n" + cut_line
  for slip in slips {
    text += hanging("  ", slip.label) + "\n"
    for line in slip.riddle { text += hanging("      ", line) }
    text += "\n" + hanging("  ", "({slip.footer})") + cut_line
  }

  text
}

pub fn render(printout: Printout) -> Text {
  heading(printout.title, "=")
    + warnings_section(printout.warnings)
    + trails_section(printout.timetables)
    + walk_section(printout.walk)
    + slips_section(printout.slips)
}
