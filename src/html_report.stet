// The printout as a web page, with slips in large type that aren't split between sheets.
import markup
import ./printout { Printout, Slip, Step, Task, Timetable, Walk, times_note }
import ./riddle { join_lines }

const style: Html = embed "style.html"

fn warnings_section(warnings: [Text]) -> Html {
  var items = List<Html>()
  for warning in warnings { items.push("<li>{warning}</li>\n") }
  if items.is_empty() { return "" }

  "<h2>Good to know</h2>\n<ul>{items}</ul>"
}

fn trail_table(timetable: Timetable) -> Html {
  var rows = List<Html>()
  for arrival in timetable.arrivals {
    rows.push("<tr><td class='time'>{arrival.time}</td><td>{arrival.place}</td></tr>\n")
  }

  """
    <div class="trail">
    <h3>{timetable.heading}</h3>
    <table>{rows}</table>
    </div>
    """
}

fn task_item(task: Task) -> Html {
  lines = task.riddle else return "<li>{task.text}</li>\n"
  "<li>{task.text}: <i>{join_lines(lines)}</i></li>\n"
}

fn step_item(step: Step) -> Html {
  items = step.tasks.map(task => task_item(task))
  "<li class='station'><p class='directions'>{step.directions}</p>\n<ul>{items}</ul></li>"
}

fn walk_section(walk: Walk) -> Html {
  var instructions = List<Html>()
  for line in walk.instructions { instructions.push("<p>{line}</p>\n") }

  var items = walk.steps.map(step => step_item(step))
  if walk.last_directions is some(last) {
    items.push("\n<li><p class=\"directions\">{last}</p></li>\n")
  }

  """
    <h2 class="page">{walk.heading}</h2>
    {instructions}<ol>{items}</ol>
    """
}

fn slip_box(slip: Slip) -> Html {
  var lines = List<Html>()
  for line in slip.riddle { lines.push("<div>{line}</div>") }

  """
    <div class="slip">
    <h3>{slip.label}</h3>
    <div class="riddle">{lines}</div>
    <footer>{slip.footer}</footer>
    </div>
    """
}

fn slips_section(slips: [Slip]) -> Html {
  if slips.is_empty() { return "" }

  """
    <h2 class="page">Clue slips</h2>
    {slips.map(slip => slip_box(slip))}
    """
}

pub fn render(printout: Printout) -> Text {
  page: Html = """
    <!doctype html>
    <meta charset="utf-8">
    <title>{printout.title}</title>
    {style}
    <h1>{printout.title}</h1>
    {warnings_section(printout.warnings)}
    <h2>Trails</h2>
    <p>{times_note}</p>
    <div class="trails">{printout.timetables.map(timetable => trail_table(timetable))}</div>
    {walk_section(printout.walk)}
    {slips_section(printout.slips)}

    """
  page.text()
}
