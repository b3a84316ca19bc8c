// The printout as a web page, with slips in large type that aren't split between sheets.
import markup
import ./hunt { Hunt }
import ./plan { Plan }
import ./plan_file { SavedPlan }
import ./repair_walk { NewEnvelope, Visit }
import ./setup { Envelope, Station }
import ./times { stopwatch }
import ./warnings
import ./trail { Trail }

const style: Html = embed "style.html"

fn warnings_section(warnings: [Text]) -> Html {
  var items = List<Html>()
  for warning in warnings { items.push("<li>{warning}</li>\n") }
  if items.is_empty() { return "" }

  "<h2>Good to know</h2>\n<ul>{items}</ul>"
}

fn trail_table(hunt: Hunt, trail: Trail) -> Html {
  var rows = List<Html>()
  for leg in trail.legs {
    time = stopwatch(leg.arrives)
    rows.push("<tr><td class='time'>{time}</td><td>{hunt.name_on_trail(leg.to)}</td></tr>\n")
  }

  """
    <div class="trail">
    <h3>{trail.team.name}: {trail.legs.size} clues, reading level {trail.team.level}</h3>
    <table>{rows}</table>
    </div>
    """
}

fn station_item(hunt: Hunt, station: Station) -> Html {
  var items = List<Html>()
  for envelope in station.envelopes {
    answer = hunt.name(envelope.leg.to)
    riddle = envelope.leg.riddle.lines.join(" / ")
    items.push("<li>{envelope.label()} leads to {answer}: <i>{riddle}</i></li>\n")
  }

  "<li class='station'><p class='directions'>{station.directions(hunt)}</p>\n<ul>{items}</ul></li>"
}

fn visit_item(hunt: Hunt, visit: Visit) -> Html {
  var items = List<Html>()
  for envelope in visit.take_out { items.push("<li>Take out {envelope.label}</li>\n") }
  for NewEnvelope { envelope, .. } in visit.add {
    answer = hunt.name(envelope.leg.to)
    riddle = envelope.leg.riddle.lines.join(" / ")
    items.push("<li>Add {envelope.label()}, which leads to {answer}: <i>{riddle}</i></li>\n")
  }

  "<li class='station'><p class='directions'>{visit.directions}</p>\n<ul>{items}</ul></li>"
}

fn slip(hunt: Hunt, envelope: Envelope) -> Html {
  var lines = List<Html>()
  for line in envelope.leg.riddle.lines { lines.push("<div>{line}</div>") }

  """
    <div class="slip">
    <h3>{envelope.label()}</h3>
    <div class="riddle">{lines}</div>
    <footer>{envelope.footer(hunt)}</footer>
    </div>
    """
}

fn slips_section(hunt: Hunt, envelopes: [Envelope]) -> Html {
  if envelopes.is_empty() { return "" }

  """
    <h2 class="page">Clue slips</h2>
    {envelopes.map(envelope => slip(hunt, envelope))}
    """
}

fn whole_page(made: Plan, warnings: [Text], walk_section: Html, envelopes: [Envelope]) -> Text {
  hunt = made.hunt
  page: Html = """
    <!doctype html>
    <meta charset="utf-8">
    <title>{hunt.title}</title>
    {style}
    <h1>{hunt.title}</h1>
    {warnings_section(warnings)}
    <h2>Trails</h2>
    <p>The times say when each team should arrive, in minutes and seconds.</p>
    <div class="trails">{made.trails.map(trail => trail_table(hunt, trail))}</div>
    {walk_section}
    {slips_section(hunt, envelopes)}

    """
  page.text()
}

pub fn render(made: Plan) -> Text {
  hunt = made.hunt
  walk = setup.walk(made)
  section: Html = """
    <h2 class="page">Setup walk</h2>
    <p>{walk.instructions()}</p>
    <ol>{walk.stations.map(station => station_item(hunt, station))}
    <li><p class="directions">{walk.last_directions(hunt)}</p></li>
    </ol>
    """
  whole_page(made, warnings.for_plan(made), section, walk.envelopes())
}

pub fn render_repair(made: Plan, saved: SavedPlan) -> Text {
  hunt = made.hunt
  walk = repair_walk.walk(made, saved)
  var instructions = List<Html>()
  for line in walk.instructions(hunt) { instructions.push("<p>{line}</p>\n") }

  section: Html = """
    <h2 class="page">Repair walk</h2>
    {instructions}<ol>{walk.visits.map(visit => visit_item(hunt, visit))}</ol>
    """
  whole_page(made, warnings.for_repair(made), section, walk.envelopes())
}
