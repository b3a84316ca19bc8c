// The printout as a web page, with slips in large type that aren't split between sheets.
import markup
import ./hunt { Hunt }
import ./plan { Plan }
import ./planner
import ./setup { Envelope, Setup, Station }
import ./times { stopwatch }
import ./trail { Trail }

const style: Html = embed "style.html"

fn warnings_section(made: Plan) -> Html {
  var items = List<Html>()
  for warning in planner.warnings(made) { items.push("<li>{warning}</li>\n") }
  if items.is_empty() { return "" }

  "<h2>Good to know</h2>\n<ul>{items}</ul>"
}

fn trail_table(hunt: Hunt, trail: Trail) -> Html {
  var rows = List<Html>()
  for leg in trail.legs {
    cake = if leg.to == hunt.cake { " (the cake)" } else { "" }
    time = stopwatch(leg.arrives)
    rows.push("<tr><td class='time'>{time}</td><td>{hunt.name(leg.to)}{cake}</td></tr>\n")
  }

  """
    <div class="trail">
    <h3>{trail.team.name}: {trail.legs.size} clues, reading level {trail.team.level}</h3>
    <table>{rows}</table>
    </div>
    """
}

fn station_item(hunt: Hunt, station: Station) -> Html {
  var items = List<Html>()
  for envelope in station.envelopes {
    answer = hunt.name(envelope.leg.to)
    riddle = envelope.leg.riddle.lines.join(" / ")
    items.push("<li>{envelope.label()} leads to {answer}: <i>{riddle}</i></li>\n")
  }

  "<li class='station'><p class='directions'>{station.directions(hunt)}</p>\n<ul>{items}</ul></li>"
}

fn slip(hunt: Hunt, envelope: Envelope) -> Html {
  var lines = List<Html>()
  for line in envelope.leg.riddle.lines { lines.push("<div>{line}</div>") }

  """
    <div class="slip">
    <h3>{envelope.label()}</h3>
    <div class="riddle">{lines}</div>
    <footer>{envelope.footer(hunt)}</footer>
    </div>
    """
}

fn slips(hunt: Hunt, walk: Setup) -> List<Html> {
  walk.stations.flat_map(station => station.envelopes.map(envelope => slip(hunt, envelope)))
}

pub fn render(made: Plan) -> Text {
  hunt = made.hunt
  walk = setup.walk(made)
  page: Html = """
    <!doctype html>
    <meta charset="utf-8">
    <title>{hunt.title}</title>
    {style}
    <h1>{hunt.title}</h1>
    {warnings_section(made)}
    <h2>Trails</h2>
    <p>The times say when each team should arrive, in minutes and seconds.</p>
    <div class="trails">{made.trails.map(trail => trail_table(hunt, trail))}</div>
    <h2 class="page">Setup walk</h2>
    <p>{walk.instructions()}</p>
    <ol>{walk.stations.map(station => station_item(hunt, station))}
    <li><p class="directions">{walk.last_directions(hunt)}</p></li>
    </ol>
    <h2 class="page">Clue slips</h2>
    {slips(hunt, walk)}

    """
  page.text()
}
