// The printout as plain text.
import unicode
import unicode/wrapping
import ./hunt { Hunt }
import ./plan { Plan }
import ./planner
import ./setup { Setup }
import ./times { stopwatch }

const page_width = 78

fn heading(title: Str, underline: Str) -> Text {
  "{title}\n{underline.repeat(unicode.display_width(title))}\n"
}

fn wrapped(text: Str, width: Int) -> List<Text> {
  wrapping.at_spaces(text, F64(width), word => F64(unicode.display_width(word)))
}

// Wraps the text, with `prefix` before its first line and the others lined up below.
fn hanging(prefix: Str, text: Str) -> Text {
  lines = wrapped(text, page_width - prefix.size)
  "{prefix}{lines.join("\n" + " ".repeat(prefix.size))}\n"
}

fn warnings_section(made: Plan) -> Text {
  warnings = planner.warnings(made)
  if warnings.is_empty() { return "" }

  "\n" + heading("Good to know", "-") + warnings.map(warning => hanging("- ", warning)).join("")
}

fn trails_section(made: Plan) -> Text {
  var text = "\n" + heading("Trails", "-")
  text += "The times say when each team should arrive, in minutes and seconds.\n"
  for trail in made.trails {
    text += "\n{trail.team.name}: {trail.legs.size} clues, reading level {trail.team.level}\n"
    for leg in trail.legs {
      cake = if leg.to == made.hunt.cake { " (the cake)" } else { "" }
      text += "{stopwatch(leg.arrives).pad_start(8)}  {made.hunt.name(leg.to)}{cake}\n"
    }
  }

  text
}

fn setup_section(hunt: Hunt, walk: Setup) -> Text {
  var text = "\n" + heading("Setup walk", "-") + hanging("", walk.instructions())
  for index, station in walk.stations {
    text += "\n" + hanging("{index + 1}. ", station.directions(hunt))
    for envelope in station.envelopes {
      text += hanging("   [ ] ", "{envelope.label()} leads to {hunt.name(envelope.leg.to)}:")
      for line in envelope.leg.riddle.lines { text += hanging("         ", line) }
    }
  }

  text + "\n" + hanging("{walk.stations.size + 1}. ", walk.last_directions(hunt))
}

// The slips are in the order of the walk, so that the next one is always on top of the pile.
fn slips_section(hunt: Hunt, walk: Setup) -> Text {
  cut_line = "- ".repeat(page_width / 2).trim_end() + "\n"
  var text = "\n" + heading("Clue slips", "-") + "\n" + cut_line
  for station in walk.stations {
    for envelope in station.envelopes {
      text += hanging("  ", envelope.label()) + "\n"
      for line in envelope.leg.riddle.lines { text += hanging("      ", line) }
      text += "\n" + hanging("  ", "({envelope.footer(hunt)})") + cut_line
    }
  }

  text
}

pub fn render(made: Plan) -> Text {
  walk = setup.walk(made)
  heading(made.hunt.title, "=")
    + warnings_section(made)
    + trails_section(made)
    + setup_section(made.hunt, walk)
    + slips_section(made.hunt, walk)
}
