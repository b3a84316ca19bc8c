// The printout as plain text.
import unicode
import unicode/wrapping
import ./hunt { Hunt }
import ./plan { Plan }
import ./plan_file { SavedPlan }
import ./repair_walk { NewEnvelope, Repair }
import ./setup { Envelope, Setup }
import ./times { stopwatch }
import ./warnings

const page_width = 78

fn heading(title: Str, underline: Str) -> Text {
  "{title}\n{underline.repeat(unicode.display_width(title))}\n"
}

fn wrapped(text: Str, width: Int) -> List<Text> {
  wrapping.at_spaces(text, F64(width), word => F64(unicode.display_width(word)))
}

// Wraps the text, with `prefix` before its first line and the others lined up below.
fn hanging(prefix: Str, text: Str) -> Text {
  lines = wrapped(text, page_width - prefix.size)
  "{prefix}{lines.join("\n" + " ".repeat(prefix.size))}\n"
}

fn warnings_section(warnings: [Text]) -> Text {
  if warnings.is_empty() { return "" }

  "\n" + heading("Good to know", "-") + warnings.map(warning => hanging("- ", warning)).join("")
}

fn trails_section(made: Plan) -> Text {
  var text = "\n" + heading("Trails", "-")
  text += "The times say when each team should arrive, in minutes and seconds.\n"
  for trail in made.trails {
    text += "\n{trail.team.name}: {trail.legs.size} clues, reading level {trail.team.level}\n"
    for leg in trail.legs {
      text += "{stopwatch(leg.arrives).pad_start(8)}  {made.hunt.name_on_trail(leg.to)}\n"
    }
  }

  text
}

fn envelope_item(task: Str, envelope: Envelope) -> Text {
  hanging("   [ ] ", task)
    + envelope.leg.riddle.lines.map(line => hanging("         ", line)).join("")
}

fn setup_section(hunt: Hunt, walk: Setup) -> Text {
  var text = "\n" + heading("Setup walk", "-") + hanging("", walk.instructions())
  for index, station in walk.stations {
    text += "\n" + hanging("{index + 1}. ", station.directions(hunt))
    for envelope in station.envelopes {
      text += envelope_item("{envelope.label()} leads to {hunt.name(envelope.leg.to)}:", envelope)
    }
  }

  text + "\n" + hanging("{walk.stations.size + 1}. ", walk.last_directions(hunt))
}

fn repair_section(hunt: Hunt, walk: Repair) -> Text {
  var text = "\n" + heading("Repair walk", "-")
  for line in walk.instructions(hunt) { text += hanging("", line) }
  for index, visit in walk.visits {
    text += "\n" + hanging("{index + 1}. ", visit.directions)
    for envelope in visit.take_out { text += hanging("   [ ] ", "Take out {envelope.label}") }
    for NewEnvelope { envelope, .. } in visit.add {
      answer = hunt.name(envelope.leg.to)
      text += envelope_item("Add {envelope.label()}, which leads to {answer}:", envelope)
    }
  }

  text
}

// The slips are in the order of the walk, so that the next one is always on top of the pile.
fn slips_section(hunt: Hunt, envelopes: [Envelope]) -> Text {
  if envelopes.is_empty() { return "" }

  cut_line = "- ".repeat(page_width / 2).trim_end() + "\n"
  var text = "\n" + heading("Clue slips", "-") + "\n" + cut_line
  for envelope in envelopes {
    text += hanging("  ", envelope.label()) + "\n"
    for line in envelope.leg.riddle.lines { text += hanging("      ", line) }
    text += "\n" + hanging("  ", "({envelope.footer(hunt)})") + cut_line
  }

  text
}

pub fn render(made: Plan) -> Text {
  walk = setup.walk(made)
  heading(made.hunt.title, "=")
    + warnings_section(warnings.for_plan(made))
    + trails_section(made)
    + setup_section(made.hunt, walk)
    + slips_section(made.hunt, walk.envelopes())
}

pub fn render_repair(made: Plan, saved: SavedPlan) -> Text {
  walk = repair_walk.walk(made, saved)
  heading(made.hunt.title, "=")
    + warnings_section(warnings.for_repair(made))
    + trails_section(made)
    + repair_section(made.hunt, walk)
    + slips_section(made.hunt, walk.envelopes())
}
