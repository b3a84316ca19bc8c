// What the printout says, for a plan or a repair. text_report.stet and html_report.stet lay it out.
import ./envelope { Envelope }
import ./hunt { Hunt }
import ./plan { Plan }
import ./plan_file { SavedPlan }
import ./repair_walk { Visit }
import ./setup { Station }
import ./times { stopwatch }
import ./trail { Trail }
import ./warnings

pub const times_note = "The times say when each team should arrive, in minutes and seconds."

pub data Arrival { time: Text, place: Text }

pub data Timetable { heading: Text, arrivals: List<Arrival> }

// Something to tick off. For an envelope to hide, it has the lines of the riddle that goes in it.
pub data Task { text: Text, riddle: List<Text>? = none }

pub data Step { directions: Text, tasks: List<Task> }

pub data Walk {
  heading: Text,
  instructions: List<Text>,  // Each of these begins a line.
  steps: List<Step>,
  last_directions: Text?,  // for a last step that has no tasks
}

pub data Slip { label: Text, riddle: List<Text>, footer: Text }

pub data Printout {
  title: Text,
  warnings: List<Text>,
  timetables: List<Timetable>,
  walk: Walk,
  slips: List<Slip>,  // in the order of the walk, so that the next one is always on top of the pile
}

fn timetable(hunt: Hunt, trail: Trail) -> Timetable {
  Timetable {
    heading: "{trail.team.name}: {trail.legs.size} clues, reading level {trail.team.level}",
    arrivals: trail.legs.map(leg => {
      Arrival { time: stopwatch(leg.arrives), place: hunt.name_on_trail(leg.to) }
    }),
  }
}

fn slip(hunt: Hunt, envelope: Envelope) -> Slip {
  Slip { label: envelope.label(), riddle: envelope.riddle, footer: envelope.footer(hunt) }
}

fn Printout.new(
  made: Plan,
  take notes: List<Text>,
  take walk: Walk,
  envelopes: [Envelope],
) -> Printout {
  Printout {
    title: made.hunt.title,
    warnings: notes,
    timetables: made.trails.map(trail => timetable(made.hunt, trail)),
    walk,
    slips: envelopes.map(envelope => slip(made.hunt, envelope)),
  }
}

fn hiding_task(subject: Str, envelope: Envelope) -> Task {
  Task { text: "{subject} leads to {envelope.answer}", riddle: envelope.riddle }
}

fn setup_step(hunt: Hunt, station: Station) -> Step {
  tasks = station.envelopes.map(envelope => hiding_task(envelope.label(), envelope))
  Step { directions: station.directions(hunt), tasks }
}

fn repair_step(saved: SavedPlan, visit: Visit) -> Step {
  take_out =
    visit.take_out.map(envelope => Task { text: "Take out {envelope.label_as_saved(saved)}" })
  add = visit.add.map(envelope => hiding_task("Add {envelope.label()}, which", envelope))
  Step { directions: visit.directions, tasks: take_out + add }
}

pub fn for_plan(made: Plan) -> Printout {
  hiding = setup.walk(made)
  walk = Walk {
    heading: "Setup walk",
    instructions: [hiding.instructions()],
    steps: hiding.stations.map(station => setup_step(made.hunt, station)),
    last_directions: hiding.last_directions(made.hunt),
  }

  Printout(made, warnings.for_plan(made), walk, hiding.envelopes())
}

pub fn for_repair(made: Plan, saved: SavedPlan) -> Printout {
  repair = repair_walk.walk(made, saved)
  walk = Walk {
    heading: "Repair walk",
    instructions: repair.instructions(made.hunt),
    steps: repair.visits.map(visit => repair_step(saved, visit)),
    last_directions: none,
  }

  Printout(made, warnings.for_repair(made), walk, repair.envelopes())
}
