// The envelopes that a plan needs, and those that a saved plan says are out there.
import ./grounds { PlaceId }
import ./hunt { Hunt }
import ./plan { Plan }
import ./plan_file { SavedPlan, SavedTrail }
import ./trail { Trail }

// All that matters about an envelope, whether it's old or new. It goes by names, since the hunt may
// no longer have an old one's team or places.
pub data Envelope {
  team: Text,
  number: Int,  // A team's first clue is number 1.
  clue_count: Int,
  place: Text,  // where it's hidden
  answer: Text,
  riddle: List<Text>,
}

fn Envelope.label_with(self, team: Str) -> Text { "{team}, clue {@number} of {@clue_count}" }

pub fn Envelope.label(self) -> Text { @label_with(@team) }

// What's written on one of the saved plan's envelopes, which may spell its team another way.
pub fn Envelope.label_as_saved(self, saved: SavedPlan) -> Text {
  trail = saved.trails.first_where(each => each.team == @team) else panic("its team was saved")
  @label_with(trail.team_on_labels)
}

// Children read this too, so it names where the slip is found, and never where it leads.
pub fn Envelope.footer(self, hunt: Hunt) -> Text {
  if @place == hunt.name(hunt.start) { "hand out at the start" } else { "hidden at {@place}" }
}

pub spec fn is_called(hunt: Hunt, place: PlaceId, name: Str) -> Bool {
  place < hunt.places.size and hunt.places[place].name == name
}

// It has the label, the hiding place, the answer and the riddle of the trail's leg at `index`.
pub spec fn is_for_leg(envelope: Envelope, hunt: Hunt, trail: Trail, index: Int) -> Bool {
  0 <= index < trail.legs.size
    and envelope.team == trail.team.name
    and envelope.number == index + 1
    and envelope.clue_count == trail.legs.size
    and is_called(hunt, trail.legs[index].from, envelope.place)
    and is_called(hunt, trail.legs[index].to, envelope.answer)
    and envelope.riddle == trail.legs[index].riddle.lines
}

pub spec fn is_needed(envelope: Envelope, made: Plan) -> Bool {
  any trail in made.trails { is_for_leg(envelope, made.hunt, trail, envelope.number - 1) }
}

// No two are for the same team at the same place.
pub spec fn have_no_double(envelopes: [Envelope]) -> Bool {
  every j, later in envelopes {
    every i in 0..j {
      envelopes[i].team != later.team or envelopes[i].place != later.place
    }
  }
}

pub fn needed_envelopes(made: Plan) -> List<Envelope> {
  claim every trail in made.trails {
    every index in 0..trail.legs.size {
      any envelope in result { is_for_leg(envelope, made.hunt, trail, index) }
    }
  }

  claim every envelope: Envelope { result.has(envelope) == is_needed(envelope, made) }
  claim have_no_double(result)
  claim result.size == made.trails.sum(trail => trail.legs.size)

  var envelopes = List<Envelope>()
  for at, trail in made.trails {
    // The teams still to come have no envelope yet, so theirs can't double an earlier one.
    invariant every envelope in envelopes {
      every later in at..made.trails.size { envelope.team != made.trails[later].team.name }
    }

    for index, leg in trail.legs {
      envelopes.push(Envelope {
        team: trail.team.name,
        number: index + 1,
        clue_count: trail.legs.size,
        place: made.hunt.name(leg.from),
        answer: made.hunt.name(leg.to),
        riddle: leg.riddle.lines,
      })
    }
  }

  envelopes
}

// It has the label, the hiding place, the answer and the riddle of the saved clue at `index`.
spec fn is_for_saved_clue(envelope: Envelope, start: Str, trail: SavedTrail, index: Int) -> Bool {
  0 <= index < trail.clues.size
    and envelope.team == trail.team
    and envelope.number == index + 1
    and envelope.clue_count == trail.clues.size
    and (if index == 0 {
      envelope.place == start
    } else {
      envelope.place == trail.clues[index - 1].answer
    })
    and envelope.answer == trail.clues[index].answer
    and envelope.riddle == trail.clues[index].riddle
}

pub spec fn was_hidden(envelope: Envelope, hunt: Hunt, saved: SavedPlan) -> Bool {
  hunt.start < hunt.places.size and any trail in saved.trails {
    is_for_saved_clue(envelope, hunt.places[hunt.start].name, trail, envelope.number - 1)
  }
}

// A first clue is in a parent's hand, so it's wherever the start is now.
pub fn saved_envelope(hunt: Hunt, trail: SavedTrail, index: Size) -> Envelope {
  Envelope {
    team: trail.team,
    number: index + 1,
    clue_count: trail.clues.size,
    place: if index == 0 { hunt.name(hunt.start) } else { trail.clues[index - 1].answer[..] },
    answer: trail.clues[index].answer,
    riddle: trail.clues[index].riddle,
  }
}

pub fn hidden_envelopes(hunt: Hunt, saved: SavedPlan) -> List<Envelope> {
  claim every envelope: Envelope { result.has(envelope) == was_hidden(envelope, hunt, saved) }

  var envelopes = List<Envelope>()
  for trail in saved.trails {
    for index in 0..trail.clues.size { envelopes.push(saved_envelope(hunt, trail, index)) }
  }

  envelopes
}
