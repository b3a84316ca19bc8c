// The parents' walk that turns the envelopes of a saved plan into those of a new one.
import ./grounds { PlaceId }
import ./hunt { Hunt }
import ./plan { Plan }
import ./plan_file { SavedPlan, SavedTrail }
import ./setup { Envelope }
import ./times { stopwatch }
import ./trail { Trail }

// All that matters about an envelope, whether it's old or new. It goes by names, since the hunt may
// no longer have an old one's team or places.
pub data Clue {
  team: Text,
  number: Int,
  clue_count: Int,
  place: Text,
  answer: Text,
  riddle: List<Text>,
}

pub data OldEnvelope { label: Text, clue: Clue }

pub data NewEnvelope { envelope: Envelope, clue: Clue }

pub data Visit {
  place: Text,
  directions: Text,
  take_out: List<OldEnvelope>,
  add: List<NewEnvelope>,
}

pub data Repair { to_leave: Int, old_cake: Text, visits: List<Visit> }

// A first clue is in a parent's hand, so it's wherever the start is now.
fn saved_clue(hunt: Hunt, trail: SavedTrail, index: Size) -> Clue {
  Clue {
    team: trail.team,
    number: index + 1,
    clue_count: trail.clues.size,
    place: if index == 0 { hunt.name(hunt.start) } else { trail.clues[index - 1].answer[..] },
    answer: trail.clues[index].answer,
    riddle: trail.clues[index].riddle,
  }
}

fn clue_in(hunt: Hunt, envelope: Envelope) -> Clue {
  Clue {
    team: envelope.team,
    number: envelope.number,
    clue_count: envelope.clue_count,
    place: hunt.name(envelope.leg.from),
    answer: hunt.name(envelope.leg.to),
    riddle: envelope.leg.riddle.lines,
  }
}

// It has the label, the hiding place, the answer and the riddle of the saved clue at `index`.
spec fn is_saved_clue(clue: Clue, start: Str, trail: SavedTrail, index: Int) -> Bool {
  0 <= index < trail.clues.size
    and clue.team == trail.team
    and clue.number == index + 1
    and clue.clue_count == trail.clues.size
    and (if index == 0 { clue.place == start } else { clue.place == trail.clues[index - 1].answer })
    and clue.answer == trail.clues[index].answer
    and clue.riddle == trail.clues[index].riddle
}

spec fn was_hidden(clue: Clue, hunt: Hunt, saved: SavedPlan) -> Bool {
  hunt.start < hunt.places.size and any trail in saved.trails {
    is_saved_clue(clue, hunt.places[hunt.start].name, trail, clue.number - 1)
  }
}

spec fn is_called(hunt: Hunt, place: PlaceId, name: Str) -> Bool {
  place < hunt.places.size and hunt.places[place].name == name
}

// The same, for a clue of a new trail.
spec fn is_clue_of(clue: Clue, hunt: Hunt, trail: Trail, index: Int) -> Bool {
  0 <= index < trail.legs.size
    and clue.team == trail.team.name
    and clue.number == index + 1
    and clue.clue_count == trail.legs.size
    and is_called(hunt, trail.legs[index].from, clue.place)
    and is_called(hunt, trail.legs[index].to, clue.answer)
    and clue.riddle == trail.legs[index].riddle.lines
}

spec fn is_needed(clue: Clue, made: Plan) -> Bool {
  any trail in made.trails { is_clue_of(clue, made.hunt, trail, clue.number - 1) }
}

spec fn holds(envelope: Envelope, clue: Clue, hunt: Hunt) -> Bool {
  envelope.team == clue.team
    and envelope.number == clue.number
    and envelope.clue_count == clue.clue_count
    and is_called(hunt, envelope.leg.from, clue.place)
    and is_called(hunt, envelope.leg.to, clue.answer)
    and envelope.leg.riddle.lines == clue.riddle
}

spec fn is_taken_out(clue: Clue, visits: [Visit]) -> Bool {
  any visit in visits {
    visit.place == clue.place and any envelope in visit.take_out { envelope.clue == clue }
  }
}

spec fn is_added(clue: Clue, visits: [Visit]) -> Bool {
  any visit in visits {
    visit.place == clue.place and any envelope in visit.add { envelope.clue == clue }
  }
}

fn new_envelopes(made: Plan) -> List<NewEnvelope> {
  claim every clue: Clue {
    result.any(each => each.clue == clue) == is_needed(clue, made)
  }

  claim result.all_distinct(each => each.clue)
  claim every each in result { holds(each.envelope, each.clue, made.hunt) }

  setup.envelopes_of(made.trails)
    .map(envelope => NewEnvelope { envelope, clue: clue_in(made.hunt, envelope) })
}

fn old_envelopes(hunt: Hunt, saved: SavedPlan) -> List<OldEnvelope> {
  claim every clue: Clue {
    result.any(each => each.clue == clue) == was_hidden(clue, hunt, saved)
  }

  var envelopes = List<OldEnvelope>()
  for trail in saved.trails {
    for index in 0..trail.clues.size {
      label = setup.label(trail.team_on_labels, index + 1, trail.clues.size)
      envelopes.push(OldEnvelope { label, clue: saved_clue(hunt, trail, index) })
    }
  }

  envelopes
}

// A quick way from the start to the cake, by each of these places that the hunt still has.
fn way_by(hunt: Hunt, names: [Text]) -> List<PlaceId> {
  between = names
    .filter_map(name => hunt.find_place(name))
    .filter(place => place != hunt.start and place != hunt.cake)
  setup.tour(hunt.grounds, hunt.start, [hunt.start] + between, hunt.cake) + [hunt.cake]
}

fn position_on(hunt: Hunt, way: [PlaceId], name: Str) -> Int? {
  way.find_where(place => hunt.name(place) == name)
}

fn directions(hunt: Hunt, way: [PlaceId], name: Str) -> Text {
  at = position_on(hunt, way, name) else return "{name} (no longer listed):"
  if at == 0 { return "{name} (the start):" }

  seconds = hunt.grounds.seconds(way[at - 1], way[at])
  "{setup.heading(hunt, way[at], "walk {stopwatch(seconds)}")}:"
}

fn visits_for(hunt: Hunt, take_out: [OldEnvelope], add: [NewEnvelope]) -> List<Visit> {
  claim every clue: Clue {
    is_taken_out(clue, result) == take_out.any(each => each.clue == clue)
  }

  claim every clue: Clue { is_added(clue, result) == add.any(each => each.clue == clue) }
  claim result.all_distinct(visit => visit.place)
  claim if add.all_distinct(each => each.clue) {
    every visit in result { visit.add.all_distinct(each => each.clue) }
  }

  claim every visit in result {
    visit.take_out == take_out.filter(each => each.clue.place == visit.place)
      and visit.add == add.filter(each => each.clue.place == visit.place)
  }

  names = take_out.map(each => each.clue.place) + add.map(each => each.clue.place)
  var places = Set.of(names).keys()

  // The sort is stable, so the places that are no longer listed stay in the saved plan's order.
  way = way_by(hunt, places)
  places.sort_by(place => position_on(hunt, way, place) else way.size)
  prove every each in take_out { places.has(each.clue.place) }
  prove every each in add { places.has(each.clue.place) }

  headings = places.map(place => directions(hunt, way, place))
  List.filled_by(places.size, at => Visit {
    place: places[at],
    directions: headings[at],
    take_out: take_out.filter(each => each.clue.place == places[at]),
    add: add.filter(each => each.clue.place == places[at]),
  })
}

pub fn walk(made: Plan, saved: SavedPlan) -> Repair {
  spec hunt = made.hunt

  // What's out there after the walk is just the new trails' clues, with none missing or left over.
  claim every clue: Clue {
    is_needed(clue, made)
      == (is_added(clue, result.visits)
        or (was_hidden(clue, hunt, saved) and not is_taken_out(clue, result.visits)))
  }

  // None is doubled: it isn't added if it's there already, and it isn't added twice.
  claim every clue: Clue {
    not (was_hidden(clue, hunt, saved) and is_added(clue, result.visits))
  }

  claim result.visits.all_distinct(visit => visit.place)
  claim every visit in result.visits { visit.add.all_distinct(each => each.clue) }

  // The parents are only sent for an envelope that's at that place, and is no longer needed.
  claim every visit in result.visits {
    every each in visit.take_out {
      each.clue.place == visit.place
        and was_hidden(each.clue, hunt, saved)
        and not is_needed(each.clue, made)
    }
  }

  // Each new slip is printed from the clue that belongs at that place.
  claim every visit in result.visits {
    every each in visit.add {
      each.clue.place == visit.place and holds(each.envelope, each.clue, hunt)
    }
  }

  hidden = old_envelopes(made.hunt, saved)
  needed = new_envelopes(made)
  take_out = hidden.filter(each => not needed.any(other => other.clue == each.clue))
  add = needed.filter(each => not hidden.any(other => other.clue == each.clue))
  prove add.all_distinct(each => each.clue)

  Repair {
    to_leave: hidden.size - take_out.size,
    old_cake: saved.cake,
    visits: visits_for(made.hunt, take_out, add),
  }
}

// The new envelopes, in the order of the walk.
pub fn Repair.envelopes(self) -> List<Envelope> {
  @visits.flat_map(visit => visit.add.map(each => each.envelope))
}

// Each of these begins a line.
pub fn Repair.instructions(self, hunt: Hunt) -> List<Text> {
  to_take_out = @visits.sum(visit => visit.take_out.size)
  to_add = @visits.sum(visit => visit.add.size)
  var lines: List<Text> = [
    "Envelopes to leave: {@to_leave}. To take out: {to_take_out}. To add: {to_add}.",
  ]
  cake = hunt.name(hunt.cake)
  if @old_cake != cake { lines.push("Move the cake from {@old_cake} to {cake}.") }

  lines
}
