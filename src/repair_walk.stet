// The parents' walk that turns the envelopes of a saved plan into those of a new one.
import ./grounds { PlaceId }
import ./hunt { Hunt }
import ./plan { Plan }
import ./plan_file { SavedPlan, SavedTrail }
import ./setup { Envelope }
import ./times { stopwatch }

// All that matters about an envelope, whether it's old or new. It goes by names, since the hunt may
// no longer have an old one's team or places.
pub data Clue {
  team: Text,
  number: Int,
  clue_count: Int,
  place: Text,
  answer: Text,
  riddle: List<Text>,
}

pub data OldEnvelope { label: Text, clue: Clue }

pub data Visit { place: Text, directions: Text, take_out: List<OldEnvelope>, add: List<Envelope> }

pub data Repair { to_leave: Int, old_cake: Text, visits: List<Visit> }

// A first clue is in a parent's hand, so it's wherever the start is now.
fn saved_clue(hunt: Hunt, trail: SavedTrail, index: Size) -> Clue {
  Clue {
    team: trail.team,
    number: index + 1,
    clue_count: trail.clues.size,
    place: if index == 0 { hunt.name(hunt.start) } else { trail.clues[index - 1].answer[..] },
    answer: trail.clues[index].answer,
    riddle: trail.clues[index].riddle,
  }
}

fn clue_in(hunt: Hunt, envelope: Envelope) -> Clue {
  Clue {
    team: envelope.team,
    number: envelope.number,
    clue_count: envelope.clue_count,
    place: hunt.name(envelope.leg.from),
    answer: hunt.name(envelope.leg.to),
    riddle: envelope.leg.riddle.lines,
  }
}

fn old_envelopes(hunt: Hunt, saved: SavedPlan) -> List<OldEnvelope> {
  var envelopes = List<OldEnvelope>()
  for trail in saved.trails {
    for index in 0..trail.clues.size {
      label = setup.label(trail.team_on_labels, index + 1, trail.clues.size)
      envelopes.push(OldEnvelope { label, clue: saved_clue(hunt, trail, index) })
    }
  }

  envelopes
}

// A quick way from the start to the cake, by each of these places that the hunt still has.
fn way_by(hunt: Hunt, names: [Text]) -> List<PlaceId> {
  between = names
    .filter_map(name => hunt.find_place(name))
    .filter(place => place != hunt.start and place != hunt.cake)
  setup.tour(hunt.grounds, hunt.start, [hunt.start] + between, hunt.cake) + [hunt.cake]
}

fn position_on(hunt: Hunt, way: [PlaceId], name: Str) -> Int? {
  way.find_where(place => hunt.name(place) == name)
}

fn directions(hunt: Hunt, way: [PlaceId], name: Str) -> Text {
  at = position_on(hunt, way, name) else return "{name} (no longer listed):"
  if at == 0 { return "{name} (the start):" }

  seconds = hunt.grounds.seconds(way[at - 1], way[at])
  "{setup.heading(hunt, way[at], "walk {stopwatch(seconds)}")}:"
}

fn visits_for(hunt: Hunt, take_out: [OldEnvelope], add: [Envelope]) -> List<Visit> {
  names = take_out.map(each => each.clue.place) + add.map(each => clue_in(hunt, each).place)
  var places = Set.of(names).keys()

  // The sort is stable, so the places that are no longer listed stay in the saved plan's order.
  way = way_by(hunt, places)
  places.sort_by(place => position_on(hunt, way, place) else way.size)

  places.map(place => Visit {
    place,
    directions: directions(hunt, way, place),
    take_out: take_out.filter(each => each.clue.place == place),
    add: add.filter(each => clue_in(hunt, each).place == place),
  })
}

pub fn walk(made: Plan, saved: SavedPlan) -> Repair {
  hunt = made.hunt
  hidden = old_envelopes(hunt, saved)
  needed = setup.envelopes_of(made.trails)
  hidden_clues = hidden.map(each => each.clue)
  needed_clues = needed.map(each => clue_in(hunt, each))
  take_out = hidden.filter(each => not needed_clues.has(each.clue))
  add = needed.filter(each => not hidden_clues.has(clue_in(hunt, each)))

  Repair {
    to_leave: hidden.size - take_out.size,
    old_cake: saved.cake,
    visits: visits_for(hunt, take_out, add),
  }
}

// The new envelopes, in the order of the walk.
pub fn Repair.envelopes(self) -> List<Envelope> { @visits.flat_map(visit => visit.add) }

// Each of these begins a line.
pub fn Repair.instructions(self, hunt: Hunt) -> List<Text> {
  to_take_out = @visits.sum(visit => visit.take_out.size)
  to_add = @visits.sum(visit => visit.add.size)
  var lines: List<Text> = [
    "Envelopes to leave: {@to_leave}. To take out: {to_take_out}. To add: {to_add}.",
  ]
  cake = hunt.name(hunt.cake)
  if @old_cake != cake { lines.push("Move the cake from {@old_cake} to {cake}.") }

  lines
}
