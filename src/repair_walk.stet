// The parents' walk that turns the envelopes of a saved plan into those of a new one.
import ./envelope { Envelope, hidden_envelopes, is_needed, needed_envelopes, was_hidden }
import ./grounds { PlaceId }
import ./hunt { Hunt }
import ./plan { Plan }
import ./plan_file { SavedPlan }
import ./setup
import ./times { stopwatch }

pub data Visit { place: Text, directions: Text, take_out: List<Envelope>, add: List<Envelope> }

pub data Repair { to_leave: Int, old_cake: Text, visits: List<Visit> }

spec fn is_taken_out(envelope: Envelope, visits: [Visit]) -> Bool {
  any visit in visits {
    visit.place == envelope.place and visit.take_out.has(envelope)
  }
}

spec fn is_added(envelope: Envelope, visits: [Visit]) -> Bool {
  any visit in visits { visit.place == envelope.place and visit.add.has(envelope) }
}

// A quick way from the start to the cake, by each of these places that the hunt still has.
fn way_by(hunt: Hunt, names: [Text]) -> List<PlaceId> {
  between = names
    .filter_map(name => hunt.find_place(name))
    .filter(place => place != hunt.start and place != hunt.cake)
  setup.tour(hunt.grounds, hunt.start, [hunt.start] + between, hunt.cake) + [hunt.cake]
}

fn position_on(hunt: Hunt, way: [PlaceId], name: Str) -> Int? {
  way.find_where(place => hunt.name(place) == name)
}

fn directions(hunt: Hunt, way: [PlaceId], name: Str) -> Text {
  at = position_on(hunt, way, name) else return "{name} (no longer listed):"
  if at == 0 { return "{name} (the start):" }

  seconds = hunt.grounds.seconds(way[at - 1], way[at])
  "{setup.heading(hunt, way[at], "walk {stopwatch(seconds)}")}:"
}

fn visits_for(hunt: Hunt, take_out: [Envelope], add: [Envelope]) -> List<Visit> {
  claim every envelope: Envelope { is_taken_out(envelope, result) == take_out.has(envelope) }
  claim every envelope: Envelope { is_added(envelope, result) == add.has(envelope) }
  claim result.all_distinct(visit => visit.place)
  claim if add.all_distinct(each => each) {
    every visit in result { visit.add.all_distinct(each => each) }
  }

  claim every visit in result {
    visit.take_out == take_out.filter(each => each.place == visit.place)
      and visit.add == add.filter(each => each.place == visit.place)
  }

  names = take_out.map(each => each.place) + add.map(each => each.place)
  var places = Set.of(names).keys()

  // The sort is stable, so the places that are no longer listed stay in the saved plan's order.
  way = way_by(hunt, places)
  places.sort_by(place => position_on(hunt, way, place) else way.size)
  prove every each in take_out { places.has(each.place) }
  prove every each in add { places.has(each.place) }

  headings = places.map(place => directions(hunt, way, place))
  List.filled_by(places.size, at => Visit {
    place: places[at],
    directions: headings[at],
    take_out: take_out.filter(each => each.place == places[at]),
    add: add.filter(each => each.place == places[at]),
  })
}

pub fn walk(made: Plan, saved: SavedPlan) -> Repair {
  spec hunt = made.hunt

  // What's out there after the walk is just the new trails' clues, with none missing or left over.
  claim every envelope: Envelope {
    is_needed(envelope, made)
      == (is_added(envelope, result.visits)
        or (was_hidden(envelope, hunt, saved) and not is_taken_out(envelope, result.visits)))
  }

  // None is doubled: it isn't added if it's there already, and it isn't added twice.
  claim every envelope: Envelope {
    not (was_hidden(envelope, hunt, saved) and is_added(envelope, result.visits))
  }

  claim result.visits.all_distinct(visit => visit.place)
  claim every visit in result.visits { visit.add.all_distinct(each => each) }

  // The parents are only sent for an envelope that's at that place, and is no longer needed.
  claim every visit in result.visits {
    every each in visit.take_out {
      each.place == visit.place and was_hidden(each, hunt, saved) and not is_needed(each, made)
    }
  }

  // Each new envelope is added at the place where it belongs.
  claim every visit in result.visits {
    every envelope in visit.add { envelope.place == visit.place }
  }

  hidden = hidden_envelopes(made.hunt, saved)
  needed = needed_envelopes(made)
  take_out = hidden.filter(each => not needed.has(each))
  add = needed.filter(each => not hidden.has(each))
  prove add.all_distinct(each => each)

  Repair {
    to_leave: hidden.size - take_out.size,
    old_cake: saved.cake,
    visits: visits_for(made.hunt, take_out, add),
  }
}

// The new envelopes, in the order of the walk.
pub fn Repair.envelopes(self) -> List<Envelope> { @visits.flat_map(visit => visit.add) }

// Each of these begins a line.
pub fn Repair.instructions(self, hunt: Hunt) -> List<Text> {
  to_take_out = @visits.sum(visit => visit.take_out.size)
  to_add = @visits.sum(visit => visit.add.size)
  var lines: List<Text> = [
    "Envelopes to leave: {@to_leave}. To take out: {to_take_out}. To add: {to_add}.",
  ]
  cake = hunt.name(hunt.cake)
  if @old_cake != cake { lines.push("Move the cake from {@old_cake} to {cake}.") }

  lines
}
