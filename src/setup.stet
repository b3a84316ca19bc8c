// The parents' walk before the party, from the start to the cake, by every place with an envelope.
import ./grounds { Grounds, PlaceId }
import ./hunt { Hunt }
import ./plan { Plan }
import ./times { stopwatch }
import ./trail { Leg, Trail }

// It's hidden at `leg.from`, and holds `leg.riddle`. A team's first clue is number 1.
pub data Envelope { team: Text, number: Int, clue_count: Int, leg: Leg }

pub data Station {
  place: PlaceId,
  walk_seconds: Int,  // from the station before
  envelopes: List<Envelope>,
}

pub data Setup { stations: List<Station>, seconds_to_cake: Int }

pub fn Setup.walking_time(self) -> Int {
  @stations.sum(station => station.walk_seconds) + @seconds_to_cake
}

// In the order of the walk.
pub fn Setup.envelopes(self) -> List<Envelope> { @stations.flat_map(station => station.envelopes) }

// The envelope holds the trail's clue at `index`, and its label says so.
spec fn is_clue(envelope: Envelope, trail: Trail, index: Int) -> Bool {
  0 <= index < trail.legs.size
    and envelope.team == trail.team.name
    and envelope.leg == trail.legs[index]
    and envelope.number == index + 1
    and envelope.clue_count == trail.legs.size
}

spec fn holds_clue(envelopes: [Envelope], trail: Trail, index: Int) -> Bool {
  any envelope in envelopes { is_clue(envelope, trail, index) }
}

spec fn is_a_clue_of(envelope: Envelope, trails: [Trail]) -> Bool {
  any trail in trails { is_clue(envelope, trail, envelope.number - 1) }
}

// No two are for the same team at the same place.
spec fn have_no_double(envelopes: [Envelope]) -> Bool {
  every j, later in envelopes {
    every i in 0..j {
      envelopes[i].team != later.team or envelopes[i].leg.from != later.leg.from
    }
  }
}

pub fn envelopes_of(trails: [Trail]) -> List<Envelope> {
  proved require trails.all_distinct(trail => trail.team.name)
  proved require every trail in trails { trail.legs.all_distinct(leg => leg.from) }

  claim every trail in trails {
    every index in 0..trail.legs.size { holds_clue(result, trail, index) }
  }

  claim every envelope in result { is_a_clue_of(envelope, trails) }
  claim have_no_double(result)
  claim result.size == trails.sum(trail => trail.legs.size)

  var envelopes = List<Envelope>()
  for at, trail in trails {
    // The teams still to come have no envelope yet, so theirs can't double an earlier one.
    invariant every envelope in envelopes {
      every later in at..trails.size { envelope.team != trails[later].team.name }
    }

    for index, leg in trail.legs {
      envelopes.push(Envelope {
        team: trail.team.name,
        number: index + 1,
        clue_count: trail.legs.size,
        leg,
      })
    }
  }

  envelopes
}

// Puts the places in an order that's quick to walk from `first` to `last`, if not the quickest.
pub fn tour(grounds: Grounds, first: PlaceId, places: [PlaceId], last: PlaceId) -> List<PlaceId> {
  claim is_permutation(result, places)

  var way = copy places, here = first
  for i in 0..way.size {
    invariant is_permutation(way, places)

    nearest = way[i..].find_min_by(place => grounds.seconds(here, place)) else panic("i is in way")
    way.swap(i, i + nearest)
    here = way[i]
  }

  while find_detour(grounds, way, last) is some((i, j)) { way[i..=j].reverse() }

  way
}

// Finds a stretch, after the first place, that would be quicker to walk the other way round.
fn find_detour(grounds: Grounds, way: [PlaceId], last: PlaceId) -> (Int, Int)? {
  for i in 1..way.size {
    for j in i + 1..way.size {
      next = if j + 1 < way.size { way[j + 1] } else { last }
      forward = grounds.seconds(way[i - 1], way[i]) + grounds.seconds(way[j], next)
      backward = grounds.seconds(way[i - 1], way[j]) + grounds.seconds(way[i], next)
      if backward < forward { return (i, j) }
    }
  }

  none
}

fn stations_for(hunt: Hunt, envelopes: [Envelope]) -> List<Station> {
  // The walk takes each envelope to its place, and comes to no place twice or for nothing.
  claim every envelope in envelopes {
    result.any(station => station.place == envelope.leg.from and station.envelopes.has(envelope))
  }

  claim every j, station in result {
    every i in 0..j { result[i].place != station.place }
  }

  claim every station in result { station.envelopes.size > 0 }

  // Each place gets the envelopes that belong there, and no others.
  claim every station in result {
    station.envelopes == envelopes.filter(envelope => envelope.leg.from == station.place)
  }

  claim if have_no_double(envelopes) {
    every station in result { have_no_double(station.envelopes) }
  }

  // The start is one of these, and comes first, since it's the nearest to itself.
  places = Set.of(envelopes.map(envelope => envelope.leg.from)).keys()
  way = tour(hunt.grounds, hunt.start, places, hunt.cake)
  List.filled_by(way.size, index => Station {
    place: way[index],
    walk_seconds: hunt.grounds.seconds(way[max(index - 1, 0)], way[index]),
    envelopes: envelopes.filter(envelope => envelope.leg.from == way[index]),
  })
}

pub fn walk(made: Plan) -> Setup {
  // No team comes to a stop and finds that its next clue isn't there.
  claim every trail in made.trails {
    every index, leg in trail.legs {
      any station in result.stations {
        station.place == leg.from and holds_clue(station.envelopes, trail, index)
      }
    }
  }

  // There's no stray envelope. Each is one of those clues, in its own place and rightly labeled.
  claim every station in result.stations {
    every envelope in station.envelopes {
      envelope.leg.from == station.place and is_a_clue_of(envelope, made.trails)
    }
  }

  // No place is listed twice, and no team finds two envelopes at one. So no clue is hidden twice.
  claim result.stations.all_distinct(station => station.place)
  claim every station in result.stations {
    station.envelopes.all_distinct(envelope => envelope.team)
  }

  // The parents aren't sent anywhere for nothing, and hide nothing with the cake.
  claim every station in result.stations {
    station.envelopes.size > 0 and station.place != made.hunt.cake
  }

  hunt = made.hunt
  envelopes = envelopes_of(made.trails)
  stations = stations_for(hunt, envelopes)
  prove every envelope in envelopes { envelope.leg.from != hunt.cake }
  last = stations[stations.size - 1].place
  Setup { stations, seconds_to_cake: hunt.grounds.seconds(last, hunt.cake) }
}

pub fn label(team: Str, number: Int, clue_count: Int) -> Text {
  "{team}, clue {number} of {clue_count}"
}

pub fn Envelope.label(self) -> Text { label(@team, @number, @clue_count) }

// Children read this too, so it names where the slip is found, and never where it leads.
pub fn Envelope.footer(self, hunt: Hunt) -> Text {
  if @leg.from == hunt.start { "hand out at the start" } else { "hidden at {hunt.name(@leg.from)}" }
}

pub fn Setup.instructions(self) -> Text {
  count = @stations.sum(station => station.envelopes.size)
  "You need {count} envelopes, and {stopwatch(@walking_time())} for the walking. Put each slip in "
    + "its own envelope, with the team's name on the outside. Tell the teams to open only their own."
}

pub fn heading(hunt: Hunt, place: PlaceId, remark: Str) -> Text {
  spot = if hunt.places[place].hiding_spot is some(text) { ", {text}" } else { "" }
  "{hunt.name(place)}{spot} ({remark})"
}

pub fn Station.directions(self, hunt: Hunt) -> Text {
  if @place == hunt.start {
    return "{hunt.name(@place)} (the start). Keep these to hand out:"
  }

  "{heading(hunt, @place, "walk {stopwatch(@walk_seconds)}")}. Hide:"
}

pub fn Setup.last_directions(self, hunt: Hunt) -> Text {
  "{heading(hunt, hunt.cake, "walk {stopwatch(@seconds_to_cake)}")}. Put the cake here."
}
