// The parents' walk before the party, from the start to the cake, by every place with an envelope.
import ./grounds { Grounds, PlaceId }
import ./hunt { Hunt }
import ./plan { Plan }
import ./times { stopwatch }
import ./trail { Leg, Trail }

// It's hidden at `leg.from`, and holds `leg.riddle`. A team's first clue is number 1.
pub data Envelope { team: Text, number: Int, clue_count: Int, leg: Leg }

pub data Station {
  place: PlaceId,
  walk_seconds: Int,  // from the station before
  envelopes: List<Envelope>,
}

pub data Setup { stations: List<Station>, seconds_to_cake: Int }

pub fn Setup.walking_time(self) -> Int {
  @stations.sum(station => station.walk_seconds) + @seconds_to_cake
}

spec fn holds_clue(envelopes: [Envelope], trail: Trail, leg: Leg) -> Bool {
  any envelope in envelopes { envelope.team == trail.team.name and envelope.leg == leg }
}

fn envelopes_of(trails: [Trail]) -> List<Envelope> {
  claim every trail in trails {
    every leg in trail.legs { holds_clue(result, trail, leg) }
  }

  claim result.size == trails.sum(trail => trail.legs.size)

  var envelopes = List<Envelope>()
  for trail in trails {
    for index, leg in trail.legs {
      envelopes.push(Envelope {
        team: trail.team.name,
        number: index + 1,
        clue_count: trail.legs.size,
        leg,
      })
    }
  }

  envelopes
}

// Puts the places in an order that's quick to walk from `first` to `last`, if not the quickest.
fn tour(grounds: Grounds, first: PlaceId, places: [PlaceId], last: PlaceId) -> List<PlaceId> {
  claim is_permutation(result, places)

  var way = copy places, here = first
  for i in 0..way.size {
    invariant is_permutation(way, places)

    nearest = way[i..].find_min_by(place => grounds.seconds(here, place)) else panic("i is in way")
    way.swap(i, i + nearest)
    here = way[i]
  }

  while find_detour(grounds, way, last) is some((i, j)) { way[i..=j].reverse() }

  way
}

// Finds a stretch, after the first place, that would be quicker to walk the other way round.
fn find_detour(grounds: Grounds, way: [PlaceId], last: PlaceId) -> (Int, Int)? {
  for i in 1..way.size {
    for j in i + 1..way.size {
      next = if j + 1 < way.size { way[j + 1] } else { last }
      forward = grounds.seconds(way[i - 1], way[i]) + grounds.seconds(way[j], next)
      backward = grounds.seconds(way[i - 1], way[j]) + grounds.seconds(way[i], next)
      if backward < forward { return (i, j) }
    }
  }

  none
}

fn stations_for(hunt: Hunt, envelopes: [Envelope]) -> List<Station> {
  // The walk comes to each envelope's place, and comes to no place twice.
  claim every envelope in envelopes { result.any(station => station.place == envelope.leg.from) }
  claim every j, station in result {
    every i in 0..j { result[i].place != station.place }
  }

  // Each place gets the envelopes that belong there, and no others.
  claim every station in result {
    station.envelopes == envelopes.filter(envelope => envelope.leg.from == station.place)
  }

  // The start is one of these, and comes first, since it's the nearest to itself.
  places = Set.of(envelopes.map(envelope => envelope.leg.from)).keys()
  way = tour(hunt.grounds, hunt.start, places, hunt.cake)
  List.filled_by(way.size, index => Station {
    place: way[index],
    walk_seconds: hunt.grounds.seconds(way[max(index - 1, 0)], way[index]),
    envelopes: envelopes.filter(envelope => envelope.leg.from == way[index]),
  })
}

pub fn walk(made: Plan) -> Setup {
  // No team comes to a stop and finds that its next clue isn't there.
  claim every trail in made.trails {
    every leg in trail.legs {
      any station in result.stations {
        station.place == leg.from and holds_clue(station.envelopes, trail, leg)
      }
    }
  }

  hunt = made.hunt
  stations = stations_for(hunt, envelopes_of(made.trails))
  last = stations[stations.size - 1].place
  Setup { stations, seconds_to_cake: hunt.grounds.seconds(last, hunt.cake) }
}

pub fn Envelope.label(self) -> Text { "{@team}, clue {@number} of {@clue_count}" }

// Children read this too, so it names where the slip is found, and never where it leads.
pub fn Envelope.footer(self, hunt: Hunt) -> Text {
  if @leg.from == hunt.start { "hand out at the start" } else { "hidden at {hunt.name(@leg.from)}" }
}

pub fn Setup.instructions(self) -> Text {
  count = @stations.sum(station => station.envelopes.size)
  "You need {count} envelopes, and {stopwatch(@walking_time())} for the walking. Put each slip in "
    + "its own envelope, with the team's name on the outside. Tell the teams to open only their own."
}

fn heading(hunt: Hunt, place: PlaceId, remark: Str) -> Text {
  spot = if hunt.places[place].hiding_spot is some(text) { ", {text}" } else { "" }
  "{hunt.name(place)}{spot} ({remark})"
}

pub fn Station.directions(self, hunt: Hunt) -> Text {
  if @place == hunt.start {
    return "{hunt.name(@place)} (the start). Keep these to hand out:"
  }

  "{heading(hunt, @place, "walk {stopwatch(@walk_seconds)}")}. Hide:"
}

pub fn Setup.last_directions(self, hunt: Hunt) -> Text {
  "{heading(hunt, hunt.cake, "walk {stopwatch(@seconds_to_cake)}")}. Put the cake here."
}
