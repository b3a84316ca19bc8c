// The parents' walk before the party, from the start to the cake, by every place with an envelope.
import ./envelope { Envelope, have_no_double, is_called, is_for_leg, is_needed, needed_envelopes }
import ./grounds { Grounds, PlaceId }
import ./hunt { Hunt }
import ./plan { Plan }
import ./times { stopwatch }

pub data Station {
  place: PlaceId,
  walk_seconds: Int,  // from the station before
  envelopes: List<Envelope>,
}

pub data Setup { stations: List<Station>, seconds_to_cake: Int }

pub fn Setup.walking_time(self) -> Int {
  @stations.sum(station => station.walk_seconds) + @seconds_to_cake
}

// In the order of the walk.
pub fn Setup.envelopes(self) -> List<Envelope> { @stations.flat_map(station => station.envelopes) }

// Puts the places in an order that's quick to walk from `first` to `last`, if not the quickest.
pub fn tour(grounds: Grounds, first: PlaceId, places: [PlaceId], last: PlaceId) -> List<PlaceId> {
  claim is_permutation(result, places)

  var way = copy places, here = first
  for i in 0..way.size {
    invariant is_permutation(way, places)

    nearest = way[i..].find_min_by(place => grounds.seconds(here, place)) else panic("i is in way")
    way.swap(i, i + nearest)
    here = way[i]
  }

  while find_detour(grounds, way, last) is some((i, j)) { way[i..=j].reverse() }

  way
}

// Finds a stretch, after the first place, that would be quicker to walk the other way round.
fn find_detour(grounds: Grounds, way: [PlaceId], last: PlaceId) -> (Int, Int)? {
  for i in 1..way.size {
    for j in i + 1..way.size {
      next = if j + 1 < way.size { way[j + 1] } else { last }
      forward = grounds.seconds(way[i - 1], way[i]) + grounds.seconds(way[j], next)
      backward = grounds.seconds(way[i - 1], way[j]) + grounds.seconds(way[i], next)
      if backward < forward { return (i, j) }
    }
  }

  none
}

fn stations_for(hunt: Hunt, envelopes: [Envelope]) -> List<Station> {
  // The walk takes each envelope to its place, and comes to no place twice or for nothing.
  claim every envelope in envelopes {
    any station in result {
      is_called(hunt, station.place, envelope.place) and station.envelopes.has(envelope)
    }
  }

  claim every j, station in result {
    every i in 0..j { result[i].place != station.place }
  }

  claim every station in result { station.envelopes.size > 0 }

  // Each place gets the envelopes that belong there, and no others.
  claim every station in result {
    station.envelopes
      == envelopes.filter(envelope => is_called(hunt, station.place, envelope.place))
  }

  claim if have_no_double(envelopes) {
    every station in result { have_no_double(station.envelopes) }
  }

  // The start is one of these, and comes first, since it's the nearest to itself.
  names = Set.of(envelopes.map(envelope => envelope.place)).keys()
  places =
    names.map(name => hunt.find_place(name) else panic("a plan's envelopes are in its places"))
  way = tour(hunt.grounds, hunt.start, places, hunt.cake)
  List.filled_by(way.size, index => Station {
    place: way[index],
    walk_seconds: hunt.grounds.seconds(way[max(index - 1, 0)], way[index]),
    envelopes: envelopes.filter(envelope => envelope.place == hunt.name(way[index])),
  })
}

pub fn walk(made: Plan) -> Setup {
  // No team comes to a stop and finds that its next clue isn't there.
  claim every trail in made.trails {
    every index, leg in trail.legs {
      any station in result.stations {
        station.place == leg.from
          and any envelope in station.envelopes { is_for_leg(envelope, made.hunt, trail, index) }
      }
    }
  }

  // There's no stray envelope. Each is one of those clues, in its own place and rightly labeled.
  claim every station in result.stations {
    every envelope in station.envelopes {
      is_called(made.hunt, station.place, envelope.place) and is_needed(envelope, made)
    }
  }

  // No place is listed twice, and no team finds two envelopes at one. So no clue is hidden twice.
  claim result.stations.all_distinct(station => station.place)
  claim every station in result.stations {
    station.envelopes.all_distinct(envelope => envelope.team)
  }

  // The parents aren't sent anywhere for nothing, and hide nothing with the cake.
  claim every station in result.stations {
    station.envelopes.size > 0 and station.place != made.hunt.cake
  }

  hunt = made.hunt
  envelopes = needed_envelopes(made)
  stations = stations_for(hunt, envelopes)
  last = stations[stations.size - 1].place
  Setup { stations, seconds_to_cake: hunt.grounds.seconds(last, hunt.cake) }
}

pub fn Setup.instructions(self) -> Text {
  count = @stations.sum(station => station.envelopes.size)
  "You need {count} envelopes, and {stopwatch(@walking_time())} for the walking. Put each slip in "
    + "its own envelope, with the team's name on the outside. Tell the teams to open only their own."
}

pub fn heading(hunt: Hunt, place: PlaceId, remark: Str) -> Text {
  spot = if hunt.places[place].hiding_spot is some(text) { ", {text}" } else { "" }
  "{hunt.name(place)}{spot} ({remark})"
}

pub fn Station.directions(self, hunt: Hunt) -> Text {
  if @place == hunt.start {
    return "{hunt.name(@place)} (the start). Keep these to hand out:"
  }

  "{heading(hunt, @place, "walk {stopwatch(@walk_seconds)}")}. Hide:"
}

pub fn Setup.last_directions(self, hunt: Hunt) -> Text {
  "{heading(hunt, hunt.cake, "walk {stopwatch(@seconds_to_cake)}")}. Put the cake here."
}
