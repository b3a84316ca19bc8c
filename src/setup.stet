// The parents' walk before the party, from the start to the cake, by every place with an envelope.
import ./grounds { Grounds, PlaceId }
import ./hunt { Hunt }
import ./plan { Plan }
import ./times { stopwatch }
import ./trail { Leg, Trail }

// It's hidden at `leg.from`, and holds `leg.riddle`. A team's first clue is number 1.
pub data Envelope { team: Text, number: Int, clue_count: Int, leg: Leg }

pub data Station {
  place: PlaceId,
  walk_seconds: Int,  // from the station before
  envelopes: List<Envelope>,
}

pub data Setup { stations: List<Station>, seconds_to_cake: Int }

pub fn Setup.walking_time(self) -> Int {
  @stations.sum(station => station.walk_seconds) + @seconds_to_cake
}

fn envelopes_of(trail: Trail) -> List<Envelope> {
  List.filled_by(trail.legs.size, index => Envelope {
    team: trail.team.name,
    number: index + 1,
    clue_count: trail.legs.size,
    leg: trail.legs[index],
  })
}

// Returns a short way from `first` to `last` by all of `between`, though it may not be the
// shortest.
fn tour(grounds: Grounds, first: PlaceId, between: [PlaceId], last: PlaceId) -> List<PlaceId> {
  var way: List<PlaceId> = [first], left = copy between
  while left.find_min_by(place => grounds.seconds(way[way.size - 1], place)) is some(nearest) {
    way.push(left.remove(nearest))
  }

  way.push(last)
  while reverse_detours(grounds, edit way) {}
  way
}

// Turns around each stretch that's quicker to walk the other way, and says whether there was one.
fn reverse_detours(grounds: Grounds, edit way: [PlaceId]) -> Bool {
  var is_shorter = false
  for i in 1..way.size - 1 {
    for j in i + 1..way.size - 1 {
      forward = grounds.seconds(way[i - 1], way[i]) + grounds.seconds(way[j], way[j + 1])
      backward = grounds.seconds(way[i - 1], way[j]) + grounds.seconds(way[i], way[j + 1])
      if backward < forward {
        way[i..=j].reverse()
        is_shorter = true
      }
    }
  }

  is_shorter
}

pub fn walk(made: Plan) -> Setup {
  hunt = made.hunt
  envelopes = made.trails.flat_map(trail => envelopes_of(trail))
  stops = Set.of(made.trails.flat_map(trail => trail.legs_to_stops().map(leg => leg.to)))
  way = tour(hunt.grounds, hunt.start, stops.keys(), hunt.cake)

  var stations = List<Station>(), previous = hunt.start
  for place in way[..way.size - 1] {
    stations.push(Station {
      place,
      walk_seconds: hunt.grounds.seconds(previous, place),
      envelopes: envelopes.filter(envelope => envelope.leg.from == place),
    })

    previous = place
  }

  Setup { stations, seconds_to_cake: hunt.grounds.seconds(previous, hunt.cake) }
}

pub fn Envelope.label(self) -> Text { "{@team}, clue {@number} of {@clue_count}" }

// Children read this too, so it names where the slip is found, and never where it leads.
pub fn Envelope.footer(self, hunt: Hunt) -> Text {
  if @leg.from == hunt.start { "hand out at the start" } else { "hidden at {hunt.name(@leg.from)}" }
}

pub fn Setup.instructions(self) -> Text {
  count = @stations.sum(station => station.envelopes.size)
  "You need {count} envelopes, and {stopwatch(@walking_time())} for the walking. Put each slip in "
    + "its own envelope, with the team's name on the outside. Tell the teams to open only their own."
}

fn heading(hunt: Hunt, place: PlaceId, remark: Str) -> Text {
  spot = if hunt.places[place].hiding_spot is some(text) { ", {text}" } else { "" }
  "{hunt.name(place)}{spot} ({remark})"
}

pub fn Station.directions(self, hunt: Hunt) -> Text {
  if @place == hunt.start {
    return "{hunt.name(@place)} (the start). Keep these to hand out:"
  }

  "{heading(hunt, @place, "walk {stopwatch(@walk_seconds)}")}. Hide:"
}

pub fn Setup.last_directions(self, hunt: Hunt) -> Text {
  "{heading(hunt, hunt.cake, "walk {stopwatch(@seconds_to_cake)}")}. Put the cake here."
}
