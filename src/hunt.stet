// All that the parents have said about a hunt.
import ./grounds { Grounds, PlaceId, Seconds }
import ./riddle { wording }
import ./times { stopwatch }

// A higher level is harder to read. The scale is the parents' own.
pub type Level = Size

pub table Pace | percent_of_time: Int {
  slow         | 150
  normal       | 100
  fast         | 75
}

pub data Team {
  name: Text,
  level: Level,
  pace: Pace,
  clue_time: Seconds,  // to find an envelope, read the riddle and solve it
}

pub data Riddle { level: Level, lines: List<Text> }

pub data Place {
  name: Text,
  hiding_spot: Text? = none,
  riddles: List<Riddle> = [],   // Their answer is this place.
  extra_time: Seconds? = none,  // for any team that stops here, on top of its clue time
}

pub data Hunt {
  title: Text,
  teams: List<Team>,
  places: List<Place>,
  grounds: Grounds,
  start: PlaceId,
  cake: PlaceId,
  length: Seconds,         // how long the teams should be busy
  finish_within: Seconds,  // the most from the first finish to the last
  gap: Seconds,            // the least from one team leaving a stop to the next arriving
}

// No riddle is under two places, at any level. The lines are compared as well as their wording, so
// that this still says something if `wording` is wrong.
spec fn riddles_have_one_answer(places: [Place]) -> Bool {
  every i, here in places {
    every j, there in places {
      every one in here.riddles {
        every other in there.riddles {
          i == j or (one.lines != other.lines and wording(one.lines) != wording(other.lines))
        }
      }
    }
  }
}

// A riddle means one place, and a name on the printout means one team or one place.
pub spec fn Hunt.is_unambiguous(self) -> Bool {
  riddles_have_one_answer(@places)
    and @teams.all_distinct(team => team.name)
    and @places.all_distinct(place => place.name)
}

// The level of the hardest riddle here that the team can read, or none if it can't read any.
pub fn Place.best_level(self, team: Team) -> Level? {
  @riddles.map(riddle => riddle.level).filter(level => level <= team.level).max()
}

pub fn Hunt.name(self, place: PlaceId) -> Str { @places[place].name }

// How a trail lists a place that the team is sent to.
pub fn Hunt.name_on_trail(self, place: PlaceId) -> Text {
  if place == @cake { return "{@name(place)} (the cake)" }

  extra = @places[place].extra_time else return "{@name(place)}"
  "{@name(place)} ({stopwatch(extra)} extra)"
}

// `name` has to be spelled just as the hunt spells it.
pub fn Hunt.find_place(self, name: Str) -> PlaceId? {
  @places.find_where(place => place.name == name)
}

// Whether a team's finish is within a tenth of the length that was asked for.
pub fn Hunt.is_about_the_length(self, finish: Int) -> Bool {
  (finish - @length).abs() * 10 <= @length
}

// The hiding places that are out of the cake's sight, and have a riddle that the team can read.
pub fn Hunt.suitable_places(self, team: Team) -> List<PlaceId> {
  var suitable = List<PlaceId>()
  for id, place in @places {
    if id == @start or id == @cake or @grounds.seen_from(@cake).has(id) { continue }
    if place.best_level(team) is not none { suitable.push(id) }
  }

  suitable
}

// The suitable places that the team can get to without passing the cake, either straight from the
// start or by way of other stops.
pub fn Hunt.possible_stops(self, team: Team) -> List<PlaceId> {
  suitable = @suitable_places(team)
  var reached = Set<PlaceId>(), to_explore: List<PlaceId> = [@start]
  while to_explore.pop() is some(from) {
    for to in suitable {
      if not @grounds.passes(from, to, via: @cake) and reached.add(to) { to_explore.push(to) }
    }
  }

  suitable.filter(place => reached.has(place))
}

// The seconds that the parents listed as the place's extra time, or 0 if they listed none.
pub spec fn listed_extra(hunt: Hunt, place: PlaceId) -> Int {
  if place < hunt.places.size and hunt.places[place].extra_time is some(extra) { extra } else { 0 }
}

// From the team's arrival at a stop until it walks on.
pub fn Hunt.time_at_stop(self, team: Team, stop: PlaceId) -> Int {
  claim result == team.clue_time + listed_extra(self, stop)

  Int(team.clue_time) + (@places[stop].extra_time else 0)
}

pub fn Hunt.walking_time(self, team: Team, from: PlaceId, to: PlaceId) -> Int {
  // It's the quickest way's time, half as long again if slow and three quarters if fast, rounded
  // up.
  spec normal = @grounds.seconds(from, to)
  claim match team.pace {
    :slow => 2 * (result - 1) < 3 * normal <= 2 * result
    :normal => result == normal
    :fast => 4 * (result - 1) < 3 * normal <= 4 * result
  }

  (@grounds.seconds(from, to) * team.pace.percent_of_time).ceil_div(100)
}
