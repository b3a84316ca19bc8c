// The trails that a search begins with, and the small changes that it makes to them.
import random { Rng }
import ../flaws { Route, TeamId }
import ../grounds { PlaceId, Seconds }
import ../hunt { Hunt }
import ../old_trail { OldTrail }

pub type Moves {
  pub readonly choices: List<List<PlaceId>>,  // each team's possible stops
  old_trails: [OldTrail],
  hunt: read Hunt,
}

// A repair has an old trail for each team, and some of its changes bring back those clues.
pub fn Moves.new(hunt: Hunt, old_trails: [OldTrail] = []) -> Moves {
  Moves { choices: hunt.teams.map(team => hunt.possible_stops(team)), old_trails, hunt }
}

// The extra times of the teams' possible stops.
pub fn Moves.extra_times(self) -> List<Seconds> {
  @choices.flat_map(stops => stops.filter_map(stop => @hunt.places[stop].extra_time))
}

// Takes away the stops with this much extra time or more, unless a team has no others.
pub fn Moves.lock_slow_stops(edit self, limit: Seconds) {
  for edit stops in @choices {
    quicker = stops.filter(stop => (@hunt.places[stop].extra_time else 0) < limit)
    if not quicker.is_empty() { stops = quicker }
  }
}

// Whether the route's last stop is a slow one that takes it well past the aim. A search mustn't
// begin with those. If every team had one, none could drop it without finishing far ahead.
pub fn overshoots(hunt: Hunt, route: Route, aim: Int) -> Bool {
  last = route.stops.last() else return false
  hunt.places[last].extra_time is not none and route.finish > aim + aim / 10
}

// Random stops, just enough of them to reach the aim, or just one if there's no aim.
pub fn Moves.first_route(self, team: TeamId, aim: Int?, edit rng: Rng) -> Route {
  var stops = @choices[team]
  rng.shuffle(edit stops)
  wanted = aim else return Route(@hunt, team, [stops[0]])
  var route = Route(@hunt, team, [])
  for stop in stops {
    longer = Route(@hunt, team, route.stops + [stop])
    if overshoots(@hunt, longer, wanted) { continue }
    if longer.finish >= wanted { return longer }
    route = longer
  }

  if route.stops.is_empty() { Route(@hunt, team, [stops[0]]) } else { route }
}

// Returns the route's stops with one random change. They never repeat, and there's at least one.
pub fn Moves.changed_stops(self, route: Route, edit rng: Rng) -> List<PlaceId> {
  if not @old_trails.is_empty() and rng.below(5) == 0 {
    if @partly_restored_stops(route, edit rng) is some(restored) { return restored }
  }

  var stops = route.stops
  first = rng.below(stops.size)
  second = rng.below(stops.size)
  place = rng.choice(@choices[route.team]) else panic("every team has a possible stop")
  is_new = not route.stops_at(place)
  match rng.below(5) {
    0 if is_new => stops.insert(rng.below(stops.size + 1), place)
    1 if is_new => stops[first] = place
    2 if stops.size > 1 => _ = stops.remove(first)
    3 => stops[min(first, second)..=max(first, second)].reverse()
    4 => {
      moved = stops.remove(first)
      stops.insert(second, moved)
    }
    else => stops.swap(first, second)
  }

  stops
}

// Makes `place` the stop at `index`, if the team can have such a stop. If the trail has it
// elsewhere, the two stops change places.
fn Moves.put_stop(self, team: TeamId, edit stops: List<PlaceId>, index: Int, place: PlaceId) {
  if not (0 <= index < stops.size and @choices[team].has(place)) { return }
  if stops.find(place) is some(other) { stops.swap(index, other) } else { stops[index] = place }
}

// Brings back the team's old count of clues, and as much as it can of the old clues from `first` up
// to `end`. Returns none if there are too few places for that count, or it leaves no stop.
fn Moves.restored_stops(self, route: Route, first: Int, end: Int, edit rng: Rng) -> List<PlaceId>? {
  envelopes = @old_trails[route.team].envelopes
  choices = @choices[route.team]
  count = envelopes.size - 1
  if count < 1 or count > choices.size { return none }

  var stops = route.stops
  stops.truncate(count)
  while stops.size < count { stops.push_unique(choices[rng.below(choices.size)]) }

  for index in first..end {
    envelope = envelopes[index] else continue
    @put_stop(route.team, edit stops, index - 1, envelope.from)
    @put_stop(route.team, edit stops, index, envelope.to)
  }

  stops
}

// Brings back one old clue, a run of them, or all of them.
fn Moves.partly_restored_stops(self, route: Route, edit rng: Rng) -> List<PlaceId>? {
  count = @old_trails[route.team].envelopes.size
  if count == 0 { return none }
  if count != route.stops.size + 1 { return @restored_stops(route, 0, count, edit rng) }

  first = rng.below(count)
  @restored_stops(route, first, first + 1 + rng.below(rng.below(count - first) + 1), edit rng)
}

// The old trails, with random stops in place of those that are gone.
pub fn Moves.old_routes(self, aim: Int?, edit rng: Rng) -> List<Route> {
  List.filled_by(@hunt.teams.size, team => {
    route = @first_route(team, aim, edit rng)
    stops = @restored_stops(route, 0, @old_trails[team].envelopes.size, edit rng) else return route
    Route(@hunt, team, stops)
  })
}
