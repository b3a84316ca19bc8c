// Finds what's wrong, or less than ideal, in trails that are being tried. The search weighs these
// flaws, and the parents are told of any that remain. The rules themselves are enforced in
// plan.stet.
import ./grounds { PlaceId }
import ./hunt { Hunt }
import ./times { stopwatch }

// A position in the hunt's list of teams.
pub type TeamId = Size

data Step { from: PlaceId, to: PlaceId, arrives: Int, leaves: Int }

// A trail's timetable with no riddles, which is quick to make and to compare with another.
pub type Route {
  pub readonly team: TeamId,
  pub readonly stops: List<PlaceId>,
  pub readonly finish: Int,
  steps: List<Step>,    // one for each stop
  step_at: List<u32?>,  // by place
}

pub fn Route.new(hunt: Hunt, team: TeamId, take stops: List<PlaceId>) -> Route {
  members = hunt.teams[team]
  var steps = List<Step>(), step_at = List<u32?>.filled(hunt.places.size, none)
  var from = hunt.start, leaves: Int = members.clue_time
  steps.reserve(stops.size)
  for index, to in stops {
    arrives = leaves + hunt.walking_time(members, from, to)
    leaves = arrives + hunt.time_at_stop(members, to)
    steps.push(Step { from, to, arrives, leaves })
    step_at[to] = u32(index)
    from = to
  }

  finish = leaves + hunt.walking_time(members, from, hunt.cake)
  Route { team, stops, finish, steps, step_at }
}

// `stops` has a list of stops for each team.
pub fn routes_for(hunt: Hunt, stops: [List<PlaceId>]) -> List<Route> {
  List.filled_by(stops.size, team => Route(hunt, team, stops[team]))
}

pub fn Route.stops_at(self, place: PlaceId) -> Bool { @step_at[place] is not none }

fn Route.step_to(self, place: PlaceId) -> Step? { @steps[try @step_at[place]] }

// By how much two teams' stays at one stop are too close together. It's positive if they meet.
fn seconds_too_close(one: Step, other: Step, gap: Int) -> Int {
  min(one.leaves - other.arrives, other.leaves - one.arrives) + gap
}

pub fn Route.meets(self, other: Route, place: PlaceId, gap: Int) -> Bool {
  @step_to(place) is some(ours)
    and other.step_to(place) is some(theirs)
    and seconds_too_close(ours, theirs, gap) > 0
}

pub data Pair { one: TeamId, other: TeamId }

pub type Flaw =
  | passes_cake(team: TeamId, from: PlaceId, to: PlaceId)
  | shared_stop(teams: Pair, place: PlaceId, seconds_short: Int)
  | uneven(teams: Pair, seconds_over: Int)
  | glimpse(team: TeamId, lookout: PlaceId, to: PlaceId)
  | same_walk(teams: Pair, from: PlaceId, to: PlaceId)
  | in_sight(teams: Pair, here: PlaceId, there: PlaceId, at: Int)

pub fn Flaw.breaks_a_rule(self) -> Bool {
  match self {
    :passes_cake(_, _, _) | :shared_stop(_, _, _) | :uneven(_, _) => true
    :glimpse(_, _, _) | :same_walk(_, _, _) | :in_sight(_, _, _, _) => false
  }
}

pub fn find_own(hunt: Hunt, route: Route, found: fn(Flaw)) {
  for step in route.steps {
    if hunt.grounds.passes(step.from, step.to, via: hunt.cake) {
      found(:passes_cake(route.team, step.from, step.to))
      continue
    }

    // The start may be in sight of the cake, but no choice of trail could help that.
    for lookout in hunt.grounds.seen_from(hunt.cake) {
      if lookout != step.from and hunt.grounds.passes(step.from, step.to, via: lookout) {
        found(:glimpse(route.team, lookout, step.to))
        break
      }
    }
  }
}

// Gives each place where the other team can be seen from this step's stop, and from what time.
fn find_seen(hunt: Hunt, step: Step, other: Route, found: fn(PlaceId, Int)) {
  for there in hunt.grounds.seen_from(step.to) {
    theirs = other.step_to(there) else continue
    at = max(step.arrives, theirs.arrives)
    if at < min(step.leaves, theirs.leaves) { found(there, at) }
  }
}

pub fn find_between(
  hunt: Hunt,
  one: Route,
  other: Route,
  found: fn(Flaw),
  with_sight: Bool = true,
) {
  teams = Pair { one: one.team, other: other.team }
  for step in one.steps {
    if other.step_to(step.to) is some(theirs) {
      seconds_short = seconds_too_close(step, theirs, hunt.gap)
      if seconds_short > 0 { found(:shared_stop(teams, step.to, seconds_short)) }
      if theirs.from == step.from { found(:same_walk(teams, step.from, step.to)) }
    }

    if with_sight {
      find_seen(hunt, step, other, (there, at) => found(:in_sight(teams, step.to, there, at)))
    }
  }

  if one.stops.last() is some(last) and other.stops.last() == last {
    found(:same_walk(teams, last, hunt.cake))
  }

  seconds_over = (one.finish - other.finish).abs() - hunt.finish_within
  if seconds_over > 0 { found(:uneven(teams, seconds_over)) }
}

// The quicker way to count a hunt's `in_sight` flaws. Where there are many sight lines, that's by a
// table of whether each place is in sight of each other.
pub type Sight = by_lines | by_table(List<List<Bool>>)

pub fn Sight.new(hunt: Hunt) -> Sight {
  if hunt.grounds.sight_lines.size < hunt.places.size { return :by_lines }

  var sees = List.filled(hunt.places.size, List.filled(hunt.places.size, false))
  for here in 0..sees.size {
    for there in hunt.grounds.seen_from(here) { sees[here][there] = true }
  }

  :by_table(sees)
}

fn sightings_by_lines(hunt: Hunt, one: Route, routes: [Route]) -> Int {
  var count = 0
  for step in one.steps {
    if hunt.grounds.seen_from(step.to).is_empty() { continue }
    for other in routes {
      if other.team != one.team {
        find_seen(hunt, step, other, (_, _) => { count += 1 })
      }
    }
  }

  count
}

// This goes through both routes together in order of time, so it takes no longer however many
// places are in sight.
fn sightings_by_table(sees: [List<Bool>], one: Route, other: Route) -> Int {
  var count = 0, ours = 0, theirs = 0
  while ours < one.steps.size and theirs < other.steps.size {
    (here, there) = (one.steps[ours], other.steps[theirs])
    if sees[here.to][there.to] and seconds_too_close(here, there, gap: 0) > 0 { count += 1 }
    if here.leaves < there.leaves { ours += 1 } else { theirs += 1 }
  }

  count
}

// The count of `in_sight` flaws between one route and those of the other teams.
pub fn Sight.sightings(self, hunt: Hunt, one: Route, routes: [Route]) -> Int {
  match self {
    :by_lines => sightings_by_lines(hunt, one, routes)
    :by_table(sees) => routes.sum(other => if other.team == one.team {
      0
    } else {
      sightings_by_table(sees, one, other)
    })
  }
}

// `stops` has a list of stops for each team.
pub fn find_all(hunt: Hunt, stops: [List<PlaceId>]) -> List<Flaw> {
  routes = routes_for(hunt, stops)
  var flaws = List<Flaw>()
  for team, route in routes {
    find_own(hunt, route, flaw => flaws.push(flaw))
    for other in routes[team + 1..] { find_between(hunt, route, other, flaw => flaws.push(flaw)) }
  }

  flaws
}

fn Pair.names(self, hunt: Hunt) -> Text { "{hunt.teams[@one].name} and {hunt.teams[@other].name}" }

pub fn Flaw.describe(self, hunt: Hunt) -> Text {
  match self {
    :passes_cake(team, from, to) =>
      "{hunt.teams[team].name} would pass the cake between {hunt.name(from)} and {hunt.name(to)}."
    :shared_stop(teams, place, _) => "{teams.names(hunt)} would meet at {hunt.name(place)}."
    :uneven(teams, over) =>
      "{teams.names(hunt)} would finish {stopwatch(hunt.finish_within + over)} apart."
    :glimpse(team, lookout, to) => "{hunt.teams[team].name} may see the cake from {hunt.name(lookout)} on the way to {hunt.name(to)}."
    :same_walk(teams, from, to) =>
      "{teams.names(hunt)} both go from {hunt.name(from)} to {hunt.name(to)}."
    :in_sight(teams, here, there, at) => "{teams.names(hunt)} can see each other at {stopwatch(at)}, from {hunt.name(here)} and {hunt.name(there)}."
  }
}

const max_flaws_listed = 8

// A long list is cut short.
pub fn describe_all(hunt: Hunt, found: [Flaw]) -> List<Text> {
  var lines = found.first_items(max_flaws_listed).map(flaw => flaw.describe(hunt))
  if found.size > lines.size { lines.push("And {found.size - lines.size} more like these.") }

  lines
}
