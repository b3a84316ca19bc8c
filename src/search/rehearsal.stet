// Builds trails by playing the hunt through at random, with each team avoiding the others as it
// goes.
import random { Rng }
import ../flaws { Route }
import ../grounds { PlaceId }
import ../hunt { Hunt }
import ./costs { Costs }
import ./moves { overshoots }

// Adds one of `choices` that the team can get to without passing the cake, and where it meets
// nobody.
fn extended(
  hunt: Hunt,
  route: Route,
  choices: [PlaceId],
  routes: [Route],
  edit rng: Rng,
) -> Route? {
  from = route.stops.last() else hunt.start
  var places = choices.filter(place => {
    not route.stops_at(place) and not hunt.grounds.passes(from, place, via: hunt.cake)
  })

  while not places.is_empty() {
    place = places.swap_remove(rng.below(places.size))
    longer = Route(hunt, route.team, route.stops + [place])
    if overshoots(hunt, longer, hunt.length) { continue }
    if not routes.any(other => other.team != route.team and longer.meets(other, place, hunt.gap)) {
      return longer
    }
  }

  none
}

// It always sends on the team with the shortest trail, until that fills the time or has nowhere to
// go. `choices` has each team's possible stops. Returns none if a team is left with no stop at all.
pub fn rehearse(hunt: Hunt, choices: [List<PlaceId>], edit rng: Rng) -> List<Route>? {
  var routes = List.filled_by(hunt.teams.size, team => Route(hunt, team, []))
  for team in 0..routes.size {
    routes[team] = try extended(hunt, routes[team], choices[team], routes, edit rng)
  }

  loop {
    team = routes.find_min_by(route => route.finish) else panic("a hunt has a team")
    if routes[team].finish >= hunt.length { return routes }
    routes[team] = extended(hunt, routes[team], choices[team], routes, edit rng) else return routes
  }
}

// The cheapest of `count` rehearsals.
pub fn best_rehearsal(
  hunt: Hunt,
  choices: [List<PlaceId>],
  costs: Costs,
  count: Int,
  edit rng: Rng,
) -> List<Route>? {
  var best: List<Route>? = none, lowest_cost = Int.max_value()
  for _ in 0..count {
    routes = rehearse(hunt, choices, edit rng) else continue
    cost = costs.total_score(routes).cost
    if cost < lowest_cost {
      best = routes
      lowest_cost = cost
    }
  }

  best
}
