// One try at good trails, by simulated annealing: it keeps making a small change to one team's
// stops, and grows less and less willing to keep a change for the worse.
import random { Rng }
import ../flaws { Route, TeamId, routes_for }
import ../grounds { PlaceId }
import ../hunt { Hunt }
import ../old_trail { OldTrail }
import ./costs { Costs, Hidden, Score }
import ./moves { Moves }

pub const first_temperature = 10_000.0
const last_temperature = 10.0

// What a try found, which is a list of stops for each team.
pub data Draft { stops: List<List<PlaceId>>, score: Score }

pub fn Draft.keep_the_better(edit self, take other: Draft) {
  if other.score.is_better_than(@score) { self = other }
}

pub fn Draft.keeps_the_rules(self) -> Bool { @score.broken_rules == 0 }

pub fn Draft.routes(self, hunt: Hunt) -> List<Route> { routes_for(hunt, @stops) }

// No change may move a team's finish out of these times, or leave fewer envelopes than `min_kept`.
pub data Limits { earliest: Int = 0, latest: Int = Int.max_value(), min_kept: Int = 0 }

pub data Search { hunt: read Hunt, costs: Costs, moves: Moves }

// It aims for the hunt's length, and ignores sight. A repair has an old trail for each team.
pub fn Search.new(hunt: Hunt, old_trails: [OldTrail] = []) -> Search {
  moves = Moves(hunt, old_trails)
  var costs = Costs(hunt, moves.choices)
  if not old_trails.is_empty() { costs.hidden = Hidden { old_trails } }

  Search { hunt, costs, moves }
}

pub fn Search.aiming_for(self, aim: Int?) -> Search {
  var search = copy self
  search.costs.aim = aim
  search
}

pub fn Search.with_strictness(self, strictness: Int) -> Search {
  var search = copy self
  search.costs.strictness = strictness
  search
}

// Scores the stops afresh, so that drafts from searches with different costs can be compared.
pub fn Search.draft(self, take stops: List<List<PlaceId>>) -> Draft {
  score = @costs.total_score(routes_for(@hunt, stops))
  Draft { stops, score }
}

// Begins with random trails.
pub fn Search.anneal(self, changes: Int, edit rng: Rng, hottest: F64 = first_temperature) -> Draft {
  routes = List.filled_by(@hunt.teams.size, team => @moves.first_route(team, @costs.aim, edit rng))
  @anneal_from(routes, changes, edit rng, hottest)
}

// Returns the best trails that it came by, which may be those that it began with.
pub fn Search.anneal_from(
  self,
  take first_routes: List<Route>,
  changes: Int,
  edit rng: Rng,
  hottest: F64 = first_temperature,
  coolest: F64 = last_temperature,
  limits: Limits = Limits {},
) -> Draft {
  var routes = first_routes, total = @costs.total_score(routes)
  var best = Draft { stops: routes.map(route => route.stops), score: total }
  var temperature = hottest
  cooling = (coolest / hottest).pow(1.0 / F64(changes))
  for _ in 0..changes {
    temperature *= cooling
    team: TeamId = rng.below(routes.size)
    changed = Route(@hunt, team, @moves.changed_stops(routes[team], edit rng))
    if not (limits.earliest <= changed.finish <= limits.latest) { continue }

    before = @costs.score(routes[team], routes)
    after = @costs.score(changed, routes)
    if total.kept + after.kept - before.kept < limits.min_kept { continue }
    if rng.float() >= (F64(before.cost - after.cost) / temperature).exp() { continue }

    routes[team] = changed
    total.broken_rules += after.broken_rules - before.broken_rules
    total.kept += after.kept - before.kept
    total.cost += after.cost - before.cost
    if total.is_better_than(best.score) {
      best = Draft { stops: routes.map(route => route.stops), score: total }
    }
  }

  best
}
