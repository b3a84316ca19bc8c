// Looks for good trails by simulated annealing: it keeps making a small change to one team's stops,
// and grows less and less willing to keep a change for the worse.
import random { Rng }
import ./flaws { Route, Sight, TeamId }
import ./grounds { PlaceId }
import ./hunt { Hunt }
import ./old_trail { OldTrail }
import ./search/costs { Costs, Hidden, Score }
import ./search/moves { Moves }
import ./search/rehearsal { best_rehearsal }

part search_repair, search_sight

const first_temperature = 10_000.0
const last_temperature = 10.0
const usual_changes_per_team = 50_000

// The first tries aim for the full length, and the best of them wins. Where there's little room,
// they can fill the time more cheaply by breaking a rule. So until one fills it and keeps the
// rules, more tries follow in which a broken rule costs several times as much.
const full_length_tries = 3
const stricter_factors = [3, 4, 5, 8]

// Where teams have to queue for a door, few trails keep the rules, and no small change leads from a
// short one to a long one. So one more try begins with the best of many rehearsals. It's cool and
// strict enough to improve on those trails without losing them.
const changes_per_rehearsal = 100  // so a search with fewer changes per team has fewer of these
const rehearsed_temperature = 1000.0
const rehearsed_strictness = 3

// The tries so far keep much the same slow stops that they begin with. The only good trails may
// have others, so a hunt with slow stops then gets some hotter tries.
const slow_stop_tries = 3

// If none keeps the rules, each later try aims for a shorter hunt, which leaves more room, and then
// one takes any length at all.
const shorter_percents = [80, 60, 40, 20]

// Where some team has to take a slow stop or a long walk, the others need time to match it. So last
// come many quick tries that ignore the length. They aim for the time that the teams need for one
// stop each, and then for more and more, up to three times that.
const longer_tries = 200
const longer_try_fraction = 50  // Each has one in this many of the usual changes.

type Search {
  hunt: read Hunt,
  costs: Costs,
  moves: Moves,
  span: Span? = none,  // No change may move a team's finish out of this.
  min_kept: Int = 0,   // No change may leave fewer envelopes than this.
}

fn Search.new(hunt: Hunt, aim: Int?, strictness: Int = 1) -> Search {
  moves = Moves(hunt)
  var costs = Costs(hunt, moves.choices)
  costs.aim = aim
  costs.strictness = strictness
  Search { hunt, costs, moves }
}

data Draft { stops: List<List<PlaceId>>, score: Score }

fn routes_for(hunt: Hunt, stops: [List<PlaceId>]) -> List<Route> {
  List.filled_by(stops.size, team => Route(hunt, team, stops[team]))
}

fn Draft.finishes(self, hunt: Hunt) -> List<Int> {
  routes_for(hunt, @stops).map(route => route.finish)
}

// Whether it keeps the rules and fills the time.
fn Draft.is_good_enough(self, hunt: Hunt) -> Bool {
  @score.broken_rules == 0
    and @finishes(hunt).all(finish => finish > hunt.length or hunt.is_about_the_length(finish))
}

// Whether it keeps the rules, and is neither too short nor too long.
fn Draft.is_on_time(self, hunt: Hunt) -> Bool {
  @score.broken_rules == 0 and @finishes(hunt).all(finish => hunt.is_about_the_length(finish))
}

// Hot enough for one team to add or drop the slowest stop, though that leaves it far from the
// others for a while. It's none if no team can have a slow stop.
fn Search.slow_stop_temperature(self) -> F64? {
  longest = try @moves.extra_times().max()
  first_temperature * F64(@costs.leg_time + longest) / F64(@costs.leg_time)
}

fn Search.anneal(self, changes: Int, edit rng: Rng, hottest: F64 = first_temperature) -> Draft {
  routes = List.filled_by(@hunt.teams.size, team => @moves.first_route(team, @costs.aim, edit rng))
  @anneal_from(routes, hottest, changes, edit rng)
}

fn Search.anneal_from(
  self,
  take first_routes: List<Route>,
  hottest: F64,
  changes: Int,
  edit rng: Rng,
  coolest: F64 = last_temperature,
) -> Draft {
  var routes = first_routes, total = @costs.total_score(routes)
  var best = Draft { stops: routes.map(route => route.stops), score: total }
  var temperature = hottest
  cooling = (coolest / hottest).pow(1.0 / F64(changes))
  for _ in 0..changes {
    temperature *= cooling
    team: TeamId = rng.below(routes.size)
    changed = Route(@hunt, team, @moves.changed_stops(routes[team], edit rng))
    if @span is some(span) and not span.has(changed.finish) { continue }

    before = @costs.score(routes[team], routes)
    after = @costs.score(changed, routes)
    if total.kept + after.kept - before.kept < @min_kept { continue }
    if rng.float() >= (F64(before.cost - after.cost) / temperature).exp() { continue }

    routes[team] = changed
    total.broken_rules += after.broken_rules - before.broken_rules
    total.kept += after.kept - before.kept
    total.cost += after.cost - before.cost
    if total.is_better_than(best.score) {
      best = Draft { stops: routes.map(route => route.stops), score: total }
    }
  }

  best
}

// About when the last team would finish, if each had just one stop and no two had the same.
fn Search.time_for_one_stop(self) -> Int {
  times = List.filled_by(@hunt.teams.size, team => {
    finishes = @moves.choices[team].map(stop => Route(@hunt, team, [stop]).finish).sorted()
    finishes[min(@hunt.teams.size, finishes.size) - 1]
  })

  times.max() else panic("a hunt has a team")
}

// The first trails of the longer tries that keep the rules.
fn Search.longer_routes(self, changes: Int, edit rng: Rng) -> List<Route>? {
  shortest = @time_for_one_stop()
  var search = copy self
  for at in 0..longer_tries {
    search.costs.aim = shortest + 2 * shortest * at / longer_tries
    draft = search.anneal(changes / longer_try_fraction, edit rng)
    if draft.score.broken_rules == 0 { return routes_for(@hunt, draft.stops) }
  }

  none
}

// The trails that the hunt would get if no stops were in sight of each other.
fn find_ignoring_sight(hunt: Hunt, seed: Int, changes_per_team: Size) -> Draft {
  var rng = random.new(seed)
  changes = changes_per_team * hunt.teams.size
  full_length = Search(hunt, hunt.length)
  var best = full_length.anneal(changes, edit rng)
  for _ in 1..full_length_tries {
    draft = full_length.anneal(changes, edit rng)
    if draft.score.is_better_than(best.score) { best = draft }
  }

  for strictness in stricter_factors {
    if best.is_good_enough(hunt) { break }
    draft = Search(hunt, hunt.length, strictness).anneal(changes, edit rng)
    if draft.score.is_better_than(best.score) { best = draft }
  }

  if not best.is_good_enough(hunt) {
    strict = Search(hunt, hunt.length, rehearsed_strictness)
    count = changes_per_team / changes_per_rehearsal
    if best_rehearsal(hunt, strict.moves.choices, strict.costs, count, edit rng) is some(routes) {
      draft = strict.anneal_from(routes, rehearsed_temperature, changes, edit rng)
      if draft.score.is_better_than(best.score) { best = draft }
    }
  }

  for _ in 0..slow_stop_tries {
    if best.is_good_enough(hunt) { break }
    hottest = full_length.slow_stop_temperature() else break
    draft = full_length.anneal(changes, edit rng, hottest)
    if draft.score.is_better_than(best.score) { best = draft }
  }

  for percent in shorter_percents {
    if best.score.broken_rules == 0 { break }
    best = Search(hunt, hunt.length * percent / 100).anneal(changes, edit rng)
  }

  if best.score.broken_rules > 0 { best = Search(hunt, none).anneal(changes, edit rng) }

  if best.score.broken_rules > 0 and full_length.longer_routes(changes, edit rng) is some(routes) {
    best = full_length.anneal_from(routes, first_temperature, changes, edit rng)
  }

  best
}

// Returns a list of stops for each team. If it finds none that keep the rules, it returns some that
// it tried, whose flaws show the parents what's in the way. The same seed gives the same answer.
pub fn find_stops(
  hunt: Hunt,
  seed: Int,
  changes_per_team: Size = usual_changes_per_team,
) -> List<List<PlaceId>> {
  require hunt.teams.size > 0

  var rng = random.new(seed)
  changes = changes_per_team * hunt.teams.size
  var search = Search(hunt, hunt.length)
  search.costs.sight = Sight.new(hunt)
  if not search.has_stops_in_sight() {
    return find_ignoring_sight(hunt, seed, changes_per_team).stops
  }

  // Sight is best avoided from the outset, but only if that leaves the hunt its length.
  var best = search.anneal(changes, edit rng)
  if not best.is_on_time(hunt) {
    return search.polish(find_ignoring_sight(hunt, seed, changes_per_team), changes, edit rng).stops
  }

  for _ in 1..full_length_tries {
    draft = search.anneal(changes, edit rng)
    if draft.is_on_time(hunt) and draft.score.is_better_than(best.score) { best = draft }
  }

  best.stops
}
