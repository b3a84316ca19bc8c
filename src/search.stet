// Looks for good trails, by a series of tries.
import random { Rng }
import ./flaws { Route }
import ./grounds { PlaceId }
import ./hunt { Hunt }
import ./search/annealing { Draft, Search, first_temperature }
import ./search/rehearsal { best_rehearsal }
import ./search/sight

pub const usual_changes_per_team = 50_000

// The first tries aim for the full length, and the best of them wins. Where there's little room,
// they can fill the time more cheaply by breaking a rule. So until one fills it and keeps the
// rules, more tries follow in which a broken rule costs several times as much.
const full_length_tries = 3
const stricter_factors = [3, 4, 5, 8]

// Where teams have to queue for a door, few trails keep the rules, and no small change leads from a
// short one to a long one. So one more try begins with the best of many rehearsals. It's cool and
// strict enough to improve on those trails without losing them.
const changes_per_rehearsal = 100  // so a search with fewer changes per team has fewer of these
const rehearsed_temperature = 1000.0
const rehearsed_strictness = 3

// The tries so far keep much the same slow stops that they begin with. The only good trails may
// have others, so a hunt with slow stops then gets some hotter tries.
const slow_stop_tries = 3

// If none keeps the rules, each later try aims for a shorter hunt, which leaves more room, and then
// one takes any length at all.
const shorter_percents = [80, 60, 40, 20]

// Where some team has to take a slow stop or a long walk, the others need time to match it. So last
// come many quick tries that ignore the length. They aim for the time that the teams need for one
// stop each, and then for more and more, up to three times that.
const longer_tries = 200
const longer_try_fraction = 50  // Each has one in this many of the usual changes.

fn is_long_enough(hunt: Hunt, draft: Draft) -> Bool {
  draft.routes(hunt)
    .all(route => route.finish > hunt.length or hunt.is_about_the_length(route.finish))
}

// Hot enough for one team to add or drop the slowest stop, though that leaves it far from the
// others for a while. It's none if no team can have a slow stop.
fn slow_stop_temperature(search: Search) -> F64? {
  longest = try search.moves.extra_times().max()
  first_temperature * F64(search.costs.leg_time + longest) / F64(search.costs.leg_time)
}

// About when the last team would finish, if each had just one stop and no two had the same.
fn time_for_one_stop(search: Search) -> Int {
  hunt = search.hunt
  times = List.filled_by(hunt.teams.size, team => {
    finishes = search.moves.choices[team].map(stop => Route(hunt, team, [stop]).finish).sorted()
    finishes[min(hunt.teams.size, finishes.size) - 1]
  })

  times.max() else panic("a hunt has a team")
}

// The first trails of the longer tries that keep the rules.
fn longer_routes(search: Search, changes: Int, edit rng: Rng) -> List<Route>? {
  shortest = time_for_one_stop(search)
  for at in 0..longer_tries {
    longer = search.aiming_for(shortest + 2 * shortest * at / longer_tries)
    draft = longer.anneal(changes / longer_try_fraction, edit rng)
    if draft.keeps_the_rules() { return draft.routes(search.hunt) }
  }

  none
}

// The trails that the hunt would get if no stops were in sight of each other.
fn find_ignoring_sight(search: Search, seed: Int, changes: Int) -> Draft {
  var rng = random.new(seed)
  hunt = search.hunt
  var best = search.anneal(changes, edit rng)
  for _ in 1..full_length_tries { best.keep_the_better(search.anneal(changes, edit rng)) }

  for strictness in stricter_factors {
    if best.keeps_the_rules() and is_long_enough(hunt, best) { break }
    best.keep_the_better(search.with_strictness(strictness).anneal(changes, edit rng))
  }

  if not (best.keeps_the_rules() and is_long_enough(hunt, best)) {
    strict = search.with_strictness(rehearsed_strictness)
    count = changes / hunt.teams.size / changes_per_rehearsal
    if best_rehearsal(hunt, strict.moves.choices, strict.costs, count, edit rng) is some(routes) {
      best.keep_the_better(strict.anneal_from(routes, changes, edit rng, rehearsed_temperature))
    }
  }

  for _ in 0..slow_stop_tries {
    if best.keeps_the_rules() and is_long_enough(hunt, best) { break }
    hottest = slow_stop_temperature(search) else break
    best.keep_the_better(search.anneal(changes, edit rng, hottest))
  }

  for percent in shorter_percents {
    if best.keeps_the_rules() { break }
    best = search.aiming_for(hunt.length * percent / 100).anneal(changes, edit rng)
  }

  if not best.keeps_the_rules() { best = search.aiming_for(none).anneal(changes, edit rng) }

  if not best.keeps_the_rules() and longer_routes(search, changes, edit rng) is some(routes) {
    best = search.anneal_from(routes, changes, edit rng)
  }

  best
}

// Returns a list of stops for each team. If it finds none that keep the rules, it returns some that
// it tried, whose flaws show the parents what's in the way. The same seed gives the same answer.
pub fn find_stops(
  hunt: Hunt,
  seed: Int,
  changes_per_team: Size = usual_changes_per_team,
) -> List<List<PlaceId>> {
  require hunt.teams.size > 0

  var rng = random.new(seed)
  changes = changes_per_team * hunt.teams.size
  search = Search(hunt)
  if sight.avoid_from_the_outset(search, changes, edit rng) is some(draft) { return draft.stops }

  sight.polish(search, find_ignoring_sight(search, seed, changes), changes, edit rng).stops
}
