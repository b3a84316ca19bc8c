// The tries that a plan makes, with no thought of sight, and the order that it makes them in.
import random { Rng }
import ../flaws { Route }
import ../hunt { Hunt }
import ./annealing { Draft, Search, first_temperature }
import ./rehearsal { best_rehearsal }

type Try = stricter(factor: Int) | rehearsed | hotter | shorter(percent: Int) | any_length | longer

// Where teams have to queue for a door, few trails keep the rules, and no small change leads from a
// short one to a long one. So this try begins with the best of many rehearsals. It's cool and
// strict enough to improve on those trails without losing them.
const changes_per_rehearsal = 100  // for each team, so a briefer search has fewer rehearsals
const rehearsed_temperature = 1000.0
const rehearsed_strictness = 3

fn rehearsed_try(search: Search, changes: Int, edit rng: Rng) -> Draft? {
  strict = search.with_strictness(rehearsed_strictness)
  count = changes / search.hunt.teams.size / changes_per_rehearsal
  routes = try best_rehearsal(strict.hunt, strict.moves.choices, strict.costs, count, edit rng)
  strict.anneal_from(routes, changes, edit rng, rehearsed_temperature)
}

// Other tries keep much the same slow stops that they begin with, and the only good trails may have
// others. This is hot enough for one team to add or drop the slowest, though that leaves it far
// from the others for a while. Returns none if no team can have a slow stop.
fn hotter_try(search: Search, changes: Int, edit rng: Rng) -> Draft? {
  longest = try search.moves.extra_times().max()
  leg_time = search.costs.leg_time
  search.anneal(changes, edit rng, first_temperature * F64(leg_time + longest) / F64(leg_time))
}

// About when the last team would finish, if each had just one stop and no two had the same.
fn time_for_one_stop(search: Search) -> Int {
  hunt = search.hunt
  times = List.filled_by(hunt.teams.size, team => {
    finishes = search.moves.choices[team].map(stop => Route(hunt, team, [stop]).finish).sorted()
    finishes[min(hunt.teams.size, finishes.size) - 1]
  })

  times.max() else panic("a hunt has a team")
}

// Where some team has to take a slow stop or a long walk, the others need time to match it. So this
// makes many quick tries that ignore the length. They aim for the time that the teams need for one
// stop each, and then for more and more, up to three times that. The first to keep the rules is
// then brought as near the length as it will go.
const longer_aims = 200
const longer_try_fraction = 50  // Each aim has one in this many of the usual changes.

fn longer_try(search: Search, changes: Int, edit rng: Rng) -> Draft? {
  shortest = time_for_one_stop(search)
  for at in 0..longer_aims {
    longer = search.aiming_for(shortest + 2 * shortest * at / longer_aims)
    draft = longer.anneal(changes / longer_try_fraction, edit rng)
    if draft.keeps_the_rules() {
      return search.anneal_from(draft.routes(search.hunt), changes, edit rng)
    }
  }

  none
}

// Returns none if this kind of try has nothing to offer the hunt.
fn Try.run(self, search: Search, changes: Int, edit rng: Rng) -> Draft? {
  match self {
    :stricter(factor) => search.with_strictness(factor).anneal(changes, edit rng)
    :rehearsed => rehearsed_try(search, changes, edit rng)
    :hotter => hotter_try(search, changes, edit rng)
    :shorter(percent) =>
      search.aiming_for(search.hunt.length * percent / 100).anneal(changes, edit rng)
    :any_length => search.aiming_for(none).anneal(changes, edit rng)
    :longer => longer_try(search, changes, edit rng)
  }
}

// The first tries aim for the full length, and the best of them wins.
const plain_tries = 3

// Until the best keeps the rules and is long enough, these follow. Where there's little room, a
// plain try can fill the time more cheaply by breaking a rule, so the stricter ones charge more.
const tries_for_the_length: List<Try> = [
  :stricter(3),
  :stricter(4),
  :stricter(5),
  :stricter(8),
  :rehearsed,
  :hotter,
  :hotter,
  :hotter,
]

// If it still breaks a rule, these give up the length, until one keeps the rules. A shorter hunt
// leaves more room.
const tries_for_the_rules: List<Try> = [
  :shorter(80),
  :shorter(60),
  :shorter(40),
  :shorter(20),
  :any_length,
  :longer,
]

fn is_long_enough(hunt: Hunt, draft: Draft) -> Bool {
  draft.routes(hunt)
    .all(route => route.finish > hunt.length or hunt.is_about_the_length(route.finish))
}

// The trails that the hunt would get if no stops were in sight of each other. They have random
// numbers of their own, so that a try that minded sight before them can't change them.
pub fn find_ignoring_sight(search: Search, seed: Int, changes: Int) -> Draft {
  var rng = random.new(seed)
  var best = search.anneal(changes, edit rng)
  for _ in 1..plain_tries { best.keep_the_better(search.anneal(changes, edit rng)) }

  for next in tries_for_the_length {
    if best.keeps_the_rules() and is_long_enough(search.hunt, best) { break }
    if next.run(search, changes, edit rng) is some(draft) { best.keep_the_better(draft) }
  }

  for next in tries_for_the_rules {
    if best.keeps_the_rules() { break }
    if next.run(search, changes, edit rng) is some(draft) { best = draft }
  }

  best
}
