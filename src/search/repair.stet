// The search for a repair's trails, which begins with the old ones and leaves as many of their
// envelopes as it can.
import random { Rng }
import ../grounds { PlaceId }
import ../hunt { Hunt }
import ../old_trail { OldTrail }
import ../search { find_stops, usual_changes_per_team }
import ./annealing { Draft, Limits, Search, first_temperature }
import ./sight { polish }

fn with_envelope_reward(take search: Search, reward: Int) -> Search {
  if edit search.costs.hidden is some(hidden) { hidden.reward = reward }

  search
}

// A repair first makes many quick tries for the most envelopes. In some an envelope is worth less
// than a broken rule, and in others more. They end while they're still too hot for the small flaws
// to count.
const quick_tries = 30
const quick_try_fraction = 10  // Each has one in this many of the usual changes.
const envelope_rewards = [2000, 5000, 10_000]
const quick_last_temperature = 500.0

// Anneals the old trails. A team only leaves envelopes if its count of clues stays the same, so
// this aims for the finish of one such team, whatever the hunt's length is now.
fn quick_try(search: Search, changes: Int, edit rng: Rng) -> Draft {
  var quick = copy search

  // Bringing back a team's old clues brings back its slow stops too. It may be better for every
  // team to give those up, so half of the tries do without some of them.
  extras = search.moves.extra_times()
  if not extras.is_empty() and rng.below(2) == 0 {
    quick.moves.lock_slow_stops(extras[rng.below(extras.size)])
  }

  keepers = quick.moves.old_routes(quick.costs.aim, edit rng)
    .filter(route => search.costs.score(route, []).kept > 0)
  if rng.choice(keepers) is some(route) { quick.costs.aim = route.finish }
  quick = with_envelope_reward(quick, envelope_rewards[rng.below(envelope_rewards.size)])
  quick.costs.strictness = 1 + rng.below(2)

  routes = quick.moves.old_routes(quick.costs.aim, edit rng)
  draft = quick.anneal_from(
    routes,
    changes / quick_try_fraction,
    edit rng,
    coolest: quick_last_temperature,
  )
  search.draft(draft.stops)
}

// Then it has three tries that each begin with the best so far. The first looks for more envelopes,
// and the others for the length and the other wishes, without leaving any fewer.
data FollowUp { envelope_reward: Int, strictness: Int, hottest: F64 }

const follow_ups = [
  FollowUp { envelope_reward: 5000, strictness: 2, hottest: 3000.0 },
  FollowUp { envelope_reward: 0, strictness: 1, hottest: first_temperature },
  FollowUp { envelope_reward: 0, strictness: 3, hottest: 1000.0 },
]

fn FollowUp.run(self, search: Search, best: Draft, changes: Int, edit rng: Rng) -> Draft {
  limits = Limits { min_kept: if @envelope_reward == 0 { best.score.kept } else { 0 } }
  with_envelope_reward(search, @envelope_reward)
    .with_strictness(@strictness)
    .anneal_from(best.routes(search.hunt), changes / 2, edit rng, @hottest, limits: limits)
}

// Like `find_stops`, but leaving envelopes comes before the length and the other wishes. If it
// finds no stops that keep the rules, its answer is that of `find_stops`.
pub fn repair_stops(
  hunt: Hunt,
  old_trails: [OldTrail],
  seed: Int,
  changes_per_team: Size = usual_changes_per_team,
) -> List<List<PlaceId>> {
  require hunt.teams.size > 0, old_trails.size == hunt.teams.size

  var rng = random.new(seed)
  changes = changes_per_team * hunt.teams.size
  search = Search(hunt, old_trails)
  var best = quick_try(search, changes, edit rng)
  for _ in 1..quick_tries { best.keep_the_better(quick_try(search, changes, edit rng)) }

  if not best.keeps_the_rules() or best.score.kept == 0 {
    planned = search.draft(find_stops(hunt, seed, changes_per_team))
    if not best.keeps_the_rules() and not planned.keeps_the_rules() { return planned.stops }
    best.keep_the_better(planned)
  }

  for next in follow_ups { best = next.run(search, best, changes, edit rng) }

  polish(search, best, changes, edit rng).stops
}
