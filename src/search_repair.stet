// The search for a repair's trails, which begins with the old ones and leaves as many of their
// envelopes as it can.
part of search

// A repair first makes many quick tries for the most envelopes. In some an envelope is worth less
// than a broken rule, and in others more. They end while they're still too hot for the small flaws
// to count.
const quick_tries = 30
const quick_try_fraction = 10  // Each has one in this many of the usual changes.
const envelope_rewards = [2000, 5000, 10_000]
const quick_last_temperature = 500.0

// Then it has three tries that each begin with the best so far. The first looks for more envelopes,
// and the others for the length and the other wishes, without leaving any fewer.
data FollowUp { envelope_reward: Int, strictness: Int, hottest: F64 }

const follow_ups = [
  FollowUp { envelope_reward: 5000, strictness: 2, hottest: 3000.0 },
  FollowUp { envelope_reward: 0, strictness: 1, hottest: 10_000.0 },
  FollowUp { envelope_reward: 0, strictness: 3, hottest: 1000.0 },
]

// Scores the stops afresh, so that drafts from searches with different aims can be compared.
fn Search.draft(self, take stops: List<List<PlaceId>>) -> Draft {
  score = @costs.total_score(routes_for(@hunt, stops))
  Draft { stops, score }
}

// Anneals the old trails. A team only leaves envelopes if its count of clues stays the same, so
// this aims for the finish of one such team, whatever the hunt's length is now.
fn Search.quick_try(self, old_trails: [OldTrail], changes: Int, edit rng: Rng) -> Draft {
  var search = copy self

  // Bringing back a team's old clues brings back its slow stops too. It may be better for every
  // team to give those up, so half of the tries do without some of them.
  extras = @moves.extra_times()
  if not extras.is_empty() and rng.below(2) == 0 {
    search.moves.lock_slow_stops(extras[rng.below(extras.size)])
  }

  keepers = search.moves.old_routes(search.costs.aim, edit rng)
    .filter(route => @costs.score(route, []).kept > 0)
  if rng.choice(keepers) is some(route) { search.costs.aim = route.finish }
  reward = envelope_rewards[rng.below(envelope_rewards.size)]
  search.costs.hidden = Hidden { old_trails, reward }
  search.costs.strictness = 1 + rng.below(2)

  routes = search.moves.old_routes(search.costs.aim, edit rng)
  @draft(
    search.anneal_from(routes, first_temperature, changes, edit rng, quick_last_temperature).stops
  )
}

// Like `find_stops`, but leaving envelopes comes before the length and the other wishes. If it
// finds no stops that keep the rules, its answer is that of `find_stops`.
pub fn repair_stops(
  hunt: Hunt,
  old_trails: [OldTrail],
  seed: Int,
  changes_per_team: Size = usual_changes_per_team,
) -> List<List<PlaceId>> {
  require hunt.teams.size > 0, old_trails.size == hunt.teams.size

  var rng = random.new(seed)
  changes = changes_per_team * hunt.teams.size
  var search = Search { ..Search(hunt, hunt.length), moves: Moves(hunt, old_trails) }
  search.costs.hidden = Hidden { old_trails }
  var best = search.quick_try(old_trails, changes / quick_try_fraction, edit rng)
  for _ in 1..quick_tries {
    draft = search.quick_try(old_trails, changes / quick_try_fraction, edit rng)
    if draft.score.is_better_than(best.score) { best = draft }
  }

  if best.score.broken_rules > 0 or best.score.kept == 0 {
    planned = search.draft(find_stops(hunt, seed, changes_per_team))
    if best.score.broken_rules > 0 and planned.score.broken_rules > 0 { return planned.stops }
    if planned.score.is_better_than(best.score) { best = planned }
  }

  for next in follow_ups {
    search.costs.hidden = Hidden { old_trails, reward: next.envelope_reward }
    search.costs.strictness = next.strictness
    search.min_kept = if next.envelope_reward == 0 { best.score.kept } else { 0 }
    best = search.anneal_from(routes_for(hunt, best.stops), next.hottest, changes / 2, edit rng)
  }

  search.polish(best, changes, edit rng).stops
}
