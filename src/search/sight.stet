// Keeps the teams out of each other's sight, as far as the length allows. Costs alone can't put the
// length first, since in open ground one stop has a sighting of every other team. So a plan minds
// sight from the outset only if that leaves it the right length. Otherwise, and in any repair, the
// trails are found with no thought of sight, and are then polished.
import random { Rng }
import ../flaws { Sight }
import ../hunt { Hunt }
import ./annealing { Draft, Limits, Search, first_temperature }

fn has_stops_in_sight(search: Search) -> Bool {
  stops = Set.of(search.moves.choices.flat_map(own => own))
  stops.any(stop => search.hunt.grounds.seen_from(stop).any(other => stops.has(other)))
}

fn minding_sight(take search: Search) -> Search {
  search.costs.sight = Sight.new(search.hunt)
  search
}

fn is_neither_short_nor_long(hunt: Hunt, draft: Draft) -> Bool {
  draft.routes(hunt).all(route => hunt.is_about_the_length(route.finish))
}

// Returns none if the trails break a rule or are the wrong length.
fn try_minding_sight(search: Search, changes: Int, edit rng: Rng) -> Draft? {
  draft = search.anneal(changes, edit rng)
  if draft.keeps_the_rules() and is_neither_short_nor_long(search.hunt, draft) {
    draft
  } else {
    none
  }
}

const tries_from_the_outset = 3

// Returns none if no stops are in sight of each other, or if the first try fails.
pub fn avoid_from_the_outset(search: Search, changes: Int, edit rng: Rng) -> Draft? {
  if not has_stops_in_sight(search) { return none }

  minding = minding_sight(search)
  var best = try try_minding_sight(minding, changes, edit rng)
  for _ in 1..tries_from_the_outset {
    if try_minding_sight(minding, changes, edit rng) is some(draft) { best.keep_the_better(draft) }
  }

  best
}

// A polish keeps the draft's envelopes, and finishes that are as good as the draft's. Those are
// within a tenth of the length, or on a side where the draft isn't, no more than a twentieth
// further out.
fn limits_of(hunt: Hunt, draft: Draft) -> Limits {
  var limits = Limits {
    earliest: hunt.length - hunt.length / 10,
    latest: hunt.length + hunt.length / 10,
    min_kept: draft.score.kept,
  }

  for route in draft.routes(hunt) {
    if hunt.is_about_the_length(route.finish) { continue }
    limits.earliest = min(limits.earliest, route.finish - route.finish / 20)
    limits.latest = max(limits.latest, route.finish + route.finish / 20)
  }

  limits
}

data Polish { hottest: F64, strictness: Int }

// A hot try that can find quite different trails, and then a cool, strict one for a tight garden.
const polishes = [
  Polish { hottest: first_temperature, strictness: 1 },
  Polish { hottest: 1000.0, strictness: 3 },
]

// Avoids what sightings it can without giving up a rule, an envelope or the length.
pub fn polish(search: Search, take draft: Draft, changes: Int, edit rng: Rng) -> Draft {
  if not draft.keeps_the_rules() or not has_stops_in_sight(search) { return draft }

  minding = minding_sight(search)
  limits = limits_of(search.hunt, draft)
  for each in polishes {
    strict = minding.with_strictness(each.strictness)
    routes = draft.routes(search.hunt)
    draft = strict.anneal_from(routes, changes / 2, edit rng, each.hottest, limits: limits)
  }

  draft
}
