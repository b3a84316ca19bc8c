// How the search weighs one set of trails against another.
import ../flaws { Flaw, Route, Sight }
import ../grounds { PlaceId }
import ../hunt { Hunt }
import ../old_trail { OldTrail }

// The costs are in an order that matters. Breaking a rule costs more than a trail that's one clue
// too short, and that costs more than the small flaws that leaving out a stop could avoid. Only
// sightings can add up to more, which sight.stet deals with.
const broken_rule_cost = 10_000
const missing_clue_cost = 3000
const same_walk_cost = 500
const glimpse_cost = 400
const in_sight_cost = 250
const easy_riddle_cost = 60

// `kept` is the count of envelopes that stay, which is 0 except in a repair.
pub data Score { broken_rules: Int = 0, kept: Int = 0, cost: Int = 0 }

pub fn Score.is_better_than(self, other: Score) -> Bool {
  (@broken_rules > 0, -@kept, @cost) < (other.broken_rules > 0, -other.kept, other.cost)
}

// Each team's envelopes that are already hidden, and what comes off the cost for each that stays.
pub data Hidden { old_trails: [OldTrail], reward: Int = 0 }

pub type Costs {
  pub aim: Int?,               // when the teams should finish, or none if any length will do
  pub strictness: Int = 1,     // multiplies the cost of a broken rule
  pub sight: Sight? = none,    // Without this, teams in sight of each other cost nothing.
  pub hidden: Hidden? = none,  // only in a repair
  pub readonly leg_time: Int,  // a typical clue and walk, by which other times are measured
  is_easy: List<List<Bool>>,   // for each team, the places with no riddle at its own level
  hunt: read Hunt,
}

// It goes by the walks from the start. But if the stops are close together and far from there, that
// would make a missing clue look cheap. So it's at most twice a leg to the nearest other stop.
fn typical_leg_time(hunt: Hunt, choices: [List<PlaceId>]) -> Int {
  clue_time = hunt.teams.sum(team => Int(team.clue_time)) / hunt.teams.size
  walks = choices.flat_map(own => own.map(stop => hunt.grounds.seconds(hunt.start, stop)))
  from_start = clue_time + walks.sum() / walks.size

  stops = Set.of(choices.flat_map(own => own)).keys()
  hops = stops.filter_map(from => {
    stops.filter(to => to != from).map(to => hunt.grounds.seconds(from, to)).min()
  })

  if hops.is_empty() {
    from_start
  } else {
    min(from_start, 2 * (clue_time + hops.sum() / hops.size))
  }
}

// They aim for the hunt's length. `choices` has each team's possible stops.
pub fn Costs.new(hunt: Hunt, choices: [List<PlaceId>]) -> Costs {
  Costs {
    aim: hunt.length,
    leg_time: typical_leg_time(hunt, choices),
    is_easy: hunt.teams.map(team => hunt.places.map(place => place.best_level(team) != team.level)),
    hunt,
  }
}

// A rule costs more the further it's broken, so that the search can feel its way out.
fn Costs.of_broken_rule(self, seconds: Int) -> Int {
  broken_rule_cost / 2 + broken_rule_cost * seconds / @leg_time
}

fn Costs.of_flaw(self, flaw: Flaw) -> Int {
  match flaw {
    :passes_cake(_, _, _) => 2 * broken_rule_cost
    :shared_stop(_, _, seconds) => @of_broken_rule(seconds)
    // A team that leaves the pack is uneven with every other team. If the pairs didn't share the
    // cost, a large pack could never move.
    :uneven(_, seconds) => @of_broken_rule(seconds) * 3 / max(@hunt.teams.size - 1, 3)
    :same_walk(_, _, _) => same_walk_cost
    :glimpse(_, _, _) => glimpse_cost
    :in_sight(_, _, _, _) => in_sight_cost
  }
}

fn Costs.add_flaw(self, edit score: Score, flaw: Flaw) {
  if flaw.breaks_a_rule() {
    score.broken_rules += 1
    score.cost += @strictness * @of_flaw(flaw)
  } else {
    score.cost += @of_flaw(flaw)
  }
}

// Being within a twentieth of the aim costs little.
fn Costs.of_length(self, route: Route) -> Int {
  aim = @aim else return 0
  seconds_off = (route.finish - aim).abs()
  missing_clue_cost * (max(seconds_off - aim / 20, 0) + seconds_off / 30) / @leg_time
}

// The part of the score that depends on this route, given the other teams' routes.
pub fn Costs.score(self, route: Route, routes: [Route]) -> Score {
  easy_riddles = route.stops.count(stop => @is_easy[route.team][stop])
  var score = Score { cost: @of_length(route) + easy_riddle_cost * easy_riddles }
  if @hidden is some(hidden) {
    score.kept = hidden.old_trails[route.team].count_staying(@hunt, route.stops)
    score.cost -= hidden.reward * score.kept
  }

  flaws.find_own(@hunt, route, flaw => @add_flaw(edit score, flaw))
  for other in routes {
    if other.team == route.team { continue }
    flaws.find_between(@hunt, route, other, flaw => @add_flaw(edit score, flaw), with_sight: false)
  }

  if @sight is some(sight) {
    score.cost += in_sight_cost * sight.sightings(@hunt, route, routes)
  }

  score
}

pub fn Costs.total_score(self, routes: [Route]) -> Score {
  var total = Score {}
  for team, route in routes {
    score = @score(route, routes[..team])
    total.broken_rules += score.broken_rules
    total.kept += score.kept
    total.cost += score.cost
  }

  total
}
