// Plans or repairs a hunt, or else tells the parents what stands in the way.
import ./flaws { Flaw }
import ./grounds { PlaceId }
import ./hunt { Hunt }
import ./old_trail { OldTrail, is_as_saved }
import ./plan { Plan, is_plan_for }
import ./plan_file { SavedPlan }
import ./search
import ./search/repair { repair_stops }
import ./trail { has_stops }

// Each line is a sentence for the parents.
pub data NoPlan { lines: List<Text> }

const avoid_the_cake = "Add a quicker walk that avoids the cake, or move the cake."

fn check_each_team(hunt: Hunt) {
  var lines = List<Text>()
  for team in hunt.teams {
    riddle = "riddle of level {team.level} or below"
    if hunt.places[hunt.cake].best_level(team) is none {
      lines.push("{team.name} can't be sent to the cake: {hunt.name(hunt.cake)} needs a {riddle}.")
    }

    if hunt.suitable_places(team).is_empty() {
      lines.push(
        "{team.name} has no stop to go to: a place out of the cake's sight needs a {riddle}."
      )
    } else if hunt.possible_stops(team).is_empty() {
      lines.push("{team.name} would pass the cake on the way to any stop. {avoid_the_cake}")
    }
  }

  if not lines.is_empty() { fail NoPlan { lines } }
}

fn remedy(flaw: Flaw) -> Text? {
  match flaw {
    :passes_cake(_, _, _) => avoid_the_cake
    :shared_stop(_, _, _) => `Add places or easier riddles, or shorten "gap".`
    :uneven(_, _) => `Add places or easier riddles, or lengthen "finish within".`
    :glimpse(_, _, _) | :same_walk(_, _, _) | :in_sight(_, _, _, _) => none
  }
}

fn check_the_rules(hunt: Hunt, stops: [List<PlaceId>]) {
  broken = flaws.find_all(hunt, stops).filter(flaw => flaw.breaks_a_rule())
  if not broken.is_empty() {
    var lines: List<Text> = ["I found no trails that keep every rule. In my last try:"]
    lines += flaws.describe_all(hunt, broken)
    lines += Set.of(broken.filter_map(flaw => remedy(flaw))).keys()
    lines.push("Another --seed may find trails.")
    fail NoPlan { lines }
  }
}

pub fn plan_hunt(hunt: Hunt, seed: Int) -> Plan {
  proved require hunt.is_unambiguous()
  claim if succeeds { identical(result.hunt, hunt) }

  check_each_team(hunt)

  stops = search.find_stops(hunt, seed)
  check_the_rules(hunt, stops)
  plan.make(hunt, stops) catch e { panic("trails with no broken rule were refused: {e.name}") }
}

// It's a plan for this hunt in which every team has a stop, and its old envelopes are all it needs.
spec fn is_covered(plan: Plan, hunt: Hunt, old_trails: [OldTrail]) -> Bool {
  identical(plan.hunt, hunt)
    and plan.trails.size == old_trails.size
    and every i, trail in plan.trails { trail.legs.size > 1 and old_trails[i].covers(hunt, trail) }
}

// The plans send each team to the same places, with the same words.
spec fn have_same_clues(one: Plan, other: Plan) -> Bool {
  one.trails.size == other.trails.size and every team, trail in one.trails {
    trail.legs.size == other.trails[team].legs.size and every i, leg in trail.legs {
      leg.to == other.trails[team].legs[i].to
        and leg.riddle.lines == other.trails[team].legs[i].riddle.lines
    }
  }
}

fn make_keeping(hunt: Hunt, old_trails: [OldTrail], stops: [List<PlaceId>]) -> Plan {
  proved require hunt.is_unambiguous()
  claim if succeeds { identical(result.hunt, hunt) }
  claim every plan: Plan {
    if is_covered(plan, hunt, old_trails) and is_plan_for(plan, hunt, stops) {
      succeeds and have_same_clues(result, plan)
    }
  }

  kept = List.filled_by(stops.size, team => old_trails[team].kept_riddles(hunt, stops[team]))
  plan.make(hunt, stops, kept)
}

// If the old stops still keep the rules, no search could leave more envelopes.
fn with_old_stops(hunt: Hunt, old_trails: [OldTrail]) -> Plan? {
  proved require hunt.is_unambiguous()
  claim if result is some(made) { identical(made.hunt, hunt) }
  claim every plan: Plan {
    if is_covered(plan, hunt, old_trails) { result is some(made) and have_same_clues(made, plan) }
  }

  var stops = List<List<PlaceId>>()
  for team, old_trail in old_trails {
    invariant stops.size == team
    invariant every plan: Plan {
      if is_covered(plan, hunt, old_trails) {
        every i in 0..team { has_stops(plan.trails[i], stops[i]) }
      }
    }

    stops.push(try old_trail.stops())
  }

  make_keeping(hunt, old_trails, stops) catch _ { return none }
}

spec fn is_all_saved(plan: Plan, saved: SavedPlan) -> Bool {
  every trail in plan.trails { trail.legs.size > 1 and is_as_saved(plan.hunt, trail, saved) }
}

pub fn repair_hunt(hunt: Hunt, saved: SavedPlan, seed: Int) -> Plan {
  proved require hunt.is_unambiguous()
  claim if succeeds { identical(result.hunt, hunt) }

  // If the teams' saved clues make a plan, and so keep every rule, the repair has just those clues.
  claim every plan: Plan {
    if identical(plan.hunt, hunt) and is_all_saved(plan, saved) {
      succeeds and is_all_saved(result, saved)
    }
  }

  old_trails = hunt.teams.map(team => OldTrail(hunt, team, saved))
  if with_old_stops(hunt, old_trails) is some(unchanged) { return unchanged }

  check_each_team(hunt)

  stops = repair_stops(hunt, old_trails, seed)
  check_the_rules(hunt, stops)
  make_keeping(hunt, old_trails, stops) catch e {
    panic("trails with no broken rule were refused: {e.name}")
  }
}
