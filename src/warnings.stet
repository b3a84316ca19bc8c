// Tells the parents where a plan isn't as they wished.
import ./flaws { Flaw }
import ./grounds { PlaceId }
import ./plan { Plan }
import ./times { stopwatch }

// The finish that's furthest from the length, if it's more than a tenth off.
fn finish_off_the_length(made: Plan) -> Int? {
  finishes = made.trails.map(trail => trail.finish())
  furthest = try finishes.max_by(finish => (finish - made.hunt.length).abs())
  if made.hunt.is_about_the_length(furthest) { none } else { furthest }
}

fn length_warning(made: Plan, finish: Int) -> Text {
  "You asked for {stopwatch(made.hunt.length)}, but a team finishes at {stopwatch(finish)}."
}

fn unused_place_warnings(made: Plan) -> List<Text> {
  hunt = made.hunt
  reachable = Set.of(hunt.teams.flat_map(team => hunt.possible_stops(team)))
  var warnings = List<Text>()
  for id, place in hunt.places {
    if place.riddles.is_empty() or id == hunt.start { continue }
    if made.trails.any(trail => trail.legs.any(leg => leg.to == id)) { continue }

    if hunt.grounds.seen_from(hunt.cake).has(id) {
      warnings.push("{place.name} isn't used, since the cake can be seen from it.")
    } else if hunt.teams.all(team => place.best_level(team) is none) {
      warnings.push("{place.name} isn't used, since no team can read its riddles.")
    } else if not reachable.has(id) {
      warnings.push("{place.name} isn't used, since the way to it passes the cake.")
    }
  }

  warnings
}

// The first walk to a stop that goes through `lookout`.
fn first_glimpse(made: Plan, lookout: PlaceId) -> Flaw? {
  for team, trail in made.trails {
    for leg in trail.legs_to_stops() {
      if made.hunt.grounds.passes(leg.from, leg.to, via: lookout) {
        return Flaw.glimpse(team, lookout, leg.to)
      }
    }
  }

  none
}

// Each place that could give the cake away is named, before the list that may be cut short.
fn flaw_warnings(made: Plan) -> List<Text> {
  hunt = made.hunt
  stops = made.trails.map(trail => trail.legs_to_stops().map(leg => leg.to))
  var lines = List<Text>(), unnamed = flaws.find_all(hunt, stops)
  for lookout in hunt.grounds.seen_from(hunt.cake) {
    if lookout == hunt.start {
      lines.push("The cake can be seen from {hunt.name(lookout)}, where the teams start.")
    } else if first_glimpse(made, lookout) is some(glimpse) {
      lines.push(glimpse.describe(hunt))
      unnamed.retain(flaw => flaw != glimpse)
    }
  }

  lines + flaws.describe_all(hunt, unnamed)
}

fn other_warnings(made: Plan) -> List<Text> { unused_place_warnings(made) + flaw_warnings(made) }

pub fn for_plan(made: Plan) -> List<Text> {
  finish = finish_off_the_length(made) else return other_warnings(made)
  var warning = length_warning(made, finish)
  if finish < made.hunt.length {
    warning += " Another --seed, more places or easier riddles may help."
  }

  [warning] + other_warnings(made)
}

// A repair puts the envelopes before the length, so it gets no advice about that.
pub fn for_repair(made: Plan) -> List<Text> {
  finish = finish_off_the_length(made) else return other_warnings(made)
  [length_warning(made, finish)] + other_warnings(made)
}
