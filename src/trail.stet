// Turns a team's list of stops into its clues and its timetable.
import ./grounds { PlaceId }
import ./hunt { Hunt, Riddle, Team, listed_extra }

// The team finds `riddle` at `from`, and gets to its answer `arrives` seconds into the hunt.
pub data Leg { from: PlaceId, to: PlaceId, riddle: Riddle, arrives: Int }

pub data Trail { team: Team, legs: List<Leg> } where legs.size > 0

pub fn Trail.finish(self) -> Int { @legs[@legs.size - 1].arrives }

// The legs that end at a stop, which are all but the one to the cake.
pub fn Trail.legs_to_stops(self) -> [Leg] { @legs[..@legs.size - 1] }

// The first clue is at the start, each of the others is where the one before it leads, and the last
// leads to the cake.
pub spec fn is_unbroken(hunt: Hunt, legs: [Leg]) -> Bool {
  legs.size > 0
    and legs[0].from == hunt.start
    and legs[legs.size - 1].to == hunt.cake
    and every i in 1..legs.size { legs[i].from == legs[i - 1].to }
}

pub spec fn has_stops(trail: Trail, stops: [PlaceId]) -> Bool {
  trail.legs.size == stops.size + 1 and every i, stop in stops { trail.legs[i].to == stop }
}

// The riddle is one that the parents wrote about the next stop, and the team can read it.
pub spec fn has_right_riddle(hunt: Hunt, team: Team, leg: Leg) -> Bool {
  leg.to < hunt.places.size
    and hunt.places[leg.to].riddles.has(leg.riddle)
    and leg.riddle.level <= team.level
}

// Each leg takes the team's time for a clue, any extra time at the stop that it begins from, and
// then its time for the walk. The start isn't a stop.
pub spec fn is_timed(hunt: Hunt, team: Team, legs: [Leg]) -> Bool {
  every i, leg in legs {
    leg.arrives
      == (if i == 0 { 0 } else { legs[i - 1].arrives + listed_extra(hunt, leg.from) })
        + team.clue_time
        + hunt.walking_time(team, leg.from, leg.to)
  }
}

// Each leg has the riddle that was kept for it, unless that would break a rule.
pub spec fn uses_kept(hunt: Hunt, trail: Trail, kept: [Riddle?]) -> Bool {
  every i, leg in trail.legs {
    if i < kept.size and kept[i] is some(riddle) and is_usable(hunt, trail.team, leg.to, riddle) {
      leg.riddle == riddle
    }
  }
}

pub spec fn is_usable(hunt: Hunt, team: Team, to: PlaceId, riddle: Riddle) -> Bool {
  to < hunt.places.size and hunt.places[to].riddles.has(riddle) and riddle.level <= team.level
}

// The trails go to the same places at the same times, though their riddles may differ.
pub spec fn have_one_timetable(one: Trail, other: Trail) -> Bool {
  one.team == other.team and one.legs.size == other.legs.size and every i, leg in one.legs {
    leg.from == other.legs[i].from
      and leg.to == other.legs[i].to
      and leg.arrives == other.legs[i].arrives
  }
}

spec fn follows(hunt: Hunt, trail: Trail, stops: [PlaceId]) -> Bool {
  has_stops(trail, stops)
    and is_unbroken(hunt, trail.legs)
    and is_timed(hunt, trail.team, trail.legs)
}

pub proof fn stops_fix_the_timetable(hunt: Hunt, one: Trail, other: Trail, stops: [PlaceId]) {
  require one.team == other.team, follows(hunt, one, stops), follows(hunt, other, stops)
  claim have_one_timetable(one, other)
}

// Picks the hardest riddle that the team can read. Of those, it picks the one that other teams have
// been given least, so that overhearing them is less help.
fn pick_riddle(riddles: [Riddle], team: Team, given: [Riddle]) -> Riddle? {
  claim (result is none) == riddles.all(riddle => riddle.level > team.level)
  claim if result is some(picked) { riddles.has(picked) and picked.level <= team.level }
  claim if result is some(picked) {
    every riddle in riddles { riddle.level <= picked.level or riddle.level > team.level }
  }

  readable = riddles.filter(riddle => riddle.level <= team.level)
  readable.min_by(riddle => (-riddle.level, given.count(other => other == riddle)))
}

// A riddle that's already hidden is used if it keeps the rules, even if there's a harder one.
fn kept_riddle(riddles: [Riddle], team: Team, kept: [Riddle?], index: Size) -> Riddle? {
  riddle = try (try kept.get(index))
  if riddles.has(riddle) and riddle.level <= team.level { riddle } else { none }
}

// Returns none if the team can't read any riddle about one of the stops, or about the cake. `given`
// has the riddles that other teams have, and `kept` has any that are already hidden, by leg.
pub fn lay(
  hunt: Hunt,
  team: Team,
  stops: [PlaceId],
  given: [Riddle],
  kept: [Riddle?] = [],
) -> Trail? {
  claim if result is some(trail) {
    trail.team == team
      and has_stops(trail, stops)
      and is_unbroken(hunt, trail.legs)
      and is_timed(hunt, team, trail.legs)
      and every leg in trail.legs { has_right_riddle(hunt, team, leg) }
  }

  claim if result is some(trail) { uses_kept(hunt, trail, kept) }

  claim if result is none {
    any to in stops + [hunt.cake] {
      to < hunt.places.size
        and every riddle in hunt.places[to].riddles { riddle.level > team.level }
    }
  }

  var legs = List<Leg>(), from = hunt.start, leaves: Int = team.clue_time
  places = stops + [hunt.cake]
  for at, to in places {
    invariant from == if at == 0 { hunt.start } else { places[at - 1] }
    invariant at == 0 or (legs[0].from == hunt.start and legs[at - 1].to == from)

    riddles = hunt.places[to].riddles
    riddle = try (kept_riddle(riddles, team, kept, at) else pick_riddle(riddles, team, given))
    arrives = leaves + hunt.walking_time(team, from, to)
    legs.push(Leg { from, to, riddle, arrives })
    leaves = arrives + hunt.time_at_stop(team, to)
    from = to
  }

  Trail { team, legs }
}
