// Decides which of a team's hidden envelopes can stay when it's given a new trail.
import ./grounds { PlaceId }
import ./hunt { Hunt, Riddle, Team }
import ./plan_file { SavedClue, SavedPlan, SavedTrail }
import ./trail { Leg, Trail, has_right_riddle, has_stops, is_unbroken, is_usable }

// An envelope at `from`, whose riddle is still listed under `to` at a level that the team can read.
pub data Usable { from: PlaceId, to: PlaceId, riddle: Riddle }

// It has an item for each saved clue, which is none if that clue is of no more use. A new team has
// no items.
pub data OldTrail { clues: List<Usable?> = [] }

// The legs have the saved clues' answers and riddles, in order.
spec fn has_clues(hunt: Hunt, legs: [Leg], clues: [SavedClue]) -> Bool {
  legs.size == clues.size and every i, leg in legs {
    leg.to < hunt.places.size
      and hunt.places[leg.to].name == clues[i].answer
      and leg.riddle.lines == clues[i].riddle
  }
}

// The trail is the one that was saved for its team.
pub spec fn is_as_saved(hunt: Hunt, trail: Trail, saved: SavedPlan) -> Bool {
  any each in saved.trails {
    each.team == trail.team.name and has_clues(hunt, trail.legs, each.clues)
  }
}

spec fn is_like(clue: Usable?, hunt: Hunt, team: Team, leg: Leg) -> Bool {
  clue is some(found)
    and found.from == leg.from
    and found.to == leg.to
    and found.riddle.lines == leg.riddle.lines
    and is_usable(hunt, team, leg.to, found.riddle)
}

// Each of the trail's clues is in a usable envelope.
pub spec fn OldTrail.covers(self, hunt: Hunt, trail: Trail) -> Bool {
  @clues.size == trail.legs.size
    and every i, leg in trail.legs { is_like(@clues[i], hunt, trail.team, leg) }
}

spec fn is_sound(hunt: Hunt, trail: Trail) -> Bool {
  hunt.places.all_distinct(place => place.name)
    and is_unbroken(hunt, trail.legs)
    and every leg in trail.legs { has_right_riddle(hunt, trail.team, leg) }
}

fn usable(hunt: Hunt, team: Team, clues: [SavedClue], index: Size) -> Usable? {
  claim every trail: Trail {
    if trail.team == team and is_sound(hunt, trail) and has_clues(hunt, trail.legs, clues) {
      index < clues.size and is_like(result, hunt, team, trail.legs[index])
    }
  }

  // The first clue is in a parent's hand, so it's wherever the start is now.
  from = if index == 0 { hunt.start } else { try hunt.find_place(clues[index - 1].answer) }
  to = try hunt.find_place(clues[index].answer)
  riddle = try hunt.places[to].riddles.first_where(listed => {
    listed.lines == clues[index].riddle and listed.level <= team.level
  })

  Usable { from, to, riddle }
}

pub fn OldTrail.new(hunt: Hunt, team: Team, saved: SavedPlan) -> OldTrail {
  claim every trail: Trail {
    if trail.team == team and is_sound(hunt, trail) and is_as_saved(hunt, trail, saved) {
      result.covers(hunt, trail)
    }
  }

  found = saved.trails.first_where(each => each.team == team.name) else return OldTrail {}
  OldTrail { clues: List.filled_by(found.clues.size, at => usable(hunt, team, found.clues, at)) }
}

// The old stops, if there are any and the clue to each is still usable.
pub fn OldTrail.stops(self) -> List<PlaceId>? {
  claim if @clues.size >= 2 and @clues.all(clue => clue is not none) { result is not none }
  claim if result is some(found) {
    found.size == @clues.size - 1 and every i, stop in found { @clues[i]?.to == stop }
  }

  if @clues.size < 2 { return none }

  var stops = List<PlaceId>()
  for clue in @clues[..@clues.size - 1] { stops.push(try clue?.to) }

  stops
}

// Whether the new trail has as many clues as the old, and this one is at the same place and has the
// same answer.
pub fn OldTrail.stays(self, hunt: Hunt, stops: [PlaceId], index: Size) -> Bool {
  @clues.size == stops.size + 1
    and @clues[index] is some(clue)
    and clue.from == (if index == 0 { hunt.start } else { stops[index - 1] })
    and clue.to == (if index == stops.size { hunt.cake } else { stops[index] })
}

pub fn OldTrail.count_staying(self, hunt: Hunt, stops: [PlaceId]) -> Int {
  var count = 0
  for index in 0..@clues.size {
    if @stays(hunt, stops, index) { count += 1 }
  }

  count
}

// For each clue of the new trail, its riddle if its envelope stays.
pub fn OldTrail.kept_riddles(self, hunt: Hunt, stops: [PlaceId]) -> List<Riddle?> {
  claim result.size == stops.size + 1
  claim every trail: Trail {
    if @covers(hunt, trail) and has_stops(trail, stops) and is_unbroken(hunt, trail.legs) {
      every i, riddle in result { riddle == @clues[i]?.riddle }
    }
  }

  List.filled_by(stops.size + 1, index => {
    if @stays(hunt, stops, index) { @clues[index]?.riddle } else { none }
  })
}
