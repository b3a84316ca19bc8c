// Decides which of a team's hidden envelopes can stay when it's given a new trail.
import ./envelope { saved_envelope }
import ./grounds { PlaceId }
import ./hunt { Hunt, Riddle, Team }
import ./plan_file { SavedClue, SavedPlan, SavedTrail }
import ./trail { Leg, Trail, has_right_riddle, has_stops, is_unbroken, is_usable }

// A saved envelope whose places the hunt still has, and whose riddle is still listed under `to` at
// a level that the team can read. It goes by positions, since the search compares it at every
// change.
pub data UsableEnvelope { from: PlaceId, to: PlaceId, riddle: Riddle }

// It has an item for each saved clue, which is none if its envelope is of no more use. A new team
// has no items.
pub data OldTrail { envelopes: List<UsableEnvelope?> = [] }

// The legs have the saved clues' answers and riddles, in order.
spec fn have_saved_clues(hunt: Hunt, legs: [Leg], clues: [SavedClue]) -> Bool {
  legs.size == clues.size and every i, leg in legs {
    leg.to < hunt.places.size
      and hunt.places[leg.to].name == clues[i].answer
      and leg.riddle.lines == clues[i].riddle
  }
}

// The trail is the one that was saved for its team.
pub spec fn is_as_saved(hunt: Hunt, trail: Trail, saved: SavedPlan) -> Bool {
  any each in saved.trails {
    each.team == trail.team.name and have_saved_clues(hunt, trail.legs, each.clues)
  }
}

spec fn is_usable_for_leg(envelope: UsableEnvelope?, hunt: Hunt, team: Team, leg: Leg) -> Bool {
  envelope is some(found)
    and found.from == leg.from
    and found.to == leg.to
    and found.riddle.lines == leg.riddle.lines
    and is_usable(hunt, team, leg.to, found.riddle)
}

// Each of the trail's clues is in a usable envelope.
pub spec fn OldTrail.covers(self, hunt: Hunt, trail: Trail) -> Bool {
  @envelopes.size == trail.legs.size
    and every i, leg in trail.legs { is_usable_for_leg(@envelopes[i], hunt, trail.team, leg) }
}

spec fn is_sound(hunt: Hunt, trail: Trail) -> Bool {
  hunt.places.all_distinct(place => place.name)
    and is_unbroken(hunt, trail.legs)
    and every leg in trail.legs { has_right_riddle(hunt, trail.team, leg) }
}

fn usable_envelope(hunt: Hunt, team: Team, saved: SavedTrail, index: Size) -> UsableEnvelope? {
  claim every trail: Trail {
    if trail.team == team
        and is_sound(hunt, trail)
        and have_saved_clues(hunt, trail.legs, saved.clues) {
      index < saved.clues.size and is_usable_for_leg(result, hunt, team, trail.legs[index])
    }
  }

  envelope = saved_envelope(hunt, saved, index)
  from = try hunt.find_place(envelope.place)
  to = try hunt.find_place(envelope.answer)
  riddle = try hunt.places[to].riddles.first_where(listed => {
    listed.lines == envelope.riddle and listed.level <= team.level
  })

  UsableEnvelope { from, to, riddle }
}

pub fn OldTrail.new(hunt: Hunt, team: Team, saved: SavedPlan) -> OldTrail {
  claim every trail: Trail {
    if trail.team == team and is_sound(hunt, trail) and is_as_saved(hunt, trail, saved) {
      result.covers(hunt, trail)
    }
  }

  found = saved.trails.first_where(each => each.team == team.name) else return OldTrail {}
  OldTrail {
    envelopes: List.filled_by(found.clues.size, at => usable_envelope(hunt, team, found, at)),
  }
}

// The old stops, if there are any and the clue to each is still usable.
pub fn OldTrail.stops(self) -> List<PlaceId>? {
  claim if @envelopes.size >= 2 and @envelopes.all(envelope => envelope is not none) {
    result is not none
  }

  claim if result is some(found) {
    found.size == @envelopes.size - 1 and every i, stop in found { @envelopes[i]?.to == stop }
  }

  if @envelopes.size < 2 { return none }

  var stops = List<PlaceId>()
  for envelope in @envelopes[..@envelopes.size - 1] { stops.push(try envelope?.to) }

  stops
}

// Whether the new trail has as many clues as the old, and this one is at the same place and has the
// same answer.
pub fn OldTrail.stays(self, hunt: Hunt, stops: [PlaceId], index: Size) -> Bool {
  @envelopes.size == stops.size + 1
    and @envelopes[index] is some(envelope)
    and envelope.from == (if index == 0 { hunt.start } else { stops[index - 1] })
    and envelope.to == (if index == stops.size { hunt.cake } else { stops[index] })
}

pub fn OldTrail.count_staying(self, hunt: Hunt, stops: [PlaceId]) -> Int {
  var count = 0
  for index in 0..@envelopes.size {
    if @stays(hunt, stops, index) { count += 1 }
  }

  count
}

// For each clue of the new trail, its riddle if its envelope stays.
pub fn OldTrail.kept_riddles(self, hunt: Hunt, stops: [PlaceId]) -> List<Riddle?> {
  claim result.size == stops.size + 1
  claim every trail: Trail {
    if @covers(hunt, trail) and has_stops(trail, stops) and is_unbroken(hunt, trail.legs) {
      every i, riddle in result { riddle == @envelopes[i]?.riddle }
    }
  }

  List.filled_by(stops.size + 1, index => {
    if @stays(hunt, stops, index) { @envelopes[index]?.riddle } else { none }
  })
}
