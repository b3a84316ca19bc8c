// Decides which of a team's hidden envelopes can stay when it's given a new trail.
import ./grounds { PlaceId }
import ./hunt { Hunt, Riddle, Team }
import ./plan_file { SavedClue, SavedPlan }

// An envelope at `from`, whose riddle is still listed under `to` at a level that the team can read.
pub data Usable { from: PlaceId, to: PlaceId, riddle: Riddle }

// It has an item for each saved clue, which is none if that clue is of no more use. A new team has
// no items.
pub data OldTrail { clues: List<Usable?> = [] }

fn usable(hunt: Hunt, team: Team, clues: [SavedClue], index: Size) -> Usable? {
  // The first clue is in a parent's hand, so it's wherever the start is now.
  from = if index == 0 { hunt.start } else { try hunt.find_place(clues[index - 1].answer) }
  to = try hunt.find_place(clues[index].answer)
  riddle = try hunt.places[to].riddles.first_where(listed => {
    listed.lines == clues[index].riddle and listed.level <= team.level
  })

  Usable { from, to, riddle }
}

pub fn OldTrail.new(hunt: Hunt, team: Team, saved: SavedPlan) -> OldTrail {
  trail = saved.trails.first_where(each => each.team == team.name) else return OldTrail {}
  OldTrail { clues: List.filled_by(trail.clues.size, at => usable(hunt, team, trail.clues, at)) }
}

// The old stops, if there are any and the clue to each is still usable.
pub fn OldTrail.stops(self) -> List<PlaceId>? {
  if @clues.size < 2 { return none }

  var stops = List<PlaceId>()
  for clue in @clues[..@clues.size - 1] { stops.push(try clue?.to) }

  stops
}

// Whether the new trail has as many clues as the old, and this one is at the same place and has the
// same answer.
pub fn OldTrail.stays(self, hunt: Hunt, stops: [PlaceId], index: Size) -> Bool {
  @clues.size == stops.size + 1
    and @clues[index] is some(clue)
    and clue.from == (if index == 0 { hunt.start } else { stops[index - 1] })
    and clue.to == (if index == stops.size { hunt.cake } else { stops[index] })
}

pub fn OldTrail.count_staying(self, hunt: Hunt, stops: [PlaceId]) -> Int {
  var count = 0
  for index in 0..@clues.size {
    if @stays(hunt, stops, index) { count += 1 }
  }

  count
}

// For each clue of the new trail, its riddle if its envelope stays.
pub fn OldTrail.kept_riddles(self, hunt: Hunt, stops: [PlaceId]) -> List<Riddle?> {
  List.filled_by(stops.size + 1, index => {
    if @stays(hunt, stops, index) { @clues[index]?.riddle } else { none }
  })
}
