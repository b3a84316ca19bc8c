// The lie of the land: how long each walk takes, and what can be seen from where.
import graph

// A position in the hunt's list of places.
pub type PlaceId = Size

// A time that a parent gives. No part of a party lasts more than a day.
pub type Seconds = Int where 1 <= it <= 86_400

// A direct way between two places, which takes as long in both directions.
pub data Walk { from: PlaceId, to: PlaceId, seconds: Seconds }

// No chain of walks leads to `place` from the start.
pub data CutOff { place: PlaceId }

pub type Grounds {
  pub readonly sight_lines: List<(PlaceId, PlaceId)>,
  quickest: List<List<Int>>,
  in_sight: List<List<PlaceId>>,
}
  claim every here, seen in @in_sight {
    every there: PlaceId { seen.has(there) == are_in_sight(@sight_lines, here, there) }
  }

// The parents listed one of the places under the other's "sees".
pub spec fn are_in_sight(sight_lines: [(PlaceId, PlaceId)], one: Int, other: Int) -> Bool {
  any (a, b) in sight_lines { (a == one and b == other) or (a == other and b == one) }
}

pub fn Grounds.new(
  place_count: Size,
  start: PlaceId,
  walks: [Walk],
  sight_lines: [(PlaceId, PlaceId)],
) -> Grounds {
  require start < place_count
  claim if succeeds { result.sight_lines == sight_lines }

  edges = walks.map(walk => (Int(walk.from), Int(walk.to)))
  network = graph.Network.undirected(place_count, edges) else panic("a walk joins known places")
  costs = walks.map(walk => u32(walk.seconds))

  from_start = network.shortest_paths([start], costs)
  for place in 0..place_count {
    if from_start.cost(place) is none { fail CutOff { place } }
  }

  quickest = List.filled_by(place_count, from => {
    paths = network.shortest_paths([from], costs)
    List.filled_by(place_count, to => paths.cost(to) else panic("the start joins every place"))
  })

  Grounds { sight_lines, quickest, in_sight: views(place_count, sight_lines) }
}

// Lists the places that can be seen from each place.
fn views(place_count: Size, sight_lines: [(PlaceId, PlaceId)]) -> List<List<PlaceId>> {
  claim every here, seen in result {
    every there: PlaceId { seen.has(there) == are_in_sight(sight_lines, here, there) }
  }

  var in_sight = List.filled(place_count, List<PlaceId>())
  for at, (one, other) in sight_lines {
    invariant every here, seen in in_sight {
      every there: PlaceId {
        seen.has(there) == are_in_sight(sight_lines[..at], here, there)
      }
    }

    in_sight[one].push_unique(other)
    in_sight[other].push_unique(one)
  }

  in_sight
}

// The time of the quickest way, at a normal pace.
pub fn Grounds.seconds(self, from: PlaceId, to: PlaceId) -> Int { @quickest[from][to] }

// Whether a quickest way goes by `via`. A tie counts, since children may take either way.
pub fn Grounds.passes(self, from: PlaceId, to: PlaceId, via: PlaceId) -> Bool {
  @seconds(from, via) + @seconds(via, to) <= @seconds(from, to)
}

pub fn Grounds.seen_from(self, place: PlaceId) -> [PlaceId] {
  claim every other: PlaceId {
    result.has(other) == are_in_sight(@sight_lines, place, other)
  }

  @in_sight[place]
}
