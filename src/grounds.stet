// The lie of the land: how long each walk takes, and what can be seen from where.
import graph

part proofs/grounds

// A position in the hunt's list of places.
pub type PlaceId = Size

// A time that a parent gives. No part of a party lasts more than a day.
pub type Seconds = Int where 1 <= it <= 86_400

// A direct way between two places, which takes as long in both directions.
pub data Walk { from: PlaceId, to: PlaceId, seconds: Seconds }

// No chain of walks leads to `place` from the start.
pub data CutOff { place: PlaceId }

// The walks and sight lines are as the parents listed them, and the tables are worked out from
// those.
pub type Grounds {
  pub readonly walks: List<Walk>,
  pub readonly sight_lines: List<(PlaceId, PlaceId)>,
  quickest: List<List<Int>>,
  in_sight: List<List<PlaceId>>,
}
  claim every from, times in @quickest { are_settled(@walks, from, times) }
  claim every here, seen in @in_sight {
    every there: PlaceId { seen.has(there) == are_in_sight(@sight_lines, here, there) }
  }

// A way that children could take, as a chain of walks in the direction that they're walked.
pub spec data Way { steps: List<Walk> }

pub spec fn Way.seconds(self) -> Int { @steps.sum(step => step.seconds) }

pub spec fn Way.comes_to(self, place: Int) -> Bool {
  any step in @steps { step.to == place }
}

// The parents listed this walk, in one direction or the other.
spec fn is_listed(walks: [Walk], step: Walk) -> Bool {
  any walk in walks {
    walk.seconds == step.seconds
      and ((walk.from == step.from and walk.to == step.to)
        or (walk.from == step.to and walk.to == step.from))
  }
}

// The way leads from `from` to `to`, by walks that the parents listed.
pub spec fn is_way(walks: [Walk], way: Way, from: Int, to: Int) -> Bool {
  decreases way.steps.size

  last = way.steps.last() else return from == to
  last.to == to
    and is_listed(walks, last)
    and is_way(walks, Way { steps: way.steps[..way.steps.size - 1] }, from, last.from)
}

// Some way takes just this long, and none is quicker.
pub spec fn is_quickest_time(walks: [Walk], from: Int, to: Int, seconds: Int) -> Bool {
  opaque

  (any way: Way { is_way(walks, way, from, to) and way.seconds() == seconds }) and every way: Way {
    if is_way(walks, way, from, to) { way.seconds() >= seconds }
  }
}

// One of the quickest ways begins at `via` or comes to it.
pub spec fn may_pass(walks: [Walk], from: Int, to: Int, via: Int) -> Bool {
  opaque

  any way: Way {
    is_way(walks, way, from, to)
      and is_quickest_time(walks, from, to, way.seconds())
      and (via == from or way.comes_to(via))
  }
}

// The parents listed one of the places under the other's "sees".
pub spec fn are_in_sight(sight_lines: [(PlaceId, PlaceId)], one: Int, other: Int) -> Bool {
  any (a, b) in sight_lines { (a == one and b == other) or (a == other and b == one) }
}

pub fn Grounds.new(
  place_count: Size,
  start: PlaceId,
  walks: [Walk],
  sight_lines: [(PlaceId, PlaceId)],
) -> Grounds {
  require start < place_count
  claim if succeeds { result.walks == walks and result.sight_lines == sight_lines }

  quickest = quickest_times(place_count, start, walks)
  Grounds { walks, sight_lines, quickest, in_sight: views(place_count, sight_lines) }
}

// Lists the times from each place to every place.
fn quickest_times(place_count: Size, start: PlaceId, walks: [Walk]) -> List<List<Int>> {
  require start < place_count
  claim if succeeds {
    every from, times in result { are_settled(walks, from, times) }
  }

  edges = walks.map(walk => (Int(walk.from), Int(walk.to)))
  network = graph.Network.undirected(place_count, edges) else panic("a walk joins known places")
  costs = walks.map(walk => u32(walk.seconds))

  from_start = network.shortest_paths([start], costs)
  for place in 0..place_count {
    if from_start.cost(place) is none { fail CutOff { place } }
  }

  var quickest = List<List<Int>>()
  for from in 0..place_count {
    // Each earlier place has its row of quickest times.
    invariant quickest.size == from
    invariant every earlier, row in quickest { are_settled(walks, earlier, row) }

    paths = network.shortest_paths([from], costs)
    times =
      List.filled_by(place_count, to => paths.cost(to) else panic("the start joins every place"))

    // These put the library's claims about its edges in terms of walks, which go both ways.
    prove every to in 0..times.size { paths.has_path(to) and times[to] == paths.cost_spec(to) }
    prove every walk in walks { walk.from < times.size and walk.to < times.size }

    // No walk improves on a time, forward or back.
    prove every walk in walks { times[walk.to] <= times[walk.from] + walk.seconds }
    prove every walk in walks { times[walk.from] <= times[walk.to] + walk.seconds }
    prove every to in 0..times.size {
      to == from or any walk in walks { is_last_walk(walk, to, times) }
    }

    quickest.push(times)
  }

  quickest
}

// Lists the places that can be seen from each place.
fn views(place_count: Size, sight_lines: [(PlaceId, PlaceId)]) -> List<List<PlaceId>> {
  claim every here, seen in result {
    every there: PlaceId { seen.has(there) == are_in_sight(sight_lines, here, there) }
  }

  var in_sight = List.filled(place_count, List<PlaceId>())
  for at, (one, other) in sight_lines {
    invariant every here, seen in in_sight {
      every there: PlaceId {
        seen.has(there) == are_in_sight(sight_lines[..at], here, there)
      }
    }

    in_sight[one].push_unique(other)
    in_sight[other].push_unique(one)
  }

  in_sight
}

// The time of the quickest way, at a normal pace.
pub fn Grounds.seconds(self, from: PlaceId, to: PlaceId) -> Int {
  claim is_quickest_time(@walks, from, to, result) by {
    time_is_quickest(@walks, from, @quickest[from], to)
  }

  @quickest[from][to]
}

// Whether a quickest way goes by `via`. A tie counts, since children may take either way.
pub fn Grounds.passes(self, from: PlaceId, to: PlaceId, via: PlaceId) -> Bool {
  claim result == may_pass(@walks, from, to, via) by {
    passing_adds_no_time(@walks, from, @quickest[from], via, @quickest[via], to)
  }

  @seconds(from, via) + @seconds(via, to) <= @seconds(from, to)
}

pub fn Grounds.seen_from(self, place: PlaceId) -> [PlaceId] {
  claim every other: PlaceId {
    result.has(other) == are_in_sight(@sight_lines, place, other)
  }

  @in_sight[place]
}
