// Why the table of times in Grounds has the quickest ways.
part of grounds

// `times` has a time from `from` to each place. No walk would improve on one of them, and each of
// the other places is reached in its time by a walk from a neighbor.
spec fn are_settled(walks: [Walk], from: Int, times: [Int]) -> Bool {
  0 <= from < times.size
    and times[from] == 0
    and (every walk in walks {
      walk.from < times.size
        and walk.to < times.size
        and times[walk.to] <= times[walk.from] + walk.seconds
        and times[walk.from] <= times[walk.to] + walk.seconds
    })
    and every to in 0..times.size {
      to == from or any walk in walks { is_last_walk(walk, to, times) }
    }
}

spec fn is_last_walk(walk: Walk, to: Int, times: [Int]) -> Bool {
  walk.from < times.size
    and walk.to < times.size
    and ((walk.to == to and times[to] == times[walk.from] + walk.seconds)
      or (walk.from == to and times[to] == times[walk.to] + walk.seconds))
}

// Any other place is later than a neighbor, so the earliest is `from`.
proof fn no_time_is_negative(walks: [Walk], from: Int, times: [Int]) {
  require are_settled(walks, from, times)
  claim every time in times { time >= 0 }

  if times.find_min_by(time => time) is some(earliest) { prove earliest == from }
}

proof fn no_way_is_quicker(walks: [Walk], from: Int, times: [Int], way: Way, to: Int) {
  require are_settled(walks, from, times), is_way(walks, way, from, to)
  decreases way.steps.size
  claim 0 <= to < times.size and way.seconds() >= times[to]

  if way.steps.last() is some(last) {
    no_way_is_quicker(walks, from, times, Way { steps: way.steps[..way.steps.size - 1] }, last.from)
  }
}

// The way is found backward, by each place's last walk.
proof fn some_way_takes_the_time(walks: [Walk], from: Int, times: [Int], to: Int) {
  require are_settled(walks, from, times), 0 <= to < times.size
  decreases times[to]
  claim any way: Way { is_way(walks, way, from, to) and way.seconds() == times[to] }

  no_time_is_negative(walks, from, times)
  if to == from {
    prove is_way(walks, Way { steps: [] }, from, to) and Way { steps: [] }.seconds() == 0
  } else if walks.first_where(walk => is_last_walk(walk, to, times)) is some(walk) {
    step = if walk.to == to {
      walk
    } else {
      Walk { from: walk.to, to: walk.from, seconds: walk.seconds }
    }

    some_way_takes_the_time(walks, from, times, step.from)
    prove every way: Way {
      if is_way(walks, way, from, step.from) {
        longer = Way { steps: way.steps + [step] }
        is_way(walks, longer, from, to) and longer.seconds() == way.seconds() + step.seconds
      }
    }
  }
}

proof fn time_is_quickest(walks: [Walk], from: Int, times: [Int], to: Int) {
  require are_settled(walks, from, times), 0 <= to < times.size
  claim is_quickest_time(walks, from, to, times[to])

  some_way_takes_the_time(walks, from, times, to)
  prove every way: Way {
    if is_way(walks, way, from, to) { way.seconds() >= times[to] }
  } by {
    no_way_is_quicker(walks, from, times, way, to)
  }
}

proof fn ways_join(walks: [Walk], first: Way, second: Way, from: Int, via: Int, to: Int) {
  require is_way(walks, first, from, via), is_way(walks, second, via, to)
  decreases second.steps.size
  claim is_way(walks, Way { steps: first.steps + second.steps }, from, to)
  claim via == from or Way { steps: first.steps + second.steps }.comes_to(via)

  if second.steps.last() is some(last) {
    shorter = Way { steps: second.steps[..second.steps.size - 1] }
    ways_join(walks, first, shorter, from, via, last.from)
  }
}

// A way by `via` takes at least the time to it and the time from it.
proof fn no_way_by_is_quicker(
  walks: [Walk],
  from: Int,
  times: [Int],
  via: Int,
  onward: [Int],
  way: Way,
  to: Int,
) {
  require are_settled(walks, from, times), are_settled(walks, via, onward)
  require is_way(walks, way, from, to), via == from or way.comes_to(via)
  decreases way.steps.size
  claim via < times.size and 0 <= to < onward.size and way.seconds() >= times[via] + onward[to]

  no_way_is_quicker(walks, from, times, way, to)
  if to != via and way.steps.last() is some(last) {
    shorter = Way { steps: way.steps[..way.steps.size - 1] }
    no_way_by_is_quicker(walks, from, times, via, onward, shorter, last.from)
  }
}

proof fn passing_adds_no_time(
  walks: [Walk],
  from: Int,
  times: [Int],
  via: Int,
  onward: [Int],
  to: Int,
) {
  require are_settled(walks, from, times), are_settled(walks, via, onward)
  require via < times.size, 0 <= to < times.size, to < onward.size
  claim may_pass(walks, from, to, via) == (times[via] + onward[to] <= times[to])

  time_is_quickest(walks, from, times, to)
  if times[via] + onward[to] <= times[to] {
    some_way_takes_the_time(walks, from, times, via)
    some_way_takes_the_time(walks, via, onward, to)
    prove every first: Way {
      every second: Way {
        if is_way(walks, first, from, via)
            and first.seconds() == times[via]
            and is_way(walks, second, via, to)
            and second.seconds() == onward[to] {
          may_pass(walks, from, to, via)
        }
      }
    } by {
      // The two quickest ways make one by `via`, which can't be slower or quicker than the best.
      joined = Way { steps: first.steps + second.steps }
      ways_join(walks, first, second, from, via, to)
      no_way_is_quicker(walks, from, times, joined, to)  // It isn't quicker.
    }
  } else {
    prove every way: Way {
      if is_way(walks, way, from, to) and (via == from or way.comes_to(via)) {
        not is_quickest_time(walks, from, to, way.seconds())
      }
    } by {
      no_way_by_is_quicker(walks, from, times, via, onward, way, to)
    }
  }
}
