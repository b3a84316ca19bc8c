type Small = Int where 0 <= it < 5
type Short = Int where 1 <= it <= 4

fn walk(from: PlaceId, to: PlaceId, seconds: Seconds) -> Walk { Walk { from, to, seconds } }

// Every way that continues `path` to `goal` with no place repeated, and the time that it takes.
fn all_ways(walks: [Walk], path: List<Int>, seconds: Int, goal: Int) -> List<(List<Int>, Int)> {
  here = path[path.size - 1]
  if here == goal { return [(path, seconds)] }

  var ways = List<(List<Int>, Int)>()
  for step in walks {
    for (from, to) in [(step.from, step.to), (step.to, step.from)] {
      if from == here and not path.has(to) {
        ways += all_ways(walks, path + [to], seconds + step.seconds, goal)
      }
    }
  }

  ways
}

test "times and places passed agree with trying every way" (drawn: [(Small, Small, Short); 7]) {
  walks = drawn.map(((from, to, seconds)) => walk(from, to, seconds))
  grounds = Grounds.new(5, 0, walks, []) catch e {
    expect all_ways(walks, [0], 0, e.place).is_empty()
    return
  }

  for from in 0..5 {
    for to in 0..5 {
      ways = all_ways(walks, [from], 0, to)
      expect ways.map(way => way.1).min() == grounds.seconds(from, to)

      quickest = ways.filter(way => way.1 == grounds.seconds(from, to))
      for via in 0..5 {
        expect grounds.passes(from, to, via) == quickest.any(way => way.0.has(via))
      }
    }
  }
}

test "a place is passed if the way by it ties with the direct one" {
  around = [walk(0, 1, 10), walk(1, 2, 10)]
  expect Grounds.new(3, 0, around + [walk(0, 2, 20)], []).passes(0, 2, via: 1)
  expect not Grounds.new(3, 0, around + [walk(0, 2, 19)], []).passes(0, 2, via: 1)
}

test "the place that's cut off is the one apart from the start" {
  expect Grounds.new(3, 1, [walk(1, 2, 5)], []) fails CutOff { place: 0 }
}

test "sight goes both ways, but not around corners" {
  grounds = Grounds.new(3, 0, [walk(0, 1, 5), walk(1, 2, 5)], [(0, 1), (1, 0), (2, 1)])
  expect grounds.seen_from(0) == [1]
  expect grounds.seen_from(1) == [0, 2]
}
