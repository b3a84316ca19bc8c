import ./grounds { Grounds }
import ./plan
import ./samples { cellar, pond, shed, swing, usual_stops, yard, yard_with }

fn described(hunt: Hunt, stops: [List<PlaceId>]) -> List<Text> {
  find_all(hunt, stops).map(flaw => flaw.describe(hunt))
}

test "good trails have no flaws" { expect described(yard(), [[swing], [shed]]) == [] }

test "teams that meet" {
  expect described(yard(), [[swing, shed], [pond, shed]])
    == ["Red and Blue would meet at Shed.", "Red and Blue both go from Shed to Cake."]
}

test "teams meet if one comes a second before the gap has passed" {
  // Red leaves the swing at 130, and Blue gets there at 150.
  expect described(yard_with("gap: 10s", "gap: 20s"), usual_stops) == []
  expect described(yard_with("gap: 10s", "gap: 21s"), usual_stops)
    == ["Red and Blue would meet at Swing."]
}

test "teams that finish too far apart" {
  expect described(yard(), [[swing, shed], [pond]]) == ["Red and Blue would finish 1:20 apart."]
}

test "a walk past the cake" {
  expect described(yard(), [[cellar], [shed]])
    == ["Red would pass the cake between Door and Cellar."]
}

test "a walk in sight of the cake, which is fine on the way to the cake itself" {
  hunt = yard_with("sees: Cake", "sees: Cake\nwalk to Cellar: 10s")
  expect described(hunt, [[cellar], [shed]])
    == ["Red may see the cake from Window on the way to Cellar."]
}

test "a start in sight of the cake isn't held against any trail" {
  hunt = yard_with("riddle 1: Knock on me", "sees: Cake")
  expect described(hunt, [[swing], [shed]]) == []
}

test "teams in sight of each other, but only while both are there" {
  expect described(yard(), [[shed], [pond]])
    == ["Red and Blue can see each other at 1:20, from Shed and Pond."]
  expect described(yard(), usual_stops) == []
}

test "teams aren't in sight of each other if one arrives as the other leaves" {
  // Red leaves the shed at 140. Blue gets to the pond after two clues and 30 seconds of walking.
  var hunt = yard_with("within: 1m", "within: 5m")
  hunt.teams[1].clue_time = 55
  expect described(hunt, [[shed], [swing, pond]]) == []

  hunt.teams[1].clue_time = 54
  expect described(hunt, [[shed], [swing, pond]])
    == ["Red and Blue can see each other at 2:18, from Shed and Pond."]
}

test "a team can be seen at a slow stop for its extra time too" {
  // Red would leave the shed at 140, and Blue gets to the pond at 150.
  var hunt = yard_with("within: 1m", "within: 5m")
  hunt.places[shed].extra_time = 10
  expect described(hunt, [[shed], [swing, pond]]) == []

  hunt.places[shed].extra_time = 11
  expect described(hunt, [[shed], [swing, pond]])
    == ["Red and Blue can see each other at 2:30, from Shed and Pond."]
}

test "one team on the heels of another" {
  hunt = yard_with("within: 1m", "within: 5m")
  expect described(hunt, [[shed, swing], [pond, shed, swing]])
    .has("Red and Blue both go from Shed to Swing.")
}

type Stop = Int where it == swing or it == shed or it == pond or it == cellar
type Gap = Int where 1 <= it <= 90

fn without_repeats(stops: [Stop]) -> List<PlaceId> { Set.of(stops.map(s => PlaceId(s))).keys() }

test "the flaws that break a rule are just those that a plan refuses" (
  red: List<Stop>,
  blue: List<Stop>,
  gap: Gap,
  extras: [Gap?; 7],
) {
  var hunt = yard()
  for place, extra in extras { hunt.places[place].extra_time = extra }

  hunt.gap = gap
  hunt.teams[0].level = 2
  hunt.teams[1].pace = :slow
  hunt.teams[1].clue_time = 45
  stops: List<List<PlaceId>> = [without_repeats(red), without_repeats(blue)]
  is_broken = find_all(hunt, stops).any(flaw => flaw.breaks_a_rule())
  made = plan.make(hunt, stops) catch _ {
    expect is_broken
    return
  }

  expect not is_broken
  expect made.trails[1].finish() == Route(hunt, 1, stops[1]).finish
}

test "both ways of counting find just the sightings that are listed" (
  red: List<Stop>,
  blue: List<Stop>,
  lines: [(Stop, Stop); 7],
  extras: [Gap?; 7],
  clue_time: Gap,
) {
  var hunt = yard()
  for place, extra in extras { hunt.places[place].extra_time = extra }

  hunt.teams[1].clue_time = clue_time
  sight_lines = lines.map(((one, other)) => (PlaceId(one), PlaceId(other)))
  hunt.grounds = Grounds(hunt.places.size, hunt.start, hunt.grounds.walks, sight_lines)
  stops: List<List<PlaceId>> = [without_repeats(red), without_repeats(blue)]
  routes = [Route(hunt, 0, stops[0]), Route(hunt, 1, stops[1])]
  listed = find_all(hunt, stops).count(flaw => flaw is :in_sight(_, _, _, _))
  expect Sight.new(hunt) is :by_table(_)
  for sight in [Sight.new(hunt), :by_lines] {
    expect sight.sightings(hunt, routes[0], routes) == listed
  }
}
