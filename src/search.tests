import ./flaws
import ./grounds { Grounds, Seconds, Walk }
import ./hunt { Place, Riddle }
import ./hunt_file
import ./samples { all_orders, garden, is_plan, yard, yard_with }
import ./search/hunts {
  Extra, Time, finishes, house_file, house_with_side_door, is_on_time, slow_yard, small_yard,
}

test "four teams are busy for half an hour in the garden, with no flaw" {
  hunt = garden()
  stops = find_stops(hunt, each(1..4), changes_per_team: 10_000)
  expect is_on_time(hunt, stops)
  expect flaws.find_all(hunt, stops) == []
}

test "a seed gives the same trails each time, and another seed gives others" {
  hunt = garden()
  expect find_stops(hunt, 1, changes_per_team: 200) == find_stops(hunt, 1, changes_per_team: 200)
  expect find_stops(hunt, 1, changes_per_team: 200) != find_stops(hunt, 2, changes_per_team: 200)
}

test "with too few places for the length, the hunt is as long as the rules allow" {
  hunt = yard_with("length: 4m", "length: 30m")
  expect finishes(hunt, find_stops(hunt, 1, changes_per_team: 1000)).all(finish => finish >= 230)
}

test "places with riddles at a team's own level are preferred" {
  // Blue reads at level 2, which the swing has and the shed doesn't. Any one stop is near the aim.
  hunt = hunt_file.read(
    samples.yard_file
      .replace("length: 4m", "length: 160s")
      .replace("team: Red\n  reading level: 1", "")
      .replace("riddle 2: Frogs call me home", "")
  )
  expect find_stops(hunt, each(1..6), changes_per_team: 1000) == [[samples.swing]]
}

fn has_a_plan(small: Hunt) -> Bool {
  reds = all_orders(small.possible_stops(small.teams[0]))
  blues = all_orders(small.possible_stops(small.teams[1]))
  reds.any(red => blues.any(blue => is_plan(small, [red, blue])))
}

test "in a small yard, a plan is found whenever there is one" (
  times: [Time; 5],
  pace: hunt.Pace,
  seed: u8,
) {
  set_time_limit(120s)
  var small = small_yard(times, stretch: 3)
  small.teams[1].pace = pace

  found = find_stops(small, seed, changes_per_team: 10_000)
  expect is_plan(small, found) == has_a_plan(small)
  expect found.all(stops => not stops.is_empty())
}

test "a crowd of teams still gets a hunt of the full length" {
  var file = "start: 0\ncake: 1\nlength: 20m\nplace: 0\n"
  for place in 1..100 {
    file += "place: {place}\nwalk to 0: {10 + place % 30}s\nriddle 1: Riddle {place}\n"
  }

  for team in 0..30 { file += "team: {team}\nreading level: 1\n" }

  hunt = hunt_file.read(file)
  stops = find_stops(hunt, 1, changes_per_team: 1000)
  expect is_on_time(hunt, stops)
}

test "a plan is found even if it has to be far longer than was asked" {
  var small = yard()
  small.length = 3
  small.gap = 1
  small.finish_within = 4
  small.teams[0].clue_time = 5
  small.teams[1].clue_time = 4
  small.teams[1].pace = :fast
  expect is_plan(small, find_stops(small, each(0..10), changes_per_team: 1000))
}

test "a plan is found when only two of sixty pairs of trails keep the rules" {
  var small = yard()
  small.length = 3
  small.gap = 7
  small.finish_within = 3
  small.teams[0].clue_time = 9
  small.teams[1].clue_time = 1
  expect is_plan(small, find_stops(small, each(0..5)))
}

test "a garden that's behind the cake doesn't cut short the hunt in the house" {
  hunt = hunt_file.read(house_file(rooms: 13, garden_spots: 40))
  stops = find_stops(hunt, each(1..4))
  expect is_on_time(hunt, stops)
}

test "teams take turns at a side door, and don't settle for a few minutes indoors" {
  hunt = house_with_side_door(rooms: 5, garden_spots: 12)
  expect is_on_time(hunt, find_stops(hunt, 4))
}

test "with as many teams as rooms, they all still get through the side door" {
  hunt = house_with_side_door(rooms: 4, garden_spots: 25)
  expect is_on_time(hunt, find_stops(hunt, 1))
}

// In each of these, it's much easier to fill the time by breaking a rule than by keeping them all.
test "a tight house that has room for the full length gets it" {
  set_time_limit(120s)
  hunt = house_with_side_door(rooms: each(5..8), garden_spots: each(10, 15, 20))
  expect is_on_time(hunt, find_stops(hunt, each(1, 2)))
}

test "a house with no room to spare gets the full length, whatever its garden and the seed" {
  set_time_limit(120s)
  hunt = house_with_side_door(rooms: 4, garden_spots: each(15, 20, 25, 30))
  expect is_on_time(hunt, find_stops(hunt, each(1..=8)))
}

type TeamCount = Int where 2 <= it <= 4
type SpotCount = Int where 15 <= it <= 100

// Each of these has a plan of the full length, in which the teams wait for the door in the rooms.
// The larger the garden, the less often a random change touches those.
test "teams that have to queue for a door get the full length, with no rule broken" (
  teams: TeamCount,
  has_spare_room: Bool,
  garden_spots: SpotCount,
  seed: Int,
) {
  set_time_limit(120s)
  var hunt = house_with_side_door(if has_spare_room { teams + 1 } else { teams }, garden_spots)
  hunt.teams.truncate(teams)
  stops = find_stops(hunt, seed, changes_per_team: 5000)
  expect is_on_time(hunt, stops)
}

type Unusable = behind_cake | sees_cake | too_hard | no_riddle

fn unusable_place(name: Str, kind: Unusable, walk: Seconds) -> Text {
  lines = match kind {
    :behind_cake => "walk to Garage: {walk}s\nriddle 1: {name}"
    :sees_cake => "walk to Hall: {walk}s\nsees: Garage\nriddle 1: {name}"
    :too_hard => "walk to Hall: {walk}s\nriddle 9: {name}"
    :no_riddle => "walk to Hall: {walk}s"
  }

  "\nplace: {name}\n{lines}"
}

test "places that no team can be sent to make no difference to the trails" (
  extras: [(Unusable, Seconds); 4],
  seed: u8,
) {
  var file = "{samples.garden_file}"
  for id, (kind, walk) in extras { file += unusable_place("Extra {id}", kind, walk) }

  expect find_stops(hunt_file.read(file), seed, changes_per_team: 20)
    == find_stops(garden(), seed, changes_per_team: 20)
}

type Spot = Int where 0 <= it < 6
type Short = Int where 1 <= it <= 4

test "a team's possible stops are just those that some plan has" (
  links: [(Spot, Short); 5],
  shortcuts: [(Spot, Spot, Short); 2],
  is_hard: [Bool; 5],
  lookout: Spot?,
) {
  // Each place is joined to an earlier one. The start is 0 and the cake is 1.
  var walks = shortcuts.map(((from, to, seconds)) => Walk { from, to, seconds })
  var small = yard()
  small.places = [Place { name: "Start" }]
  for at, (to, seconds) in links {
    walks.push(Walk { from: at + 1, to: to % (at + 1), seconds })
    level = if at > 0 and is_hard[at] { 9 } else { 1 }
    small.places.push(Place { name: "{at}", riddles: [Riddle { level, lines: ["{at}"] }] })
  }

  var sight_lines = List<(PlaceId, PlaceId)>()
  if lookout is some(place) { sight_lines.push((place, 1)) }

  small.grounds = Grounds(6, 0, walks, sight_lines)
  small.start = 0
  small.cake = 1
  small.teams.truncate(1)

  trails = all_orders([2, 3, 4, 5]).filter(stops => is_plan(small, [stops]))
  expect Set.of(small.possible_stops(small.teams[0])) == Set.of(trails.flat_map(stops => stops))
}

test "with slow stops in a small yard, a plan is found whenever there is one" (
  times: [Time; 5],
  extras: [Extra?; 4],
  seed: u8,
) {
  set_time_limit(120s)
  small = slow_yard(times, extras)
  expect is_plan(small, find_stops(small, seed, changes_per_team: 10_000)) == has_a_plan(small)
}

test "a plan is found even if each team needs a stop that's far too slow for the length" {
  var small = yard()
  small.length = 6
  small.gap = 1
  small.finish_within = 1
  for edit team in small.teams { team.clue_time = 1 }
  small.places[samples.swing].extra_time = 395
  small.places[samples.shed].extra_time = 377
  expect is_plan(small, find_stops(small, each(0..5), changes_per_team: 10_000))
}

test "a very slow stop for every team doesn't make a hunt run over, if there are enough others" {
  var file = house_file(rooms: 16, garden_spots: 0)
  extra = each("20m", "35m", "1h", "24h")
  for id in 0..8 {
    file += "place: Pit {id}\nwalk to Hall: 10s\nriddle 1: Pit {id}\nextra time: {extra}\n"
  }

  hunt = hunt_file.read(file)
  stops = find_stops(hunt, each(1..4), changes_per_team: 5000)
  expect is_on_time(hunt, stops)
}

test "an extra time where no team can stop makes no difference to the trails" (
  extra: Seconds,
  seed: u8,
) {
  // It's too long for the garden, so that the later tries are made too.
  var hunt = garden()
  hunt.length = 7200
  usual = find_stops(hunt, seed, changes_per_team: 20)
  for name in ["Back door", "Hall", "Garage"] {
    hunt.places[hunt.find_place(name) else panic("the garden has it")].extra_time = extra
  }

  expect find_stops(hunt, seed, changes_per_team: 20) == usual
}

// The cake and a stop for each team are around the start. The first stop is a slow one.
fn one_stop_each(length: Int, extra: Int, walks: [Int]) -> Hunt {
  var file = "start: Start\ncake: Cake\nlength: {length}s\nplace: Start\n"
  file += "place: Cake\nwalk to Start: 20s\nriddle 1: Cake\n"
  for id, walk in walks {
    file += "team: {id}\nreading level: 1\nplace: {id}\nwalk to Start: {walk}s\nriddle 1: {id}\n"
    if id == 0 { file += "extra time: {extra}s\n" }
  }

  hunt_file.read(file)
}

test "a short hunt is made longer, so that the others can match the team with the slow stop" {
  set_time_limit(120s)
  hunt = one_stop_each(length: each(180, 300), extra: each(300, 360), walks: [20, 20, 20, 20])
  expect finishes(hunt, find_stops(hunt, each(1..=20))).all(finish => 600 <= finish <= 660)
}

// Whether `count` teams that are all alike can each have one of the trails. Every rule is about one
// team or two, so `pair` is the hunt with just two of them.
fn have_room_for(pair: Hunt, count: Int, trails: [List<PlaceId>]) -> Bool {
  if count == 0 { return true }

  for at, trail in trails {
    others = trails[at + 1..].filter(other => is_plan(pair, [trail, other]))
    if have_room_for(pair, count - 1, others) { return true }
  }

  false
}

type Stroll = Int where 10 <= it <= 40

test "whatever length is asked for, four teams in four stops get a plan whenever there is one" (
  length: Extra,
  extra: Extra,
  walks: [Stroll; 4],
  seed: Int,
) {
  set_time_limit(120s)
  hunt = one_stop_each(length, extra, walks.map(walk => Int(walk)))
  pair = Hunt { ..hunt, teams: hunt.teams[..2] }
  expect is_plan(hunt, find_stops(hunt, seed, changes_per_team: 20_000))
    == have_room_for(pair, 4, all_orders(hunt.possible_stops(hunt.teams[0])))
}
