import ./flaws
import ./grounds { Grounds, Seconds, Walk }
import ./hunt { Place, Riddle }
import ./hunt_file
import ./old_trail { OldTrail }
import ./plan
import ./plan_file
import ./samples { all_orders, garden, is_plan, yard, yard_with }
import ./search/moves { Moves }
import ./search/rehearsal { rehearse }
import ./search/repair { repair_stops }
import ./warnings

fn finishes(hunt: Hunt, stops: [List<PlaceId>]) -> List<Int> {
  plan.make(hunt, stops).trails.map(trail => trail.finish())
}

test "four teams are busy for half an hour in the garden, with no flaw" {
  hunt = garden()
  stops = find_stops(hunt, each(1..4), changes_per_team: 10_000)
  expect finishes(hunt, stops).all(finish => 27 * 60 <= finish <= 33 * 60)
  expect flaws.find_all(hunt, stops) == []
}

test "a seed gives the same trails each time, and another seed gives others" {
  hunt = garden()
  expect find_stops(hunt, 1, changes_per_team: 200) == find_stops(hunt, 1, changes_per_team: 200)
  expect find_stops(hunt, 1, changes_per_team: 200) != find_stops(hunt, 2, changes_per_team: 200)
}

test "with too few places for the length, the hunt is as long as the rules allow" {
  hunt = yard_with("length: 4m", "length: 30m")
  expect finishes(hunt, find_stops(hunt, 1, changes_per_team: 1000)).all(finish => finish >= 230)
}

test "places with riddles at a team's own level are preferred" {
  // Blue reads at level 2, which the swing has and the shed doesn't. Any one stop is near the aim.
  hunt = hunt_file.read(
    samples.yard_file
      .replace("length: 4m", "length: 160s")
      .replace("team: Red\n  reading level: 1", "")
      .replace("riddle 2: Frogs call me home", "")
  )
  expect find_stops(hunt, each(1..6), changes_per_team: 1000) == [[samples.swing]]
}

fn has_a_plan(small: Hunt) -> Bool {
  reds = all_orders(small.possible_stops(small.teams[0]))
  blues = all_orders(small.possible_stops(small.teams[1]))
  reds.any(red => blues.any(blue => is_plan(small, [red, blue])))
}

type Time = Int where 1 <= it <= 150

test "in a small yard, a plan is found whenever there is one" (
  times: [Time; 5],
  pace: hunt.Pace,
  seed: u8,
) {
  set_time_limit(120s)
  var small = yard()
  small.length = 3 * times[0]
  small.gap = times[1]
  small.finish_within = times[2]
  small.teams[0].clue_time = times[3]
  small.teams[1].clue_time = times[4]
  small.teams[1].pace = pace

  found = find_stops(small, seed, changes_per_team: 10_000)
  expect is_plan(small, found) == has_a_plan(small)
  expect found.all(stops => not stops.is_empty())
}

test "a crowd of teams still gets a hunt of the full length" {
  var file = "start: 0\ncake: 1\nlength: 20m\nplace: 0\n"
  for place in 1..100 {
    file += "place: {place}\nwalk to 0: {10 + place % 30}s\nriddle 1: Riddle {place}\n"
  }

  for team in 0..30 { file += "team: {team}\nreading level: 1\n" }

  hunt = hunt_file.read(file)
  stops = find_stops(hunt, 1, changes_per_team: 1000)
  expect finishes(hunt, stops).all(finish => 18 * 60 <= finish <= 22 * 60)
}

test "a plan is found even if it has to be far longer than was asked" {
  var small = yard()
  small.length = 3
  small.gap = 1
  small.finish_within = 4
  small.teams[0].clue_time = 5
  small.teams[1].clue_time = 4
  small.teams[1].pace = :fast
  expect is_plan(small, find_stops(small, each(0..10), changes_per_team: 1000))
}

test "a plan is found when only two of sixty pairs of trails keep the rules" {
  var small = yard()
  small.length = 3
  small.gap = 7
  small.finish_within = 3
  small.teams[0].clue_time = 9
  small.teams[1].clue_time = 1
  expect is_plan(small, find_stops(small, each(0..5)))
}

// Four teams want half an hour. The rooms are around the hall, and the quickest way from the hall
// to the lawn is through the kitchen, where the cake is.
fn house_file(rooms: Int, garden_spots: Int) -> Text {
  var file = "start: Hall\ncake: Kitchen\n"
  for team in 0..4 { file += "team: {team}\nreading level: 1\n" }

  file += "place: Hall\nplace: Kitchen\nwalk to Hall: 10s\nriddle 1: We cook here\n"
  for room in 0..rooms {
    file += "place: Room {room}\nwalk to Hall: {10 + room % 5 * 5}s\nriddle 1: Room {room}\n"
  }

  for spot in 0..garden_spots {
    file += "place: Spot {spot}\nwalk to Lawn: {10 + spot % 5 * 5}s\nriddle 1: Spot {spot}\n"
  }

  file + "place: Lawn\nwalk to Kitchen: 10s\n"
}

test "a garden that's behind the cake doesn't cut short the hunt in the house" {
  hunt = hunt_file.read(house_file(rooms: 13, garden_spots: 40))
  stops = find_stops(hunt, each(1..4))
  expect finishes(hunt, stops).all(finish => 27 * 60 <= finish <= 33 * 60)
}

// The first room has a side door, so a team that stops there can go on to the garden.
fn house_with_side_door(rooms: Int, garden_spots: Int) -> Hunt {
  hunt_file.read(house_file(rooms, garden_spots) + "walk to Room 0: 25s\n")
}

test "teams take turns at a side door, and don't settle for a few minutes indoors" {
  hunt = house_with_side_door(rooms: 5, garden_spots: 12)
  expect finishes(hunt, find_stops(hunt, 4)).all(finish => 27 * 60 <= finish <= 33 * 60)
}

test "with as many teams as rooms, they all still get through the side door" {
  hunt = house_with_side_door(rooms: 4, garden_spots: 25)
  expect finishes(hunt, find_stops(hunt, 1)).all(finish => 27 * 60 <= finish <= 33 * 60)
}

// In each of these, it's much easier to fill the time by breaking a rule than by keeping them all.
test "a tight house that has room for the full length gets it" {
  set_time_limit(120s)
  hunt = house_with_side_door(rooms: each(5..8), garden_spots: each(10, 15, 20))
  expect finishes(hunt, find_stops(hunt, each(1, 2))).all(finish => 27 * 60 <= finish <= 33 * 60)
}

test "a house with no room to spare gets the full length, whatever its garden and the seed" {
  set_time_limit(120s)
  hunt = house_with_side_door(rooms: 4, garden_spots: each(15, 20, 25, 30))
  expect finishes(hunt, find_stops(hunt, each(1..=8))).all(finish => 27 * 60 <= finish <= 33 * 60)
}

type TeamCount = Int where 2 <= it <= 4
type SpotCount = Int where 15 <= it <= 100

// Each of these has a plan of the full length, in which the teams wait for the door in the rooms.
// The larger the garden, the less often a random change touches those.
test "teams that have to queue for a door get the full length, with no rule broken" (
  teams: TeamCount,
  has_spare_room: Bool,
  garden_spots: SpotCount,
  seed: Int,
) {
  set_time_limit(120s)
  var hunt = house_with_side_door(if has_spare_room { teams + 1 } else { teams }, garden_spots)
  hunt.teams.truncate(teams)
  stops = find_stops(hunt, seed, changes_per_team: 5000)
  expect finishes(hunt, stops).all(finish => 27 * 60 <= finish <= 33 * 60)
}

type RoomCount = Int where 1 <= it <= 8

test "a rehearsal gives each team a stop, and keeps every rule but the even finish" (
  rooms: RoomCount,
  seed: Int,
) {
  hunt = house_with_side_door(rooms, garden_spots: 15)
  var rng = random.new(seed)
  routes = rehearse(hunt, Moves(hunt).choices, edit rng) else {
    expect rooms < hunt.teams.size
    return
  }

  var any_finish = hunt
  any_finish.finish_within = 86_400
  expect routes.all(route => not route.stops.is_empty())
  expect is_plan(any_finish, routes.map(route => route.stops))
}

type Unusable = behind_cake | sees_cake | too_hard | no_riddle

fn unusable_place(name: Str, kind: Unusable, walk: Seconds) -> Text {
  lines = match kind {
    :behind_cake => "walk to Garage: {walk}s\nriddle 1: {name}"
    :sees_cake => "walk to Hall: {walk}s\nsees: Garage\nriddle 1: {name}"
    :too_hard => "walk to Hall: {walk}s\nriddle 9: {name}"
    :no_riddle => "walk to Hall: {walk}s"
  }

  "\nplace: {name}\n{lines}"
}

test "places that no team can be sent to make no difference to the trails" (
  extras: [(Unusable, Seconds); 4],
  seed: u8,
) {
  var file = "{samples.garden_file}"
  for id, (kind, walk) in extras { file += unusable_place("Extra {id}", kind, walk) }

  expect find_stops(hunt_file.read(file), seed, changes_per_team: 20)
    == find_stops(garden(), seed, changes_per_team: 20)
}

type Spot = Int where 0 <= it < 6
type Short = Int where 1 <= it <= 4

test "a team's possible stops are just those that some plan has" (
  links: [(Spot, Short); 5],
  shortcuts: [(Spot, Spot, Short); 2],
  is_hard: [Bool; 5],
  lookout: Spot?,
) {
  // Each place is joined to an earlier one. The start is 0 and the cake is 1.
  var walks = shortcuts.map(((from, to, seconds)) => Walk { from, to, seconds })
  var small = yard()
  small.places = [Place { name: "Start" }]
  for at, (to, seconds) in links {
    walks.push(Walk { from: at + 1, to: to % (at + 1), seconds })
    level = if at > 0 and is_hard[at] { 9 } else { 1 }
    small.places.push(Place { name: "{at}", riddles: [Riddle { level, lines: ["{at}"] }] })
  }

  var sight_lines = List<(PlaceId, PlaceId)>()
  if lookout is some(place) { sight_lines.push((place, 1)) }

  small.grounds = Grounds(6, 0, walks, sight_lines)
  small.start = 0
  small.cake = 1
  small.teams.truncate(1)

  trails = all_orders([2, 3, 4, 5]).filter(stops => is_plan(small, [stops]))
  expect Set.of(small.possible_stops(small.teams[0])) == Set.of(trails.flat_map(stops => stops))
}

fn old_trails_in(hunt: Hunt, saved: Str) -> List<OldTrail> {
  hunt.teams.map(team => OldTrail(hunt, team, plan_file.read(saved, hunt)))
}

fn count_kept(hunt: Hunt, old_trails: [OldTrail], stops: [List<PlaceId>]) -> Int {
  List.filled_by(stops.size, team => old_trails[team].count_staying(hunt, stops[team])).sum()
}

// A saved trail through the yard, with each place's first riddle. It needn't keep any rule.
fn saved_trail(team: Str, pick: u8) -> Text {
  hunt = yard()
  orders = all_orders([samples.swing, samples.shed, samples.pond, samples.cellar])
  var text = "team: {team}\n"
  for place in orders[pick % orders.size] + [hunt.cake] {
    text += "to {hunt.name(place)}: {hunt.places[place].riddles[0].lines.join(" / ")}\n"
  }

  text
}

fn expect_best_repair(small: Hunt, picks: [u8; 2], is_blue_new: Bool, seed: u8) {
  saved =
    saved_trail("Red", picks[0]) + saved_trail(if is_blue_new { "Gold" } else { "Blue" }, picks[1])
  old_trails = old_trails_in(small, "cake: Cake\n{saved}")

  var most = List<Int>()
  for red in all_orders(small.possible_stops(small.teams[0])) {
    for blue in all_orders(small.possible_stops(small.teams[1])) {
      if is_plan(small, [red, blue]) { most.push(count_kept(small, old_trails, [red, blue])) }
    }
  }

  found = repair_stops(small, old_trails, seed, changes_per_team: 5000)
  expect found.all(stops => not stops.is_empty())
  if most.max() is some(count) {
    expect is_plan(small, found) and count_kept(small, old_trails, found) == count
  } else {
    expect found == find_stops(small, seed, changes_per_team: 5000)
  }
}

test "in a small yard, a repair leaves as many envelopes as any plan could" (
  times: [Time; 5],
  picks: [u8; 2],
  is_blue_new: Bool,
  seed: u8,
) {
  set_time_limit(120s)
  var small = yard()
  small.length = 5 * times[0]
  small.gap = times[1]
  small.finish_within = times[2]
  small.teams[0].clue_time = times[3]
  small.teams[1].clue_time = times[4]
  expect_best_repair(small, picks, is_blue_new, seed)
}

// The hunt as it was planned, and then saved.
fn saved_plan(hunt: Hunt) -> Text {
  plan_file.write(plan.make(hunt, find_stops(hunt, 1, changes_per_team: 5000)))
}

test "a new length costs no envelope" {
  var hunt = garden()
  saved = saved_plan(hunt)
  hunt.places[hunt.find_place("Shed") else panic("it has a shed")].riddles = []
  old_trails = old_trails_in(hunt, saved)
  usual = count_kept(hunt, old_trails, repair_stops(hunt, old_trails, 1, changes_per_team: 10_000))

  hunt.length = each(60, 600, 7200)
  stops = repair_stops(hunt, old_trails, 1, changes_per_team: 10_000)
  expect is_plan(hunt, stops) and count_kept(hunt, old_trails, stops) == usual >= 30
}

test "a new team is fitted in with no flaw, and no envelope is touched" {
  saved = saved_plan(garden())
  hunt = hunt_file.read(samples.garden_file + "\nteam: Pink Pigs\nreading level: 2")
  old_trails = old_trails_in(hunt, saved)
  stops = repair_stops(hunt, old_trails, each(1..4), changes_per_team: 10_000)
  expect count_kept(hunt, old_trails, stops) == saved.count("\n  to ")
  expect flaws.find_all(hunt, stops) == []
}

test "a repair that can leave nothing fills the time, even in a tight house" {
  hunt = house_with_side_door(rooms: 4, garden_spots: 25)
  stops = repair_stops(hunt, List.filled(4, OldTrail {}), 1, changes_per_team: 5000)
  expect finishes(hunt, stops).all(finish => 27 * 60 <= finish <= 33 * 60)
}

test "however little it searches, a repair finds trails whenever plan does, or else fails alike" (
  rooms: RoomCount,
  gap: Time,
  seed: Int,
) {
  var hunt = house_with_side_door(rooms, garden_spots: 5)
  hunt.gap = gap
  hunt.finish_within = 10
  old_trails = old_trails_in(hunt, "cake: Kitchen\nteam: 0\nto Room 0: Room 0\nto Kitchen: Gone")
  stops = repair_stops(hunt, old_trails, seed, changes_per_team: 10)
  expect is_plan(hunt, stops) or stops == find_stops(hunt, seed, changes_per_team: 10)
  expect repair_stops(hunt, old_trails, seed, changes_per_team: 10) == stops
}

type Extra = Int where 1 <= it <= 900

fn slow_yard(times: [Time; 5], extras: [Extra?; 4]) -> Hunt {
  var small = yard()
  small.length = 6 * times[0]
  small.gap = times[1]
  small.finish_within = times[2]
  small.teams[0].clue_time = times[3]
  small.teams[1].clue_time = times[4]
  for place, extra in extras { small.places[place].extra_time = extra }

  small
}

test "with slow stops in a small yard, a plan is found whenever there is one" (
  times: [Time; 5],
  extras: [Extra?; 4],
  seed: u8,
) {
  set_time_limit(120s)
  small = slow_yard(times, extras)
  expect is_plan(small, find_stops(small, seed, changes_per_team: 10_000)) == has_a_plan(small)
}

test "with slow stops in a small yard, a repair leaves as many envelopes as any plan could" (
  times: [Time; 5],
  extras: [Extra?; 4],
  picks: [u8; 2],
  is_blue_new: Bool,
  seed: u8,
) {
  set_time_limit(120s)
  expect_best_repair(slow_yard(times, extras), picks, is_blue_new, seed)
}

test "a plan is found even if each team needs a stop that's far too slow for the length" {
  var small = yard()
  small.length = 6
  small.gap = 1
  small.finish_within = 1
  for edit team in small.teams { team.clue_time = 1 }
  small.places[samples.swing].extra_time = 395
  small.places[samples.shed].extra_time = 377
  expect is_plan(small, find_stops(small, each(0..5), changes_per_team: 10_000))
}

test "a very slow stop for every team doesn't make a hunt run over, if there are enough others" {
  var file = house_file(rooms: 16, garden_spots: 0)
  extra = each("20m", "35m", "1h", "24h")
  for id in 0..8 {
    file += "place: Pit {id}\nwalk to Hall: 10s\nriddle 1: Pit {id}\nextra time: {extra}\n"
  }

  hunt = hunt_file.read(file)
  stops = find_stops(hunt, each(1..4), changes_per_team: 5000)
  expect finishes(hunt, stops).all(finish => 27 * 60 <= finish <= 33 * 60)
}

test "an extra time where no team can stop makes no difference to the trails" (
  extra: Seconds,
  seed: u8,
) {
  // It's too long for the garden, so that the later tries are made too.
  var hunt = garden()
  hunt.length = 7200
  usual = find_stops(hunt, seed, changes_per_team: 20)
  for name in ["Back door", "Hall", "Garage"] {
    hunt.places[hunt.find_place(name) else panic("the garden has it")].extra_time = extra
  }

  expect find_stops(hunt, seed, changes_per_team: 20) == usual
}

// The cake and a stop for each team are around the start. The first stop is a slow one.
fn one_stop_each(length: Int, extra: Int, walks: [Int]) -> Hunt {
  var file = "start: Start\ncake: Cake\nlength: {length}s\nplace: Start\n"
  file += "place: Cake\nwalk to Start: 20s\nriddle 1: Cake\n"
  for id, walk in walks {
    file += "team: {id}\nreading level: 1\nplace: {id}\nwalk to Start: {walk}s\nriddle 1: {id}\n"
    if id == 0 { file += "extra time: {extra}s\n" }
  }

  hunt_file.read(file)
}

test "a short hunt is made longer, so that the others can match the team with the slow stop" {
  set_time_limit(120s)
  hunt = one_stop_each(length: each(180, 300), extra: each(300, 360), walks: [20, 20, 20, 20])
  expect finishes(hunt, find_stops(hunt, each(1..=20))).all(finish => 600 <= finish <= 660)
}

// Whether `count` teams that are all alike can each have one of the trails. Every rule is about one
// team or two, so `pair` is the hunt with just two of them.
fn have_room_for(pair: Hunt, count: Int, trails: [List<PlaceId>]) -> Bool {
  if count == 0 { return true }

  for at, trail in trails {
    others = trails[at + 1..].filter(other => is_plan(pair, [trail, other]))
    if have_room_for(pair, count - 1, others) { return true }
  }

  false
}

type Stroll = Int where 10 <= it <= 40

test "whatever length is asked for, four teams in four stops get a plan whenever there is one" (
  length: Extra,
  extra: Extra,
  walks: [Stroll; 4],
  seed: Int,
) {
  set_time_limit(120s)
  hunt = one_stop_each(length, extra, walks.map(walk => Int(walk)))
  pair = Hunt { ..hunt, teams: hunt.teams[..2] }
  expect is_plan(hunt, find_stops(hunt, seed, changes_per_team: 20_000))
    == have_room_for(pair, 4, all_orders(hunt.possible_stops(hunt.teams[0])))
}

// The teams walk to a park, where the cake and the hiding places are each ten seconds away.
data Park {
  teams: Int = 4,
  places: Int = 15,
  walk: Int = 600,
  length: Int = 1800,
  is_open: Bool = true,  // The hiding places all see each other.
}

fn Park.file(self) -> Text {
  var file = "start: House\ncake: Hut\nlength: {@length}s\nclue time: 1m\n"
  for team in 0..@teams { file += "team: {team}\nreading level: 1\n" }

  file += "place: House\nplace: Park\nwalk to House: {@walk}s\n"
  file += "place: Hut\nwalk to Park: 10s\nriddle 1: Hut\n"
  for place in 0..@places {
    file += "place: {place}\nwalk to Park: 10s\nriddle 1: Number {place}\n"
    if @is_open {
      for other in 0..place { file += "sees: {other}\n" }
    }
  }

  file
}

fn is_on_time(hunt: Hunt, stops: [List<PlaceId>]) -> Bool {
  is_plan(hunt, stops)
    and finishes(hunt, stops).all(finish => 9 * hunt.length <= 10 * finish <= 11 * hunt.length)
}

test "in open ground, the teams get their half an hour, and the parents are warned about sight" {
  set_time_limit(120s)
  park = each(Park {}, Park { places: 40 }, Park { teams: 8, places: 20, walk: 300 })
  hunt = hunt_file.read(park.file())
  stops = find_stops(hunt, each(1..=5))
  expect is_on_time(hunt, stops)
  expect warnings.for_plan(plan.make(hunt, stops)).any(line => line.contains("can see each other"))
}

type ParkTeams = Int where 1 <= it <= 8
type ParkWalk = Int where 1 <= it <= 1800
type Stay = Int where 300 <= it <= 1200  // Twelve places take up to 1,040 seconds.
type ParkPlace = Int where 0 <= it < 12

fn is_too_short(hunt: Hunt, stops: [List<PlaceId>]) -> Bool {
  not is_plan(hunt, stops) or finishes(hunt, stops).any(finish => 10 * finish < 9 * hunt.length)
}

// The search is kept so brief that luck decides, since this has to hold whatever the luck.
test "a plan that fills its time without sight lines between stops does with them, for one seed" (
  teams: ParkTeams,
  walk: ParkWalk,
  time_there: Stay,
  extra: Extra?,
  lookout: ParkPlace?,
  hidden: List<(ParkPlace, ParkPlace)>,
  seed: Int,
) {
  park = Park { teams, places: 12, walk, length: walk + time_there, is_open: false }
  var without = hunt_file.read(park.file())
  first = without.places.size - park.places
  without.places[first].extra_time = extra

  var sight_lines = List<(PlaceId, PlaceId)>()
  if lookout is some(place) { sight_lines.push((first + place, without.cake)) }
  without.grounds = Grounds(without.places.size, without.start, without.grounds.walks, sight_lines)
  for one in 0..park.places {
    for other in 0..one {
      if not hidden.has((one, other)) { sight_lines.push((first + one, first + other)) }
    }
  }

  var open = copy without
  open.grounds = Grounds(open.places.size, open.start, open.grounds.walks, sight_lines)
  before = find_stops(without, seed, changes_per_team: 500)
  after = find_stops(open, seed, changes_per_team: 500)
  expect is_plan(open, after) or not is_plan(without, before)
  expect is_on_time(open, after) or not is_on_time(without, before)
  expect is_too_short(without, before) or not is_too_short(open, after)
}

// The park has four places for each team, so that even a brief search finds room for the length.
test "nothing that's only to be avoided cuts a hunt short, in a plan or a repair" (
  teams: ParkTeams,
  walk: ParkWalk,
  is_open: Bool,
  is_cake_in_sight: Bool,
  are_riddles_easy: Bool,
  seed: Int,
) {
  set_time_limit(120s)
  var file = Park { teams, places: 32, walk, length: walk + 1000, is_open }.file()
  if is_cake_in_sight {
    file = file.replace("place: Hut\n", "place: Hut\nsees: Park\n")
  }

  if are_riddles_easy { file = file.replace("reading level: 1", "reading level: 2") }

  hunt = hunt_file.read(file)
  expect is_on_time(hunt, find_stops(hunt, seed, changes_per_team: 2000))

  all_new = List.filled(teams, OldTrail {})
  expect is_on_time(hunt, repair_stops(hunt, all_new, seed, changes_per_team: 2000))
}

test "sight lines don't cost a repair its envelopes or its length" (
  teams: ParkTeams,
  walk: ParkWalk,
  seed: Int,
) {
  set_time_limit(120s)
  park = Park { teams, places: 32, walk, length: walk + 1000, is_open: false }
  saved = saved_plan(hunt_file.read(park.file()))
  hunt = hunt_file.read(Park { ..park, teams: teams + 1, places: 48, is_open: true }.file())
  old_trails = old_trails_in(hunt, saved)
  stops = repair_stops(hunt, old_trails, seed, changes_per_team: 2000)
  expect count_kept(hunt, old_trails, stops) == saved.count("\n  to ")
  expect is_on_time(hunt, stops)
}
