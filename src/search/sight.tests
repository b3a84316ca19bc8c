import ../grounds { Grounds, PlaceId }
import ../hunt_file
import ../old_trail { OldTrail }
import ../plan
import ../samples { is_plan }
import ../search { find_stops }
import ../warnings
import ./hunts { Extra, Park, ParkTeams, ParkWalk, finishes, is_on_time }
import ./repair { repair_stops }

test "in open ground, the teams get their half an hour, and the parents are warned about sight" {
  set_time_limit(120s)
  park = each(Park {}, Park { places: 40 }, Park { teams: 8, places: 20, walk: 300 })
  hunt = hunt_file.read(park.file())
  stops = find_stops(hunt, each(1..=5))
  expect is_on_time(hunt, stops)
  expect warnings.for_plan(plan.make(hunt, stops)).any(line => line.contains("can see each other"))
}

type Stay = Int where 300 <= it <= 1200  // Twelve places take up to 1,040 seconds.
type ParkPlace = Int where 0 <= it < 12

fn is_too_short(hunt: Hunt, stops: [List<PlaceId>]) -> Bool {
  not is_plan(hunt, stops) or finishes(hunt, stops).any(finish => 10 * finish < 9 * hunt.length)
}

// The search is kept so brief that luck decides, since this has to hold whatever the luck.
test "a plan that fills its time without sight lines between stops does with them, for one seed" (
  teams: ParkTeams,
  walk: ParkWalk,
  time_there: Stay,
  extra: Extra?,
  lookout: ParkPlace?,
  hidden: List<(ParkPlace, ParkPlace)>,
  seed: Int,
) {
  park = Park { teams, places: 12, walk, length: walk + time_there, is_open: false }
  var without = hunt_file.read(park.file())
  first = without.places.size - park.places
  without.places[first].extra_time = extra

  var sight_lines = List<(PlaceId, PlaceId)>()
  if lookout is some(place) { sight_lines.push((first + place, without.cake)) }
  without.grounds = Grounds(without.places.size, without.start, without.grounds.walks, sight_lines)
  for one in 0..park.places {
    for other in 0..one {
      if not hidden.has((one, other)) { sight_lines.push((first + one, first + other)) }
    }
  }

  var open = copy without
  open.grounds = Grounds(open.places.size, open.start, open.grounds.walks, sight_lines)
  before = find_stops(without, seed, changes_per_team: 500)
  after = find_stops(open, seed, changes_per_team: 500)
  expect is_plan(open, after) or not is_plan(without, before)
  expect is_on_time(open, after) or not is_on_time(without, before)
  expect is_too_short(without, before) or not is_too_short(open, after)
}

// The park has four places for each team, so that even a brief search finds room for the length.
test "nothing that's only to be avoided cuts a hunt short, in a plan or a repair" (
  teams: ParkTeams,
  walk: ParkWalk,
  is_open: Bool,
  is_cake_in_sight: Bool,
  are_riddles_easy: Bool,
  seed: Int,
) {
  set_time_limit(120s)
  var file = Park { teams, places: 32, walk, length: walk + 1000, is_open }.file()
  if is_cake_in_sight {
    file = file.replace("place: Hut\n", "place: Hut\nsees: Park\n")
  }

  if are_riddles_easy { file = file.replace("reading level: 1", "reading level: 2") }

  hunt = hunt_file.read(file)
  expect is_on_time(hunt, find_stops(hunt, seed, changes_per_team: 2000))

  all_new = List.filled(teams, OldTrail {})
  expect is_on_time(hunt, repair_stops(hunt, all_new, seed, changes_per_team: 2000))
}
