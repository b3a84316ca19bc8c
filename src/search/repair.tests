import ../flaws
import ../hunt_file
import ../plan
import ../plan_file
import ../samples { all_orders, garden, is_plan, yard }
import ./hunts {
  Extra, Park, ParkTeams, ParkWalk, RoomCount, Time, house_with_side_door, is_on_time, slow_yard,
  small_yard,
}

fn old_trails_in(hunt: Hunt, saved: Str) -> List<OldTrail> {
  hunt.teams.map(team => OldTrail(hunt, team, plan_file.read(saved, hunt)))
}

fn count_kept(hunt: Hunt, old_trails: [OldTrail], stops: [List<PlaceId>]) -> Int {
  List.filled_by(stops.size, team => old_trails[team].count_staying(hunt, stops[team])).sum()
}

// A saved trail through the yard, with each place's first riddle. It needn't keep any rule.
fn saved_trail(team: Str, pick: u8) -> Text {
  hunt = yard()
  orders = all_orders([samples.swing, samples.shed, samples.pond, samples.cellar])
  var text = "team: {team}\n"
  for place in orders[pick % orders.size] + [hunt.cake] {
    text += "to {hunt.name(place)}: {hunt.places[place].riddles[0].lines.join(" / ")}\n"
  }

  text
}

fn expect_best_repair(small: Hunt, picks: [u8; 2], is_blue_new: Bool, seed: u8) {
  saved =
    saved_trail("Red", picks[0]) + saved_trail(if is_blue_new { "Gold" } else { "Blue" }, picks[1])
  old_trails = old_trails_in(small, "cake: Cake\n{saved}")

  var most = List<Int>()
  for red in all_orders(small.possible_stops(small.teams[0])) {
    for blue in all_orders(small.possible_stops(small.teams[1])) {
      if is_plan(small, [red, blue]) { most.push(count_kept(small, old_trails, [red, blue])) }
    }
  }

  found = repair_stops(small, old_trails, seed, changes_per_team: 5000)
  expect found.all(stops => not stops.is_empty())
  if most.max() is some(count) {
    expect is_plan(small, found) and count_kept(small, old_trails, found) == count
  } else {
    expect found == find_stops(small, seed, changes_per_team: 5000)
  }
}

test "in a small yard, a repair leaves as many envelopes as any plan could" (
  times: [Time; 5],
  picks: [u8; 2],
  is_blue_new: Bool,
  seed: u8,
) {
  set_time_limit(120s)
  small = small_yard(times, stretch: 5)
  expect_best_repair(small, picks, is_blue_new, seed)
}

// The hunt as it was planned, and then saved.
fn saved_plan(hunt: Hunt) -> Text {
  plan_file.write(plan.make(hunt, find_stops(hunt, 1, changes_per_team: 5000)))
}

test "a new length costs no envelope" {
  var hunt = garden()
  saved = saved_plan(hunt)
  hunt.places[hunt.find_place("Shed") else panic("it has a shed")].riddles = []
  old_trails = old_trails_in(hunt, saved)
  usual = count_kept(hunt, old_trails, repair_stops(hunt, old_trails, 1, changes_per_team: 10_000))

  hunt.length = each(60, 600, 7200)
  stops = repair_stops(hunt, old_trails, 1, changes_per_team: 10_000)
  expect is_plan(hunt, stops) and count_kept(hunt, old_trails, stops) == usual >= 30
}

test "a new team is fitted in with no flaw, and no envelope is touched" {
  saved = saved_plan(garden())
  hunt = hunt_file.read(samples.garden_file + "\nteam: Pink Pigs\nreading level: 2")
  old_trails = old_trails_in(hunt, saved)
  stops = repair_stops(hunt, old_trails, each(1..4), changes_per_team: 10_000)
  expect count_kept(hunt, old_trails, stops) == saved.count("\n  to ")
  expect flaws.find_all(hunt, stops) == []
}

test "a repair that can leave nothing fills the time, even in a tight house" {
  hunt = house_with_side_door(rooms: 4, garden_spots: 25)
  stops = repair_stops(hunt, List.filled(4, OldTrail {}), 1, changes_per_team: 5000)
  expect is_on_time(hunt, stops)
}

test "however little it searches, a repair finds trails whenever plan does, or else fails alike" (
  rooms: RoomCount,
  gap: Time,
  seed: Int,
) {
  var hunt = house_with_side_door(rooms, garden_spots: 5)
  hunt.gap = gap
  hunt.finish_within = 10
  old_trails = old_trails_in(hunt, "cake: Kitchen\nteam: 0\nto Room 0: Room 0\nto Kitchen: Gone")
  stops = repair_stops(hunt, old_trails, seed, changes_per_team: 10)
  expect is_plan(hunt, stops) or stops == find_stops(hunt, seed, changes_per_team: 10)
  expect repair_stops(hunt, old_trails, seed, changes_per_team: 10) == stops
}

test "with slow stops in a small yard, a repair leaves as many envelopes as any plan could" (
  times: [Time; 5],
  extras: [Extra?; 4],
  picks: [u8; 2],
  is_blue_new: Bool,
  seed: u8,
) {
  set_time_limit(120s)
  expect_best_repair(slow_yard(times, extras), picks, is_blue_new, seed)
}

test "sight lines don't cost a repair its envelopes or its length" (
  teams: ParkTeams,
  walk: ParkWalk,
  seed: Int,
) {
  set_time_limit(120s)
  park = Park { teams, places: 32, walk, length: walk + 1000, is_open: false }
  saved = saved_plan(hunt_file.read(park.file()))
  hunt = hunt_file.read(Park { ..park, teams: teams + 1, places: 48, is_open: true }.file())
  old_trails = old_trails_in(hunt, saved)
  stops = repair_stops(hunt, old_trails, seed, changes_per_team: 2000)
  expect count_kept(hunt, old_trails, stops) == saved.count("\n  to ")
  expect is_on_time(hunt, stops)
}
