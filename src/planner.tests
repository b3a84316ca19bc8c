import ./grounds { Grounds }
import ./hunt_file
import ./plan_file
import ./samples { all_orders, garden, is_plan, pond, shed, swing, yard, yard_with }

test "a team that can't read any riddle is named, with the riddles that it needs" {
  expect plan_hunt(yard_with("reading level: 1", "reading level: 0"), 1) fails NoPlan {
    lines: [
      "Red can't be sent to the cake: Cake needs a riddle of level 0 or below.",
      "Red has no stop to go to: a place out of the cake's sight needs a riddle of level 0 or below.",
    ],
  }
}

test "a team whose stops are all behind the cake is told so" {
  var hunt = yard()
  for place in [swing, shed] { hunt.places[place].riddles = [] }

  // Red is left with the cellar, and Blue has the pond too.
  expect plan_hunt(hunt, 1) fails NoPlan {
    lines: [
      "Red would pass the cake on the way to any stop. Add a quicker walk that avoids the cake, or move the cake.",
    ],
  }
}

test "when there's no plan, the parents are told what's in the way" {
  var crowded = yard()
  crowded.teams = List.filled(8, crowded.teams[0])
  _ = plan_hunt(crowded, 1) catch e {
    expect e.lines[0] == "I found no trails that keep every rule. In my last try:"
    expect e.lines.any(line => line.starts_with("Red and Red would "))
    expect e.lines.any(line => line.starts_with("Add places or easier riddles"))
    expect e.lines.last() == "Another --seed may find trails."
    return
  }

  panic("eight teams don't fit in two places")
}

test "places that can't be used are named, with the reason" {
  hunt = yard_with("riddle 2: Frogs", "riddle 3: Frogs")
  expect unused_place_warnings(plan.make(hunt, [[swing], [shed]])) == [
    "Pond isn't used, since no team can read its riddles.",
    "Window isn't used, since the cake can be seen from it.",
    "Cellar isn't used, since the way to it passes the cake.",
  ]
}

test "a place that a team could get round to isn't said to be behind the cake" {
  // The quickest way from the door to the cellar passes the cake, but the one from the shed
  // doesn't.
  hunt = yard_with("place: Cellar", "place: Cellar\nwalk to Shed: 25s")
  expect unused_place_warnings(plan.make(hunt, [[swing], [shed]]))
    == ["Window isn't used, since the cake can be seen from it."]
}

type Short = Int where 1 <= it <= 4
type SmallLevel = Int where 1 <= it <= 3

// A spot that's beside the cake, and may have a second walk to a place that's listed before it.
data DrawnSpot { to_cake: Short, side_walk: (u8, Short)?, level: SmallLevel? }

// The start is 0 and the cake is 1. Two teams can always stop at 2 and 3, which are by the start.
fn garden_behind_the_cake(levels: [SmallLevel], spots: [DrawnSpot]) -> Hunt {
  var file = "start: 0\ncake: 1\nfinish within: 10m\nplace: 0\n"
  for id in 1..4 { file += "place: {id}\nwalk to 0: 1s\nriddle 1: {id}\n" }
  for at, spot in spots {
    id = 4 + at
    file += "place: {id}\nwalk to 1: {spot.to_cake}s\n"
    if spot.level is some(level) { file += "riddle {level}: {id}\n" }
    if spot.side_walk is some((to, seconds)) {
      file += "walk to {2 + Int(to) % (id - 2)}: {seconds}s\n"
    }
  }

  for id, level in levels { file += "team: {id}\nreading level: {level}\n" }

  hunt_file.read(file)
}

test "a place is said to be behind the cake just when no trail of any team could stop there" (
  levels: [SmallLevel; 2],
  spots: [DrawnSpot; 3],
) {
  hunt = garden_behind_the_cake(levels, spots)
  var reachable = Set<PlaceId>()
  for team in hunt.teams {
    alone = Hunt { ..hunt, teams: [team] }
    for stops in all_orders([2, 3, 4, 5, 6]) {
      if is_plan(alone, [stops]) { reachable.extend(stops) }
    }
  }

  var expected = List<Text>()
  for at, spot in spots {
    id = 4 + at
    needed = spot.level else continue
    if levels.all(level => level < needed) {
      expected.push("{id} isn't used, since no team can read its riddles.")
    } else if not reachable.has(id) {
      expected.push("{id} isn't used, since the way to it passes the cake.")
    }
  }

  expect unused_place_warnings(plan.make(hunt, [[2], [3]])) == expected
}

const advice = "Another --seed, more places or easier riddles may help."

// Both teams finish at 230 seconds.
fn warning_for(length: Str) -> Text? {
  length_warning(plan.make(yard_with("length: 4m", "length: {length}"), [
    [swing, shed],
    [pond, swing],
  ]))
}

test "a hunt that's more than a tenth short or long has a warning" {
  expect warning_for(each("210s", "255s")) is none
  expect warning_for("209s") == "You asked for 3:29, but a team finishes at 3:50."
  expect warning_for("256s") == "You asked for 4:16, but a team finishes at 3:50. {advice}"
}

test "the warning is about the team that's furthest from the length" {
  // Red finishes at 150 seconds, and Blue at 170.
  stops: List<List<PlaceId>> = [[swing], [shed]]
  expect length_warning(plan.make(yard_with("length: 4m", "length: 150s"), stops))
    == "You asked for 2:30, but a team finishes at 2:50."
  expect length_warning(plan.make(yard_with("length: 4m", "length: 170s"), stops))
    == "You asked for 2:50, but a team finishes at 2:30. {advice}"
}

test "flaws that remain are listed, and a long list is cut short" {
  expect warnings(plan.make(yard(), [[shed], [pond]]))
    .has("Red and Blue can see each other at 1:20, from Shed and Pond.")

  lines = describe_flaws(yard(), List.filled(11, Flaw.glimpse(0, pond, shed)))
  expect lines.size == 9 and lines[8] == "And 3 more like these."
}

test "the parents are told if the cake can be seen from the start" {
  hunt = yard_with("riddle 1: Knock on me", "sees: Cake")
  expect warnings(plan.make(hunt, [[swing], [shed]]))
    .has("The cake can be seen from Door, where the teams start.")
}

test "a walk in sight of the cake is named, however many other flaws there are" {
  // The first five teams can all see each other, and the last goes to its stop through the hall.
  var file = "start: Door\ncake: Cake\nplace: Door\nwalk to Hall: 5s\n"
  file += "place: Hall\nsees: Cake\nplace: Cake\nwalk to Hall: 5s\nriddle 1: Blow\n"
  for id in 0..6 {
    file += "team: Team {id}\nreading level: 1\nplace: Spot {id}\nriddle 1: Riddle {id}\n"
    file += if id < 5 { "walk to Door: 5s\n" } else { "walk to Hall: 5s\n" }
    for other in 0..id { file += "sees: Spot {other}\n" }
  }

  made = plan.make(hunt_file.read(file), List.filled_by(6, id => [PlaceId(3 + id)]))
  expect warnings(made).filter(line => line.contains("Hall"))
    == ["Team 5 may see the cake from Hall on the way to Spot 5."]
  expect warnings(made).last() == "And 7 more like these."
}

// The example, as an open lawn with many flaws, where the lookouts see the cake as well.
fn lawn_with(lookouts: [Str]) -> Hunt {
  var lawn = garden(), sight_lines = List<(PlaceId, PlaceId)>()
  for id, place in lawn.places {
    if id == lawn.cake { continue }
    for other in 0..id { sight_lines.push((id, other)) }
    if lookouts.has(place.name) { sight_lines.push((id, lawn.cake)) }
  }

  lawn.grounds = Grounds(lawn.places.size, lawn.start, lawn.grounds.walks, sight_lines)
  lawn
}

test "a place that sees the cake is named just when a team is there before its last clue" {
  candidates = ["Back door", "Hall", "Boots", "Hose", "Bed"]
  hunt = lawn_with(candidates.filter(_ => each(false, true)))
  made = plan.make(hunt, search.find_stops(hunt, 1, changes_per_team: 1000))
  lines = warnings(made)
  for lookout in hunt.grounds.seen_from(hunt.cake) {
    is_passed = made.trails.any(trail => {
      trail.legs_to_stops().any(leg => hunt.grounds.passes(leg.from, leg.to, via: lookout))
    })

    name = hunt.name(lookout)
    expect is_passed == lines.any(line => {
      line.contains("see the cake from {name} ") or line.contains("can be seen from {name},")
    })
  }
}

type Time = Int where 1 <= it <= 500

test "any hunt that's too short suggests another seed, and no other hunt does" (length: Time) {
  var hunt = yard()
  hunt.length = length

  // Both teams finish at 230 seconds, which is more than a tenth short of 256.
  lines = warnings(plan.make(hunt, [[swing, shed], [pond, swing]]))
  expect lines.any(line => line.contains("--seed")) == (length >= 256)
}

test "a refusal suggests another seed just when it's the search that gave up" {
  // Two teams can't both begin at the swing, and any other stop is behind the cake.
  var hunt = yard()
  for place in [shed, pond] { hunt.places[place].riddles = [] }

  bare = [samples.cake, swing, samples.cellar].filter(_ => each(false, true))
  for place in bare { hunt.places[place].riddles = [] }

  _ = plan_hunt(hunt, 1) catch e {
    is_searched = not bare.has(samples.cake) and not bare.has(swing)
    expect e.lines[0].starts_with("I found no trails") == is_searched
    expect e.lines.count(line => line.contains("seed")) == if is_searched { 1 } else { 0 }
    expect (e.lines.last() == "Another --seed may find trails.") == is_searched
    return
  }

  panic("two teams don't fit in one place")
}

type Length = Int where 1 <= it <= 86_400

test "saved clues that keep every rule all stay, whatever the seed, the length or who's left" (
  seeds: [Int; 2],
  length: Length,
  stays_home: [Bool; 3],
) {
  var hunt = garden()
  stops = search.find_stops(hunt, seeds[0], changes_per_team: 200)
  hidden = plan.make(hunt, stops)

  // The teams that are left read better now, and are listed the other way round.
  left = [3, 2, 1, 0].filter(team => team == 3 or not stays_home[team])
  hunt.teams = left.map(team => hidden.hunt.teams[team])
  for edit team in hunt.teams { team.level += 1 }
  hunt.length = length

  made = repair_hunt(hunt, plan_file.read(plan_file.write(hidden), hunt), seeds[1])
  expect made.trails.map(trail => trail.legs) == left.map(team => hidden.trails[team].legs)
}

test "a saved trail that goes straight to the cake is given a stop" {
  var hunt = yard()
  hunt.teams.truncate(1)
  made = repair_hunt(hunt, plan_file.read("cake: Cake\nteam: Red\nto Cake: Blow and wish", hunt), 1)
  expect made.trails[0].legs.size > 1
}
