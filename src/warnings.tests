import ./grounds { Grounds }
import ./hunt { Hunt }
import ./hunt_file
import ./samples { all_orders, garden, is_plan, pond, shed, swing, usual_plan, yard, yard_with }
import ./search

test "places that can't be used are named, with the reason" {
  hunt = yard_with("riddle 2: Frogs", "riddle 3: Frogs")
  expect unused_place_warnings(plan.make(hunt, [[swing], [shed]])) == [
    "Pond isn't used, since no team can read its riddles.",
    "Window isn't used, since the cake can be seen from it.",
    "Cellar isn't used, since the way to it passes the cake.",
  ]
}

test "a place that a team could get round to isn't said to be behind the cake" {
  // The quickest way from the door to the cellar passes the cake, but the one from the shed
  // doesn't.
  hunt = yard_with("place: Cellar", "place: Cellar\nwalk to Shed: 25s")
  expect unused_place_warnings(plan.make(hunt, [[swing], [shed]]))
    == ["Window isn't used, since the cake can be seen from it."]
}

type Short = Int where 1 <= it <= 4
type SmallLevel = Int where 1 <= it <= 3

// A spot that's beside the cake, and may have a second walk to a place that's listed before it.
data DrawnSpot { to_cake: Short, side_walk: (u8, Short)?, level: SmallLevel? }

// The start is 0 and the cake is 1. Two teams can always stop at 2 and 3, which are by the start.
fn garden_behind_the_cake(levels: [SmallLevel], spots: [DrawnSpot]) -> Hunt {
  var file = "start: 0\ncake: 1\nfinish within: 10m\nplace: 0\n"
  for id in 1..4 { file += "place: {id}\nwalk to 0: 1s\nriddle 1: {id}\n" }
  for at, spot in spots {
    id = 4 + at
    file += "place: {id}\nwalk to 1: {spot.to_cake}s\n"
    if spot.level is some(level) { file += "riddle {level}: {id}\n" }
    if spot.side_walk is some((to, seconds)) {
      file += "walk to {2 + Int(to) % (id - 2)}: {seconds}s\n"
    }
  }

  for id, level in levels { file += "team: {id}\nreading level: {level}\n" }

  hunt_file.read(file)
}

test "a place is said to be behind the cake just when no trail of any team could stop there" (
  levels: [SmallLevel; 2],
  spots: [DrawnSpot; 3],
) {
  hunt = garden_behind_the_cake(levels, spots)
  var reachable = Set<PlaceId>()
  for team in hunt.teams {
    alone = Hunt { ..hunt, teams: [team] }
    for stops in all_orders([2, 3, 4, 5, 6]) {
      if is_plan(alone, [stops]) { reachable.extend(stops) }
    }
  }

  var expected = List<Text>()
  for at, spot in spots {
    id = 4 + at
    needed = spot.level else continue
    if levels.all(level => level < needed) {
      expected.push("{id} isn't used, since no team can read its riddles.")
    } else if not reachable.has(id) {
      expected.push("{id} isn't used, since the way to it passes the cake.")
    }
  }

  expect unused_place_warnings(plan.make(hunt, [[2], [3]])) == expected
}

const advice = "Another --seed, more places or easier riddles may help."

fn about_the_length(made: Plan) -> Text? {
  for_plan(made).first_where(line => line.starts_with("You asked for"))
}

// Both teams finish at 230 seconds.
fn warning_for(length: Str) -> Text? {
  about_the_length(usual_plan(yard_with("length: 4m", "length: {length}")))
}

test "a hunt that's more than a tenth short or long has a warning" {
  expect warning_for(each("210s", "255s")) is none
  expect warning_for("209s") == "You asked for 3:29, but a team finishes at 3:50."
  expect warning_for("256s") == "You asked for 4:16, but a team finishes at 3:50. {advice}"
}

test "the warning is about the team that's furthest from the length" {
  // Red finishes at 150 seconds, and Blue at 170.
  stops: List<List<PlaceId>> = [[swing], [shed]]
  expect about_the_length(plan.make(yard_with("length: 4m", "length: 150s"), stops))
    == "You asked for 2:30, but a team finishes at 2:50."
  expect about_the_length(plan.make(yard_with("length: 4m", "length: 170s"), stops))
    == "You asked for 2:50, but a team finishes at 2:30. {advice}"
}

test "flaws that remain are listed, and a long list is cut short" {
  expect for_plan(plan.make(yard(), [[shed], [pond]]))
    .has("Red and Blue can see each other at 1:20, from Shed and Pond.")

  lines = flaws.describe_all(yard(), List.filled(11, Flaw.glimpse(0, pond, shed)))
  expect lines.size == 9 and lines[8] == "And 3 more like these."
}

test "the parents are told if the cake can be seen from the start" {
  hunt = yard_with("riddle 1: Knock on me", "sees: Cake")
  expect for_plan(plan.make(hunt, [[swing], [shed]]))
    .has("The cake can be seen from Door, where the teams start.")
}

test "a walk in sight of the cake is named, however many other flaws there are" {
  // The first five teams can all see each other, and the last goes to its stop through the hall.
  var file = "start: Door\ncake: Cake\nplace: Door\nwalk to Hall: 5s\n"
  file += "place: Hall\nsees: Cake\nplace: Cake\nwalk to Hall: 5s\nriddle 1: Blow\n"
  for id in 0..6 {
    file += "team: Team {id}\nreading level: 1\nplace: Spot {id}\nriddle 1: Riddle {id}\n"
    file += if id < 5 { "walk to Door: 5s\n" } else { "walk to Hall: 5s\n" }
    for other in 0..id { file += "sees: Spot {other}\n" }
  }

  made = plan.make(hunt_file.read(file), List.filled_by(6, id => [PlaceId(3 + id)]))
  expect for_plan(made).filter(line => line.contains("Hall"))
    == ["Team 5 may see the cake from Hall on the way to Spot 5."]
  expect for_plan(made).last() == "And 7 more like these."
}

// The example, as an open lawn with many flaws, where the lookouts see the cake as well.
fn lawn_with(lookouts: [Str]) -> Hunt {
  var lawn = garden(), sight_lines = List<(PlaceId, PlaceId)>()
  for id, place in lawn.places {
    if id == lawn.cake { continue }
    for other in 0..id { sight_lines.push((id, other)) }
    if lookouts.has(place.name) { sight_lines.push((id, lawn.cake)) }
  }

  lawn.grounds = Grounds(lawn.places.size, lawn.start, lawn.grounds.walks, sight_lines)
  lawn
}

test "a place that sees the cake is named just when a team is there before its last clue" {
  candidates = ["Back door", "Hall", "Boots", "Hose", "Bed"]
  hunt = lawn_with(candidates.filter(_ => each(false, true)))
  made = plan.make(hunt, search.find_stops(hunt, 1, changes_per_team: 1000))
  lines = for_plan(made)
  for lookout in hunt.grounds.seen_from(hunt.cake) {
    is_passed = made.trails.any(trail => {
      trail.legs_to_stops().any(leg => hunt.grounds.passes(leg.from, leg.to, via: lookout))
    })

    name = hunt.name(lookout)
    expect is_passed == lines.any(line => {
      line.contains("see the cake from {name} ") or line.contains("can be seen from {name},")
    })
  }
}

type Time = Int where 1 <= it <= 500

test "any hunt that's too short suggests another seed, and no other hunt does" (length: Time) {
  var hunt = yard()
  hunt.length = length

  // Both teams finish at 230 seconds, which is more than a tenth short of 256.
  lines = for_plan(usual_plan(hunt))
  expect lines.any(line => line.contains("--seed")) == (length >= 256)
}
