import ./plan_file
import ./samples { garden, pond, shed, swing, yard, yard_with }

test "a team that can't read any riddle is named, with the riddles that it needs" {
  expect plan_hunt(yard_with("reading level: 1", "reading level: 0"), 1) fails NoPlan {
    lines: [
      "Red can't be sent to the cake: Cake needs a riddle of level 0 or below.",
      "Red has no stop to go to: a place out of the cake's sight needs a riddle of level 0 or below.",
    ],
  }
}

test "a team whose stops are all behind the cake is told so" {
  var hunt = yard()
  for place in [swing, shed] { hunt.places[place].riddles = [] }

  // Red is left with the cellar, and Blue has the pond too.
  expect plan_hunt(hunt, 1) fails NoPlan {
    lines: [
      "Red would pass the cake on the way to any stop. Add a quicker walk that avoids the cake, or move the cake.",
    ],
  }
}

test "when there's no plan, the parents are told what's in the way" {
  var crowded = yard()
  crowded.teams = List.filled(8, crowded.teams[0])
  _ = plan_hunt(crowded, 1) catch e {
    expect e.lines[0] == "I found no trails that keep every rule. In my last try:"
    expect e.lines.any(line => line.starts_with("Red and Red would "))
    expect e.lines.any(line => line.starts_with("Add places or easier riddles"))
    expect e.lines.last() == "Another --seed may find trails."
    return
  }

  panic("eight teams don't fit in two places")
}

test "a refusal suggests another seed just when it's the search that gave up" {
  // Two teams can't both begin at the swing, and any other stop is behind the cake.
  var hunt = yard()
  for place in [shed, pond] { hunt.places[place].riddles = [] }

  bare = [samples.cake, swing, samples.cellar].filter(_ => each(false, true))
  for place in bare { hunt.places[place].riddles = [] }

  _ = plan_hunt(hunt, 1) catch e {
    is_searched = not bare.has(samples.cake) and not bare.has(swing)
    expect e.lines[0].starts_with("I found no trails") == is_searched
    expect e.lines.count(line => line.contains("seed")) == if is_searched { 1 } else { 0 }
    expect (e.lines.last() == "Another --seed may find trails.") == is_searched
    return
  }

  panic("two teams don't fit in one place")
}

type Length = Int where 1 <= it <= 86_400

test "saved clues that keep every rule all stay, whatever the seed, the length or who's left" (
  seeds: [Int; 2],
  length: Length,
  stays_home: [Bool; 3],
) {
  var hunt = garden()
  stops = search.find_stops(hunt, seeds[0], changes_per_team: 200)
  hidden = plan.make(hunt, stops)

  // The teams that are left read better now, and are listed the other way round.
  left = [3, 2, 1, 0].filter(team => team == 3 or not stays_home[team])
  hunt.teams = left.map(team => hidden.hunt.teams[team])
  for edit team in hunt.teams { team.level += 1 }
  hunt.length = length

  made = repair_hunt(hunt, plan_file.read(plan_file.write(hidden), hunt), seeds[1])
  expect made.trails.map(trail => trail.legs) == left.map(team => hidden.trails[team].legs)
}

test "a saved trail that goes straight to the cake is given a stop" {
  var hunt = yard()
  hunt.teams.truncate(1)
  made = repair_hunt(hunt, plan_file.read("cake: Cake\nteam: Red\nto Cake: Blow and wish", hunt), 1)
  expect made.trails[0].legs.size > 1
}
