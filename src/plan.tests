import ./hunt_file
import ./samples { cake, cellar, door, pond, shed, swing, usual_stops, window, yard, yard_with }

test "trails that keep every rule make a plan" {
  plan = make(yard(), usual_stops)
  expect plan.trails.map(each => each.finish()) == [230, 230]
}

test "two teams get different riddles about one place, if there's a choice" {
  plan = make(yard_with("walk to Shed: 10s", "walk to Shed: 20s"), [[swing, shed], [shed, pond]])
  expect plan.trails[0].legs[1].riddle != plan.trails[1].legs[0].riddle
}

test "a riddle that's kept isn't swapped for a harder one, unless it breaks a rule" {
  hunt = yard()
  [easy, right, too_hard] = hunt.places[swing].riddles else panic("the swing has three")
  elsewhere = hunt.places[shed].riddles[0]
  for (kept, expected) in [(easy, easy), (too_hard, right), (elsewhere, right)] {
    plan = make(hunt, usual_stops, [[], [none, kept, none]])
    expect plan.trails[1].legs[1].riddle == expected
  }
}

test "a new slip avoids the riddle that another team keeps, whichever team is first" {
  hunt = yard_with("walk to Shed: 10s", "walk to Shed: 20s")
  riddle = hunt.places[shed].riddles[each(0, 1)]
  kept: List<List<Riddle?>> = if each(true, false) { [[none, riddle], []] } else { [[], [riddle]] }
  plan = make(hunt, [[swing, shed], [shed, pond]], kept)
  expect plan.trails[0].legs[1].riddle != plan.trails[1].legs[0].riddle
}

test "a riddle that's too hard is refused" {
  expect make(yard(), [[pond], [swing]]) fails :no_riddle
}

test "a second visit is refused, and so is going back to the start" {
  expect make(yard(), [[swing, shed, swing], [pond]]) fails :repeats_place
  expect make(yard(), [[swing, door], [pond]]) fails :repeats_place
  expect make(yard(), [[cake, swing], [pond]]) fails :repeats_place
}

test "a stop in sight of the cake is refused, and so is one behind it" {
  expect make(yard(), [[window], [pond]]) fails :spoils_cake
  expect make(yard(), [[cellar], [pond]]) fails :spoils_cake
}

test "a stop can be used again once the gap has passed, and not a second sooner" {
  // Red leaves the swing at 130, and Blue gets there at 150.
  _ = make(yard_with("gap: 10s", "gap: 20s"), usual_stops)
  expect make(yard_with("gap: 10s", "gap: 21s"), usual_stops) fails :shares_stop
  expect make(yard(), [[swing], [swing]]) fails :shares_stop
}

test "a team holds a slow stop for its extra time too, and the gap comes after that" {
  // Red would leave the swing at 130, and Blue gets there at 150. Either team may be listed first.
  var hunt = yard(), stops = usual_stops
  if each(false, true) {
    hunt.teams.reverse()
    stops.reverse()
  }

  hunt.places[swing].extra_time = 10
  expect make(hunt, stops).trails.map(each => each.finish()) == [240, 240]

  hunt.places[swing].extra_time = 11
  expect make(hunt, stops) fails :shares_stop
}

test "an extra time counts toward how far apart the teams finish" {
  // Red finishes at 150, and Blue would at 170.
  var hunt = yard()
  hunt.places[shed].extra_time = 40
  _ = make(hunt, [[swing], [shed]])

  hunt.places[shed].extra_time = 41
  expect make(hunt, [[swing], [shed]]) fails :uneven
}

test "finishes can be as far apart as the parents allow, and not a second more" {
  // Red finishes at 150, and Blue at 170.
  _ = make(yard_with("within: 1m", "within: 20s"), [[swing], [shed]])
  expect make(yard_with("within: 1m", "within: 19s"), [[swing], [shed]]) fails :uneven
}

test "a trail can have hundreds of clues" {
  var file = "start: 0\ncake: 1\nteam: Red\nreading level: 1\nplace: 0\n"
  for place in 1..300 {
    file += "place: {place}\nwalk to 0: 10s\nriddle 1: Riddle {place}\n"
  }

  plan = make(hunt_file.read(file), [List.filled_by(298, at => PlaceId(at + 2))])
  expect plan.trails[0].legs.size == 299 and plan.trails[0].finish() == 299 * 140 - 10
}
