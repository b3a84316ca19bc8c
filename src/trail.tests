import ./grounds { Seconds }
import ./hunt { Pace }
import ./samples { all_orders, cake, door, pond, shed, swing, yard }

fn first_lines(trail: Trail) -> List<Text> { trail.legs.map(leg => leg.riddle.lines[0]) }

test "a trail runs from the start to the cake, with a clue and a walk for each leg" {
  hunt = yard()
  trail = lay(hunt, hunt.teams[0], [shed, swing], []) else panic("Red can read these")
  expect trail.legs.map(leg => (leg.from, leg.to, leg.arrives))
    == [(door, shed, 80), (shed, swing, 150), (swing, cake, 230)]
  expect first_lines(trail) == ["Tools live in me", "Up I go,", "Blow and wish"]
  expect trail.finish() == 230
}

test "better readers get harder riddles, and then ones that haven't been given" {
  hunt = yard()
  given = [hunt.places[shed].riddles[0], hunt.places[swing].riddles[1]]
  trail = lay(hunt, hunt.teams[1], [shed, swing], given) else panic("Blue can read these")
  expect first_lines(trail) == ["A hut for a rake", "I soar, but I'm in chains", "Blow and wish"]
}

test "a team isn't sent to a place whose riddles are too hard" {
  hunt = yard()
  expect lay(hunt, hunt.teams[0], [pond], []) is none
}

test "an extra time puts off each later arrival once, whatever the pace or the clue time" (
  extras: [Seconds?; 7],
  pace: Pace,
  clue_time: Seconds,
  pick: u8,
) {
  var hunt = yard()
  team = Team { ..hunt.teams[1], pace, clue_time }
  orders = all_orders([swing, shed, pond])
  stops = orders[pick % orders.size]
  usual = lay(hunt, team, stops, []) else panic("Blue can read these")

  // The start, the cake's place and those that are only walked through get extra times too.
  for place, extra in extras { hunt.places[place].extra_time = extra }

  slow = lay(hunt, team, stops, []) else panic("Blue can read these")
  for at, leg in slow.legs {
    expect leg.arrives == usual.legs[at].arrives + stops[..at].sum(stop => Int(extras[stop] else 0))
  }
}
