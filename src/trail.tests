import ./samples { cake, door, pond, shed, swing, yard }

fn first_lines(trail: Trail) -> List<Text> { trail.legs.map(leg => leg.riddle.lines[0]) }

test "a trail runs from the start to the cake, with a clue and a walk for each leg" {
  hunt = yard()
  trail = lay(hunt, hunt.teams[0], [shed, swing], []) else panic("Red can read these")
  expect trail.legs.map(leg => (leg.from, leg.to, leg.arrives))
    == [(door, shed, 80), (shed, swing, 150), (swing, cake, 230)]
  expect first_lines(trail) == ["Tools live in me", "Up I go,", "Blow and wish"]
  expect trail.finish() == 230
}

test "better readers get harder riddles, and then ones that haven't been given" {
  hunt = yard()
  given = [hunt.places[shed].riddles[0], hunt.places[swing].riddles[1]]
  trail = lay(hunt, hunt.teams[1], [shed, swing], given) else panic("Blue can read these")
  expect first_lines(trail) == ["A hut for a rake", "I soar, but I'm in chains", "Blow and wish"]
}

test "a team isn't sent to a place whose riddles are too hard" {
  hunt = yard()
  expect lay(hunt, hunt.teams[0], [pond], []) is none
}
