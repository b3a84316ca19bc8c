import ./grounds { Walk }

fn place(name: Str, levels: [Level]) -> Place {
  Place { name, riddles: levels.map(level => Riddle { level, lines: ["{name} {level}"] }) }
}

fn team(level: Level, pace: Pace = :normal) -> Team {
  Team { name: "Red", level, pace, clue_time: 60 }
}

// The places are in a row, 25 seconds apart, and the window is in sight of the cake.
fn row() -> Hunt {
  places = [
    place("Door", [1]),
    place("Swing", [3, 1, 2]),
    place("Shed", [3]),
    place("Hall", []),
    place("Window", [1]),
    place("Cake", [1]),
  ]
  walks = List.filled_by(5, from => Walk { from, to: from + 1, seconds: 25 })
  Hunt {
    title: "Row",
    teams: [],
    places: places[..],
    grounds: Grounds.new(6, 0, walks, [(4, 5)]),
    start: 0,
    cake: 5,
    length: 600,
    finish_within: 60,
    gap: 30,
  }
}

test "the best level is the highest that the team can read" {
  swing = place("Swing", [4, 1, 2])
  expect swing.best_level(team(0)) is none
  expect swing.best_level(team(2)) == 2
  expect swing.best_level(team(3)) == 2
  expect swing.best_level(team(9)) == 4
}

test "a stop needs a readable riddle, and has to be out of sight of the cake" {
  expect row().possible_stops(team(1)) == [1]
  expect row().possible_stops(team(3)) == [1, 2]
}

test "the pace scales a walk, which is rounded up to a second" {
  expect row().walking_time(team(1, :normal), 0, 2) == 50
  expect row().walking_time(team(1, :slow), 0, 2) == 75
  expect row().walking_time(team(1, :fast), 0, 2) == 38
}
