import ./grounds { Walk }
import ./plan
import ./samples { door, garden, pond, shed, swing, usual_plan, yard_with }
import ./search

test "the walk goes from the start to the cake, with each place's envelopes" {
  setup = walk(usual_plan())
  expect setup.stations.map(station => station.place) == [door, swing, shed, pond]
  expect setup.stations.map(station => station.envelopes.map(each => "{each.team} {each.number}"))
    == [["Red 1", "Blue 1"], ["Red 2", "Blue 3"], ["Red 3"], ["Blue 2"]]
  expect setup.walking_time() == 50
}

test "the walk goes round the way that ends nearer the cake" {
  hunt = yard_with("walk to Swing: 20s", "walk to Swing: 15s")
  setup = walk(usual_plan(hunt))
  expect setup.stations.map(station => station.place) == [door, pond, shed, swing]
}

test "every clue is hidden once, at the stop before the one that it leads to" {
  hunt = garden()
  made = plan.make(hunt, search.find_stops(hunt, each(0..10), changes_per_team: 1000))
  stations = walk(made).stations
  expect Set.of(stations.map(station => station.place)).size == stations.size
  expect stations.sum(station => station.envelopes.size)
    == made.trails.sum(trail => trail.legs.size)
  for trail in made.trails {
    for index, leg in trail.legs {
      station = stations.first_where(each => each.place == leg.from) else panic("not on the walk")
      expect station.envelopes.filter(each => each.team == trail.team.name) == [
        Envelope {
          team: trail.team.name,
          number: index + 1,
          clue_count: trail.legs.size,
          place: hunt.name(leg.from),
          answer: hunt.name(leg.to),
          riddle: leg.riddle.lines,
        },
      ]
    }
  }
}

test "the walk doesn't leave a place behind to come back for" {
  // In a row, the nearest place each time would be 2, 3, and then all the way back to 0.
  walks = [(0, 15), (1, 10), (2, 10), (3, 50)].map(((from, seconds)) => Walk {
    from,
    to: from + 1,
    seconds,
  })

  expect tour(Grounds(5, 1, walks, []), 1, [0, 1, 2, 3], 4) == [1, 0, 2, 3]
}
