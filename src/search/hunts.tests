// Hunts that the search's tests share, and how they judge its trails.
import ../grounds { PlaceId }
import ../hunt { Hunt }
import ../hunt_file
import ../plan
import ../samples { is_plan, yard }

pub fn finishes(hunt: Hunt, stops: [List<PlaceId>]) -> List<Int> {
  plan.make(hunt, stops).trails.map(trail => trail.finish())
}

// The stops keep every rule, and each team finishes within a tenth of the length.
pub fn is_on_time(hunt: Hunt, stops: [List<PlaceId>]) -> Bool {
  is_plan(hunt, stops)
    and finishes(hunt, stops).all(finish => 9 * hunt.length <= 10 * finish <= 11 * hunt.length)
}

pub type Time = Int where 1 <= it <= 150
pub type Extra = Int where 1 <= it <= 900

// The yard with these times for its settings, except that the length is `stretch` times the first.
pub fn small_yard(times: [Time; 5], stretch: Int) -> Hunt {
  var small = yard()
  small.length = stretch * times[0]
  small.gap = times[1]
  small.finish_within = times[2]
  small.teams[0].clue_time = times[3]
  small.teams[1].clue_time = times[4]
  small
}

pub fn slow_yard(times: [Time; 5], extras: [Extra?; 4]) -> Hunt {
  var small = small_yard(times, stretch: 6)
  for place, extra in extras { small.places[place].extra_time = extra }

  small
}

pub type RoomCount = Int where 1 <= it <= 8

// Four teams want half an hour. The rooms are around the hall, and the quickest way from the hall
// to the lawn is through the kitchen, where the cake is.
pub fn house_file(rooms: Int, garden_spots: Int) -> Text {
  var file = "start: Hall\ncake: Kitchen\n"
  for team in 0..4 { file += "team: {team}\nreading level: 1\n" }

  file += "place: Hall\nplace: Kitchen\nwalk to Hall: 10s\nriddle 1: We cook here\n"
  for room in 0..rooms {
    file += "place: Room {room}\nwalk to Hall: {10 + room % 5 * 5}s\nriddle 1: Room {room}\n"
  }

  for spot in 0..garden_spots {
    file += "place: Spot {spot}\nwalk to Lawn: {10 + spot % 5 * 5}s\nriddle 1: Spot {spot}\n"
  }

  file + "place: Lawn\nwalk to Kitchen: 10s\n"
}

// The first room has a side door, so a team that stops there can go on to the garden.
pub fn house_with_side_door(rooms: Int, garden_spots: Int) -> Hunt {
  hunt_file.read(house_file(rooms, garden_spots) + "walk to Room 0: 25s\n")
}

pub type ParkTeams = Int where 1 <= it <= 8
pub type ParkWalk = Int where 1 <= it <= 1800

// The teams walk to a park, where the cake and the hiding places are each ten seconds away.
pub data Park {
  teams: Int = 4,
  places: Int = 15,
  walk: Int = 600,
  length: Int = 1800,
  is_open: Bool = true,  // The hiding places all see each other.
}

pub fn Park.file(self) -> Text {
  var file = "start: House\ncake: Hut\nlength: {@length}s\nclue time: 1m\n"
  for team in 0..@teams { file += "team: {team}\nreading level: 1\n" }

  file += "place: House\nplace: Park\nwalk to House: {@walk}s\n"
  file += "place: Hut\nwalk to Park: 10s\nriddle 1: Hut\n"
  for place in 0..@places {
    file += "place: {place}\nwalk to Park: 10s\nriddle 1: Number {place}\n"
    if @is_open {
      for other in 0..place { file += "sees: {other}\n" }
    }
  }

  file
}
