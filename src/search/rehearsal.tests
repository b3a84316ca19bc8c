import ../samples { is_plan }
import ./hunts { RoomCount, house_with_side_door }
import ./moves { Moves }

test "a rehearsal gives each team a stop, and keeps every rule but the even finish" (
  rooms: RoomCount,
  seed: Int,
) {
  hunt = house_with_side_door(rooms, garden_spots: 15)
  var rng = random.new(seed)
  routes = rehearse(hunt, Moves(hunt).choices, edit rng) else {
    expect rooms < hunt.teams.size
    return
  }

  var any_finish = hunt
  any_finish.finish_within = 86_400
  expect routes.all(route => not route.stops.is_empty())
  expect is_plan(any_finish, routes.map(route => route.stops))
}
