// Hunts and helpers that several modules' tests use.
import ./grounds { PlaceId }
import ./hunt { Hunt }
import ./hunt_file
import ./plan { Plan }

pub const door = 0
pub const swing = 1
pub const shed = 2
pub const pond = 3
pub const window = 4
pub const cellar = 5
pub const cake = 6

// The door, swing, shed and pond are in a ring, 10 seconds apart. The window is in sight of the
// cake, and the cellar is behind it.
pub const yard_file = """
  title: Yard
  start: Door
  cake: Cake
  length: 4m
  clue time: 1m
  finish within: 1m
  gap: 10s

  team: Red
    reading level: 1
  team: Blue
    reading level: 2

  place: Door
    walk to Swing: 10s
    riddle 1: Knock on me
  place: Swing
    hide: under the seat
    walk to Shed: 10s
    riddle 1: Up I go, / down I go
    riddle 2: I soar, but I'm in chains
    riddle 3: A pendulum for passengers
  place: Shed
    walk to Pond: 10s
    sees: Pond
    riddle 1: Tools live in me
    riddle 1: A hut for a rake
  place: Pond
    walk to Door: 10s
    riddle 2: Frogs call me home
  place: Window
    walk to Pond: 10s
    sees: Cake
    riddle 1: Look out of me
  place: Cellar
    walk to Cake: 10s
    riddle 1: Down in the dark
  place: Cake
    walk to Window: 10s
    walk to Swing: 20s
    riddle 1: Blow and wish
  """

pub fn yard() -> Hunt { hunt_file.read(yard_file) }

pub fn yard_with(old_line: Str, new_line: Str) -> Hunt {
  hunt_file.read(yard_file.replace(old_line, new_line))
}

// Red goes by the swing and the shed, and Blue by the pond and the swing. In the yard as it's
// given, both finish at 230 seconds.
pub const usual_stops: List<List<PlaceId>> = [[swing, shed], [pond, swing]]

pub fn usual_plan(hunt: Hunt = yard()) -> Plan { plan.make(hunt, usual_stops) }

pub const garden_file: Str = embed "../examples/garden.txt"

pub fn garden() -> Hunt { hunt_file.read(garden_file) }

// Every list of one or more different places.
pub fn all_orders(places: [PlaceId]) -> List<List<PlaceId>> {
  var orders = List<List<PlaceId>>()
  for first in places {
    orders.push([first])
    for rest in all_orders(places.filter(place => place != first)) { orders.push([first] + rest) }
  }

  orders
}

pub fn is_plan(hunt: Hunt, stops: [List<PlaceId>]) -> Bool {
  _ = plan.make(hunt, stops) catch _ { return false }
  true
}
