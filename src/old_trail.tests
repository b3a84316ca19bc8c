import ./plan_file
import ./samples { pond, shed, swing, yard, yard_with }

const saved_file = """
  cake: Cake
  team: Blue
    to Swing: Up I go, / down I go
    to Shed: A hut for a rake
    to Pond: Frogs call me home
    to Cake: Blow and wish
  """

// The numbers of Blue's clues that stay.
fn staying(hunt: Hunt, stops: [PlaceId] = [swing, shed, pond]) -> List<Int> {
  old_trail = OldTrail(hunt, hunt.teams[1], plan_file.read(saved_file, hunt))
  var numbers = List<Int>()
  for index, riddle in old_trail.kept_riddles(hunt, stops) {
    if riddle is not none { numbers.push(index + 1) }
  }

  numbers
}

test "an envelope stays only with the same number, count, hiding place and answer" {
  expect staying(yard()) == [1, 2, 3, 4]
  expect staying(yard(), [swing, samples.cellar, pond]) == [1, 4]
  expect staying(yard(), [shed, pond, swing]) == []
  expect staying(yard(), [swing, shed]) == []
  expect staying(yard(), [swing, shed, pond, samples.cellar]) == []
  expect staying(yard_with("cake: Cake", "cake: Cellar")) == [1, 2, 3]
}

test "an envelope stays only while its riddle is listed letter for letter, and can be read" {
  expect staying(yard_with("A hut for a rake", each("A hut for a Rake", "A hut for / a rake")))
    == [1, 3, 4]
  expect staying(yard_with("riddle 1: A hut", "riddle 3: A hut")) == [1, 3, 4]
  expect staying(yard_with("riddle 1: A hut", "riddle 3: A hut for a rake\nriddle 2: A hut"))
    == [1, 2, 3, 4]
  expect staying(yard_with("reading level: 2", "reading level: 1")) == [1, 2, 4]
}

test "a new start, hiding spot or spelling replaces nothing" {
  expect staying(yard_with("start: Door", "start: Window")) == [1, 2, 3, 4]
  expect staying(yard_with("under the seat", "up the pole")) == [1, 2, 3, 4]
  expect staying(yard_with("Shed", "SHED")) == [1, 2, 3, 4]
  expect staying(yard_with("Blue", "blue")) == [1, 2, 3, 4]
}

test "a place with a new name is a new place, and a team with one is a new team" {
  expect staying(yard_with("Shed", "Hut")) == [1, 4]
  expect staying(yard_with("Blue", "Navy")) == []
}
