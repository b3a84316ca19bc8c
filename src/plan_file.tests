import ./hunt_file
import ./samples { usual_plan, yard, yard_file }

const yard_plan = """
  cake: Cake
  team: Red
    to Swing: Up I go, / down I go
    to Shed: Tools live in me
    to Cake: Blow and wish
  team: Blue
    to Pond: Frogs call me home
    to Swing: I soar, but I'm in chains
    to Cake: Blow and wish

  """

fn read_with(old_text: Str, new_text: Str) -> SavedPlan {
  read(yard_plan.replace(old_text, new_text), yard())
}

test "a plan is written with each team's clues in order" { expect write(usual_plan()) == yard_plan }

// These are the pieces of names and riddles that could be taken for part of the format.
const awkward: List<Text> = [
  "/",
  " / ",
  " ",
  "\t",
  "#",
  ":",
  "to ",
  "team",
  "cake",
  "É",
  "\u{200b}",
  "x",
]

fn awkward_text(picks: [u8]) -> Text { picks.map(pick => awkward[pick % awkward.size]).join("") }

test "a saved plan is read back, whatever its names and riddles" (
  team: [u8; 3],
  place: [u8; 3],
  riddle: [u8; 5],
) {
  hunt = hunt_file.read(
    yard_file
      .replace("Red", awkward_text(team) + "R" + awkward_text(team))
      .replace("Shed", (awkward_text(place) + "S" + awkward_text(place)).replace(":", ""))
      .replace("Blow and wish", awkward_text(riddle) + "B" + awkward_text(riddle))
  )
  made = usual_plan(hunt)
  saved = read(write(made), hunt)
  expect saved.cake == "Cake"
  expect saved.trails == made.trails.map(trail => SavedTrail {
    team: trail.team.name,
    team_on_labels: trail.team.name,
    clues: trail.legs.map(leg => SavedClue { answer: hunt.name(leg.to), riddle: leg.riddle.lines }),
  })
}

test "comments, blank lines and indents make no difference" {
  plain = read(yard_plan, yard())
  expect read_with("\n", each("\n\n", "\r\n", "\n  # team: Green\n", "\n\t")) == plain
  expect read_with("  to", "TO") == plain
  expect read(yard_plan.replace("cake: Cake\n", "") + "cake: Cake", yard()) == plain
}

test "names are spelled as in the hunt, or else as they first were" {
  saved = read(
    "cake: CAKE\nteam: rED\nto old  oak: A\nto cake: B\nteam: Green\nto OLD OAK: A\nto Ca\u{200b}ke: B",
    yard(),
  )
  expect saved.cake == "Cake"
  expect saved.trails.map(trail => trail.team) == ["Red", "Green"]
  expect saved.trails.map(trail => trail.team_on_labels) == ["rED", "Green"]
  expect saved.trails.all(trail => trail.clues.map(clue => clue.answer) == ["old oak", "Cake"])
}

test "an unknown line is refused by its number" {
  line = each("place: Shed", "start: Door", "to: Tools", "toShed: Tools", "to Shed", "to Shed:")
  expect read_with("to Shed: Tools live in me", line) fails Mistake { line: 4, .. }
  expect read_with("team: Red\n", "") fails Mistake { line: 2, .. }
}

test "a missing or repeated cake is refused, and so is a plan with no team" {
  expect read_with("cake: Cake", "") fails Mistake { message: `there's no "cake: PLACE" line`, .. }
  expect read_with("team: Blue", "cake: Cake\nteam: Blue") fails Mistake { line: 6, .. }
  expect read("cake: Cake", yard()) fails Mistake { message: `there's no "team: NAME" line`, .. }
}

test "one team twice is refused, whether or not the hunt has it" {
  expect read_with("team: Blue", "team: RED") fails Mistake { line: 6, .. }
  expect read(yard_plan.replace("Red", "Gold").replace("Blue", "gold"), yard()) fails Mistake {
    line: 6,
    message: "there's already a team called gold",
  }
}

test "a trail that names a place twice is refused, whether or not the hunt has it" {
  expect read_with("to Shed", "to SWING") fails Mistake {
    line: 4,
    message: "the trail of Red already goes to Swing",
  }

  expect read_with("to Shed", "to Cake") fails Mistake { line: 5, .. }
  expect read_with("to Shed", "to Oak: A tree\nto oak") fails Mistake { line: 5, .. }
}

test "a trail that doesn't end at the saved cake is refused by its team" {
  clues = each("", "to Swing: Up", "to Cake: Blow\nto Swing: Up")
  expect read(yard_plan + "team: Green\n{clues}", yard()) fails Mistake {
    message: "the trail of Green doesn't end at the cake, Cake",
    ..,
  }

  expect read_with("cake: Cake", "cake: Shed") fails Mistake {
    message: "the trail of Red doesn't end at the cake, Shed",
    ..,
  }
}
