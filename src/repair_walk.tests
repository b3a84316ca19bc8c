import ./hunt_file
import ./plan
import ./plan_file
import ./samples { usual_plan, yard, yard_file }

fn saved_yard() -> Text { plan_file.write(usual_plan()) }

fn repair(made: Plan, saved: Str) -> Repair { walk(made, plan_file.read(saved, made.hunt)) }

fn steps(made: Plan, saved: Str) -> List<Text> {
  hidden = plan_file.read(saved, made.hunt)
  walk(made, hidden).visits.flat_map(visit => {
    [visit.directions]
      + visit.take_out.map(each => "- {each.label_as_saved(hidden)}")
      + visit.add.map(each => "+ {each.label()}")
  })
}

test "with the same trails there's nothing to do, wherever they start" {
  file = yard_file.replace("start: Door", each("start: Door", "start: Porch"))
  made = usual_plan(hunt_file.read(file + "\nplace: Porch\nwalk to Door: 5s"))
  expect repair(made, saved_yard()) == Repair { to_leave: 6, old_cake: "Cake", visits: [] }
}

test "the first walk is timed from the start, even with nothing to do there" {
  expect steps(usual_plan(), saved_yard().replace("Shed: Tools", "Shed: Spades"))
    == ["Swing, under the seat (walk 0:10):", "- Red, clue 2 of 3", "+ Red, clue 2 of 3"]
}

test "old labels are in the saved plan's order of teams, and new ones in the hunt's" {
  saved =
    "cake: Cake\nteam: BLUE\nto Cake: Blow\nteam: Gold\nto Cake: Blow\nteam: red\nto Cake: Blow"
  expect steps(usual_plan(), saved)[..6] == [
    "Door (the start):",
    "- BLUE, clue 1 of 1",
    "- Gold, clue 1 of 1",
    "- red, clue 1 of 1",
    "+ Red, clue 1 of 3",
    "+ Blue, clue 1 of 3",
  ]
}

test "the cake's place comes after the others, and then those that are no longer listed" {
  saved = saved_yard().replace("cake: Cake", "cake: Attic").replace("to Cake", "to Attic")
    + "team: Gold\nto Zoo: A\nto Cake: B\nto Barn: C\nto Cellar: D\nto Attic: E\n"
    + "team: Pink\nto Moat: A\nto zoo: B\nto Door: C\nto Attic: D\n"
  done = repair(usual_plan(), saved)
  expect done.visits.map(visit => visit.directions) == [
    "Door (the start):",
    "Swing, under the seat (walk 0:10):",
    "Shed (walk 0:10):",
    "Cellar (walk 0:40):",
    "Cake (walk 0:10):",
    "Zoo (no longer listed):",
    "Barn (no longer listed):",
    "Moat (no longer listed):",
  ]
  expect done.visits[0].take_out.map(each => each.label_as_saved(plan_file.read(saved, yard())))
    == ["Gold, clue 1 of 5", "Pink, clue 1 of 4", "Pink, clue 4 of 4"]
  expect done.instructions(yard())
    == ["Envelopes to leave: 4. To take out: 11. To add: 2.", "Move the cake from Attic to Cake."]
}

test "a cake whose place is only spelled differently isn't moved" {
  hunt = hunt_file.read(yard_file.replace("Cake", "CAKE"))
  expect repair(usual_plan(hunt), saved_yard()).instructions(hunt)
    == ["Envelopes to leave: 6. To take out: 0. To add: 0."]
}
