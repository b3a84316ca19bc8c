import ./plan { Plan }
import ./plan_file
import ./samples { usual_plan }

test "the printout begins with the warnings and the trails" {
  expect render(printout.for_plan(usual_plan())).starts_with("""
    Yard
    ====

    Good to know
    ------------
    - Window isn't used, since the cake can be seen from it.
    - Cellar isn't used, since the way to it passes the cake.

    Trails
    ------
    The times say when each team should arrive, in minutes and seconds.

    Red: 3 clues, reading level 1
        1:10  Swing
        2:20  Shed
        3:50  Cake (the cake)

    Blue: 3 clues, reading level 2
        1:10  Pond
        2:30  Swing
        3:50  Cake (the cake)

    """)
}

test "a long line is wrapped under its first word" {
  word = "x".repeat(50)
  expect hanging("- ", "{word} {word}") == "- {word}\n  {word}\n"
}

type WordSize = Int where 1 <= it <= 100

test "wrapping loses no word, however long the text or the word" (sizes: List<WordSize>) {
  words = sizes.map(size => "é".repeat(size)) + List.filled(100, "riddle")
  expect unicode.words(hanging("      ", words.join(" "))).join(" ") == words.join(" ")
}

test "the setup walk says what goes in every envelope" {
  expect walk_section(printout.for_plan(usual_plan()).walk) == """

    Setup walk
    ----------
    You need 6 envelopes, and 0:50 for the walking. Put each slip in its own
    envelope, with the team's name on the outside. Tell the teams to open only
    their own.

    1. Door (the start). Keep these to hand out:
       [ ] Red, clue 1 of 3 leads to Swing:
             Up I go,
             down I go
       [ ] Blue, clue 1 of 3 leads to Pond:
             Frogs call me home

    2. Swing, under the seat (walk 0:10). Hide:
       [ ] Red, clue 2 of 3 leads to Shed:
             Tools live in me
       [ ] Blue, clue 3 of 3 leads to Cake:
             Blow and wish

    3. Shed (walk 0:10). Hide:
       [ ] Red, clue 3 of 3 leads to Cake:
             Blow and wish

    4. Pond (walk 0:10). Hide:
       [ ] Blue, clue 2 of 3 leads to Swing:
             I soar, but I'm in chains

    5. Cake (walk 0:20). Put the cake here.

    """
}

test "the slips are in the order of the walk, and don't give their answers" {
  slips = slips_section(printout.for_plan(usual_plan()).slips).split_text("- ".repeat(38) + "-\n")
  expect slips[1..] == [
    "  Red, clue 1 of 3\n\n      Up I go,\n      down I go\n\n  (hand out at the start)\n",
    "  Blue, clue 1 of 3\n\n      Frogs call me home\n\n  (hand out at the start)\n",
    "  Red, clue 2 of 3\n\n      Tools live in me\n\n  (hidden at Swing)\n",
    "  Blue, clue 3 of 3\n\n      Blow and wish\n\n  (hidden at Swing)\n",
    "  Red, clue 3 of 3\n\n      Blow and wish\n\n  (hidden at Shed)\n",
    "  Blue, clue 2 of 3\n\n      I soar, but I'm in chains\n\n  (hidden at Pond)\n",
    "",
  ]
}

fn repair_printout(made: Plan, saved: Str) -> Text {
  render(printout.for_repair(made, plan_file.read(saved, made.hunt)))
}

test "a repair with nothing to do ends with its counts, and has no slips" {
  made = usual_plan()
  expect repair_printout(made, plan_file.write(made))
    == render(printout.for_plan(made)).cut_text("Setup walk").0
      + "Repair walk\n-----------\nEnvelopes to leave: 6. To take out: 0. To add: 0.\n"
}

test "a repair's length warning stops after its first sentence" {
  made = usual_plan(samples.yard_with("length: 4m", "length: 9m"))
  expect repair_printout(made, plan_file.write(made))
    .contains("\n- You asked for 9:00, but a team finishes at 3:50.\n- Window")
}

test "a repair says what to take out and add, and has only the new slips" {
  made = usual_plan()
  saved = plan_file.write(made).replace("to Swing: Up", "to Oak: Up")
  cut_line = "- ".repeat(38) + "-"
  expect repair_printout(made, saved).cut_text("Repair walk\n-----------\n").1 == """
    Envelopes to leave: 4. To take out: 2. To add: 2.

    1. Door (the start):
       [ ] Take out Red, clue 1 of 3
       [ ] Add Red, clue 1 of 3, which leads to Swing:
             Up I go,
             down I go

    2. Swing, under the seat (walk 0:10):
       [ ] Add Red, clue 2 of 3, which leads to Shed:
             Tools live in me

    3. Oak (no longer listed):
       [ ] Take out Red, clue 2 of 3

    Clue slips
    ----------

    {cut_line}
      Red, clue 1 of 3

          Up I go,
          down I go

      (hand out at the start)
    {cut_line}
      Red, clue 2 of 3

          Tools live in me

      (hidden at Swing)
    {cut_line}

    """
}
