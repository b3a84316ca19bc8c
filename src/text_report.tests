import ./plan
import ./samples { pond, shed, swing, yard }

fn yard_plan() -> Plan { plan.make(yard(), [[swing, shed], [pond, swing]]) }

test "the printout begins with the warnings and the trails" {
  expect render(yard_plan()).starts_with("""
    Yard
    ====

    Good to know
    ------------
    - Window isn't used, since the cake can be seen from it.
    - Cellar isn't used, since the way to it passes the cake.

    Trails
    ------
    The times say when each team should arrive, in minutes and seconds.

    Red: 3 clues, reading level 1
        1:10  Swing
        2:20  Shed
        3:50  Cake (the cake)

    Blue: 3 clues, reading level 2
        1:10  Pond
        2:30  Swing
        3:50  Cake (the cake)

    """)
}

test "a long line is wrapped under its first word" {
  word = "x".repeat(50)
  expect hanging("- ", "{word} {word}") == "- {word}\n  {word}\n"
}
