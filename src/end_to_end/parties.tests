// Hunt files that several of these tests share.
import server/scenarios { CommandResult }
import ./helpers { Clue, foxes_printout }

pub const porch_places = """
  place: Hall
    walk to Porch: 10s
    walk to Kitchen: 10s
  place: Porch
    riddle 1: Wipe your feet on me.
  place: Kitchen
    riddle 1: We cook in here.

  """

// A hunt from the hall to the kitchen. `settings` begins on line 3.
pub fn porch_party(settings: Str, places: Str = porch_places) -> Text {
  "start: Hall\ncake: Kitchen\n{settings}\n{places}"
}

// The Foxes get to the porch and then the kitchen at these times.
pub fn porch_printout(porch: Str, kitchen: Str, warning: Str? = none) -> CommandResult {
  clues = [
    Clue { to: "Porch", riddle: ["Wipe your feet on me."], arrives: porch, walk: "0:10" },
    Clue { to: "Kitchen", riddle: ["We cook in here."], arrives: kitchen, walk: "0:20" },
  ]
  foxes_printout(clues, walking: "0:30", start: "Hall", warning: warning)
}

// A hunt by way of the sandbox and the swing, with these riddles for those and for the kitchen.
pub data SandboxParty {
  length: Text = "7m",
  sandbox: Text = "Dig in my sand.",
  swing: Text = "Sit on me. / Go up, up, up!",
  kitchen: Text = "We cook in here.",
  buried_for: Text? = none,  // the sandbox's extra time
}

pub fn SandboxParty.file(self) -> Text {
  var buried = ""
  if @buried_for is some(extra) {
    buried = "\n  hide: buried under the bucket\n  extra time: {extra}"
  }

  """
    start: Door
    cake: Kitchen
    length: {@length}

    team: Foxes
      reading level: 1

    place: Door
      walk to Sandbox: 20s
      walk to Kitchen: 10s
    place: Sandbox{buried}
      walk to Swing: 20s
      riddle 1: {@sandbox}
    place: Swing
      walk to Kitchen: 10s
      riddle 1: {@swing}
    place: Kitchen
      riddle 1: {@kitchen}

    """
}

// The Foxes' clues in that hunt, with its usual riddles and no extra time.
pub const sandbox_clues: List<Clue> = [
  Clue { to: "Sandbox", riddle: ["Dig in my sand."], arrives: "2:20", walk: "0:20" },
  Clue { to: "Swing", riddle: ["Sit on me.", "Go up, up, up!"], arrives: "4:40", walk: "0:20" },
  Clue { to: "Kitchen", riddle: ["We cook in here."], arrives: "6:50", walk: "0:10" },
]

// The Owls can only get to the pond through the hall, and the Foxes can only go to the swing.
pub const pond_party = """
  start: Door
  cake: Kitchen
  length: 5m

  team: Foxes
    reading level: 1
  team: Owls
    reading level: 2

  place: Door
    walk to Swing: 20s
    walk to Hall: 10s
    walk to Kitchen: 10s
  place: Hall
    walk to Pond: 15s
    walk to Kitchen: 10s
    sees: Kitchen
  place: Swing
    hide: in the tire
    riddle 1: Sit on me.
  place: Pond
    sees: Swing
    riddle 2: Frogs and lilies share my bed.
  place: Kitchen
    riddle 1: We cook in here.
    riddle 2: Pots and pans are my best friends.

  """
