// The file that `--save` writes, which says what's hidden. README.md gives its format.
import ./hunt { Hunt }
import ./outline { Entry, Mistake, single }
import ./plan { Plan }
import ./riddle { join_lines, split_lines }
import ./spelling { name_key }

pub data SavedClue { answer: Text, riddle: List<Text> }

// `team_on_labels` is the team's name as it was saved, and so as it's written on the envelopes.
pub data SavedTrail { team: Text, team_on_labels: Text, clues: List<SavedClue> }

// Its names are spelled as the hunt spells them, or else as the saved file first did. So from here
// on, two names are the same just when they're equal.
pub type SavedPlan { pub readonly cake: Text, pub readonly trails: List<SavedTrail> }
  claim @trails.all_distinct(trail => trail.team)

pub fn write(made: Plan) -> Text {
  hunt = made.hunt
  var text = "cake: {hunt.name(hunt.cake)}\n"
  for trail in made.trails {
    text += "team: {trail.team.name}\n"
    for leg in trail.legs {
      text += "  to {hunt.name(leg.to)}: {join_lines(leg.riddle.lines)}\n"
    }
  }

  text
}

// The one spelling of each team's name, or of each place's.
type Spellings { by_key: Map<Text, Text> }

fn Spellings.new(names: [Text]) -> Spellings {
  Spellings { by_key: Map.of(names, name => (name_key(name), name)) }
}

fn Spellings.of(edit self, name: Str) -> Text { @by_key.get_or_insert(name_key(name), name) }

fn SavedTrail.add_clue(edit self, entry: Entry, answer: Str) {
  if @clues.any(clue => clue.answer == answer) {
    fail entry.mistake("the trail of {@team_on_labels} already goes to {answer}")
  }

  @clues.push(SavedClue { answer, riddle: split_lines(entry.value) })
}

// `hunt` is only used to spell the names. Its teams and places needn't be the saved ones.
pub fn read(text: Str, hunt: Hunt) -> SavedPlan {
  entries = outline.read_entries(text, "to Swing: Sit on me.")
  var teams = Spellings(hunt.teams.map(team => team.name))
  var places = Spellings(hunt.places.map(place => place.name))

  cake_entry = single(entries, "cake")
    else fail Mistake { line: none, message: `there's no "cake: PLACE" line` }
  cake = places.of(cake_entry.value)

  var trails = List<SavedTrail>()
  for entry in entries {
    if entry.word == "team" {
      team = teams.of(entry.value)
      if trails.any(trail => trail.team == team) {
        fail entry.mistake("there's already a team called {entry.value}")
      }

      trails.push(SavedTrail { team, team_on_labels: entry.value, clues: [] })
    } else if entry.word.starts_with("to ") {
      if trails.is_empty() {
        fail entry.mistake(`this clue needs a "team: NAME" line above it`)
      }

      trails[trails.size - 1].add_clue(entry, places.of(entry.key["to ".size..]))
    } else if entry.word != "cake" {
      fail entry.mistake(
        "\"{entry.key}\" isn't known here. A saved plan can have: cake, team, to PLACE"
      )
    }
  }

  if trails.is_empty() {
    fail Mistake { line: none, message: `there's no "team: NAME" line` }
  }

  for trail in trails {
    if trail.clues.last()?.answer != cake {
      message = "the trail of {trail.team_on_labels} doesn't end at the cake, {cake_entry.value}"
      fail Mistake { line: none, message }
    }
  }

  SavedPlan { cake, trails }
}
