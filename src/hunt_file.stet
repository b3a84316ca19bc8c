// Reads the file in which parents describe a hunt. README.md gives its format.
import ./grounds { Grounds, PlaceId, Seconds, Walk }
import ./hunt { Hunt, Level, Pace, Place, Riddle, Team }
import ./outline { Entry, Mistake, Section, allow_only, single }
import ./riddle { Answers, split_lines, wording }
import ./spelling { name_key }
import ./times

const top_keys: List<Text> = [
  "title", "start", "cake", "length", "clue time", "finish within", "gap",
]

fn missing(message: Str) -> Mistake { Mistake { line: none, message } }

fn read_time(entry: Entry) -> Seconds {
  times.parse(entry.value)
    else fail entry.mistake("expected a time such as 40s, 2m or 1m30s, from a second to a day")
}

fn time_or(entries: [Entry], word: Str, usual: Seconds) -> Seconds {
  read_time(single(entries, word) else return usual)
}

fn read_level(entry: Entry, text: Str) -> Level {
  if text.to_int() is some(number) and Level.of(number) is some(level) { return level }

  fail entry.mistake("a reading level is a whole number, from 0 up")
}

// The position of each team or place, by its name.
type Names { positions: Map<Text, Size> }

fn Names.new(sections: [Section]) -> Names {
  claim if succeeds { sections.all_distinct(section => section.heading.value) }

  var positions = Map<Text, Size>()
  for position, section in sections {
    heading = section.heading
    key = name_key(heading.value)
    if positions.get(key) is some(earlier) {
      line = sections[earlier].heading.line
      fail heading.mistake("there's already a {heading.word} with this name, on line {line}")
    }

    positions[key] = position
  }

  Names { positions }
}

fn Names.place(self, entry: Entry, name: Str) -> PlaceId {
  @positions.get(name_key(name))
    else fail entry.mistake("there's no place called \"{name.trim()}\"")
}

spec fn has_indented(section: Section, word: Str) -> Bool {
  any entry in section.entries { entry.word == word and entry.is_indented }
}

fn read_team(section: Section, usual_clue_time: Seconds) -> Team {
  claim if succeeds { result.name == section.heading.value }

  // A team whose reading level is indented only gets a clue time of its own from an indented line.
  claim if succeeds and result.clue_time != usual_clue_time {
    has_indented(section, "clue time") or not has_indented(section, "reading level")
  }

  entries = section.entries
  allow_only(entries, ["reading level", "pace", "clue time"], "A team")

  level = single(entries, "reading level")
    else fail section.heading.mistake(`this team needs a line such as "reading level: 2"`)

  for entry in entries {
    if entry.word == "clue time" and level.is_indented and not entry.is_indented {
      fail entry.mistake(
        "this clue time isn't indented, but its team's reading level is. "
          + "Move it to the top, above the first team, if it's for everyone, or else indent it"
      )
    }
  }

  var pace = Pace.normal
  if single(entries, "pace") is some(entry) {
    pace = Pace.from_name(entry.value.lower_ascii())
      else fail entry.mistake("a pace is slow, normal or fast")
  }

  Team {
    name: section.heading.value,
    level: read_level(level, level.value),
    pace,
    clue_time: time_or(entries, "clue time", usual_clue_time),
  }
}

// What the places' sections have said so far.
type Survey {
  names: Names,
  places: List<Place> = [],
  walks: Map<(PlaceId, PlaceId), Walk> = Map(),
  sight_lines: List<(PlaceId, PlaceId)> = [],
  answers: Answers,
}
  // Every riddle so far is on record, so a second place can't be given it.
  claim every id, place in @places {
    every riddle in place.riddles { @answers.by_wording.get(wording(riddle.lines)) == id }
  }

  claim all_riddles_say_something(@places)

fn Survey.other_place(self, here: PlaceId, entry: Entry, name: Str) -> PlaceId {
  other = @names.place(entry, name)
  if other == here {
    fail entry.mistake("this should name another place, and not this one")
  }

  other
}

fn Survey.add_walk(edit self, from: PlaceId, entry: Entry, name: Str) {
  to = @other_place(from, entry, name)
  walk = Walk { from, to, seconds: read_time(entry) }
  known = @walks.get_or_insert((min(from, to), max(from, to)), walk).seconds
  if known != walk.seconds {
    fail entry.mistake("this walk is already given as {known}s, and it's the same both ways")
  }
}

fn Survey.read_riddle(edit self, here: PlaceId, entry: Entry, level: Str) -> Riddle {
  claim if succeeds {
    wording(result.lines) returns _ and not wording(result.lines).is_empty()
  }

  claim if succeeds { @answers.by_wording.get(wording(result.lines)) == here }
  claim every words, answer in old @answers.by_wording { @answers.by_wording.get(words) == answer }

  lines = split_lines(entry.value)
  @answers.add(lines, here) catch e {
    fail entry.mistake(match e {
      :no_words => "this riddle has no words"
      :copy_of(other) => "{@places[other].name} has this riddle too, so it would lead two ways"
    })
  }

  Riddle { level: read_level(entry, level), lines }
}

fn Survey.add_place(edit self, section: Section) {
  claim if succeeds {
    @places.size == old @places.size + 1
      and @places[@places.size - 1].name == section.heading.value
      and every id, place in old @places { @places[id].name == place.name }
  }

  here = @places.size
  var place = Place { name: section.heading.value }
  if place.name.has(',') or place.name.has(':') {
    fail section.heading.mistake("a place's name can't have a comma or a colon")
  }

  for entry in section.entries {
    if entry.word.starts_with("walk to ") {
      @add_walk(here, entry, entry.key["walk to ".size..])
    } else if entry.word.strip_prefix("riddle ") is some(level) {
      place.riddles.push(@read_riddle(here, entry, level))
    } else if entry.word == "sees" {
      for name in entry.value.split(',') {
        @sight_lines.push((here, @other_place(here, entry, name)))
      }
    } else if entry.word != "hide" and entry.word != "extra time" {
      known = "hide, extra time, sees, walk to PLACE, riddle LEVEL"
      fail entry.mistake("\"{entry.key}\" isn't known here. A place can have: {known}")
    }
  }

  place.hiding_spot = single(section.entries, "hide")?.value
  if single(section.entries, "extra time") is some(entry) { place.extra_time = read_time(entry) }
  @places.push(place)
}

spec fn all_riddles_say_something(places: [Place]) -> Bool {
  every place in places {
    every riddle in place.riddles { not wording(riddle.lines).is_empty() }
  }
}

pub fn read(text: Str) -> Hunt {
  claim if succeeds { result.is_unambiguous() }
  claim if succeeds { all_riddles_say_something(result.places) }

  file = outline.read(text)
  allow_only(file.top, top_keys.map(key => key[..]), "The top of the file")

  var survey = Survey { names: Names(file.places), answers: Answers() }
  for at, section in file.places {
    invariant survey.places.size == at
    invariant every id in 0..at { survey.places[id].name == file.places[id].heading.value }

    survey.add_place(section)
  }

  start_entry = single(file.top, "start") else fail missing(`the top needs a "start: PLACE" line`)
  cake_entry = single(file.top, "cake") else fail missing(`the top needs a "cake: PLACE" line`)
  start = survey.names.place(start_entry, start_entry.value)
  cake = survey.names.place(cake_entry, cake_entry.value)
  if cake == start {
    fail cake_entry.mistake("the cake can't be where the teams start")
  }

  if file.teams.is_empty() { fail missing(`there's no "team: NAME" line`) }
  _ = Names(file.teams)  // This refuses two teams with one name.
  clue_time = time_or(file.top, "clue time", 120)

  grounds = Grounds(survey.places.size, start, survey.walks.values(), survey.sight_lines) catch e {
    fail file.places[e.place].heading.mistake(`no "walk to" lines join this place to the start`)
  }

  Hunt {
    title: single(file.top, "title")?.value else "Treasure hunt",
    teams: file.teams.map(section => read_team(section, clue_time)),
    places: survey.places,
    grounds,
    start,
    cake,
    length: time_or(file.top, "length", 1800),
    finish_within: time_or(file.top, "finish within", 120),
    gap: time_or(file.top, "gap", 30),
  }
}
