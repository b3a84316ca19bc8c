import unicode

pub const small = """
  start: Door
  cake: table
  team: Red
  reading level: 1
  place: Door
  walk to Swing: 20s
  place: Swing
  riddle 1: Up I go, / down I go
  place: Table
  walk to swing: 1m
  riddle 0: Four legs
  """

// The mistake that's reported, with its line, or 0 if it has none.
pub fn refusal(text: Str) -> Text {
  _ = read(text) catch e { return "{e.line else 0}: {e.message}" }
  "accepted"
}

test "a small file is read, with the usual settings" {
  hunt = read(small)
  expect (hunt.title, hunt.start, hunt.cake) == ("Treasure hunt", 0, 2)
  expect (hunt.length, hunt.finish_within, hunt.gap) == (1800, 120, 30)
  expect hunt.teams == [Team { name: "Red", level: 1, pace: :normal, clue_time: 120 }]
  expect hunt.places[1]
    == Place { name: "Swing", riddles: [Riddle { level: 1, lines: ["Up I go,", "down I go"] }] }
  expect hunt.grounds.seconds(2, 0) == 80
}

test "every setting can be given" {
  top = "title: Party\nlength: 10m\nclue time: 1m\nfinish within: 45s\ngap: 5s\n"
  rest =
    "\nhide: under it\nsees: door, Swing\nteam: Blue\nreading level: 3\npace: Slow\nclue time: 3m"
  hunt = read(top + small + rest)
  expect (hunt.title, hunt.length, hunt.finish_within, hunt.gap) == ("Party", 600, 45, 5)
  expect hunt.teams[0].clue_time == 60
  expect hunt.teams[1] == Team { name: "Blue", level: 3, pace: :slow, clue_time: 180 }
  expect hunt.places[2].hiding_spot == "under it"
  expect hunt.grounds.seen_from(2) == [0, 1]
}

test "a walk can be given from both ends, if they agree" {
  expect refusal(small.replace("place: Table", "walk to Door: 20s\nplace: Table")) == "accepted"
  expect refusal(small + "\nwalk to Swing: " + each("59s", "61s"))
    == "12: this walk is already given as 60s, and it's the same both ways"
}

test "mistakes in a place" {
  expect refusal(small + "\nsees: Door, Pond") == `12: there's no place called "Pond"`
  expect refusal(small + "\nsees: Table") == "12: this should name another place, and not this one"
  expect refusal(small + "\nwalk to Door: " + each("0s", "30", "25h"))
    == "12: expected a time such as 40s, 2m or 1m30s, from a second to a day"
  expect refusal(small + "\nriddle -1: A") == "12: a reading level is a whole number, from 0 up"
  expect refusal(small + "\nriddle: A")
    == `12: "riddle" isn't known here. A place can have: hide, extra time, sees, walk to PLACE, riddle LEVEL`
  expect refusal(small + "\nplace: SWING")
    == "12: there's already a place with this name, on line 7"
  expect refusal(small + "\nhide: on it\nhide: under it") == `13: "hide" is already on line 12`
  expect refusal(small + "\nplace: " + each("A, B", "A: B"))
    == "12: a place's name can't have a comma or a colon"
  expect refusal(small + "\nplace: Pond") == `12: no "walk to" lines join this place to the start`
}

test "any place may have one extra time, which is written and limited like the other times" {
  heading = "place: " + each("Door", "Swing", "Table")
  for (time, seconds) in [("1s", 1), ("1m30s", 90), ("24h", 86_400)] {
    hunt = read(small.replace(heading, "{heading}\nExtra Time: {time}"))
    expect hunt.places.filter_map(place => place.extra_time).map(extra => Int(extra)) == [seconds]
  }

  expect refusal(
    small.replace(heading, "{heading}\nextra time: {each("0s", "30", "24h1s", "-1m")}")
  ).ends_with(": expected a time such as 40s, 2m or 1m30s, from a second to a day")
}

test "an extra time is refused if it's repeated, or isn't under a place" {
  expect refusal(small + "\nextra time: 1m\nextra time: " + each("1m", "2m"))
    == `13: "extra time" is already on line 12`
  expect refusal("extra time: 1m\n" + small).starts_with(`1: "extra time" isn't known here`)
  expect refusal(small.replace("team: Red", "team: Red\nextra time: 1m"))
    .starts_with(`4: "extra time" isn't known here`)
}

test "mistakes in a team" {
  expect refusal(small + "\nteam: red") == "12: there's already a team with this name, on line 3"
  expect refusal(small + "\nteam: Blue") == `12: this team needs a line such as "reading level: 2"`
  expect refusal(small + "\nteam: Blue\nreading level: 1\npace: brisk")
    == "14: a pace is slow, normal or fast"
  expect refusal(small + "\nteam: Blue\nreading level: 1\npase: slow")
    == `14: "pase" isn't known here. A team can have: reading level, pace, clue time`
  expect refusal(small.replace("team: Red\nreading level: 1", ""))
    == `0: there's no "team: NAME" line`
}

test "mistakes at the top" {
  expect refusal("") == `0: the top needs a "start: PLACE" line`
  expect refusal(small.replace("cake: table", "")) == `0: the top needs a "cake: PLACE" line`
  expect refusal(small.replace("cake: table", "cake: Door"))
    == "2: the cake can't be where the teams start"
  expect refusal("minutes: 30\n" + small).starts_with(`1: "minutes" isn't known here`)
}

test "the place that's reported as cut off is apart from the start, wherever that's listed" {
  expect refusal(small.replace("place: Door", "place: Pond\nplace: Door"))
    == `5: no "walk to" lines join this place to the start`
}

const place_count = 5

type LineCount = Int where 1 <= it <= 8

// The places are in a ring, and each has a walk to the next.
data DrawnPlace {
  walk: Seconds,
  sees: [Bool; place_count],
  has_one_sees_line: Bool,
  has_spot: Bool,
  extra_time: Seconds?,
  riddles: List<(Level, LineCount)>,
}

fn name_of(id: Int) -> Text { "Place {id % place_count}" }

fn place_from(id: Int, drawn: DrawnPlace) -> Place {
  var place = Place { name: name_of(id), extra_time: drawn.extra_time }
  if drawn.has_spot { place.hiding_spot = "spot {id}: on top" }
  for number, (level, line_count) in drawn.riddles {
    lines = List.filled_by(line_count, line => "Riddle {id}-{number}, line {line}")
    place.riddles.push(Riddle { level, lines })
  }

  place
}

fn seen_by(id: Int, drawn: DrawnPlace) -> List<Int> {
  List.filled_by(place_count, other => other).filter(other => other != id and drawn.sees[other])
}

fn place_section(id: Int, drawn: DrawnPlace) -> Text {
  place = place_from(id, drawn)
  var text = "place: {place.name}\nwalk to {name_of(id + 1)}: {drawn.walk}s\n"
  if place.hiding_spot is some(spot) { text += "hide: {spot}\n" }
  if place.extra_time is some(extra) { text += "extra time: {extra}s\n" }
  for riddle in place.riddles {
    text += "riddle {riddle.level}: {riddle.lines.join(" / ")}\n"
  }

  seen = seen_by(id, drawn).map(other => name_of(other))
  separator = if drawn.has_one_sees_line { ", " } else { "\nsees: " }
  if not seen.is_empty() { text += "sees: {seen.join(separator)}\n" }

  text
}

type Position = Int where 0 <= it < place_count
type Offset = Int where 1 <= it < place_count

// The proofs begin with what was read, so this is what ties them to the parents' file.
test "a hunt that's written out is read back with nothing lost or changed" (
  places: [DrawnPlace; place_count],
  teams: [(Level, Pace, Seconds); 3],
  start: Position,
  cake_offset: Offset,
  settings: [Seconds; 3],
) {
  cake = (start + cake_offset) % place_count
  var file = "start: {name_of(start)}\ncake: {name_of(cake)}\n"
  file += "length: {settings[0]}s\nfinish within: {settings[1]}s\ngap: {settings[2]}s\n"
  for id, drawn in places { file += place_section(id, drawn) }
  for id, (level, pace, clue_time) in teams {
    file += "team: Team {id}\nreading level: {level}\npace: {pace.name}\nclue time: {clue_time}s\n"
  }

  hunt = read(file)
  expect hunt.start == start and hunt.cake == cake
  expect [hunt.length, hunt.finish_within, hunt.gap] == settings
  expect hunt.teams.size == teams.size
  for id, (level, pace, clue_time) in teams {
    expect hunt.teams[id] == Team { name: "Team {id}", level, pace, clue_time }
  }

  expect hunt.places.size == place_count and hunt.grounds.walks.size == place_count
  for id, drawn in places {
    expect hunt.places[id] == place_from(id, drawn)
    expect hunt.grounds.walks.has(Walk {
      from: id,
      to: (id + 1) % place_count,
      seconds: drawn.walk,
    })

    expect hunt.grounds.sight_lines.filter(line => line.0 == id).map(line => Int(line.1))
      == seen_by(id, drawn)
  }
}

test "a damaged file is read or refused, and never crashes" (position: u16, size: u8, patch: Text) {
  at = Int(position) % small.size
  _ = refusal(small[..at] + patch + small[min(at + size, small.size)..])
}

test "a character that can't be seen doesn't make a new name" {
  expect refusal(small + "\nteam: Red\u{200b}\nreading level: 3")
    == "12: there's already a team with this name, on line 3"
  expect refusal(small + "\nplace: Sw\u{ad}ing\nwalk to Door: 5s")
    == "12: there's already a place with this name, on line 7"
}

test "whichever invisible character is in a name, it's still that name" {
  for code in 0..0xe1000 {
    c = Char.of(u32(code)) else continue
    if not unicode.is_default_ignorable(c) or c.is_unsafe_to_print() { continue }

    expect refusal(small + "\nteam: {c} R{c}ed\nreading level: 1")
      == "12: there's already a team with this name, on line 3"
  }
}

test "a line that an editor shows by itself isn't lost in the one above" {
  message = "this line has an odd line break. Use Return there"
  expect refusal(small + "\u{2028}sees: Swing") == "11: {message}"
  expect refusal(small + "\n# The window\rsees: Swing") == "12: {message}"
}

// What can come before a line's first word, and whether an editor shows the line as indented.
table Margin      | text: Str  | is_indented: Bool {
  bare            | ""         | false
  one_space       | " "        | true
  four_spaces     | "    "     | true
  tab             | "\t"       | true
  no_break_space  | "\u{a0}"   | true
  wide_space      | "\u{3000}" | true
  break_then_bare | " \r"      | false
  break_then_tab  | "\r\t"     | true
}

data DrawnTeam {
  heading: Margin,
  level: Margin,
  pace: Margin,
  clue_time: Margin?,
  is_level_first: Bool,
}

// Each team's own clue time is one second, and the top's is two minutes.
fn team_section(id: Int, drawn: DrawnTeam) -> Text {
  var lines: List<Text> = ["{drawn.level.text}reading level: 1", "{drawn.pace.text}pace: slow"]
  if drawn.clue_time is some(margin) { lines.push("{margin.text}Clue time: 1s") }
  if not drawn.is_level_first { lines.reverse() }

  "\n{drawn.heading.text}team: Team {id}\n{lines.join("\n")}"
}

test "a team has its own clue time unless the indents say otherwise, and then the file is refused" (
  teams: [DrawnTeam; 3],
  other_lines: Margin,
) {
  var file = small.replace("\n", "\n{other_lines.text}"), stray_lines = List<Int>()
  for id, drawn in teams {
    file += team_section(id, drawn)
    if drawn.level.is_indented and drawn.clue_time?.is_indented == false {
      stray_lines.push(file.lines().size - if drawn.is_level_first { 0 } else { 2 })
    }
  }

  hunt = read(file) catch e {
    expect e.line is some(line) and stray_lines.first() == line
    return
  }

  expect stray_lines == []
  expect hunt.teams[1..].map(team => Int(team.clue_time))
    == teams.map(drawn => if drawn.clue_time is none { 120 } else { 1 })
}

test "a stray clue time is named as one, even below a team that has its own" {
  expect refusal(small + "\nteam: Blue\n  reading level: 1\n  clue time: 1m\nclue time: 3m")
    .starts_with("15: this clue time isn't indented")
}
