fn values(entries: [Entry]) -> List<Text> { entries.map(entry => entry.value) }

test "each line belongs to the team or place above it" {
  outline =
    read("title: A\n\n# place: No\nplace: Swing\n  hide: B\nTeam: Red\npace: C\nplace: Shed")
  expect values(outline.top) == ["A"]
  expect values(outline.places.map(place => place.heading)) == ["Swing", "Shed"]
  expect values(outline.places[0].entries) == ["B"]
  expect outline.teams[0].entries
    == [Entry { line: 7, key: "pace", word: "pace", value: "C", is_indented: false }]
}

test "spacing, Windows line ends and a byte-order mark don't change a line's words" {
  outline = read("\u{feff}\tWalk  to\u{a0}Shed :  at 3:00 #1 \r\n")
  expect outline.top == [
    Entry {
      line: 1,
      key: "Walk to Shed",
      word: "walk to shed",
      value: "at 3:00 #1",
      is_indented: true,
    },
  ]
}

test "a line that can't be read is refused by its number" {
  expect read("a: b\n" + each("no colon", "empty:", "a: \u{1b}[2J")) fails Mistake { line: 2, .. }
}

test "a setting is found once, and refused twice" {
  top = read("a: 1\nb: 2\nA: 3").top
  expect single(top, "b")?.line == 2
  expect single(top, "c") is none
  expect single(top, "a") fails Mistake { line: 3, message: `"a" is already on line 1` }
}

test "an unknown key is refused, with the ones that are known" {
  expect allow_only(read("pase: slow").top, ["pace", "clue time"], "A team") fails Mistake {
    line: 1,
    message: `"pase" isn't known here. A team can have: pace, clue time`,
  }
}

// Unicode's rules for line breaking (UAX 14) require a new line after each of these.
const line_breaks = ["\n", "\r\n", "\r", "\u{b}", "\u{c}", "\u{85}", "\u{2028}", "\u{2029}"]

test "whatever separates two lines, the second is read or the file is refused" {
  line_break = line_breaks[each(0..line_breaks.size)]
  top = read(each("a: 1", "# Note", "", " ") + line_break + "b: 2" + line_break).top catch e {
    expect e.line == 1 and not line_break.has('\n')
    return
  }

  expect top.last()?.word == "b" and top.last()?.value == "2"
}
