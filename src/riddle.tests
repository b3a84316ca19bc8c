import ./hunt_file { refusal, small }
import ./outline

// What's beside a slash, and whether it's a digit.
table Neighbor | text: Str | is_digit: Bool {
  six          | "6"       | true
  arabic_two   | "٢"       | true
  wide_four    | "４"      | true
  letter       | "é"       | false
  full_stop    | "."       | false
  bracket      | "("       | false
  half         | "½"       | false
}

// The text between two slashes is one character, or else begins with one and ends with another.
data Piece { first: Neighbor, last: Neighbor? }

test "a riddle's lines are as typed, and break at just the slashes that aren't between digits" (
  pieces: [Piece; 5],
) {
  var typed = "", expected = "", before: Neighbor? = none
  for piece in pieces {
    if before is some(neighbor) {
      typed += " / "
      expected += if neighbor.is_digit and piece.first.is_digit { " / " } else { "\n" }
    }

    text = piece.first.text + if piece.last is some(last) { " and/or {last.text}" } else { "" }
    typed += text
    expected += text
    before = piece.last else piece.first
  }

  lines = split_lines(outline.read("riddle 1: {typed}").top[0].value)
  expect lines.join("\n") == expected and join_lines(lines) == typed
}

// The rest try which riddles are copies, by putting them under two places of a small hunt file.
fn with_two_riddles(one: Str, other: Str) -> Text {
  refusal(small.replace("Up I go, / down I go", one) + "\nriddle 1: {other}")
}

const two_ways = "12: Swing has this riddle too, so it would lead two ways"

test "one riddle can't have two answers" {
  expect refusal(small + "\nriddle 2: UP I GO,  down I go")
    == "12: Swing has this riddle too, so it would lead two ways"
  expect refusal(small + "\nriddle 2: Four legs") == "accepted"
}

test "a riddle is the same one wherever its lines break, and however its accents are typed" {
  expect refusal(small + "\nriddle 1: Up / I go, down / I go") == two_ways
  expect refusal(small.replace("Up I go, / down I go", "Caf\u{e9}") + "\nriddle 1: CAFE\u{301}")
    == two_ways
}

test "a riddle is the same one however it's punctuated" {
  expect with_two_riddles("Two wheels", "Two wheels!") == two_ways
  expect with_two_riddles("I'm cold", "I’m cold") == two_ways
  expect with_two_riddles("Up I go, / down I go", "Up I go,/down I go") == two_ways
  expect with_two_riddles("What am I?", "What am I ?") == two_ways
}

test "a character that can't be seen doesn't make a new riddle, or a riddle by itself" {
  expect with_two_riddles("Two wheels", "Two\u{200b} wheels") == two_ways
  expect refusal(small + "\nriddle 1: \u{200b}") == "12: there's nothing after the colon"
}

const riddle_words = ["i", "can", "t", "swim", "caf\u{e9}", "\u{6c34}"]

const marks: List<Text> =
  ` |  | / |/|, |,|. |! | ?|; |: |'|’| "|” |-| - |—|... |…|?! |。`.split('|').map(mark => "{mark}")

const unseen = ["", "\u{200b}", "\u{ad}", "\u{2060}", "\u{feff}", "\u{fe0f}"]

// One word of a riddle, as someone might type it.
data Typing { is_upper: Bool, unseen: u8, mark: u8 }

fn typed(words: [u8], typings: [Typing]) -> Text {
  var text = ""
  for at, word in words {
    typing = typings[at]
    letters = riddle_words[word % riddle_words.size]
    text += if typing.is_upper { unicode.upper(letters) } else { "{letters}" }
    text += "{unseen[typing.unseen % unseen.size]}{marks[typing.mark % marks.size]}"
  }

  text
}

test "two places can't have riddles with the same words, and can have any others" (
  words: [u8; 4],
  one: [Typing; 4],
  other: [Typing; 4],
  changed: (u8, u8)?,
) {
  var other_words = words
  if changed is some((at, word)) { other_words[at % 4] = word }

  is_same =
    words.map(word => word % riddle_words.size) == other_words.map(word => word % riddle_words.size)
  expect with_two_riddles(typed(words, one), typed(other_words, other))
    == if is_same { two_ways } else { "accepted" }
}

test "riddles that are told apart by their numbers, signs or code can have different answers" {
  riddles = [
    "2 + 3", "2 - 3", "2 * 3", "2 3", "2.3", "23", "1 12", "11 2", "B _ D", "B _ _ D", ":)", ":(",
    "🐸", "🐟", "Decode: .- -...", "Decode: .-- ...", "Decode: -... .-", ".-/-...", "-.../.-",
  ]
  one = riddles[each(0..riddles.size)]
  for other in riddles {
    expect with_two_riddles(one, other) == if one == other { two_ways } else { "accepted" }
  }
}

fn chars_with(property: Str) -> List<Char> {
  ranges = unicode.property_ranges(property) else panic("Unicode has this property")
  var found = List<Char>()
  for at in 0..ranges.size by 2 {
    for code in ranges[at]..=ranges[at + 1] {
      if Char.of(u32(code)) is some(c) { found.push(c) }
    }
  }

  found
}

test "no mark that ends, breaks or quotes a sentence makes a new riddle, in any script" {
  properties = ["Terminal_Punctuation", "Sentence_Terminal", "Quotation_Mark", "Dash_Punctuation"]
  for mark in properties.flat_map(name => chars_with(name))
      + "¡¿…⋯‥·・՝՞׳་´`ʼ′\u{275d}\u{275e}−".char_list() {
    expect with_two_riddles("Im by it", "{mark}I{mark}m {mark} by it{mark}") == two_ways
  }
}

test "all hyphens and dashes are alike where they do count" {
  for dash in chars_with("Dash_Punctuation") + ['−'] {
    expect with_two_riddles("2 - 3", "2{dash}3") == two_ways
    expect with_two_riddles("Read .- -...", "Read .{dash} {dash}…") == two_ways
  }
}

const word_edges = ["", "", ".", "...", "…", "-", "\u{2011}", "—"]

const brackets = [
  ("", ""),
  ("(", ")"),
  ("[", "]"),
  ("（", "）"),
  ("《", "》"),
  ("((", "))"),
  ("「", "」"),
]

const pauses = [
  " ", " / ", " - ", " / - ", " ... ", " . . . ", "! ", "। ", "، ", "؟ / ", "： ", " ´",
]

// A word with dots or dashes against it, then perhaps brackets, and then a pause. It has no Morse.
data Dressing { before: u8, after: u8, brackets: u8, pause: u8 }

fn dressed(words: [Str], dressings: [Dressing]) -> Text {
  var text = ""
  for at, dressing in dressings {
    (opening, closing) = brackets[dressing.brackets % brackets.size]
    before = word_edges[dressing.before % word_edges.size]
    after = word_edges[dressing.after % word_edges.size]
    text += "{opening}{before}{words[at]}{after}{closing}{pauses[dressing.pause % pauses.size]}"
  }

  text
}

test "however many marks are around its words, it's the words that make a riddle" (
  one: [Dressing; 4],
  other: [Dressing; 4],
) {
  words = ["wood", "हूँ", "水", "what"]
  expect with_two_riddles(dressed(words, one), dressed(words, other)) == two_ways
  expect with_two_riddles(dressed(words, one), dressed(words.reversed().map(word => word), other))
    == "accepted"
}

const fragments = ["a", "b", ".", "...", "-", ".-"]
const separators = [" ", " / ", ",", "!", "”", " “", "：", "।"]

// A mark that's put between a letter and some dots can make Morse of them.
test "whatever its dots and dashes, other marks and spaces don't make a new riddle" (
  picks: [(u8, u8?, u8); 6],
) {
  var one = "a", other = "a", follows_letter = true
  for (pick, first, second) in picks {
    piece = fragments[pick % fragments.size]
    is_letter = piece[0].is_letter()

    // With nothing between them, two groups would be one.
    if first is not none or not (follows_letter or is_letter) {
      one += separators[(first else 0) % separators.size]
    }

    one += piece
    other += "{separators[second % separators.size]}{piece}"
    follows_letter = is_letter
  }

  expect with_two_riddles(one, other) == two_ways
}

test "Morse, marks between digits, signs and brackets with no letter in them all count" {
  endings = [
    "", "6 / 2", "6 2", "62", "6 - 2", "6.2", "6,2", "6:2", "٦ / ٢", "٦ ٢", "٦٢", "(2 + 3) x 4",
    "2 + 3 x 4", "[2 + 3] x 4", "()", ":)", ":(", "(a", "a)", "a", "_", "*", "%", "٪", "#", "&",
    "@", "❓", ".- -...", ".-- ...", "- -", ". -", ".. .", "·− −·−", "1 .- -... 2", "1 .-- ... 2",
  ]
  lead = each("Read: ", "Read:")
  for one in endings {
    for other in endings {
      expect with_two_riddles("{lead}{one}", "{lead}{other}")
        == if one == other { two_ways } else { "accepted" }
    }
  }
}

test "a riddle is refused for having no words just when nothing in it counts" (
  picks: [u8; 3],
  has_something: Bool,
) {
  // These have no Morse, since the only dots are single.
  silent = ["?", ". ", " / ", "/", "!", "“", "」", "।", "؟", "´", "\u{200b},"]
  things = ["a", "水", "7", "_", "%", "🐸", ":)", "()", " .- -... "]
  var parts = picks.map(pick => silent[pick % silent.size])
  if has_something { parts.insert(picks[0] % 4, things[picks[1] % things.size]) }

  expect refusal(small + "\nriddle 1: {parts.join("")}")
    == if has_something { "accepted" } else { "12: this riddle has no words" }
}
