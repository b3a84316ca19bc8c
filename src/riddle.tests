import ./outline

// What's beside a slash, and whether it's a digit.
table Neighbor | text: Str | is_digit: Bool {
  six          | "6"       | true
  arabic_two   | "٢"       | true
  wide_four    | "４"      | true
  letter       | "é"       | false
  full_stop    | "."       | false
  bracket      | "("       | false
  half         | "½"       | false
}

// The text between two slashes is one character, or else begins with one and ends with another.
data Piece { first: Neighbor, last: Neighbor? }

test "a riddle's lines are as typed, and break at just the slashes that aren't between digits" (
  pieces: [Piece; 5],
) {
  var typed = "", expected = "", before: Neighbor? = none
  for piece in pieces {
    if before is some(neighbor) {
      typed += " / "
      expected += if neighbor.is_digit and piece.first.is_digit { " / " } else { "\n" }
    }

    text = piece.first.text + if piece.last is some(last) { " and/or {last.text}" } else { "" }
    typed += text
    expected += text
    before = piece.last else piece.first
  }

  lines = split_lines(outline.read("riddle 1: {typed}").top[0].value)
  expect lines.join("\n") == expected and join_lines(lines) == typed
}
