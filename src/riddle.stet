// A riddle's rules: where its lines break, and when two are the same one typed in two ways.
import unicode
import ./grounds { PlaceId }
import ./spelling { name_key }

const line_break = " / "

// Whether a slash between these is that of a sum, as in "6 / 2".
fn is_division(before: Str, after: Str) -> Bool {
  before.chars.last() is some(last)
    and after.chars.first() is some(first)
    and unicode.is_digit(last)
    and unicode.is_digit(first)
}

// Splits a riddle as it's typed in a hunt file or a saved plan.
pub fn split_lines(typed: Str) -> List<Text> {
  var lines = List<Text>()
  pieces = typed.split_text(line_break)
  for at, piece in pieces {
    if at > 0 and is_division(pieces[at - 1], piece) {
      lines[lines.size - 1] += "{line_break}{piece}"
    } else {
      lines.push(piece)
    }
  }

  lines
}

// Gives the riddle as it was typed.
pub fn join_lines(lines: [Text]) -> Text { lines.join(line_break) }

// Unicode files these under brackets, letters, symbols or other punctuation.
const other_quotes =
  "\"`\u{ff40}´ʼ′‚„⹂「」『』\u{301d}\u{301e}\u{301f}\u{275b}\u{275c}\u{275d}\u{275e}"

// Unicode files these under punctuation, but they stand for something.
const signs = "#%&*@\\§¶†‡•‣‰‱※⁂⁊⁎⁑⁕٪؉؊٭\u{3003}〽"

// Gives all dashes one form, and all quotes. Wide marks become narrow, and "…" becomes three dots.
fn with_plain_marks(text: Str) -> Text {
  var plain = ""
  for typed in text.replace("⋯", "…").chars {
    is_punctuation = unicode.category(typed).label.starts_with("P")
    for c in (if is_punctuation { unicode.nfkc("{typed}") } else { "{typed}" }).chars {
      category = unicode.category(c)
      if category is :dash_punctuation or c is '−' | '⁃' {
        plain.push('-')
      } else if category is :initial_punctuation | :final_punctuation or other_quotes.chars.has(c) {
        plain.push('\'')
      } else {
        plain.push_char(c)
      }
    }
  }

  plain
}

// In Hindi, say, a word often ends with a vowel sign or an accent.
fn is_part_of_word(c: Char) -> Bool {
  unicode.is_letter(c) or unicode.category(c) is :nonspacing_mark | :spacing_mark
}

// The code of the bracket that closes this one, which is nearly always the next.
table closing_code(opening: Char) -> Int {
  '[' or '\{' => Int(opening) + 2
  '\u{fd3f}'  => 0xfd3e
  else        => Int(opening) + 1
}

// Turns each pair of brackets that has a letter between them into spaces.
fn with_asides_opened(text: Str) -> List<Char> {
  var chars = text.char_list(), last_letter = -1
  var unclosed = Map<Int, List<Size>>()  // their positions, by the code that would close them
  for at, c in text.char_list() {
    if unicode.is_letter(c) {
      last_letter = at
    } else if unicode.category(c) is :open_punctuation {
      unclosed.get_or_insert(closing_code(c), []).push(at)
    } else if edit unclosed.get(Int(c)) is some(positions) {
      if positions.pop() is some(opened) and opened < last_letter {
        chars[opened] = ' '
        chars[at] = ' '
      }
    }
  }

  chars
}

fn is_pause(c: Char) -> Bool {
  c is ' ' | '-' or (unicode.category(c) is :other_punctuation and not signs.chars.has(c))
}

// The spaces and marks between two things that count. Each of those is none at the riddle's end.
data Pause { before: Char?, marks: Text, after: Char? }

// Its runs of dots and dashes. The first or the last is empty, unless it touches what's beside it.
fn Pause.groups(self) -> List<Str> { unicode.split_where(@marks, c => c is not '.' | '·' | '-') }

fn Pause.groups_clear_of_letters(self) -> List<Str> {
  var groups = @groups()
  if @before is some(c) and is_part_of_word(c) { groups[0] = "" }
  if @after is some(c) and is_part_of_word(c) { groups[groups.size - 1] = "" }

  groups
}

fn morse(take groups: List<Str>) -> Text {
  groups.retain(group => not group.is_empty())
  if groups.size < 2 or groups.all(group => group is "." | "·") { return "" }

  " {groups.join(" ")} "
}

// A pause says nothing, unless these groups of it are Morse or it's between digits, as in "2 - 3"
// or "1.5".
fn Pause.meaning(self, take groups: List<Str>) -> Text {
  is_between_digits = [@before, @after].all(side => side is some(c) and unicode.is_digit(c))
  if is_between_digits { " {@marks.replace(" ", "")} {morse(groups)}" } else { morse(groups) }
}

// Each thing that counts, with what `say` makes of the pauses around them.
fn read_out(chars: [Char], say: fn(Pause) -> Text) -> Text {
  var heard = "", pause = Pause { before: none, marks: "", after: none }
  for c in chars {
    if is_pause(c) {
      pause.marks.push_char(c)
      continue
    }

    pause.after = c
    if not pause.marks.is_empty() { heard += say(pause) }
    heard.push_char(c)
    pause = Pause { before: c, marks: "", after: none }
  }

  if pause.marks.is_empty() { heard } else { heard + say(pause) }
}

// A mark that doesn't count can still part some dots from a letter, and so make Morse of them, as
// the quotes do in `"Wood". - What?`. That's a copy of `Wood. - What?`, which has no Morse. So a
// riddle has a second wording, as if no mark touched a letter, and a copy may match either.
data Wordings { as_typed: Text, spaced_out: Text }

fn wordings(lines: [Text]) -> Wordings {
  chars = with_asides_opened(with_plain_marks(name_key(lines.join(" "))))
  Wordings {
    as_typed: read_out(chars, pause => pause.meaning(pause.groups_clear_of_letters())),
    spaced_out: read_out(chars, pause => pause.meaning(pause.groups())),
  }
}

// What a child hears when it's read out, which is the same whatever its case, spacing, line breaks
// and punctuation. README.md says just what counts.
pub fn wording(lines: [Text]) -> Text { wordings(lines).as_typed }

pub type BadRiddle = no_words | copy_of(place: PlaceId)

// The place that each riddle so far leads to, under both of its wordings.
pub type Answers { pub readonly by_wording: Map<Text, PlaceId> }

pub fn Answers.new() -> Answers { Answers { by_wording: Map() } }

pub fn Answers.add(edit self, lines: [Text], place: PlaceId) {
  claim if succeeds { wording(lines) returns _ and not wording(lines).is_empty() }
  claim if succeeds { @by_wording.get(wording(lines)) == place }
  claim every words, answer in old @by_wording { @by_wording.get(words) == answer }

  heard = wordings(lines)
  if heard.as_typed.is_empty() { fail BadRiddle.no_words }

  for words in [heard.spaced_out, heard.as_typed] {
    answer = @by_wording.get_or_insert(words, place)
    if answer != place { fail BadRiddle.copy_of(answer) }
  }
}
