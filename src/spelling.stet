// Decides when two names, or two riddles, are the same one typed in two ways.
import unicode

// Leaves out invisible characters, which come with text that's pasted from a web page.
pub fn visible(text: Str) -> Text {
  kept = unicode.split_where(text, c => unicode.is_default_ignorable(c)).join("")
  unicode.words(kept).join(" ")
}

pub fn name_key(name: Str) -> Text { unicode.name_key(visible(name)) }

// Unicode files these under brackets, letters, symbols or other punctuation.
const other_quotes =
  "\"`\u{ff40}´ʼ′‚„⹂「」『』\u{301d}\u{301e}\u{301f}\u{275b}\u{275c}\u{275d}\u{275e}"

// Unicode files these under punctuation, but they stand for something.
const signs = "#%&*@\\§¶†‡•‣‰‱※⁂⁊⁎⁑⁕٪؉؊٭\u{3003}〽"

// Gives all dashes one form, and all quotes. Wide marks become narrow, and "…" becomes three dots.
fn with_plain_marks(text: Str) -> Text {
  var plain = ""
  for typed in text.replace("⋯", "…").chars {
    is_punctuation = unicode.category(typed).label.starts_with("P")
    for c in (if is_punctuation { unicode.nfkc("{typed}") } else { "{typed}" }).chars {
      category = unicode.category(c)
      if category is :dash_punctuation or c is '−' | '⁃' {
        plain.push('-')
      } else if category is :initial_punctuation | :final_punctuation or other_quotes.chars.has(c) {
        plain.push('\'')
      } else {
        plain.push_char(c)
      }
    }
  }

  plain
}

// In Hindi, say, a word often ends with a vowel sign or an accent.
fn is_part_of_word(c: Char) -> Bool {
  unicode.is_letter(c) or unicode.category(c) is :nonspacing_mark | :spacing_mark
}

// The code of the bracket that closes this one, which is nearly always the next.
table closing_code(opening: Char) -> Int {
  '[' or '\{' => Int(opening) + 2
  '\u{fd3f}'  => 0xfd3e
  else        => Int(opening) + 1
}

// Turns each pair of brackets that has a letter between them into spaces.
fn with_asides_opened(text: Str) -> List<Char> {
  var chars = text.char_list(), last_letter = -1
  var unclosed = Map<Int, List<Size>>()  // their positions, by the code that would close them
  for at, c in text.char_list() {
    if unicode.is_letter(c) {
      last_letter = at
    } else if unicode.category(c) is :open_punctuation {
      unclosed.get_or_insert(closing_code(c), []).push(at)
    } else if edit unclosed.get(Int(c)) is some(positions) {
      if positions.pop() is some(opened) and opened < last_letter {
        chars[opened] = ' '
        chars[at] = ' '
      }
    }
  }

  chars
}

fn is_pause(c: Char) -> Bool {
  c is ' ' | '-' or (unicode.category(c) is :other_punctuation and not signs.chars.has(c))
}

// The spaces and marks between two things that count. Each of those is none at the riddle's end.
data Pause { before: Char?, marks: Text, after: Char? }

fn Pause.morse(self, may_touch_letters: Bool) -> Text {
  // The first or the last of these is empty, unless it touches what's beside the pause.
  var groups = unicode.split_where(@marks, c => c is not '.' | '·' | '-')
  if not may_touch_letters {
    if @before is some(c) and is_part_of_word(c) { groups[0] = "" }
    if @after is some(c) and is_part_of_word(c) { groups[groups.size - 1] = "" }
  }

  groups.retain(group => not group.is_empty())
  if groups.size < 2 or groups.all(group => group is "." | "·") { return "" }

  " {groups.join(" ")} "
}

// A pause says nothing, unless it has Morse or is between digits, as in "2 - 3" or "1.5".
fn Pause.meaning(self, may_touch_letters: Bool) -> Text {
  if @marks.is_empty() { return "" }

  morse = @morse(may_touch_letters)
  is_between_digits = [@before, @after].all(side => side is some(c) and unicode.is_digit(c))
  if is_between_digits { " {@marks.replace(" ", "")} {morse}" } else { morse }
}

fn what_counts(lines: [Text], may_touch_letters: Bool) -> Text {
  var heard = "", pause = Pause { before: none, marks: "", after: none }
  for c in with_asides_opened(with_plain_marks(name_key(lines.join(" ")))) {
    if is_pause(c) {
      pause.marks.push_char(c)
      continue
    }

    pause.after = c
    heard += "{pause.meaning(may_touch_letters)}{c}"
    pause = Pause { before: c, marks: "", after: none }
  }

  heard + pause.meaning(may_touch_letters)
}

// What a child hears when it's read out, which is the same whatever its case, spacing, line breaks
// and punctuation. README.md says just what counts.
pub fn wording(lines: [Text]) -> Text { what_counts(lines, may_touch_letters: false) }

// A mark that doesn't count can still part some dots from a letter, and so make Morse of them, as
// the quotes do in `"Wood". - What?`. This gives `Wood. - What?` that wording too.
pub fn wording_if_spaced_out(lines: [Text]) -> Text { what_counts(lines, may_touch_letters: true) }
