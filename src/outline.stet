// Splits a file into `key: value` lines, and a hunt file's into sections, without knowing what they
// mean.
import unicode
import ./spelling { visible }

// Something wrong in the file. `line` is none if it's about the file as a whole.
pub data Mistake { line: Int?, message: Text }

// `key` is as it was typed, and `word` is the same in lower case.
pub data Entry { line: Int, key: Text, word: Text, value: Text, is_indented: Bool }

pub data Section { heading: Entry, entries: List<Entry> = [] }

pub data Outline { top: List<Entry> = [], teams: List<Section> = [], places: List<Section> = [] }

pub fn Entry.mistake(self, message: Str) -> Mistake { Mistake { line: @line, message } }

fn squeeze_spaces(text: Str) -> Text { unicode.words(text).join(" ") }

// An editor may show what follows one of these as a line of its own.
fn is_line_break(c: Char) -> Bool { c.is_space() and c.is_unsafe_to_print() and c != '\t' }

// An editor begins the line again after an odd line break, so it's the last blank that counts.
fn has_indent(line: Str) -> Bool {
  var is_indented = false
  for c in line.chars {
    if not c.is_space() { break }
    is_indented = not is_line_break(c)
  }

  is_indented
}

fn read_entry(line: Int, text: Str, is_indented: Bool, sample: Str) -> Entry {
  if text.char_list().any(c => c.is_unsafe_to_print()) {
    fail Mistake { line, message: "this line has a control character, which can't be printed" }
  }

  (before, some(after)) = text.cut(':')
    else fail Mistake { line, message: "expected a colon, as in \"{sample}\"" }

  key = before.trim()
  entry = Entry { line, key, word: key.lower_ascii(), value: after.trim(), is_indented }
  if visible(entry.value).is_empty() { fail entry.mistake("there's nothing after the colon") }

  entry
}

// Leaves out comments and blank lines. `sample` is a good line, to show beside one with no colon.
pub fn read_entries(file: Str, sample: Str) -> List<Entry> {
  var entries = List<Entry>()
  for index, line in file.lines() {
    if unicode.trim(line).chars.any(c => is_line_break(c)) {
      fail Mistake { line: index + 1, message: "this line has an odd line break. Use Return there" }
    }

    text = squeeze_spaces(line)
    if text.is_empty() or text.starts_with("#") { continue }

    entries.push(read_entry(index + 1, text, has_indent(line), sample))
  }

  entries
}

pub fn read(file: Str) -> Outline {
  var top = List<Entry>(), sections = List<Section>()
  for entry in read_entries(file, "place: Swing") {
    if entry.word == "team" or entry.word == "place" {
      sections.push(Section { heading: entry })
    } else if sections.is_empty() {
      top.push(entry)
    } else {
      sections[sections.size - 1].entries.push(entry)
    }
  }

  Outline {
    top,
    teams: sections.filter(section => section.heading.word == "team"),
    places: sections.filter(section => section.heading.word == "place"),
  }
}

// Finds a setting that may be given at most once.
pub fn single(entries: [Entry], word: Str) -> Entry? {
  found = entries.filter(entry => entry.word == word)
  if found.size > 1 {
    fail found[1].mistake("\"{word}\" is already on line {found[0].line}")
  }

  found.first()
}

// A misspelled key is refused, so that nothing the parents wrote is silently ignored.
pub fn allow_only(entries: [Entry], words: [Str], part: Str) {
  for entry in entries {
    if not words.has(entry.word) {
      fail entry.mistake("\"{entry.key}\" isn't known here. {part} can have: {words.join(", ")}")
    }
  }
}
