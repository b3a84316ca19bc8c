// Decides when two names, or two riddles, are the same one typed in two ways.
import unicode

// Leaves out invisible characters, which come with text that's pasted from a web page.
pub fn visible(text: Str) -> Text {
  kept = unicode.split_where(text, c => unicode.is_default_ignorable(c)).join("")
  unicode.words(kept).join(" ")
}

pub fn name_key(name: Str) -> Text { unicode.name_key(visible(name)) }

const pause_marks = ` .,;:!?'"/-‘’‚“”„«»¡¿。、，！？`

// Most of a pause's marks say nothing. But those in "2 - 3" or "1.5" do, and so do those in Morse,
// which has several groups of dots and dashes in a row.
fn meaning_of(pause: Str, is_between_digits: Bool) -> Text {
  groups = unicode.split_where(pause, c => c is not '.' | '-').filter(group => not group.is_empty())
  if is_between_digits or groups.size > 1 { " {groups.join(" ")} " } else { "" }
}

// What a child hears when it's read out, which is the same whatever its case, spacing, line breaks
// and punctuation.
pub fn wording(lines: [Text]) -> Text {
  text = name_key(lines.join(" ")).replace("–", "-").replace("—", "-").replace("…", "...")
  var heard = "", pause = "", follows_digit = false
  for c in text.chars {
    if pause_marks.chars.has(c) {
      pause.push_char(c)
      continue
    }

    if not pause.is_empty() { heard += meaning_of(pause, follows_digit and c.is_digit()) }
    heard.push_char(c)
    pause.clear()
    follows_digit = c.is_digit()
  }

  heard + meaning_of(pause, is_between_digits: false)
}
