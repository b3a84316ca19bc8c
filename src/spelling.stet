// Decides when two names are the same one typed in two ways.
import unicode

// Leaves out invisible characters, which come with text that's pasted from a web page.
pub fn visible(text: Str) -> Text {
  kept = unicode.split_where(text, c => unicode.is_default_ignorable(c)).join("")
  unicode.words(kept).join(" ")
}

pub fn name_key(name: Str) -> Text { unicode.name_key(visible(name)) }
