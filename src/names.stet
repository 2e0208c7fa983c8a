// What a file may use as a name, and when two names count as the same.
import unicode

// Names go into the report as they are, so none may break a line or steer the terminal.
pub type Name = Text where is_name(it), "must be one line of text that isn't blank"

fn is_name(text: Str) -> Bool {
  not text.is_blank() and not text.chars.any(c => c is '\n' | '\t' or c.is_unsafe_to_print())
}

// A name as a reader of the report sees it. Unlike `unicode.name_key`, this keeps D and d apart.
pub fn as_seen(name: Str) -> Text {
  var seen = ""
  for c in name.chars {
    if not unicode.is_default_ignorable(c) {
      seen.push_char(if c.is_space() { ' ' } else { c })
    }
  }

  unicode.nfc(seen.trim())
}
