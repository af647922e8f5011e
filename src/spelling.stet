// Compares what people type or paste by how it reads on a screen.
import unicode

// Leaves out invisible characters, and has one plain space between words.
pub fn as_read(text: Str) -> Text {
  var visible = ""
  for c in text.chars {
    if not unicode.is_default_ignorable(c) { visible.push_char(c) }
  }

  unicode.words(visible).join(" ")
}

// Two names that have the same key read the same, apart from their case.
pub fn name_key(name: Str) -> Text { unicode.name_key(as_read(name)) }
