// The rules for any name, whether it's a queue's, a family's or a paper's.
import unicode

// Some text isn't blank and yet draws nothing, such as a direction mark that was copied by mistake.
pub fn is_legible(name: Str) -> Bool {
  not name.is_blank()
    and name.chars.list().any(
      char => unicode.is_printable(char) and not char.is_space() and not is_invisible_mark(char)
    )
}

pub fn is_same_name(one: Str, other: Str) -> Bool {
  unicode.name_key(one) == unicode.name_key(other)
}

// This is the test for a new name. A saved board is held only to `is_same_name`, since it may have
// been made when nothing more was asked.
pub fn looks_alike(one: Str, other: Str) -> Bool {
  is_same_name(one, other) or is_same_name(as_drawn(one), as_drawn(other))
}

// A page draws any run of spaces as one, and some marks not at all.
fn as_drawn(name: Str) -> Text {
  unicode.words(unicode.split_where(name, is_invisible_mark).join("")).join(" ")
}

// Unicode counts the blank Braille cell as a symbol, though it has no dots to draw.
fn is_invisible_mark(char: Char) -> Bool {
  unicode.is_default_ignorable(char) or char == '\u{2800}'
}
