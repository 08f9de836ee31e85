// The names that people type, of tubes, variants and columns.
import unicode

pub table Problem | message: Str {
  unprintable     | "has to be printable, and begin with a letter or a digit"
  unseen          | "has an invisible character or an odd or double space, so type it again"
}

// Whether it's a space, or a character that Unicode lists as not drawn.
pub fn is_unseen(character: Char) -> Bool {
  character.is_space() or unicode.is_default_ignorable(character)
}

pub fn of_column(heading: Str) -> Text { unicode.trim_where(heading, is_unseen).lower_ascii() }

// Names are kept in one spelling, or "ab1" and "AB1" could share a plate or count a tube twice.
// None can begin as a spreadsheet's formula does.
pub fn of_tube_or_variant(typed: Str) -> Text {
  name = unicode.upper(unicode.name_key(typed))
  characters = name.char_list()
  starts_well = characters.first() is some(first) and (unicode.is_letter(first) or first.is_digit())
  if not starts_well or characters.any(character => character.is_unsafe_to_print()) {
    fail Problem.unprintable
  }

  if name.contains("  ") or characters.any(character => character != ' ' and is_unseen(character)) {
    fail Problem.unseen
  }

  name
}
