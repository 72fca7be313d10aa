// Evens out how a name is written, so that its spellings can be compared.
import unicode

// Spellings that differ only in capitals or in spacing have the same key.
pub fn key_of(name: Str) -> Text { unicode.name_key(evenly_spaced(name)) }

pub fn evenly_spaced(name: Str) -> Text {
  with_plain_spaces(name).words().map(word => Text(word)).join(" ")
}

// Any kind of space is a space, even one that doesn't break or has no width.
pub fn with_plain_spaces(text: Str) -> Text {
  // Most cells have no such space, and this is far quicker than splitting them.
  if text.bytes.all(byte => byte is ' '..='~') { return text }
  unicode.split_where(text, c => c.is_space() or c is '\u{200b}' | '\u{feff}').join(" ")
}

// The runs of letters and digits, whatever marks are between them.
pub fn bare_words(name: Str) -> List<Text> {
  unicode
    .split_where(name, c => not unicode.is_letter(c) and not unicode.is_digit(c))
    .filter(word => not word.is_empty())
    .map(word => word.lower_ascii())
}
