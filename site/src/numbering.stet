// Names another of a voucher, as in "Diskon (2)".
import unicode

// The form's limit on a voucher's name. A browser counts it in UTF-16 units.
pub const max_name_length = 24

pub fn numbered(name: Str, taken: [Text]) -> Text {
  claim not taken.has(result)

  stem = without_number(name)
  var number = 2
  while taken.has(with_number(stem, number)) { number += 1 }

  with_number(stem, number)
}

fn without_number(name: Str) -> Str {
  (stem, some(ending)) = name.cut_last_text(" (") else return name
  digits = ending.strip_suffix(")") else return name
  if not digits.is_empty() and digits.bytes.all(it => it.is_digit()) { stem } else { name }
}

fn with_number(stem: Str, number: Int) -> Text {
  ending = " ({number})"
  shortened(stem, max_name_length - ending.size) + ending
}

// The cut never splits a letter or an emoji, or leaves a space at the end.
fn shortened(text: Str, room: Int) -> Text {
  if text.utf16_size() <= room { return text }
  var kept = ""
  for letter in unicode.graphemes(text) {
    if kept.utf16_size() + letter.utf16_size() > room { break }
    kept.add(letter)
  }

  unicode.trim(kept)
}
