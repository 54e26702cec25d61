// Reads the number that a piece of text spells, as a student would.
import unicode
import ./looks { look }
import ./number { Number }

// Reads text such as "0.5", "−1/2", "1 000" or "1½".
pub fn spelled_number(text: Str) -> Number? { mixed_number(text) else Number.parse(look(text)) }

// In "1 1/2" the space matters, though it makes no difference to the look.
fn mixed_number(text: Str) -> Number? {
  var spaced = ""
  for char in text.chars {
    if char is '¼'..='¾' | '⅐'..='⅞' { spaced.push(' ') }
    spaced.push_char(char)
  }

  plain = unicode.nfkc(spaced)
  (before, after) = plain.trim().cut_last(' ')
  (whole_text, part_text) = (look(before), look(try after))
  whole = try Number.parse(whole_text)
  part = try Number.parse(part_text)
  is_proper = not part.is_negative() and part.compare(Number.of_int(1)) < 0
  if not (whole.is_whole() and part_text.has('/') and is_proper) { return none }
  if whole_text.starts_with("-") { whole.minus(part) } else { whole.plus(part) }
}
