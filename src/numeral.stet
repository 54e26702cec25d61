// Reads the number that a piece of text spells, as a student would.
import unicode
import ./characters { is_superscript }
import ./looks { look }
import ./number { Number }

// Returns the same text for "0.5 m" as for "1/2 m", and for "50%" as for "½". Text that doesn't
// have just one number, standing by itself, is returned as it is.
pub fn with_plain_number(text: Str) -> Text {
  lowered = with_fraction_lowered(text)
  (before, rest) = unicode.split_prefix_where(lowered, char => not is_figure(char))
  (figures, after) = unicode.split_suffix_where(rest, char => not is_figure(char))
  (lead, start) = unicode.split_suffix_where(look(before), char => char is '+' | '-' | '.')
  if not stands_alone(lead, after) { return text }

  spelled = spelled_number(start + figures) else return text
  unit = look(after)
  number = if unit.starts_with("%") { spelled.times(percent) } else { spelled }
  "{lead} {number.fraction_text()} {unit.trim_prefix("%")}"
}

const percent = Number.parse("0.01") else panic("it's a number")

// The look of ≠ is = and then this, and likewise for ≮ and any other sign that's struck through.
const stroke = "\u{338}"

// The 2/2 in "√2/2", "x^2/2" or "2/2³" isn't a number of its own.
fn stands_alone(before: Str, after: Str) -> Bool {
  opens = before.trim_suffix(stroke).char_list().last().map(char => {
    char is '=' | '<' | '>' | '≤' | '≥' | '≦' | '≧' | '≈' | '±'
      or unicode.category(char) == :currency_symbol
  })

  binds = after.trim().char_list().first().map(char => char is '^' | '!' or is_superscript(char))
  (opens else true) and not (binds else false)
}

fn is_figure(char: Char) -> Bool { unicode.is_digit(char) or is_fraction(char) }
fn is_fraction(char: Char) -> Bool { char is '¼'..='¾' | '⅐'..='⅞' }
fn is_bar(char: Char) -> Bool { char is '/' | '\u{2044}' | '\u{2215}' }

// Writes "1¹/₂" as "1 1/2".
fn with_fraction_lowered(text: Str) -> Text {
  slashed = text.replace("\u{2044}", "/")
  (left, some(right)) = slashed.cut('/') else return text
  (head, top) = unicode.split_suffix_where(left, is_superscript)
  (bottom, tail) = unicode.split_prefix_where(right, char => char is '₀'..='₉')
  if top.is_empty() or bottom.is_empty() { return text }
  "{head} {unicode.nfkc(top)}/{unicode.nfkc(bottom)}{tail}"
}

// Reads text such as "0.5", "−1/2", "1 000", "1,000" or "1½".
fn spelled_number(text: Str) -> Number? {
  ungrouped = try without_commas(text)
  mixed_number(ungrouped) else Number.parse(look(ungrouped))
}

// Returns none unless each comma comes before a group of three digits.
fn without_commas(text: Str) -> Text? {
  groups = text.split(',').list()
  if groups[1..].any(group => group.skip(0, digits) != 3) { return none }
  groups.join("")
}

const digits = ascii_set("0123456789")

// In "1 1/2" the space matters, though it makes no difference to the look.
fn mixed_number(text: Str) -> Number? {
  var spaced = ""
  for char in text.chars {
    if is_fraction(char) { spaced.push(' ') }
    spaced.push_char(char)
  }

  plain = unicode.nfkc(spaced)
  (above, below) = unicode.split_prefix_where(plain, char => not is_bar(char))
  (before, top) = above.trim().cut_last(' ')
  (whole_text, part_text) = (look(before), look("{try top}{below}"))
  whole = try Number.parse(whole_text)
  part = try Number.parse(part_text)
  if not whole.is_whole() or below.is_empty() or part.is_negative() { return none }
  if whole_text.starts_with("-") { whole.minus(part) } else { whole.plus(part) }
}
