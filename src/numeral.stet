// Reads the number that a piece of text spells, as a student would.
import unicode
import ./characters { is_superscript }
import ./looks { look }
import ./number { Number }

// Returns the same text for "0.5 m" as for "1/2 m", and for "50%" as for "½". Text that doesn't
// have just one number, standing by itself, is returned as it is.
pub fn with_plain_number(text: Str) -> Text {
  // In "x = -1.5 m", `lead` is "x=", `start` is "-", `figures` is "1.5" and `after` is " m".
  lowered = with_fraction_lowered(text)
  (before, rest) = unicode.split_prefix_where(lowered, char => not is_figure(char))
  (figures, after) = unicode.split_suffix_where(rest, char => not is_figure(char))
  (lead, start) = unicode.split_suffix_where(look(before), char => char is '+' | '-' | '.')
  if not stands_alone(lead, after) { return text }

  spelled = spelled_number(start + figures) else return text
  unit = look(after)
  number = if unit.starts_with("%") { spelled.times(percent) } else { spelled }
  "{lead} {number.fraction_text()} {unit.trim_prefix("%")}"
}

const percent = Number.parse("0.01") else panic("it's a number")

// The 2/2 in "√2/2", "x^2/2" or "2/2³" isn't a number of its own.
fn stands_alone(before: Str, after: Str) -> Bool {
  can_precede_number(before) and not changes_number(after)
}

// The look of ≠ is = and then this, and likewise for ≮ and any other sign that's struck through.
const stroke = "\u{338}"

// Whether the look of some text is empty, or ends in a sign that leaves the next number as it is.
fn can_precede_number(before: Str) -> Bool {
  last = before.trim_suffix(stroke).char_list().last() else return true
  last is '=' | '<' | '>' | '≤' | '≥' | '≦' | '≧' | '≈' | '±'
    or unicode.category(last) == :currency_symbol
}

// Whether the text makes a power or a factorial of the number before it.
fn changes_number(after: Str) -> Bool {
  first = after.trim().char_list().first() else return false
  first is '^' | '!' or is_superscript(first)
}

fn is_figure(char: Char) -> Bool { unicode.is_digit(char) or is_fraction(char) }
fn is_fraction(char: Char) -> Bool { char is '¼'..='¾' | '⅐'..='⅞' }
fn is_bar(char: Char) -> Bool { char is '/' | '\u{2044}' | '\u{2215}' }

// Writes "1¹/₂" as "1 1/2".
fn with_fraction_lowered(text: Str) -> Text {
  slashed = text.replace("\u{2044}", "/")
  (left, some(right)) = slashed.cut('/') else return text
  (head, top) = unicode.split_suffix_where(left, is_superscript)
  (bottom, tail) = unicode.split_prefix_where(right, char => char is '₀'..='₉')
  if top.is_empty() or bottom.is_empty() { return text }
  "{head} {unicode.nfkc(top)}/{unicode.nfkc(bottom)}{tail}"
}

// Reads text such as "0.5", "−1/2", "1 000", "1,000" or "1½".
fn spelled_number(text: Str) -> Number? {
  ungrouped = try without_commas(text)
  mixed_number(ungrouped) else Number.parse(look(ungrouped))
}

// Returns none unless each comma comes before a group of three digits.
fn without_commas(text: Str) -> Text? {
  groups = text.split(',').list()
  if groups[1..].any(group => group.skip(0, digits) != 3) { return none }
  groups.join("")
}

const digits = ascii_set("0123456789")

// Adds up a whole number and a fraction, or returns none if the text is anything else.
fn mixed_number(text: Str) -> Number? {
  (whole_text, fraction_text) = try split_mixed(text)
  whole = try Number.parse(whole_text)
  fraction = try Number.parse(fraction_text)
  if not whole.is_whole() or fraction.is_negative() { return none }

  // A minus covers both parts. It's read from the text, since the whole of "-0 1/2" has no sign.
  if whole_text.starts_with("-") { whole.minus(fraction) } else { whole.plus(fraction) }
}

// Splits "1 000 3 / 4" into "1000" and "3/4", at the last space before the numerator. This has to
// be done before the look is taken, since that drops the space.
fn split_mixed(text: Str) -> (Text, Text)? {
  plain = with_fractions_spelled(text)
  (before_bar, from_bar) = unicode.split_prefix_where(plain, char => not is_bar(char))
  if from_bar.is_empty() { return none }
  (whole, some(numerator)) = before_bar.trim().cut_last(' ') else return none
  (look(whole), look(numerator + from_bar))
}

// Writes "1½" as 1, a space, 1, a bar and 2. Without the added space, NFKC would make it 11 over 2.
// NFKC also turns a thin space into a plain one.
fn with_fractions_spelled(text: Str) -> Text {
  var spaced = ""
  for char in text.chars {
    if is_fraction(char) { spaced.push(' ') }
    spaced.push_char(char)
  }

  unicode.nfkc(spaced)
}
