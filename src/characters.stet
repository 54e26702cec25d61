// Rules about single characters, which the exam and the answers share, or which are easily
// confused. Whether two characters look alike is up to looks.stet.

// Editors differ over tabs, and word processors slip in no-break spaces, which nobody can see.
pub fn with_plain_spaces(text: Str) -> Text { text.replace("\t", " ").replace("\u{a0}", " ") }

// Spells the first character that could hide, move or overwrite what's printed, as in "U+001B".
pub fn first_unprintable(text: Str) -> Text? {
  for char in text.chars {
    if char.is_unsafe_to_print() { return "U+{Int(char).hex(4).upper_ascii()}" }
  }

  none
}

// Any raised digit, sign or bracket, or ⁱ or ⁿ. A number before one may not be worth what it
// spells, so to be safe this takes them all.
pub fn is_superscript(char: Char) -> Bool { char is '¹' | '²' | '³' | '⁰'..='ⁿ' }

// Whether a number before this is put in brackets. It leaves out ⁱ ⁿ ⁼ ⁽ and ⁾ on purpose, since
// brackets change a paper and its code, and papers that were handed out have to stay the same.
// Before those, the author writes `in brackets`.
pub fn is_power_mark(char: Char) -> Bool {
  char is '^' | '⁰' | '¹' | '²' | '³' | '⁴'..='⁹' | '⁺' | '⁻'
}

expect with_plain_spaces("a\t\u{a0}b\n") == "a  b\n"
expect first_unprintable("Zoë") is none and first_unprintable("a\u{202e}\u{1b}") == "U+202E"
expect "⁰¹²³⁴⁵⁶⁷⁸⁹⁺⁻".chars.all(char => is_superscript(char) and is_power_mark(char))
expect "ⁱⁿ⁼⁽⁾".chars.all(char => is_superscript(char) and not is_power_mark(char))
