// Decides whether two texts could be taken for each other on paper.
import unicode

// The characters of each group are printed alike, or nearly so, and NFKC doesn't merge them.
// The letters are Latin ones, each followed by its Greek and Cyrillic twins.
const lookalikes = """
  -‐‒–—―− /\u{2044}\u{2215} '‘’′ "“” ·⋅∙• *∗ °˚ Δ∆ |∣
  AΑА BΒВ CС EΕЕ HΗН IlΙІ JЈ KΚК MΜМ NΝ OΟО PΡР SЅ TΤТ XΧХ YΥ ZΖ
  aа cс eе iі jј oοо pр sѕ vν xх× yу
  """

const stand_ins: Map<Char, Char> = first_of_each_group()

fn first_of_each_group() -> Map<Char, Char> {
  var firsts = Map<Char, Char>()
  for group in lookalikes.words() {
    chars = group.char_list()
    for char in chars { firsts[char] = chars[0] }
  }

  firsts
}

// Two texts look the same if this returns the same for both. It errs toward "the same", which only
// costs a draw: spacing never counts. Case does, since mW isn't MW.
pub fn look(text: Str) -> Text {
  var seen = ""
  for char in unicode.nfkc(text).chars {
    if char.is_space() or unicode.is_default_ignorable(char) { continue }
    seen.push_char(stand_ins.get(char) else char)
  }

  seen
}

test "spacing, invisible characters and twins in other alphabets make no difference" {
  expect look("x = 1 1/2") == look("x=11/2")
  expect look("3\u{a0}k\u{200b}m") == look("3 km")
  expect look("\u{2212}\u{bd}") == look("-1/2")
  expect look("\u{410}\u{392}") == look("AB")
  expect look("e\u{301}") == look("\u{e9}")
  expect look("\u{b5}m") == look("\u{3bc}m")
}

test "what a reader can tell apart stays apart" {
  texts = ["mW", "MW", "m²", "m³", "1.5", "15", "-15", "1/5", "<", "≤", ">", "≥", "e", "é"]
  expect Set.of(texts.map(look)).size == texts.size
}
