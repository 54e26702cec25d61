// Decides whether two texts could be taken for each other on paper.
import unicode

// The characters of each group are printed alike, or nearly so. The letters are Latin ones, each
// followed by its Greek and Cyrillic twins. A digit comes first, so that it stays a digit.
const lookalikes = """
  -‐‒–—―− /\u{2044}\u{2215} \\\u{2216} '‘’′´`ʹʼ "“” ·⋅∙• *∗ °º˚⁰ᵒ |∣ :∶꞉ ~∼ ^ˆ ≤⩽ ≥⩾
  Δ∆ Σ∑ Π∏П Ø∅⌀ 0OΟО 1IlΙІ
  AΑА BΒВ CС EΕЕ HΗН JЈ KΚК MΜМ NΝ PΡР SЅ TΤТ XΧХ YΥ ZΖ
  aа cс eе iі jј oοо pр sѕ vν xх×✕⨯ yу
  """

const braille_blank = '\u{2800}'

const stand_ins: Map<Char, Char> = first_of_each_group()

fn first_of_each_group() -> Map<Char, Char> {
  var firsts = Map<Char, Char>()
  for group in lookalikes.words() {
    chars = group.char_list()
    for char in chars { firsts[char] = chars[0] }
  }

  firsts
}

// Two texts look the same if this returns the same for both. It errs toward "the same", which only
// costs a draw: spacing never counts. Case does, since mW isn't MW.
pub fn look(text: Str) -> Text {
  // Accents come off first, to bare the letters under them. Twins are looked up before the
  // compatibility forms go, which would turn º into o, and again after, for what they turn into.
  with_stand_ins(unicode.nfkd(with_stand_ins(unicode.nfd(text)))).replace("\"", "''")
}

fn with_stand_ins(text: Str) -> Text {
  var seen = ""
  for char in text.chars {
    if char.is_space() or unicode.is_default_ignorable(char) or char == braille_blank { continue }
    seen.push_char(stand_ins.get(char) else char)
  }

  seen
}

test "spacing, invisible characters and twins in other alphabets make no difference" {
  expect look("x = 1 1/2") == look("x=11/2")
  expect look("3\u{a0}k\u{200b}m") == look("3 km")
  expect look("\u{2212}\u{bd}") == look("-1/2")
  expect look("\u{410}\u{392}") == look("AB")
  expect look("e\u{301}") == look("\u{e9}")
  expect look("\u{b5}m") == look("\u{3bc}m")
}

// These are spelled by their codes, since a slip in the table above can't be seen.
test "each common lookalike is taken for its twin" {
  expect look("\u{2010}\u{2011}\u{2012}\u{2013}\u{2014}\u{2015}\u{2212}") == look("-------")
  expect look("\u{2044}\u{2215}\u{2018}\u{2019}\u{2032}\u{201c}\u{201d}") == look(`//'''""`)
  expect look("l\u{d7}\u{2217}\u{2223}\u{2206}\u{22c5}\u{2219}\u{2022}") == look("Ix*|\u{394}···")
  expect look("\u{2da}") == look("\u{b0}")

  greek = "\u{391}\u{392}\u{395}\u{396}\u{397}\u{399}\u{39a}\u{39c}\u{39d}\u{39f}\u{3a1}\u{3a4}"
  expect look(greek + "\u{3a5}\u{3a7}\u{3bd}\u{3bf}") == look("ABEZHIKMNOPTYXvo")

  cyrillic = "\u{405}\u{406}\u{408}\u{410}\u{412}\u{415}\u{41a}\u{41c}\u{41d}\u{41e}\u{420}"
  expect look(cyrillic + "\u{421}\u{422}\u{425}") == look("SIJABEKMHOPCTX")
  expect look("\u{430}\u{435}\u{43e}\u{440}\u{441}\u{443}\u{445}\u{455}\u{456}\u{458}")
    == look("aeopcyxsij")
}

// What a teacher might type for each sign, from another keyboard or a word processor.
const typed_for: List<List<Text>> = [
  ["\u{b0}", "\u{ba}", "\u{2da}", "\u{2070}", "\u{1d52}"],
  ["'", "\u{b4}", "`", "\u{2b9}", "\u{2bc}", "\u{2032}"],
  ["\"", "''", "\u{2033}", "\u{201d}", "\u{2019}\u{2019}", "\u{ff02}"],
  [":", "\u{2236}", "\u{a789}"],
  ["~", "\u{223c}"],
  ["^", "\u{2c6}"],
  ["\\", "\u{2216}"],
  ["x", "\u{445}", "\u{2715}", "\u{2a2f}"],
  ["\u{2264}", "\u{2a7d}"],
  ["\u{2265}", "\u{2a7e}"],
  ["\u{3a3}", "\u{2211}"],
  ["\u{3a0}", "\u{220f}", "\u{41f}"],
  ["\u{d8}", "\u{2205}", "\u{2300}"],
  ["0", "O", "\u{39f}", "\u{41e}"],
  ["1", "l", "I", "\u{399}", "\u{406}"],
  ["A", "\u{391}", "\u{410}"],
  ["e", "\u{435}"],
  ["i", "\u{456}"],
  ["o", "\u{3bf}", "\u{43e}"],
  ["", " ", "\u{2800}", "\u{3164}"],
]

test "twins stay twins under any accent, and in any text" (before: Text, after: Text) {
  twins = each(typed_for)
  for accent in ["", "\u{300}", "\u{301}", "\u{306}", "\u{308}"] {
    expect Set.of(twins.map(twin => look(unicode.nfc(before + twin + accent + after)))).size == 1
  }
}

test "every lookalike in the table takes effect" {
  expect stand_ins.all((char, first) => look("{char}") == look("{first}"))
}

test "what a reader can tell apart stays apart" {
  texts = ["mW", "MW", "m²", "m³", "1.5", "15", "-15", "1/5", "<", "≤", ">", "≥", "e", "é"]
  expect Set.of(texts.map(look)).size == texts.size
}
