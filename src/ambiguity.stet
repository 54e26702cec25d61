// Wording that doesn't settle its answer, so that a student can't tell which choice is correct.
import ./looks { look }
import ./numeral { with_plain_number }
import ./variant { Choice, Variant }

// Whether the same wording is printed on both, with different correct answers.
pub spec fn contradict(a: Variant, b: Variant) -> Bool {
  printed(a.prompt) == printed(b.prompt)
    and a.answer() is some(x)
    and b.answer() is some(y)
    and x.printed_worth() != y.printed_worth()
    and not read_alike(x, y)
}

pub spec fn is_settled(versions: [Variant]) -> Bool {
  every a in versions {
    every b in versions { not contradict(a, b) }
  }
}

// A paper has no spaces at the ends of its lines.
fn printed(prompt: [Text]) -> List<Text> { prompt.map(line => Text(line.trim_end())) }

// "x + 1" reads as "x+1" does. "1 1/2" has the look of "11/2", but spells another number.
fn read_alike(a: Choice, b: Choice) -> Bool {
  a.look == b.look and (a.text == b.text or spelled(a.text) == spelled(b.text))
}

fn spelled(text: Str) -> Text { look(with_plain_number(text)) }
