// Wording that doesn't settle its answer, so that a student can't tell which choice is correct.
import ./formula { Value }
import ./looks { look }
import ./numeral { with_plain_number }
import ./variant { Choice, Variant }

// Whether the same wording is printed on both, with different correct answers.
pub spec fn contradict(a: Variant, b: Variant) -> Bool {
  printed(a.prompt) == printed(b.prompt)
    and a.answer() is some(x)
    and b.answer() is some(y)
    and x.worth != y.worth
    and x.printed_worth() != y.printed_worth()
    and not read_alike(x.text, y.text)
}

pub spec fn is_settled(versions: [Variant]) -> Bool {
  every a in versions {
    every b in versions { not contradict(a, b) }
  }
}

// The correct answers of two draws that contradict each other, as they're printed.
pub data Clash { earlier: Text, later: Text }

// As much of a draw's correct choice as it takes to compare it with another draw's.
data CorrectChoice { text: Text, worth: List<Value>, printed_worth: List<Value> }

fn as_correct(choice: Choice) -> CorrectChoice {
  CorrectChoice { text: choice.text, worth: choice.worth, printed_worth: choice.printed_worth() }
}

// Two of them are the same if they're alike in any of these ways. So two that are each the same as
// a third can still differ.
type Way = worth | printed_worth | reading

fn are_alike(way: Way, a: CorrectChoice, b: CorrectChoice) -> Bool {
  match way {
    :worth => a.worth == b.worth
    :printed_worth => a.printed_worth == b.printed_worth
    :reading => read_alike(a.text, b.text)
  }
}

fn differ(a: CorrectChoice, b: CorrectChoice) -> Bool {
  not (are_alike(:worth, a, b) or are_alike(:printed_worth, a, b) or are_alike(:reading, a, b))
}

// The correct choices of the draws that share a wording, and the ways in which all of them are like
// the first.
type WordingGroup {
  first: CorrectChoice,
  all: Set<CorrectChoice> = Set(),
  shared_ways: List<Way> = Way.all,
}
  claim every a in @all {
    every b in @all { not differ(a, b) }
  }
  claim every way in @shared_ways {
    every a in @all { are_alike(way, @first, a) }
  }

// Keeps the correct choices of the draws so far, by their wording.
pub type ClashFinder { by_wording: Map<List<Text>, WordingGroup> }

pub fn ClashFinder.new() -> ClashFinder { ClashFinder { by_wording: Map() } }

pub spec fn ClashFinder.has(self, made: Variant) -> Bool {
  @by_wording.get(printed(made.prompt)) is some(known)
    and made.answer() is some(correct)
    and known.all.has(as_correct(correct))
}

pub proof fn added_are_settled(finder: ClashFinder, versions: [Variant]) {
  require every made in versions { finder.has(made) }
  claim is_settled(versions)
}

// If the draw contradicts an earlier one, this returns the clash and doesn't add the draw.
pub fn ClashFinder.add(edit self, made: Variant) -> Clash? {
  claim if result is none { @has(made) }
  claim every earlier: Variant {
    if (old self).has(earlier) { @has(earlier) }
  }

  correct = as_correct(made.choices[made.correct()])
  @by_wording.get_or_insert(printed(made.prompt), WordingGroup { first: correct }).add(correct)
}

fn WordingGroup.add(edit self, correct: CorrectChoice) -> Clash? {
  claim if result is none { @all.has(correct) }
  claim every earlier in old @all { @all.has(earlier) }

  // One wording can have a great many choices, so they're only gone through if they share no way.
  @shared_ways = @shared_ways.filter(way => are_alike(way, @first, correct))
  if @shared_ways.is_empty() {
    for earlier in @all {
      if differ(earlier, correct) { return Clash { earlier: earlier.text, later: correct.text } }
    }
  }

  prove every way in @shared_ways {
    are_alike(way, @first, correct) and every earlier in @all { are_alike(way, @first, earlier) }
  }

  prove every earlier in @all {
    not differ(earlier, correct) and not differ(correct, earlier)
  } by {
    if @shared_ways.first() is some(way) { alike_through(way, @first, earlier, correct) }
  }

  @all.add(correct)
  none
}

proof fn alike_through(way: Way, first: CorrectChoice, a: CorrectChoice, b: CorrectChoice) {
  require are_alike(way, first, a), are_alike(way, first, b)
  claim not differ(a, b) and not differ(b, a)
}

// A paper has no spaces at the ends of its lines.
fn printed(prompt: [Text]) -> List<Text> { prompt.map(line => Text(line.trim_end())) }

// "x + 1" reads as "x+1" does. "1 1/2" has the look of "11/2", but spells another number.
fn read_alike(a: Str, b: Str) -> Bool {
  a == b or (look(a) == look(b) and look(with_plain_number(a)) == look(with_plain_number(b)))
}
