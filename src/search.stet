// Searches one question's draws for fair ones, and makes its versions of them.
import random
import sha256
import ./deck { Deck }
import ./question { Question }
import ./solution { Unfair }
import ./variant { Choice, Variant, is_worth_the_same }

// A search gives up after this many useless draws in a row, since a deck can be all but endless.
pub const default_patience = 200_000

// What became of the draws that a search has tried.
pub data Tally {
  tried: Int = 0,
  repeated: Int = 0,  // Fair, but with the same wording and answer as an earlier draw.
  unfair: Map<Unfair, Int> = Map(),
  has_tried_all: Bool = false,
  ambiguity: (Text, Text)? = none,  // The correct answers of two draws that are worded alike.
}

pub fn Tally.fair(self) -> Int { @tried - @repeated - @unfair.values().sum() }

pub data NoFairDraw { tally: Tally }

// If there are fewer `different` draws than versions, they're used again in turn.
pub data Versions { variants: List<Variant>, different: Size, tally: Tally }

type Search {
  cards: Deck,
  tally: Tally = Tally {},
  seen: Set<(List<Text>, Text)> = Set(),  // The wording and the correct answer of each fair draw.
  first_answers: Map<List<Text>, Choice> = Map(),  // By wording.
}

// A question's random numbers come from the seed and its name, and not from its place in the file.
// Stream 0 orders its draws, and stream n orders the choices of version n.
fn stream(asked: Question, seed: Str, index: Int) -> random.Rng {
  random.stream(sha256.sha256("{asked.name}\n{seed}").load_le64(0), index)
}

fn Search.new(asked: Question, seed: Str) -> Search {
  Search { cards: Deck(asked.pools, stream(asked, seed, 0)) }
}

// Tries the next draw, and returns its variant if that's both fair and new.
fn Search.try_next(edit self, asked: Question) -> Variant? {
  claim if result is some(found) { found.is_of(asked) }

  drawn = @cards.deal() else panic("the caller checked that draws are left")
  @tally.tried += 1
  @tally.has_tried_all = @cards.left.is_zero()
  found = Variant(asked, drawn) catch unfair {
    @tally.unfair.increment(unfair)
    return none
  }

  correct = found.choices[found.correct()]
  @note_ambiguity(found.prompt, correct)
  if @seen.add((found.prompt, correct.text)) { return found }
  @tally.repeated += 1
  none
}

// If the wording doesn't settle the answer, a student can't tell which choice is the correct one.
fn Search.note_ambiguity(edit self, prompt: List<Text>, correct: Choice) {
  if @tally.ambiguity is not none { return }

  first = @first_answers.get_or_insert(prompt, correct)
  if first.look != correct.look and not is_worth_the_same(first, correct) {
    @tally.ambiguity = (first.text, correct.text)
  }
}

// Version n has the nth fair draw, so asking for more versions doesn't change the earlier ones.
pub fn versions(
  asked: Question,
  seed: Str,
  count: Size,
  patience: Int = default_patience,
) -> Versions fails NoFairDraw {
  require count > 0
  claim if succeeds { result.variants.size == count }
  claim if succeeds {
    every made in result.variants { made.is_of(asked) }
  }

  var hunt = Search(asked, seed), fair = List<Variant>(), misses = 0
  while fair.size < count and misses < patience and not hunt.tally.has_tried_all {
    invariant every made in fair { made.is_of(asked) }

    if hunt.try_next(asked) is some(found) {
      fair.push(found)
      misses = 0
    } else {
      misses += 1
    }
  }

  if fair.is_empty() { fail NoFairDraw { tally: hunt.tally } }

  var variants = List<Variant>()
  for version in 0..count {
    variants.push(shuffled(asked, fair[version % fair.size], seed, version + 1))
  }

  Versions { variants, different: fair.size, tally: hunt.tally }
}

// Tries up to `size` draws, in the order that `versions` does, to see how a question behaves.
pub fn survey(asked: Question, seed: Str, size: Int) -> Tally {
  var hunt = Search(asked, seed)
  while hunt.tally.tried < size and not hunt.tally.has_tried_all { _ = hunt.try_next(asked) }
  hunt.tally
}

fn shuffled(asked: Question, take made: Variant, seed: Str, version: Int) -> Variant {
  proved require made.is_of(asked)
  claim result.is_of(asked)

  var rng = stream(asked, seed, version)
  made.shuffle(edit rng)
  made
}
