// Searches one question's draws for fair ones, and makes its versions of them.
part proofs/search

import random
import sha256
import ./ambiguity { Clash, ClashFinder, is_settled }
import ./deck { Deck, deck_size, is_card, is_draw }
import ./formula { Value, same_values }
import ./question { Question }
import ./solution { Unfair }
import ./variant { Gist, Variant, is_fair }

// A search gives up after this many useless draws in a row, since a deck can be all but endless.
pub const default_patience = 200_000

// What became of the draws that a search has tried.
pub data Tally {
  tried: Int = 0,
  repeated: Int = 0,  // Fair, but with the same wording and answer as an earlier draw.
  unfair: Map<Unfair, Int> = Map(),
  has_tried_all: Bool = false,
  clash: Clash? = none,  // The first that was found.
}

pub fn Tally.fair(self) -> Int { @tried - @repeated - @unfair.values().sum() }

pub data NoFairDraw { tally: Tally }

// If there are fewer `different` draws than versions, they're used again in turn.
pub data Versions { variants: List<Variant>, different: Size, tally: Tally }

type Search {
  cards: Deck,
  tally: Tally = Tally {},
  seen: Set<Gist> = Set(),
  finder: ClashFinder = ClashFinder(),
}

// Whether the version keeps every rule, with values that the question's `draw` lines allow.
pub spec fn is_version(made: Variant, asked: Question) -> Bool {
  opaque

  made.is_of(asked) and is_draw(asked.pools, made.drawn)
}

// Whether the combination, as the deck deals it, is unfair or only repeats a question that's known.
pub spec fn adds_nothing(asked: Question, wanted: [Value], known: [Gist]) -> Bool {
  opaque

  any drawn: List<Value> {
    is_card(asked.pools, drawn)
      and same_values(wanted, drawn)
      and if is_fair(asked, drawn) {
        any made: Variant {
          made.drawn == drawn and made.is_of(asked) and known.has(made.gist())
        }
      }
  }
}

// Whether no combination that the `draw` lines allow would make a question other than those known.
pub spec fn is_exhausted(asked: Question, known: [Gist]) -> Bool {
  every wanted: List<Value> {
    if is_draw(asked.pools, wanted) { adds_nothing(asked, wanted, known) }
  }
}

// Whether the search has accounted for every combination that has left its deck.
spec fn Search.is_of(self, asked: Question) -> Bool {
  @cards.pools == asked.pools
    and @tally.tried + @cards.left.value() == deck_size(asked.pools)
    and if @tally.has_tried_all { @cards.left.value() == 0 }
    and every wanted: List<Value> {
      if is_draw(asked.pools, wanted) {
        @cards.has(wanted) or adds_nothing(asked, wanted, @seen.keys())
      }
    }
}

// A question's random numbers come from the seed and its name, and not from its place in the file.
// Stream 0 orders its draws, and stream n orders the choices of version n.
fn stream(asked: Question, seed: Str, index: Int) -> random.Rng {
  random.stream(sha256.sha256("{asked.name}\n{seed}").load_le64(0), index)
}

fn Search.new(asked: Question, seed: Str) -> Search {
  claim result.is_of(asked) and result.seen.is_empty() and result.tally.tried == 0

  Search { cards: Deck(asked.pools, stream(asked, seed, 0)) }
}

// Tries the next draw, and returns its variant if that's both fair and new.
fn Search.try_next(edit self, asked: Question) -> Variant? {
  proved require @is_of(asked)
  claim @is_of(asked) and @tally.tried == old @tally.tried + 1
  claim if result is some(found) {
    is_version(found, asked)
      and not (old @seen).has(found.gist())
      and @seen.keys() == (old @seen).keys() + [found.gist()]
  } else {
    @seen.keys() == (old @seen).keys()
  }

  claim if @tally.clash is none {
    old @tally.clash is none and if result is some(found) { @finder.has(found) }
  }

  claim every earlier: Variant {
    if (old @finder).has(earlier) { @finder.has(earlier) }
  }

  drawn = @cards.deal() else panic("the caller checked that draws are left")
  @tally.tried += 1
  @tally.has_tried_all = @cards.left.is_zero()
  found = Variant(asked, drawn) catch unfair {
    proof unfair_adds_nothing(asked, drawn, @seen.keys())
    @tally.unfair.increment(unfair)
    return none
  }

  correct = found.choices[found.correct()]
  if @tally.clash is none { @tally.clash = @finder.add(found) }
  proof knowing_more(asked, @seen.keys(), found.gist())
  is_new = @seen.add((found.prompt, correct.printed_worth()))
  proof known_adds_nothing(asked, found, @seen.keys())
  if is_new { return found }
  @tally.repeated += 1
  none
}

// Version n has the nth fair draw, so asking for more versions doesn't change the earlier ones. The
// search then goes on until it has tried `survey_size` draws, to see how the question behaves.
pub fn versions(
  asked: Question,
  seed: Str,
  count: Size,
  patience: Int = default_patience,
  survey_size: Int = 0,
) -> Versions fails NoFairDraw {
  require count > 0
  claim if succeeds { result.variants.size == count }
  claim if succeeds {
    every made in result.variants { is_version(made, asked) }
  }

  // It only fails if no draw is fair, or if it has run out of patience and says so.
  claim if fails NoFairDraw { tally } {
    if tally.has_tried_all {
      is_exhausted(asked, []) and tally.tried == deck_size(asked.pools)
    } else {
      tally.tried >= patience
    }
  }

  // Versions differ, as far as there are fair draws.
  claim if succeeds {
    0 < result.different <= count and every i in 0..result.different {
      every j in 0..i { result.variants[i].gist() != result.variants[j].gist() }
    }
  }

  claim if succeeds and result.different < count {
    if result.tally.has_tried_all {
      is_exhausted(asked, result.variants[..result.different].map(made => made.gist()))
    } else {
      result.tally.tried >= patience
    }
  }

  claim if succeeds and result.tally.clash is none { is_settled(result.variants) }
  claim if succeeds {
    if result.tally.has_tried_all {
      result.tally.tried == deck_size(asked.pools)
    } else {
      result.tally.tried >= min(survey_size, patience)
    }
  }

  var hunt = Search(asked, seed), fair = List<Variant>(), misses = 0
  while fair.size < count and misses < patience and not hunt.tally.has_tried_all {
    invariant hunt.is_of(asked) and misses <= hunt.tally.tried and fair.size <= count
    invariant every made in fair { is_version(made, asked) }
    invariant hunt.seen.keys() == fair.map(made => made.gist())
    invariant if hunt.tally.clash is none {
      every made in fair { hunt.finder.has(made) }
    }

    if hunt.try_next(asked) is some(found) {
      fair.push(found)
      misses = 0
    } else {
      misses += 1
    }
  }

  if fair.is_empty() { fail NoFairDraw { tally: hunt.tally } }

  prove if hunt.tally.clash is none { is_settled(fair) } by {
    ambiguity.added_are_settled(hunt.finder, fair)
  }

  if fair.size == count { hunt.survey(asked, survey_size) }

  var variants = List<Variant>()
  for version in 0..count {
    invariant variants.size == version
    invariant every i in 0..version {
      is_version(variants[i], asked)
        and variants[i].prompt == fair[i % fair.size].prompt
        and variants[i].answer() == fair[i % fair.size].answer()
    }

    variants.push(shuffled(asked, fair[version % fair.size], seed, version + 1))
  }

  Versions { variants, different: fair.size, tally: hunt.tally }
}

// Goes on until `size` draws have been tried, or none are left.
fn Search.survey(edit self, asked: Question, size: Int) {
  proved require @is_of(asked)
  claim @is_of(asked) and (@tally.has_tried_all or @tally.tried >= size)
  claim if @tally.clash is none { old @tally.clash is none }

  while @tally.tried < size and not @tally.has_tried_all { _ = @try_next(asked) }
}

fn shuffled(asked: Question, take made: Variant, seed: Str, version: Int) -> Variant {
  proved require is_version(made, asked)
  claim is_version(result, asked)
  claim result.prompt == (old made).prompt and result.answer() == (old made).answer()

  var rng = stream(asked, seed, version)
  made.shuffle(edit rng)
  made
}
