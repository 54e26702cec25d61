// Deals every combination of a question's pools once, in a random order. Since none comes twice, a
// search that reaches the end knows that there are no more.
part proofs/deck

import big { Nat }
import random
import ./formula { Value, same_values }
import ./pool { Pool }

// The combinations are numbered, and shuffled by Fisher-Yates as they're dealt. There can be far
// too many to list, so `moved` has just the places that no longer hold their own number.
pub type Deck {
  pub readonly pools: List<Pool>,
  rng: random.Rng,
  pub readonly left: Nat,
  moved: Map<Nat, Nat>,
}

// Whether there's a value from each pool, which its `draw` line allows.
pub spec fn is_draw(pools: [Pool], values: [Value]) -> Bool {
  values.size == pools.size and every i in 0..pools.size { pools[i].allows(values[i]) }
}

// Whether these are the very values that a deck deals for some combination.
pub spec fn is_card(pools: [Pool], values: [Value]) -> Bool {
  opaque

  any index: Nat { combination(pools, index) == values }
}

pub spec fn deck_size(pools: [Pool]) -> Int {
  if pools.size == 0 { 1 } else { pools[0].size() * deck_size(pools[1..]) }
}

// A combination's number has a digit for each pool, with the lowest first.
spec fn number_of(pools: [Pool], values: [Value]) -> Int {
  if pools.size == 0 or values.size == 0 { return 0 }
  pools[0].position(values[0]) + pools[0].size() * number_of(pools[1..], values[1..])
}

spec fn Deck.has_number(self, number: Int) -> Bool {
  (0 <= number < @left.value() and every place, _ in @moved { place.value() != number })
    or any place, card in @moved { place.value() < @left.value() and card.value() == number }
}

// Whether the combination is still to be dealt.
pub spec fn Deck.has(self, values: [Value]) -> Bool {
  opaque

  claim if result { @left.value() > 0 }

  is_draw(@pools, values) and @has_number(number_of(@pools, values))
}

pub fn combinations(pools: [Pool]) -> Nat {
  claim result.value() == deck_size(pools)

  var count = Nat.from_u64(1)
  for at, from_pool in pools {
    invariant count.value() * deck_size(pools[at..]) == deck_size(pools)

    count = count.mul(from_pool.count())
  }

  count
}

pub fn Deck.new(pools: [Pool], take rng: random.Rng) -> Deck {
  claim result.pools == pools and result.left.value() == deck_size(pools)
  claim every wanted: List<Value> {
    if is_draw(pools, wanted) { result.has(wanted) }
  }

  prove every wanted: List<Value> {
    if is_draw(pools, wanted) { 0 <= number_of(pools, wanted) < deck_size(pools) }
  } by {
    is_numbered(pools, wanted)
  }

  Deck { pools, rng, left: combinations(pools), moved: Map() }
}

// Returns one value from each pool, or none once every combination has been dealt.
pub fn Deck.deal(edit self) -> List<Value>? {
  claim @pools == old @pools
  claim if result is some(values) {
    is_draw(@pools, values) and is_card(@pools, values) and @left.value() == (old @left).value() - 1
  } else {
    (old @left).value() == 0
  }

  // A combination only leaves the deck by being dealt.
  claim every wanted: List<Value> {
    if (old self).has(wanted) {
      @has(wanted) or (result is some(values) and same_values(wanted, values))
    }
  }

  last = try @left.checked_sub(Nat.from_u64(1))
  place = random_below(edit @rng, @left)
  dealt: Nat = @moved.get(place) else place
  @moved[place] = @moved.get(last) else last
  @left = last
  prove every a: Nat, b: Nat { (a == b) == (a.value() == b.value()) } by { a.equals_by_value(b) }
  combination(@pools, dealt)
}

// The 64 spare bits make the bias of the remainder too small to matter.
fn random_below(edit rng: random.Rng, limit: Nat) -> Nat {
  claim result.value() < limit.value()

  limbs = List.filled_by(limit.limbs.size + 1, _ => rng.next())
  (Nat.from_limbs(limbs).div_rem(limit) else panic("the limit is above 0")).remainder
}

fn combination(pools: [Pool], take index: Nat) -> List<Value> {
  claim is_draw(pools, result)
  claim every wanted: List<Value> {
    if is_draw(pools, wanted) and number_of(pools, wanted) == (old index).value() {
      same_values(wanted, result)
    }
  }

  var values = List<Value>(), rest = index
  for at, from_pool in pools {
    invariant every wanted: List<Value> {
      if is_draw(pools, wanted) and number_of(pools, wanted) == (old index).value() {
        same_values(wanted[..at], values) and number_of(pools[at..], wanted[at..]) == rest.value()
      }
    }

    prove every wanted: List<Value> {
      if is_draw(pools, wanted) and number_of(pools, wanted) == (old index).value() {
        rest.value() % from_pool.size() == from_pool.position(wanted[at])
          and rest.value() / from_pool.size() == number_of(pools[at + 1..], wanted[at + 1..])
      }
    } by {
      number_splits(pools[at..], wanted[at..])
    }

    division = rest.div_rem(from_pool.count()) else panic("no pool is empty")
    values.push(from_pool.value_at(division.remainder))
    rest = division.quotient
  }

  values
}
