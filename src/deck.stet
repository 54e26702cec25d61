// Deals every combination of a question's pools once, in a random order. Since none comes twice, a
// search that reaches the end knows that there are no more.
import big { Nat }
import random
import ./formula { Value }
import ./pool { Pool }

// The combinations are numbered, and shuffled by Fisher-Yates as they're dealt. There can be far
// too many to list, so `moved` has just the places that no longer hold their own number.
pub type Deck { pools: List<Pool>, rng: random.Rng, pub readonly left: Nat, moved: Map<Nat, Nat> }

pub fn combinations(pools: [Pool]) -> Nat {
  var count = Nat.from_u64(1)
  for from_pool in pools { count = count.mul(from_pool.count()) }
  count
}

pub fn Deck.new(pools: [Pool], take rng: random.Rng) -> Deck {
  Deck { pools, rng, left: combinations(pools), moved: Map() }
}

// Returns one value from each pool, or none once every combination has been dealt.
pub fn Deck.deal(edit self) -> List<Value>? {
  last = try @left.checked_sub(Nat.from_u64(1))
  place = random_below(edit @rng, @left)
  dealt: Nat = @moved.get(place) else place
  @moved[place] = @moved.get(last) else last
  @left = last
  combination(@pools, dealt)
}

// The 64 spare bits make the bias of the remainder too small to matter.
fn random_below(edit rng: random.Rng, limit: Nat) -> Nat {
  limbs = List.filled_by(limit.limbs.size + 1, _ => rng.next())
  (Nat.from_limbs(limbs).div_rem(limit) else panic("the limit is above 0")).remainder
}

fn combination(pools: [Pool], take index: Nat) -> List<Value> {
  var values = List<Value>(), rest = index
  for from_pool in pools {
    division = rest.div_rem(from_pool.count()) else panic("no pool is empty")
    values.push(from_pool.value_at(division.remainder))
    rest = division.quotient
  }

  values
}
