// Why a deck leaves out no combination.
part of deck

proof fn is_numbered(pools: [Pool], wanted: [Value]) {
  require is_draw(pools, wanted)
  claim 0 <= number_of(pools, wanted) < deck_size(pools)

  if pools.size > 0 {
    is_numbered(pools[1..], wanted[1..])
    pool.has_position(pools[0], wanted[0])
  }
}

// A combination's number gives back its first position, and the number of the rest.
proof fn number_splits(pools: [Pool], wanted: [Value]) {
  require is_draw(pools, wanted), pools.size > 0
  claim is_draw(pools[1..], wanted[1..]) and pools[0].size() > 0
  claim number_of(pools, wanted) % pools[0].size() == pools[0].position(wanted[0])
  claim number_of(pools, wanted) / pools[0].size() == number_of(pools[1..], wanted[1..])

  is_numbered(pools, wanted)
  pool.has_position(pools[0], wanted[0])
}
