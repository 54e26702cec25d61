// Why a draw that has been tried stays accounted for.
part of search

proof fn unfair_adds_nothing(asked: Question, drawn: [Value], known: [Gist]) {
  require is_card(asked.pools, drawn), not is_fair(asked, drawn)
  claim every wanted: List<Value> {
    if same_values(wanted, drawn) { adds_nothing(asked, wanted, known) }
  }
}

proof fn known_adds_nothing(asked: Question, made: Variant, known: [Gist]) {
  require is_card(asked.pools, made.drawn), made.is_of(asked), known.has(made.gist())
  claim every wanted: List<Value> {
    if same_values(wanted, made.drawn) { adds_nothing(asked, wanted, known) }
  }
}

proof fn knowing_more(asked: Question, known: [Gist], next: Gist) {
  claim every wanted: List<Value> {
    if adds_nothing(asked, wanted, known) { adds_nothing(asked, wanted, known + [next]) }
  }
}
