import ./helpers { equation, numbers, parse_question }

type Count = Int where 1 <= it <= 6

fn counting(count: Int) -> Pool { :listed(numbers(List.filled_by(count, i => i))) }
fn spelled(values: [Value]) -> Text { values.map(value => value.exact_text()).join(" ") }

test "every combination is dealt exactly once" (a: Count, b: Count, seed: u32) {
  var cards = Deck([counting(a), counting(b)], random.new(seed)), dealt = List<Text>()
  while cards.deal() is some(values) { dealt.push(spelled(values)) }
  expect dealt.sorted() == List.filled_by(a * b, i => "{i / b} {i % b}")
}

test "a question that draws nothing has one combination" {
  var cards = Deck([], random.new(0))
  expect cards.deal() is some([]) and cards.deal() is none
}

test "each combination is about as likely to come first" {
  var firsts = Map<Text, Int>()
  for seed in 0..6000 {
    var cards = Deck([counting(2), counting(3)], random.new(seed))
    firsts.increment(spelled(try cards.deal()))
  }

  expect firsts.size == 6 and firsts.all((_, count) => 900 < count < 1100)
}

test "there can be more combinations than a machine word counts" {
  pools = parse_question(equation.replace("to 40", "to 10^40")).pools
  var cards = Deck(pools, random.new(1))
  expect (try cards.deal())[2].exact_text().size >= 38
}

test "every part of a vast range is about as likely" {
  pools = parse_question(equation.replace("to 40", "to 10^60")).pools[2..]
  var cards = Deck(pools, random.new(1)), sizes = List<Int>()
  for _ in 0..1000 { sizes.push((try cards.deal())[0].exact_text().size) }
  expect 860 < sizes.count(size => size == 60) < 940
}
