// Reads the words and formulas on one line, and checks their names and kinds.
import scan
import unicode
import ./formula { Expr, Function, Operator, Relation, Value }
import ./number { Number }
import ./problems { Problem, problem }

pub table Kind | description: Str {
  number       | "a number"
  text         | "text"
  truth        | "a condition"
}

// What a name stands for: the position of its value in a run, and the kind of that value.
pub data Binding { position: Size, kind: Kind }
pub type Names = Map<Text, Binding>

// A place in a formula's source where it uses a name.
pub data Mention { start: Size, end: Size, position: Size }

pub data Formula { expr: Expr, kind: Kind, source: Text, mentions: List<Mention> }

pub fn Formula.uses_any(self, positions: Set<Size>) -> Bool {
  @mentions.any(mention => positions.has(mention.position))
}

data Typed { expr: Expr, kind: Kind }

pub type Reader { input: scan.Scanner, names: read Names, mentions: List<Mention> = [] }

const keywords: List<Text> = ["and", "or", "not", "if", "then", "else"]
const digit_bytes = ascii_set("0123456789")
const number_bytes = ascii_set("0123456789.")

pub fn Reader.new(text: Str, names: Names) -> Reader {
  Reader { input: scan.new(text, scan.Comments { line: "#" }), names }
}

// Returns what hasn't been read.
pub fn Reader.rest(self) -> Str { @input.rest }

pub fn Reader.is_at_end(edit self) -> Bool { @input.skip_to_token() is none }

pub fn Reader.expect_end(edit self) {
  if not @is_at_end() { fail @unexpected("the end of the line") }
}

pub fn Reader.unexpected(edit self, expected: Str) -> Problem {
  found: Text = if @is_at_end() { "nothing" } else { "`{unicode.truncate(@input.rest, 24)}`" }
  problem("expected {expected}, but found {found}")
}

fn is_name_char(char: Char) -> Bool { unicode.is_letter(char) or char.is_digit() or char == '_' }

// Reads a run of letters, digits and underscores, which may be empty.
fn Reader.word(edit self) -> Text {
  _ = @input.skip_to_token()
  @input.eat_chars_while(is_name_char)
}

// Reads the word or the symbol, if it comes next.
pub fn Reader.eat(edit self, token: Str) -> Bool {
  if not token.chars.all(is_name_char) { return @input.eat_token(token) }

  before = @input
  if @word() == token { return true }
  @input = before
  false
}

pub fn Reader.expect_token(edit self, token: Str) {
  if not @eat(token) { fail @unexpected("`{token}`") }
}

// Reads a name that's being defined.
pub fn Reader.new_name(edit self) -> Text {
  if @input.skip_to_token() is some(byte) and byte.is_digit() { fail @unexpected("a name") }
  name = @word()
  if name.is_empty() { fail @unexpected("a name") }
  if keywords.has(name) { fail problem("`{name}` is a keyword, so it can't be a name") }
  if @names.has(name) { fail problem("`{name}` is already defined") }
  name
}

// Reads the name of a question or a mistake, which can have hyphens since no formula uses it.
pub fn Reader.label(edit self, expected: Str) -> Text {
  _ = @input.skip_to_token()
  label: Text = @input.eat_chars_while(char => is_name_char(char) or char == '-')
  if label.is_empty() { fail @unexpected(expected) }
  label
}

pub fn Reader.formula(edit self) -> Formula {
  _ = @input.skip_to_token()
  start = @input.offset()
  @mentions.clear()
  typed = @conditional()
  if @input.rest.starts_with("(") {
    fail problem("`*` is needed to multiply by what's in brackets, as in `2 * (a + b)`")
  }

  mentions = @mentions.map(mention => Mention {
    ..mention,
    start: mention.start - start,
    end: mention.end - start,
  })

  Formula {
    expr: typed.expr,
    kind: typed.kind,
    source: without_comment(@input.text_since(start)),
    mentions,
  }
}

// Looking for another operator takes the reader past any comment that follows a formula.
fn without_comment(source: Str) -> Str {
  var is_quoted = false
  for at, byte in source.bytes {
    if byte == '"' { is_quoted = not is_quoted }
    if byte == '#' and not is_quoted { return source[..at].trim_end() }
  }

  source.trim_end()
}

pub fn Reader.formula_of(edit self, kind: Kind) -> Formula {
  parsed = @formula()
  check_kind(parsed.kind, kind)
  parsed
}

fn check_kind(found: Kind, expected: Kind) {
  if found != expected {
    fail problem("expected {expected.description}, but found {found.description}")
  }
}

fn Typed.of_kind(take self, kind: Kind) -> Expr {
  check_kind(@kind, kind)
  @expr
}

// The rest of this file is the grammar, from the loosest operator to the tightest.

fn Reader.conditional(edit self) -> Typed {
  max_depth 200

  if not @eat("if") { return @disjunction() }

  condition = @conditional().of_kind(:truth)
  @expect_token("then")
  if_true = @conditional()
  @expect_token("else")
  if_false = @conditional().of_kind(if_true.kind)
  Typed { expr: :conditional(condition, if_true.expr, if_false), kind: if_true.kind }
}

fn Reader.disjunction(edit self) -> Typed {
  first = @conjunction()
  if not @eat("or") { return first }

  var operands: List<Expr> = [first.of_kind(:truth), @conjunction().of_kind(:truth)]
  while @eat("or") { operands.push(@conjunction().of_kind(:truth)) }
  Typed { expr: :any_of(operands), kind: :truth }
}

fn Reader.conjunction(edit self) -> Typed {
  first = @opposite()
  if not @eat("and") { return first }

  var operands: List<Expr> = [first.of_kind(:truth), @opposite().of_kind(:truth)]
  while @eat("and") { operands.push(@opposite().of_kind(:truth)) }
  Typed { expr: :all_of(operands), kind: :truth }
}

fn Reader.opposite(edit self) -> Typed {
  max_depth 200

  if not @eat("not") { return @comparison() }
  Typed { expr: :opposite(@opposite().of_kind(:truth)), kind: :truth }
}

fn Reader.comparison(edit self) -> Typed {
  first = @sum()
  var rest = List<(Relation, Expr)>()
  while @relation() is some(relation) {
    if relation is not (:equal | :unequal) { check_kind(first.kind, :number) }
    rest.push((relation, @sum().of_kind(first.kind)))
  }

  // `a != b != c` reads as if all three differ, but wouldn't compare a with c.
  if rest.size > 1 and rest.any(((relation, _)) => relation == :unequal) {
    fail problem("`!=` can't be chained: write `a != b and b != c and a != c`")
  }

  if rest.is_empty() { first } else { Typed { expr: :comparison(first.expr, rest), kind: :truth } }
}

fn Reader.relation(edit self) -> Relation? {
  if @eat("==") { return :equal }
  for relation in Relation.all {
    if @eat(relation.symbol) { return relation }
  }

  none
}

fn Reader.operator(edit self, operators: [Operator]) -> Operator? {
  for operator in operators {
    if @eat(operator.symbol) { return operator }
  }

  none
}

fn Reader.sum(edit self) -> Typed {
  first = @product()
  var rest = List<(Operator, Expr)>()
  while @operator([:plus, :minus]) is some(operator) {
    rest.push((operator, @product().of_kind(:number)))
  }

  arithmetic(first, rest)
}

fn Reader.product(edit self) -> Typed {
  first = @signed_power()
  var rest = List<(Operator, Expr)>()
  while @operator([:times, :over]) is some(operator) {
    rest.push((operator, @signed_power().of_kind(:number)))
  }

  arithmetic(first, rest)
}

fn arithmetic(take first: Typed, take rest: List<(Operator, Expr)>) -> Typed {
  if rest.is_empty() { return first }
  Typed { expr: :arithmetic(first.of_kind(:number), rest), kind: :number }
}

// As in print, -a^2 is -(a^2), and a^b^c is a^(b^c).
fn Reader.signed_power(edit self) -> Typed {
  max_depth 200

  if @eat("-") {
    return Typed { expr: :negation(@signed_power().of_kind(:number)), kind: :number }
  }

  base = @atom()
  if not @eat("^") { return base }
  Typed { expr: :power(base.of_kind(:number), @signed_power().of_kind(:number)), kind: :number }
}

fn Reader.atom(edit self) -> Typed {
  if @eat("(") {
    inner = @conditional()
    @expect_token(")")
    return inner
  }

  if @eat("\"") {
    text: Text = @input.eat_until('"')
    if not @input.eat("\"") { fail problem("the text has no closing quote") }
    return Typed { expr: :literal(:text(text)), kind: :text }
  }

  digits: Text = @input.eat_word(number_bytes)
  if digits.is_empty() { return @name_or_call() }

  number = Number.parse(digits) else fail problem("`{digits}` isn't a number")
  groups = @digit_groups()
  if not groups.is_empty() {
    fail problem(
      "`{digits}{groups}` could be one number or several: drop the comma, or put a space after it"
    )
  }

  if @input.peek() is some(next) and is_name_char(next) {
    name = @word()
    fail problem("`*` is needed to multiply, as in `{digits} * {name}`")
  }

  Typed { expr: :literal(:number(number)), kind: :number }
}

// Reads any commas that could mark thousands, with their digits, such as the `,500` of `1,500`.
fn Reader.digit_groups(edit self) -> Text {
  start = @input.offset()
  while @input.rest.strip_prefix(",")?.skip(0, digit_bytes) == 3 {
    _ = @input.eat(",")
    @input.skip_while(number_bytes)
  }

  @input.text_since(start)
}

fn Reader.name_or_call(edit self) -> Typed {
  start = @input.offset()
  name = @word()
  if name.is_empty() { fail @unexpected("a number, a name or text in quotes") }
  if keywords.has(name) {
    fail problem("expected a number, a name or text in quotes, but found `{name}`")
  }

  end = @input.offset()
  if Function.from_name(name) is some(function) and @eat("(") { return @call(function) }

  binding = @names.get(name) else fail problem("`{name}` isn't defined above this line")
  @mentions.push(Mention { start, end, position: binding.position })
  Typed { expr: :name(binding.position), kind: binding.kind }
}

fn Reader.call(edit self, function: Function) -> Typed {
  var arguments: List<Expr> = [@conditional().of_kind(:number)]
  while @eat(",") { arguments.push(@conditional().of_kind(:number)) }
  @expect_token(")")

  if not (function.fewest <= arguments.size <= function.most) {
    fail problem("expected {function.usage}")
  }

  Typed {
    expr: :call(function, arguments),
    kind: if function == :whole { :truth } else { :number },
  }
}
