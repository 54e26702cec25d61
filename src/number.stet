// Exact numbers. Every number is a fraction of two whole numbers of any size, so 0.1 + 0.2 is 0.3
// and nothing is rounded unless a question asks for it.
import big { Integer, Nat }

// Always in lowest terms, so a whole number has the denominator 1.
pub type Number { pub readonly numerator: Integer, pub readonly denominator: Integer }
  where denominator.sign() > 0

pub Number is Equal

// Whether the number is `top / bottom`.
pub spec fn Number.is_ratio(self, top: Int, bottom: Int) -> Bool {
  @top() * bottom == top * @bottom()
}

pub spec fn Number.top(self) -> Int { @numerator.value() }
pub spec fn Number.bottom(self) -> Int { @denominator.value() }

pub spec fn Number.is_at_most(self, other: Number) -> Bool {
  @top() * other.bottom() <= other.top() * @bottom()
}

// Whether this many decimal places are enough to write the number exactly.
pub spec fn Number.ends_within(self, places: Size) -> Bool {
  @top() * big.power(10, places) % @bottom() == 0
}

pub fn Number.of_int(n: Int) -> Number { Number.whole(Integer.from_int(n)) }

pub fn Number.whole(take n: Integer) -> Number {
  Number { numerator: n, denominator: Integer.from_int(1) }
}

fn reduced(take top: Integer, take bottom: Integer) -> Number {
  require not bottom.is_zero()
  claim result.is_ratio(top.value(), bottom.value())

  if is_one(bottom) { return Number { numerator: top, denominator: bottom } }

  // The factor takes the sign of `bottom`, which leaves the denominator positive.
  factor = Integer.from_sign_and_magnitude(bottom.negative, top.magnitude.gcd(bottom.magnitude))
  Number { numerator: without_factor(top, factor), denominator: without_factor(bottom, factor) }
}

fn without_factor(n: Integer, factor: Integer) -> Integer {
  claim result.value() * factor.value() == n.value()

  division = n.div_rem_floor(factor) else panic("a common factor isn't zero")
  if not division.remainder.is_zero() { panic("a common factor leaves no remainder") }
  division.quotient
}

fn is_one(n: Integer) -> Bool { n.to_int() == 1 }

fn power_of_ten(exponent: Size) -> Integer { Integer.from_int(10).pow(exponent) }

// Reads a number such as 12, -0.25 or 3/4.
pub fn Number.parse(text: Str) -> Number? {
  (top, bottom) = text.cut('/')
  numerator = try parse_decimal(top)
  if bottom is some(digits) { numerator.divided_by(try parse_decimal(digits)) } else { numerator }
}

fn parse_decimal(text: Str) -> Number? {
  (before, after) = text.cut('.')
  decimals = after else ""
  if after is not none and Nat.parse_decimal(decimals) is none { return none }
  reduced(try Integer.parse_decimal(before + decimals), power_of_ten(decimals.size))
}

pub fn Number.is_zero(self) -> Bool { @numerator.is_zero() }
pub fn Number.is_negative(self) -> Bool { @numerator.negative }
pub fn Number.is_whole(self) -> Bool { is_one(@denominator) }

pub fn Number.to_int(self) -> Int? {
  if @is_whole() { @numerator.to_int() } else { none }
}

// Returns -1, 0 or 1, as this number is less than, equal to or greater than the other.
pub fn Number.compare(self, other: Number) -> Int {
  claim (result == 0) == @is_ratio(other.top(), other.bottom())
  claim (result < 0) == (@top() * other.bottom() < other.top() * @bottom())

  @numerator.mul(other.denominator).compare(other.numerator.mul(@denominator))
}

pub fn Number.negated(self) -> Number {
  claim result.is_ratio(-@top(), @bottom())

  Number { numerator: @numerator.neg(), denominator: @denominator }
}

pub fn Number.abs(self) -> Number {
  if @is_negative() { @negated() } else { self }
}

pub fn Number.plus(self, other: Number) -> Number {
  claim result.is_ratio(
    @top() * other.bottom() + other.top() * @bottom(),
    @bottom() * other.bottom(),
  )

  top = @numerator.mul(other.denominator).add(other.numerator.mul(@denominator))
  reduced(top, @denominator.mul(other.denominator))
}

pub fn Number.minus(self, other: Number) -> Number {
  claim result.is_ratio(
    @top() * other.bottom() - other.top() * @bottom(),
    @bottom() * other.bottom(),
  )

  top = @numerator.mul(other.denominator).sub(other.numerator.mul(@denominator))
  reduced(top, @denominator.mul(other.denominator))
}

pub fn Number.times(self, other: Number) -> Number {
  claim result.is_ratio(@top() * other.top(), @bottom() * other.bottom())

  reduced(@numerator.mul(other.numerator), @denominator.mul(other.denominator))
}

pub fn Number.divided_by(self, other: Number) -> Number? {
  claim (result is none) == (other.top() == 0)
  claim if result is some(quotient) {
    quotient.is_ratio(@top() * other.bottom(), @bottom() * other.top())
  }

  if other.is_zero() { return none }
  reduced(@numerator.mul(other.denominator), @denominator.mul(other.numerator))
}

pub fn Number.power(self, exponent: Size) -> Number {
  Number { numerator: @numerator.pow(exponent), denominator: @denominator.pow(exponent) }
}

// Returns the greatest common divisor of two whole numbers.
pub fn Number.gcd(self, other: Number) -> Number {
  require @is_whole(), other.is_whole()

  Number.whole(@numerator.magnitude.gcd(other.numerator.magnitude).to_integer())
}

// Returns the number times 10^places, rounded to a whole number.
fn Number.scaled(self, places: Size, rounding: Round) -> Integer {
  top = @numerator.mul(power_of_ten(places))
  top.div_rounded(@denominator, rounding) else panic("a denominator isn't zero")
}

// By default a half goes away from zero, as it's taught in school.
pub fn Number.rounded(self, places: Size, rounding: Round = :half_up) -> Number {
  reduced(@scaled(places, rounding), power_of_ten(places))
}

pub fn Number.is_exact_to(self, places: Size) -> Bool {
  claim result == @ends_within(places)

  division = @numerator.mul(power_of_ten(places)).div_rem_floor(@denominator)
  (division else panic("a denominator isn't zero")).remainder.is_zero()
}

// Returns the greatest whole number that isn't above this one.
pub fn Number.floor(self) -> Integer {
  claim result.value() * @bottom() <= @top() < (result.value() + 1) * @bottom()

  (@numerator.div_rem_floor(@denominator) else panic("a denominator isn't zero")).quotient
}

// Returns none if the root isn't a fraction, as that of 2 isn't.
pub fn Number.exact_root(self) -> Number? {
  root =
    reduced(@numerator.magnitude.sqrt().to_integer(), @denominator.magnitude.sqrt().to_integer())
  if root.times(root).compare(self) == 0 { root } else { none }
}

// Returns the square root, rounded as `rounded` would round the true root.
pub fn Number.rounded_root(self, places: Size) -> Number {
  require not @is_negative()

  // Rounding half up depends only on the first digit that's dropped, so one more place is enough.
  digits = @scaled(2 * (places + 1), :floor).magnitude.sqrt()
  reduced(digits.to_integer(), power_of_ten(places + 1)).rounded(places)
}

// Writes the number as 3, or as -7/2.
pub fn Number.fraction_text(self) -> Text {
  if @is_whole() { @numerator.decimal() } else { "{@numerator}/{@denominator}" }
}

// Writes the number with exactly this many decimal places. One that rounds to zero has no sign.
pub fn Number.decimal_text(self, places: Size) -> Text {
  scaled = @scaled(places, :half_up)
  sign = if scaled.negative { "-" } else { "" }
  var digits = scaled.magnitude.decimal().pad_start(places + 1, '0')
  if places > 0 { digits.insert(digits.size - places, ".") }
  sign + digits
}

// Returns how many decimal places the number has, or none if they never end.
fn Number.decimal_places(self) -> Size? {
  var rest = @denominator, places: Size = 0
  while not is_one(rest) {
    factor = rest.magnitude.gcd(Nat.from_u64(10)).to_integer()
    if is_one(factor) { return none }
    rest = without_factor(rest, factor)
    places += 1
  }

  places
}

// Writes the exact number: as a decimal if that ends, and otherwise as a fraction.
pub fn Number.exact_text(self) -> Text {
  if @decimal_places() is some(places) { @decimal_text(places) } else { @fraction_text() }
}

// Writes the number for a line of working. A long fraction is cut short, as in 2795.899258…, since
// its exact form can run to thousands of digits.
pub fn Number.brief_text(self) -> Text {
  exact = @exact_text()
  if exact.size <= 16 { return exact }

  leading_zeros = @denominator.decimal().size - @numerator.magnitude.decimal().size
  places = 6 + max(leading_zeros, 0)
  cut = @rounded(places, :down)
  if cut.compare(self) == 0 { exact } else { cut.decimal_text(places) + "…" }
}
