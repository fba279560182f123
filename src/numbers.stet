// The numbers that callers supply, and the exact fractions that are worked out from them.

import big { Integer }

// Has six decimal places. A literal or a text with more is refused, and never rounded.
pub type Number = Decimal(6)

// A rating, a factor, a demand, a multiplier or a margin.
pub type Amount = Number where it >= 0

// How many of a Number's smallest steps make 1.
pub const million = 1_000_000

// The other claims count in steps, so without this they'd all hold if a Number had more places.
claim Number(1).units == million

// A fraction of any size, so a chain of products neither overflows nor loses a digit. It isn't kept
// in lowest terms, so use `compare` to tell whether two are equal.
pub type Exact { numerator: Integer, denominator: Integer }
  claim @denominator.value() > 0

pub spec fn Exact.top(self) -> Int { @numerator.value() }

pub spec fn Exact.bottom(self) -> Int { @denominator.value() }

internal spec fn Exact.is_below(self, other: Exact) -> Bool {
  @top() * other.bottom() < other.top() * @bottom()
}

pub fn Exact.of(number: Number) -> Exact {
  claim result.top() == number.units and result.bottom() == million

  Exact { numerator: Integer.from_int(number.units), denominator: Integer.from_int(million) }
}

pub fn Exact.of_int(whole: Int) -> Exact {
  claim result.top() == whole and result.bottom() == 1

  Exact { numerator: Integer.from_int(whole), denominator: Integer.from_int(1) }
}

pub fn Exact.times(self, other: Exact) -> Exact {
  claim result.top() == @top() * other.top()
  claim result.bottom() == @bottom() * other.bottom()

  Exact {
    numerator: @numerator.mul(other.numerator),
    denominator: @denominator.mul(other.denominator),
  }
}

internal fn Exact.divided_by(self, count: Int) -> Exact {
  require count > 0
  claim result.top() == @top() and result.bottom() == @bottom() * count

  Exact { numerator: @numerator, denominator: @denominator.mul_int(count) }
}

pub fn Exact.minus(self, other: Exact) -> Exact {
  claim result.top() == @top() * other.bottom() - other.top() * @bottom()
  claim result.bottom() == @bottom() * other.bottom()

  Exact {
    numerator: @numerator.mul(other.denominator).sub(other.numerator.mul(@denominator)),
    denominator: @denominator.mul(other.denominator),
  }
}

// Returns this number as a percentage of `whole`, or none unless `whole` is positive.
pub fn Exact.percent_of(self, whole: Exact) -> Exact? {
  claim (result is none) == (whole.top() <= 0)
  claim if result is some(percent) {
    percent.top() == 100 * @top() * whole.bottom() and percent.bottom() == @bottom() * whole.top()
  }

  if whole.numerator.negative or whole.numerator.is_zero() { return none }
  Exact {
    numerator: @numerator.mul_int(100).mul(whole.denominator),
    denominator: @denominator.mul(whole.numerator),
  }
}

// Returns this number increased by a percentage.
pub fn Exact.plus_percent(self, percent: Number) -> Exact {
  claim result.top() == @top() * (100 * million + percent.units)
  claim result.bottom() == @bottom() * 100 * million

  Exact {
    numerator: @numerator.mul(Integer.from_int(percent.units).add_int(100 * million)),
    denominator: @denominator.mul_int(100 * million),
  }
}

// Returns -1, 0 or 1, as this number is less than, equal to or greater than `other`.
pub fn Exact.compare(self, other: Exact) -> Int {
  claim -1 <= result <= 1
  claim (result < 0) == @is_below(other)
  claim (result > 0) == other.is_below(self)

  @numerator.mul(other.denominator).compare(other.numerator.mul(@denominator))
}

// A decimal of any size, which prints with all its places. Its value is `steps` / 10^`places`.
pub data Rounded { steps: Integer, places: Places }

pub type Places = u8

// Whether this is the greatest decimal with its number of places that isn't above `exact`.
pub spec fn Rounded.is_floor_of(self, exact: Exact) -> Bool {
  scaled = exact.top() * big.power(10, @places)
  @steps.value() * exact.bottom() <= scaled < (@steps.value() + 1) * exact.bottom()
}

// Whether this is the least decimal with its number of places that isn't below `exact`.
pub spec fn Rounded.is_ceiling_of(self, exact: Exact) -> Bool {
  scaled = exact.top() * big.power(10, @places)
  (@steps.value() - 1) * exact.bottom() < scaled <= @steps.value() * exact.bottom()
}

// Rounds toward negative infinity.
pub fn Exact.round_down(self, places: Places) -> Rounded {
  claim result.places == places and result.is_floor_of(self)

  @round(places, :floor)
}

// Rounds toward positive infinity.
pub fn Exact.round_up(self, places: Places) -> Rounded {
  claim result.places == places and result.is_ceiling_of(self)

  @round(places, :ceiling)
}

fn Exact.round(self, places: Places, rounding: Round) -> Rounded {
  scaled = @numerator.mul(Integer.from_int(10).pow(places))
  steps = scaled.div_rounded(@denominator, rounding) else panic("a denominator is positive")
  Rounded { steps, places }
}

// Reads a decimal that has just this many places, as a number of its smallest steps.
internal spec fn steps_in(text: [u8], places: Places) -> Int? {
  if places == 0 { return parsed_int(text) }
  point = text.size - places - 1
  if point <= 0 or text[point] != '.' { return none }
  parsed_int(text[..point] + text[point + 1..])
}

Rounded is Shown {
  fn text(self) -> Text {
    claim steps_in(result, @places) == @steps.value()

    sign = if @steps.negative { "-" } else { "" }
    digits = @steps.magnitude.decimal().pad_start(Int(@places) + 1, '0')
    if @places == 0 { return "{sign}{digits}" }
    text = "{sign}{digits.first_bytes(digits.size - @places)}.{digits.last_bytes(@places)}"

    // Without its point, the text is the number of steps with leading zeros.
    spec point = text.size - @places - 1
    spec width = sign.size + @places + 1
    prove text[..point] + text[point + 1..] == sign.bytes + digits.bytes
    spec unpadded = decimal(@steps.magnitude.value())
    proof one_char_per_digit(unpadded)
    prove sign.bytes + digits.bytes == zero_padded(@steps.value(), width)
    text
  }
}

proof fn one_char_per_digit(digits: [u8]) {
  require every c in digits { '0' <= c <= '9' }
  claim digits.char_count() == digits.size

  if not digits.is_empty() { one_char_per_digit(digits[..digits.size - 1]) }
}
