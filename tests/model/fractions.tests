// The model's own exact arithmetic.

import big { Integer }
import sizing { Number, Places }

// The bottom is always positive.
pub data Fraction { top: Integer, bottom: Integer }

pub fn fraction(top: Int, bottom: Int = 1) -> Fraction {
  Fraction { top: Integer.from_int(top), bottom: Integer.from_int(bottom) }
}

pub fn fraction_of(number: Number) -> Fraction { fraction(number.units, 1_000_000) }

pub fn Fraction.times(self, other: Fraction) -> Fraction {
  Fraction { top: @top.mul(other.top), bottom: @bottom.mul(other.bottom) }
}

pub fn Fraction.plus(self, other: Fraction) -> Fraction {
  top = @top.mul(other.bottom).add(other.top.mul(@bottom))
  Fraction { top, bottom: @bottom.mul(other.bottom) }
}

pub fn Fraction.negated(self) -> Fraction { Fraction { top: @top.neg(), bottom: @bottom } }

pub fn Fraction.inverse(self) -> Fraction { Fraction { top: @bottom, bottom: @top } }

pub fn Fraction.is_below(self, other: Fraction) -> Bool { @plus(other.negated()).top.negative }

// Prints the number by long division. If that leaves something over, `up` says which way to go.
pub fn Fraction.shown(self, places: Places, up: Bool = false) -> Text {
  scale = Integer.from_int(10).pow(places)
  division = @top.mul(scale).div_rem_floor(@bottom) else panic("the bottom is positive")
  steps = division.quotient.add_int(Int(up and not division.remainder.is_zero()))
  var text = steps.abs().decimal().pad_start(Int(places) + 1, '0')
  if places > 0 { text.insert(text.size - places, ".") }
  if steps.negative { "-{text}" } else { text }
}

pub fn plain(number: Number) -> Text { fraction_of(number).shown(6).without_trailing_zeros() }
