// The fractions that claims work in. Their integers are of unlimited size, and none of this runs.

import ./numbers { Exact }

// A fraction in a claim. Its bottom is always positive.
internal spec data Fraction { top: Int, bottom: Int }

internal spec fn fraction_of(number: Exact) -> Fraction {
  Fraction { top: number.top(), bottom: number.bottom() }
}

internal spec fn is_exactly(number: Exact, fraction: Fraction) -> Bool {
  number.top() == fraction.top and number.bottom() == fraction.bottom
}

internal spec fn is_at_most(low: Fraction, high: Fraction) -> Bool {
  low.top * high.bottom <= high.top * low.bottom
}
