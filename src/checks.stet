// What a caller reads of how one demand fared with one option.

part check_spec

import ./numbers { Amount, Exact, million }

// How one demand fares with one option. It passes if its capacity covers what's required. For a
// limit, the amount is the capacity, and what the option comes to is what's required.
pub data Check {
  demand: Text,
  // This includes the margin. It's zero for a limit that disqualified the size, so `comes_to` is
  // the safer way to read a limit's.
  required: Exact,
  outcome: Outcome,
  // The most that's allowed, or none unless the demand is a limit.
  limit: Amount? = none,
  // Whether the outcome and figures are for one unit fewer than are installed.
  has_one_unit_out: Bool = false,
}

pub type Outcome = rated(Rating) | disqualified(Fault)

pub data Rating {
  // One unit's rating in the catalog.
  nominal: Amount,
  // This is 1 unless the demand is a limit.
  multiplier: Amount = 1,
  // In the order of the tables.
  corrections: List<Correction>,
  // One unit's rating after the multiplier and those corrections.
  corrected: Exact,
  // What's set against what's required. For a shared load, that's the total of all the units, and
  // for a limit it's the amount.
  capacity: Exact,
}

pub data Correction { table: Text, factor: Amount }

// Why a size has no corrected rating. `inputs` lists what was looked up, as in "ambient = 65".
pub type Fault =
  | no_rating(Text)
  | outside_table(table: Text, inputs: Text)
  // A value that the table needs is missing, or is a label in place of a number or the reverse.
  | unusable_input(table: Text, inputs: Text)

// A capacity that's exactly what's required passes.
pub fn Check.passes(self) -> Bool {
  // Other claims call this and `headroom_percent`, and hold only where those return.
  claim never panics except ["deep recursion"]
  claim terminates
  claim result == is_enough(@room())

  @outcome is :rated(rating) and rating.capacity.compare(@required) >= 0
}

// Returns what the option comes to, with its margin. Returns none unless the demand is a limit, or
// if the size was disqualified.
pub fn Check.comes_to(self) -> Exact? {
  claim (result is not none) == (@limit is not none and @outcome is :rated(_))
  claim if result is some(figure) { identical(figure, @required) }

  if @limit is not none and @outcome is :rated(_) { @required } else { none }
}

// Returns the capacity minus what's required, which is negative if the check fails. Returns none if
// the size was disqualified.
pub fn Check.spare(self) -> Exact? {
  claim if result is some(spare) { @room()?.spare == fraction_of(spare) }
  claim (result is not none) == (@outcome is :rated(_))
  claim if result is some(spare) and @outcome is :rated(rating) {
    spare.bottom() == rating.capacity.bottom() * @required.bottom()
      and spare.top()
        == rating.capacity.top() * @required.bottom() - @required.top() * rating.capacity.bottom()
  }

  :rated(rating) = @outcome else return none
  rating.capacity.minus(@required)
}

// Returns what's spare as a percentage of what's required, so it's on top of the margin. Returns
// none if the size was disqualified, or if nothing is required.
pub fn Check.headroom_percent(self) -> Exact? {
  claim never panics except ["deep recursion"]
  claim terminates
  claim (result is not none) == (@outcome is :rated(_) and @required.top() > 0)
  claim if result is some(headroom) { (headroom.top() >= 0) == @passes() }
  claim if result is some(headroom) {
    @room()?.headroom == fraction_of(headroom)
  } else {
    @room()?.headroom is none
  }

  // That is, headroom = 100 * (capacity / required - 1).
  claim if result is some(headroom) and @outcome is :rated(rating) {
    (headroom.top() + 100 * headroom.bottom()) * rating.capacity.bottom() * @required.top()
      == 100 * rating.capacity.top() * @required.bottom() * headroom.bottom()
  }

  (try @spare()).percent_of(@required)
}
