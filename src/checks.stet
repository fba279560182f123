// Checks one demand against one option: a size, and a number of units of it.

import big
import ./numbers { Amount, Exact, million }
import ./tables { Situation, Table }

// Whether units in parallel add up, as pumps do for flow, or not, as for pressure.
pub type Load = on_each_unit | shared

pub data Demand {
  name: Text,
  // The name of the rating that has to cover it.
  rating: Text,
  amount: Amount,
  // With 25, the corrected rating has to be at least 1.25 times the amount.
  margin_percent: Amount = 0,
  load: Load = :on_each_unit,
}

// How one demand fares with one option. `required` is its amount with its margin.
pub data Check { demand: Text, required: Exact, outcome: Outcome }

pub type Outcome = rated(Rating) | disqualified(Fault)

pub data Rating {
  // One unit's rating in the catalog.
  nominal: Amount,
  // In the order of the tables.
  corrections: List<Correction>,
  // One unit's rating after those corrections.
  corrected: Exact,
  // What's set against the demand. For a shared load, that's the total of all the units.
  capacity: Exact,
}

pub data Correction { table: Text, factor: Amount }

// Why a size has no corrected rating. `inputs` lists what was looked up, as in "ambient = 65".
pub type Fault =
  | no_rating(Text)
  | outside_table(table: Text, inputs: Text)
  // A value that the table needs is missing, or is a label in place of a number or the reverse.
  | unusable_input(table: Text, inputs: Text)

// A fraction in a claim. Its bottom is always positive.
internal spec data Fraction { top: Int, bottom: Int }

spec fn is_exactly(number: Exact, fraction: Fraction) -> Bool {
  number.top() == fraction.top and number.bottom() == fraction.bottom
}

// Whether the size has the rating, and the situation is inside every table that corrects it.
internal spec fn can_be_rated(rating: Str, tables: [Table], situation: Situation) -> Bool {
  situation.size.ratings.has(rating) and every table in tables {
    if table.corrects.has(rating) { table.has_factor(situation) }
  }
}

// The size's rating, times the factor of every table that corrects it.
spec fn corrected_rating(rating: Str, tables: [Table], situation: Situation) -> Fraction {
  last = tables.last()
    else return Fraction { top: situation.size.ratings.get(rating)?.units else 0, bottom: million }

  before = corrected_rating(rating, tables[..tables.size - 1], situation)
  if not last.corrects.has(rating) { return before }
  Fraction { top: before.top * last.lowest_factor(situation), bottom: before.bottom * million }
}

spec fn Demand.capacity(self, tables: [Table], situation: Situation) -> Fraction {
  one = corrected_rating(@rating, tables, situation)
  if @load is :shared {
    Fraction { top: one.top * situation.units, bottom: one.bottom }
  } else {
    one
  }
}

spec fn Demand.required(self) -> Fraction {
  Fraction {
    top: @amount.units * (100 * million + @margin_percent.units),
    bottom: million * 100 * million,
  }
}

// What's required has an amount's six places, a margin's six, and two more for the percentage.
internal const required_places = 14

// Whether what's required can be written exactly with that many places.
internal spec fn Check.requires_a_decimal(self) -> Bool {
  @required.bottom() == big.power(10, required_places)
}

// What it means to meet a demand, in integers of unlimited size.
internal spec fn Demand.is_met(self, tables: [Table], situation: Situation) -> Bool {
  capacity = @capacity(tables, situation)
  can_be_rated(@rating, tables, situation)
    and capacity.top * @required().bottom >= @required().top * capacity.bottom
}

// Whether the corrections name just the tables that correct this rating, in order, with the factor
// that each one gives.
spec fn lists_factors(
  corrections: [Correction],
  rating: Str,
  tables: [Table],
  situation: Situation,
) -> Bool {
  correcting = tables.filter(table => table.corrects.has(rating))
  corrections.size == correcting.size and every at, table in correcting {
    corrections[at].table == table.name
      and corrections[at].factor.units == table.lowest_factor(situation)
  }
}

// What someone gets who multiplies out the listed numbers by hand.
spec fn product(nominal: Amount, corrections: [Correction]) -> Fraction {
  last = corrections.last() else return Fraction { top: nominal.units, bottom: 1_000_000 }
  before = product(nominal, corrections[..corrections.size - 1])
  Fraction { top: before.top * last.factor.units, bottom: before.bottom * 1_000_000 }
}

spec fn Rating.is_right(self, demand: Demand, tables: [Table], situation: Situation) -> Bool {
  can_be_rated(demand.rating, tables, situation)
    and situation.size.ratings.get(demand.rating) == @nominal
    and lists_factors(@corrections, demand.rating, tables, situation)
    and is_exactly(@corrected, product(@nominal, @corrections))
    and is_exactly(@corrected, corrected_rating(demand.rating, tables, situation))
    and is_exactly(@capacity, demand.capacity(tables, situation))
}

// Whether a fault is the first thing that stops the size from being rated.
spec fn Fault.is_right(self, rating: Str, tables: [Table], situation: Situation) -> Bool {
  match self {
    :no_rating(name) => name == rating and not situation.size.ratings.has(rating)
    :outside_table(name, _) | :unusable_input(name, _) => any at, table in tables {
      can_be_rated(rating, tables[..at], situation)
        and table.name == name
        and table.corrects.has(rating)
        and not table.has_factor(situation)
        and table.is_decided(situation) == (self is :outside_table(_, _))
    }
  }
}

// Whether a check's names, numbers and reason are the right ones for this demand and situation.
internal spec fn Check.is_right(
  self,
  demand: Demand,
  tables: [Table],
  situation: Situation,
) -> Bool {
  @demand == demand.name and is_exactly(@required, demand.required()) and match @outcome {
    :rated(rating) => rating.is_right(demand, tables, situation)
    :disqualified(fault) => not can_be_rated(demand.rating, tables, situation)
      and fault.is_right(demand.rating, tables, situation)
  }
}

internal fn Demand.check(self, tables: [Table], situation: Situation) -> Check {
  claim result.is_right(self, tables, situation) and result.requires_a_decimal()
  claim result.passes() == @is_met(tables, situation)
  claim if result.outcome is :rated(_) and result.required.top() <= 0 { result.passes() }

  required = Exact.of(@amount).plus_percent(@margin_percent)
  Check { demand: @name, required, outcome: @rate(tables, situation) }
}

fn Demand.rate(self, tables: [Table], situation: Situation) -> Outcome {
  claim (result is :rated(_)) == can_be_rated(@rating, tables, situation)
  claim if result is :rated(rating) { rating.capacity.top() >= 0 }
  claim if result is :rated(rating) { rating.is_right(self, tables, situation) }
  claim if result is :disqualified(fault) { fault.is_right(@rating, tables, situation) }

  nominal = situation.size.ratings.get(@rating) else return :disqualified(:no_rating(@rating))
  var corrections = List<Correction>(), corrected = Exact.of(nominal)
  for at, table in tables {
    invariant can_be_rated(@rating, tables[..at], situation) and corrected.top() >= 0
    invariant is_exactly(corrected, corrected_rating(@rating, tables[..at], situation))
    invariant is_exactly(corrected, product(nominal, corrections))
    invariant lists_factors(corrections, @rating, tables[..at], situation)

    if not table.corrects.has(@rating) { continue }
    factor = match table.look_up(situation, :lower) {
      :factor(found) => found
      :outside => return :disqualified(:outside_table(table.name, table.inputs(situation)))
      :undecided => return :disqualified(:unusable_input(table.name, table.inputs(situation)))
    }

    corrections.push(Correction { table: table.name, factor })
    corrected = corrected.times(Exact.of(factor))
  }

  sharing_units = match @load {
    :on_each_unit => 1
    :shared => situation.units
  }

  capacity = corrected.times(Exact.of_int(sharing_units))
  :rated(Rating { nominal, corrections, corrected, capacity })
}

// A capacity that's exactly what's required passes.
pub fn Check.passes(self) -> Bool {
  // Other claims call this and `headroom_percent`, and hold only where those return.
  claim never panics except ["deep recursion"]
  claim terminates

  @outcome is :rated(rating) and rating.capacity.compare(@required) >= 0
}

// Returns the capacity minus what's required, which is negative if the check fails. Returns none if
// the size was disqualified.
pub fn Check.spare(self) -> Exact? {
  claim (result is not none) == (@outcome is :rated(_))
  claim if result is some(spare) and @outcome is :rated(rating) {
    spare.bottom() == rating.capacity.bottom() * @required.bottom()
      and spare.top()
        == rating.capacity.top() * @required.bottom() - @required.top() * rating.capacity.bottom()
  }

  :rated(rating) = @outcome else return none
  rating.capacity.minus(@required)
}

// Returns what's spare as a percentage of what's required, so it's on top of the margin. Returns
// none if the size was disqualified, or if nothing is required.
pub fn Check.headroom_percent(self) -> Exact? {
  claim never panics except ["deep recursion"]
  claim terminates
  claim (result is not none) == (@outcome is :rated(_) and @required.top() > 0)
  claim if result is some(headroom) { (headroom.top() >= 0) == @passes() }

  // That is, headroom = 100 * (capacity / required - 1).
  claim if result is some(headroom) and @outcome is :rated(rating) {
    (headroom.top() + 100 * headroom.bottom()) * rating.capacity.bottom() * @required.top()
      == 100 * rating.capacity.top() * @required.bottom() * headroom.bottom()
  }

  (try @spare()).percent_of(@required)
}
