// Checks one demand against one option: a size, and a number of units of it.

import big
import ./catalog { Units }
import ./numbers { Amount, Exact, million }
import ./tables { Situation, Table, Worse }

// Whether units in parallel add up, as pumps do for flow, or not, as for pressure.
pub type Load = on_each_unit | shared

pub data Demand {
  name: Text,
  // The name of the rating that has to cover it.
  rating: Text,
  amount: Amount,
  // With 25, the corrected rating has to be at least 1.25 times the amount.
  margin_percent: Amount = 0,
  load: Load = :on_each_unit,
  // This is none unless the demand is an upper limit, which `Limit.as_demand` makes.
  limit: LimitTerms? = none,
}

// How the figures of units in parallel combine, for a limit.
pub type InParallel =
  | on_each_unit
  | divides  // As a voltage drop does.
  | adds_up  // As power does.

// An upper limit. It's written as a record of its own, so that it can't be given a load, nor a
// plain demand a multiplier.
pub data Limit {
  name: Text,
  // The name of the rating that it reads.
  rating: Text,
  // The most that's allowed.
  amount: Amount,
  // What the rating is multiplied by, such as amps times kilometers.
  multiplier: Amount = 1,
  // With 25, the option comes to 1.25 times its combined figure.
  margin_percent: Amount = 0,
  in_parallel: InParallel,
}

// The settings that only a limit has.
pub data LimitTerms { multiplier: Amount, in_parallel: InParallel }

// Returns this limit as a demand, to go among a request's others.
pub fn Limit.as_demand(self) -> Demand {
  claim result.name == @name and result.rating == @rating and result.amount == @amount
  claim result.margin_percent == @margin_percent and result.load is not :shared
  claim result.limit is some(terms)
    and terms.multiplier == @multiplier
    and terms.in_parallel == @in_parallel

  limit = LimitTerms { multiplier: @multiplier, in_parallel: @in_parallel }
  Demand { name: @name, rating: @rating, amount: @amount, margin_percent: @margin_percent, limit }
}

// How one demand fares with one option. It passes if its capacity covers what's required. For a
// limit, the amount is the capacity, and what the option comes to is what's required.
pub data Check {
  demand: Text,
  // This includes the margin. It's zero for a limit that disqualified the size, so `comes_to` is
  // the safer way to read a limit's.
  required: Exact,
  outcome: Outcome,
  // The most that's allowed, or none unless the demand is a limit.
  limit: Amount? = none,
  // Whether the outcome and figures are for one unit fewer than are installed.
  has_one_unit_out: Bool = false,
}

pub type Outcome = rated(Rating) | disqualified(Fault)

pub data Rating {
  // One unit's rating in the catalog.
  nominal: Amount,
  // This is 1 unless the demand is a limit.
  multiplier: Amount = 1,
  // In the order of the tables.
  corrections: List<Correction>,
  // One unit's rating after the multiplier and those corrections.
  corrected: Exact,
  // What's set against what's required. For a shared load, that's the total of all the units, and
  // for a limit it's the amount.
  capacity: Exact,
}

pub data Correction { table: Text, factor: Amount }

// Why a size has no corrected rating. `inputs` lists what was looked up, as in "ambient = 65".
pub type Fault =
  | no_rating(Text)
  | outside_table(table: Text, inputs: Text)
  // A value that the table needs is missing, or is a label in place of a number or the reverse.
  | unusable_input(table: Text, inputs: Text)

// A fraction in a claim. Its bottom is always positive.
internal spec data Fraction { top: Int, bottom: Int }

spec fn is_exactly(number: Exact, fraction: Fraction) -> Bool {
  number.top() == fraction.top and number.bottom() == fraction.bottom
}

spec fn fraction_of(number: Exact) -> Fraction {
  Fraction { top: number.top(), bottom: number.bottom() }
}

// Whether the size has the rating, and the situation is inside every table that corrects it.
internal spec fn can_be_rated(rating: Str, tables: [Table], situation: Situation) -> Bool {
  situation.size.ratings.has(rating) and every table in tables {
    if table.corrects.has(rating) { table.has_factor(situation) }
  }
}

// The factor that counts for this demand, of a table's rows that apply.
spec fn Demand.factor_in(self, table: Table, situation: Situation) -> Int {
  if @limit is none { table.lowest_factor(situation) } else { table.highest_factor(situation) }
}

// A rating in millionths, times a limit's multiplier.
spec fn Demand.multiplied(self, rating: Int) -> Fraction {
  terms = @limit else return Fraction { top: rating, bottom: million }
  Fraction { top: rating * terms.multiplier.units, bottom: million * million }
}

// The size's rating, times any multiplier, and the factor of every table that corrects it.
spec fn Demand.corrected(self, tables: [Table], situation: Situation) -> Fraction {
  claim result.bottom > 0

  last = tables.last() else return @multiplied(situation.size.ratings.get(@rating)?.units else 0)
  before = @corrected(tables[..tables.size - 1], situation)
  if not last.corrects.has(@rating) { return before }
  Fraction { top: before.top * @factor_in(last, situation), bottom: before.bottom * million }
}

// That figure for all the units together.
spec fn Demand.combined(self, tables: [Table], situation: Situation) -> Fraction {
  one = @corrected(tables, situation)
  total = Fraction { top: one.top * situation.units, bottom: one.bottom }
  terms = @limit else return if @load is :shared { total } else { one }
  match terms.in_parallel {
    :on_each_unit => one
    :divides => Fraction { top: one.top, bottom: one.bottom * situation.units }
    :adds_up => total
  }
}

spec fn Demand.with_margin(self, figure: Fraction) -> Fraction {
  Fraction {
    top: figure.top * (100 * million + @margin_percent.units),
    bottom: figure.bottom * 100 * million,
  }
}

spec fn Demand.exact_amount(self) -> Fraction { Fraction { top: @amount.units, bottom: million } }

spec fn Demand.capacity(self, tables: [Table], situation: Situation) -> Fraction {
  if @limit is none { @combined(tables, situation) } else { @exact_amount() }
}

spec fn Demand.required(self, tables: [Table], situation: Situation) -> Fraction {
  if @limit is none { return @with_margin(@exact_amount()) }
  if not can_be_rated(@rating, tables, situation) { return Fraction { top: 0, bottom: 1 } }
  @with_margin(@combined(tables, situation))
}

// What a plain demand requires has an amount's six places, a margin's six, and two more for the
// percentage.
internal const required_places = 14

// A limit's capacity is just an amount.
internal const limit_places = 6

// Whether the side of a check that the caller gave can be written exactly with that many places.
internal spec fn Check.has_a_decimal_side(self) -> Bool {
  if @limit is none { return @required.bottom() == big.power(10, required_places) }
  :rated(rating) = @outcome else return true
  rating.capacity.bottom() == big.power(10, limit_places)
}

spec fn is_at_most(low: Fraction, high: Fraction) -> Bool {
  low.top * high.bottom <= high.top * low.bottom
}

// What it means to meet a demand, in integers of unlimited size.
internal spec fn Demand.is_met(self, tables: [Table], situation: Situation) -> Bool {
  can_be_rated(@rating, tables, situation)
    and if @limit is none {
      is_at_most(@with_margin(@exact_amount()), @combined(tables, situation))
    } else {
      is_at_most(@with_margin(@combined(tables, situation)), @exact_amount())
    }
}

// What a demand has to spare, and its headroom if anything is required. Where a size is
// disqualified, there's no Room, which is less than any.
internal spec data Room { spare: Fraction, headroom: Fraction? }

spec fn room_between(has: Fraction, needs: Fraction) -> Room {
  opaque

  spare = Fraction {
    top: has.top * needs.bottom - needs.top * has.bottom,
    bottom: has.bottom * needs.bottom,
  }

  percent = Fraction { top: 100 * spare.top * needs.bottom, bottom: spare.bottom * needs.top }
  Room { spare, headroom: if needs.top > 0 { percent } else { none } }
}

// The room that a demand really has.
internal spec fn Demand.room(self, tables: [Table], situation: Situation) -> Room? {
  opaque

  claim if result is some(room) and room.headroom is some(percent) { percent.bottom > 0 }

  if not can_be_rated(@rating, tables, situation) { return none }
  room_between(@capacity(tables, situation), @required(tables, situation))
}

// The room that a check shows.
internal spec fn Check.room(self) -> Room? {
  :rated(rating) = @outcome else return none
  room_between(fraction_of(rating.capacity), fraction_of(@required))
}

internal spec fn has_less_spare(room: Room?, other: Room?) -> Bool {
  opaque

  others = other else return false
  own = room else return true
  not is_at_most(others.spare, own.spare)
}

// Where nothing is required, there's the most headroom.
internal spec fn has_less_headroom(room: Room?, other: Room?) -> Bool {
  opaque

  others = other else return false
  own = room else return true
  percent = own.headroom else return false
  other_percent = others.headroom else return true
  not is_at_most(other_percent, percent)
}

// Whether the corrections name just the tables that correct the demand's rating, in order, with the
// factor that each one gives.
spec fn lists_factors(
  corrections: [Correction],
  demand: Demand,
  tables: [Table],
  situation: Situation,
) -> Bool {
  correcting = tables.filter(table => table.corrects.has(demand.rating))
  corrections.size == correcting.size and every at, table in correcting {
    corrections[at].table == table.name
      and corrections[at].factor.units == demand.factor_in(table, situation)
  }
}

// What someone gets who multiplies out the listed numbers by hand.
spec fn product(first: Fraction, corrections: [Correction]) -> Fraction {
  last = corrections.last() else return first
  before = product(first, corrections[..corrections.size - 1])
  Fraction { top: before.top * last.factor.units, bottom: before.bottom * 1_000_000 }
}

spec fn Rating.is_right(self, demand: Demand, tables: [Table], situation: Situation) -> Bool {
  can_be_rated(demand.rating, tables, situation)
    and situation.size.ratings.get(demand.rating) == @nominal
    and @multiplier.units == (demand.limit?.multiplier.units else million)
    and lists_factors(@corrections, demand, tables, situation)
    and is_exactly(@corrected, product(demand.multiplied(@nominal.units), @corrections))
    and is_exactly(@corrected, demand.corrected(tables, situation))
    and is_exactly(@capacity, demand.capacity(tables, situation))
}

// Whether a fault is the first thing that stops the size from being rated.
spec fn Fault.is_right(self, rating: Str, tables: [Table], situation: Situation) -> Bool {
  match self {
    :no_rating(name) => name == rating and not situation.size.ratings.has(rating)
    :outside_table(name, _) | :unusable_input(name, _) => any at, table in tables {
      can_be_rated(rating, tables[..at], situation)
        and table.name == name
        and table.corrects.has(rating)
        and not table.has_factor(situation)
        and table.is_decided(situation) == (self is :outside_table(_, _))
    }
  }
}

// Whether a check's names, numbers and reason are the right ones for this demand and situation.
internal spec fn Check.is_right(
  self,
  demand: Demand,
  tables: [Table],
  situation: Situation,
) -> Bool {
  @demand == demand.name
    and (if demand.limit is none { @limit is none } else { @limit == demand.amount })
    and is_exactly(@required, demand.required(tables, situation))
    and match @outcome {
      :rated(rating) => rating.is_right(demand, tables, situation)
      :disqualified(fault) => not can_be_rated(demand.rating, tables, situation)
        and fault.is_right(demand.rating, tables, situation)
    }
}

// The situation counts just the units that run, so not one that's out.
internal fn Demand.check(
  self,
  tables: [Table],
  situation: Situation,
  has_one_unit_out: Bool = false,
) -> Check {
  claim result.has_one_unit_out == has_one_unit_out
  claim result.is_right(self, tables, situation) and result.has_a_decimal_side()
  claim result.passes() == @is_met(tables, situation)
  claim if result.outcome is :rated(_) and result.required.top() <= 0 { result.passes() }
  claim result.room() == @room(tables, situation)

  // Whatever the margin, units that pass never really go over a limit: not one alone, unless they
  // divide its figure, and not their total, if it adds up.
  claim if result.passes() and @limit is some(terms) and result.outcome is :rated(rating) {
    one = rating.corrected.top() * million
    most = @amount.units * rating.corrected.bottom()
    one <= most * situation.units
      and (terms.in_parallel is :divides or one <= most)
      and (terms.in_parallel is not :adds_up or one * situation.units <= most)
  }

  outcome = @rate(tables, situation)
  terms = @limit else {
    required = Exact.of(@amount).plus_percent(@margin_percent)
    return Check { demand: @name, required, outcome, has_one_unit_out }
  }

  comes_to = match outcome {
    :rated(rating) =>
      terms.in_parallel.combine(rating.corrected, situation.units).plus_percent(@margin_percent)
    :disqualified(_) => Exact.of_int(0)
  }

  Check { demand: @name, required: comes_to, outcome, limit: @amount, has_one_unit_out }
}

// Whether a check is right for whichever leaves less to spare, one unit out or all running, and
// says which that is. A tie goes to one unit out.
internal spec fn Check.is_the_worse(self, demand: Demand, tables: [Table], all: Situation) -> Bool {
  all.units > 1
    and @has_one_unit_out
      == not has_less_spare(demand.room(tables, all), demand.room(tables, all.less_one_unit()))
    and if @has_one_unit_out {
      @is_right(demand, tables, all.less_one_unit())
    } else {
      @is_right(demand, tables, all)
    }
}

// From day to day every unit runs, and one more can do harm. It can take a total over its limit,
// crowd the others, or put them outside a table.
internal fn Demand.check_both_ways(self, tables: [Table], all: Situation) -> Check {
  require all.units > 1
  proved require every table in tables { table.has_whole_rows() }
  claim never panics except ["deep recursion"]
  claim result.is_the_worse(self, tables, all) and result.has_a_decimal_side()
  claim result.passes() == (@is_met(tables, all) and @is_met(tables, all.less_one_unit()))
  claim every room in [@room(tables, all), @room(tables, all.less_one_unit())] {
    not has_less_spare(room, result.room()) and not has_less_headroom(room, result.room())
  }

  one_out = @check(tables, all.less_one_unit(), has_one_unit_out: true)
  all_running = @check(tables, all)
  if all_running.spares_less(one_out) {
    proof spare_decides(all_running, one_out)
    all_running
  } else {
    proof spare_decides(one_out, all_running)
    one_out
  }
}

fn InParallel.combine(self, one: Exact, units: Units) -> Exact {
  match self {
    :on_each_unit => one
    :divides => one.divided_by(units)
    :adds_up => one.times(Exact.of_int(units))
  }
}

fn Demand.rate(self, tables: [Table], situation: Situation) -> Outcome {
  claim (result is :rated(_)) == can_be_rated(@rating, tables, situation)
  claim if result is :rated(rating) { rating.capacity.top() >= 0 }
  claim if result is :rated(rating) { rating.is_right(self, tables, situation) }
  claim if result is :disqualified(fault) { fault.is_right(@rating, tables, situation) }

  nominal = situation.size.ratings.get(@rating) else return :disqualified(:no_rating(@rating))
  var corrections = List<Correction>(), corrected = Exact.of(nominal)
  if @limit is some(terms) { corrected = corrected.times(Exact.of(terms.multiplier)) }

  worse: Worse = if @limit is none { :lower } else { :higher }
  for at, table in tables {
    invariant can_be_rated(@rating, tables[..at], situation) and corrected.top() >= 0
    invariant is_exactly(corrected, @corrected(tables[..at], situation))
    invariant is_exactly(corrected, product(@multiplied(nominal.units), corrections))
    invariant lists_factors(corrections, self, tables[..at], situation)

    if not table.corrects.has(@rating) { continue }
    factor = match table.look_up(situation, worse) {
      :factor(found) => found
      :outside => return :disqualified(:outside_table(table.name, table.inputs(situation)))
      :undecided => return :disqualified(:unusable_input(table.name, table.inputs(situation)))
    }

    corrections.push(Correction { table: table.name, factor })
    corrected = corrected.times(Exact.of(factor))
  }

  if @limit is some(terms) {
    capacity = Exact.of(@amount)
    return :rated(Rating {
      nominal,
      multiplier: terms.multiplier,
      corrections,
      corrected,
      capacity,
    })
  }

  sharing_units = match @load {
    :on_each_unit => 1
    :shared => situation.units
  }

  capacity = corrected.times(Exact.of_int(sharing_units))
  :rated(Rating { nominal, corrections, corrected, capacity })
}

// A capacity that's exactly what's required passes.
pub fn Check.passes(self) -> Bool {
  // Other claims call this and `headroom_percent`, and hold only where those return.
  claim never panics except ["deep recursion"]
  claim terminates

  @outcome is :rated(rating) and rating.capacity.compare(@required) >= 0
}

// Returns what the option comes to, with its margin. Returns none unless the demand is a limit, or
// if the size was disqualified.
pub fn Check.comes_to(self) -> Exact? {
  claim (result is not none) == (@limit is not none and @outcome is :rated(_))
  claim if result is some(figure) { identical(figure, @required) }

  if @limit is not none and @outcome is :rated(_) { @required } else { none }
}

// Returns the capacity minus what's required, which is negative if the check fails. Returns none if
// the size was disqualified.
pub fn Check.spare(self) -> Exact? {
  claim if result is some(spare) { @room()?.spare == fraction_of(spare) }
  claim (result is not none) == (@outcome is :rated(_))
  claim if result is some(spare) and @outcome is :rated(rating) {
    spare.bottom() == rating.capacity.bottom() * @required.bottom()
      and spare.top()
        == rating.capacity.top() * @required.bottom() - @required.top() * rating.capacity.bottom()
  }

  :rated(rating) = @outcome else return none
  rating.capacity.minus(@required)
}

// A disqualification has the least to spare. Headroom couldn't stand in for what's spare, since a
// demand of zero has none, and any excess over a limit of zero is -100%.
fn Check.spares_less(self, other: Check) -> Bool {
  claim result == has_less_spare(@room(), other.room())

  others = other.spare() else return false
  own = @spare() else return true
  own.compare(others) < 0
}

// Returns what's spare as a percentage of what's required, so it's on top of the margin. Returns
// none if the size was disqualified, or if nothing is required.
pub fn Check.headroom_percent(self) -> Exact? {
  claim never panics except ["deep recursion"]
  claim terminates
  claim (result is not none) == (@outcome is :rated(_) and @required.top() > 0)
  claim if result is some(headroom) { (headroom.top() >= 0) == @passes() }
  claim if result is some(headroom) {
    @room()?.headroom == fraction_of(headroom)
  } else {
    @room()?.headroom is none
  }

  // That is, headroom = 100 * (capacity / required - 1).
  claim if result is some(headroom) and @outcome is :rated(rating) {
    (headroom.top() + 100 * headroom.bottom()) * rating.capacity.bottom() * @required.top()
      == 100 * rating.capacity.top() * @required.bottom() * headroom.bottom()
  }

  (try @spare()).percent_of(@required)
}

// Of two checks of one demand, the one that has no more to spare passes only if the other does, and
// has no more headroom.
proof fn spare_decides(low: Check, high: Check) {
  require if low.outcome is :rated(own) and high.outcome is :rated(others) {
    fraction_of(low.required) == fraction_of(high.required)
      or (fraction_of(own.capacity) == fraction_of(others.capacity) and own.capacity.top() >= 0)
  }

  require not has_less_spare(high.room(), low.room())
  claim if low.passes() { high.passes() }
  claim not has_less_headroom(high.room(), low.room())

  :rated(own) = low.outcome else return
  :rated(others) = high.outcome else return
  headroom_follows_spare(
    fraction_of(own.capacity),
    fraction_of(low.required),
    fraction_of(others.capacity),
    fraction_of(high.required),
  )
}

proof fn headroom_follows_spare(
  has: Fraction,
  needs: Fraction,
  other_has: Fraction,
  other_needs: Fraction,
) {
  spec low = room_between(has, needs)
  spec high = room_between(other_has, other_needs)

  require has.bottom > 0, needs.bottom > 0, other_has.bottom > 0, other_needs.bottom > 0
  require needs == other_needs or (has == other_has and has.top >= 0)
  require not has_less_spare(high, low)

  claim if is_at_most(needs, has) { is_at_most(other_needs, other_has) }
  claim not has_less_headroom(high, low)

  scaling_keeps_order(0, low.spare.top, high.spare.bottom)
  scaling_keeps_order(0, high.spare.top, low.spare.bottom)
  if other_needs.top <= 0 { return }
  if needs == other_needs {
    mul_monotonic(
      low.spare.top * high.spare.bottom,
      high.spare.top * low.spare.bottom,
      100 * needs.bottom * needs.top,
    )
  } else {
    less = other_needs.top * needs.bottom
    more = needs.top * other_needs.bottom
    scaling_keeps_order(less, more, has.bottom * has.bottom)
    mul_monotonic(less, more, 100 * has.top * has.bottom * needs.bottom * other_needs.bottom)
  }
}
