// Works out how one demand fares with a number of units of one size.

import ./catalog { Units }
import ./checks { Check, Correction, Fault, Outcome, Rating, lists_factors, product }
import ./demands { Demand, InParallel, can_be_rated }
import ./figures { has_a_decimal_side }
import ./fractions { is_exactly }
import ./numbers { Amount, Exact, million }
import ./room { headroom_shows_shortfall }
import ./tables { Situation, Table, Worse }

// The situation counts just the units that run. If one is out, it's for the caller to say so.
internal fn check_demand(demand: Demand, tables: [Table], situation: Situation) -> Check {
  claim not result.has_one_unit_out
  claim result.is_right(demand, tables, situation) and has_a_decimal_side(result)
  claim result.passes() == demand.is_met(tables, situation)
  claim if result.outcome is :rated(_) and result.required.top() <= 0 { result.passes() }
  claim result.room() == demand.room(tables, situation)
  claim headroom_shows_shortfall(result.room())

  // Whatever the margin, units that pass never really go over a limit: not one alone, unless they
  // divide its figure, and not their total, if it adds up.
  claim if result.passes() and demand.limit is some(terms) and result.outcome is :rated(rating) {
    one = rating.corrected.top() * million
    most = demand.amount.units * rating.corrected.bottom()
    one <= most * situation.units
      and (terms.in_parallel is :divides or one <= most)
      and (terms.in_parallel is not :adds_up or one * situation.units <= most)
  }

  match demand.limit {
    none => check_minimum(demand, tables, situation)
    some(terms) => check_limit(demand, terms.in_parallel, tables, situation)
  }
}

// The units' combined figure is the capacity, and the amount with its margin is what's required.
fn check_minimum(demand: Demand, tables: [Table], situation: Situation) -> Check {
  required = Exact.of(demand.amount).plus_percent(demand.margin_percent)
  one = rate_one_unit(demand, tables, situation) catch fault {
    return Check { demand: demand.name, required, outcome: :disqualified(fault) }
  }

  in_parallel: InParallel = if demand.load is :shared { :adds_up } else { :on_each_unit }
  capacity = combine(one.corrected, situation.units, in_parallel)
  Check { demand: demand.name, required, outcome: one.with_capacity(capacity) }
}

// The amount is the capacity, and the units' combined figure with its margin is what's required.
fn check_limit(
  demand: Demand,
  in_parallel: InParallel,
  tables: [Table],
  situation: Situation,
) -> Check {
  limit = demand.amount
  one = rate_one_unit(demand, tables, situation) catch fault {
    return Check {
      demand: demand.name,
      required: Exact.of_int(0),
      outcome: :disqualified(fault),
      limit,
    }
  }

  required =
    combine(one.corrected, situation.units, in_parallel).plus_percent(demand.margin_percent)
  Check { demand: demand.name, required, outcome: one.with_capacity(Exact.of(limit)), limit }
}

fn combine(one: Exact, units: Units, in_parallel: InParallel) -> Exact {
  match in_parallel {
    :on_each_unit => one
    :divides => one.divided_by(units)
    :adds_up => one.times(Exact.of_int(units))
  }
}

// The part of a `Rating` that's about one unit.
data OneUnit {
  nominal: Amount,
  multiplier: Amount,
  corrections: List<Correction>,
  corrected: Exact,
}

fn OneUnit.with_capacity(take self, capacity: Exact) -> Outcome {
  OneUnit { nominal, multiplier, corrections, corrected } = take self
  :rated(Rating { nominal, multiplier, corrections, corrected, capacity })
}

// Fails with the first thing that disqualifies the size.
fn rate_one_unit(demand: Demand, tables: [Table], situation: Situation) -> OneUnit fails Fault {
  claim succeeds == can_be_rated(demand.rating, tables, situation)
  claim if fails fault { fault.is_right(demand.rating, tables, situation) }
  claim if succeeds {
    situation.size.ratings.get(demand.rating) == result.nominal
      and result.multiplier.units == (demand.limit?.multiplier.units else million)
      and lists_factors(result.corrections, demand, tables, situation)
      and is_exactly(
        result.corrected,
        product(demand.multiplied(result.nominal.units), result.corrections),
      )
      and is_exactly(result.corrected, demand.corrected(tables, situation))
      and result.corrected.top() >= 0
  }

  nominal = situation.size.ratings.get(demand.rating) else fail :no_rating(demand.rating)
  var corrected = Exact.of(nominal), multiplier: Amount = 1, worse: Worse = :lower
  if demand.limit is some(terms) {
    multiplier = terms.multiplier
    corrected = corrected.times(Exact.of(multiplier))
    worse = :higher
  }

  var corrections = List<Correction>()
  for at, table in tables {
    invariant can_be_rated(demand.rating, tables[..at], situation) and corrected.top() >= 0
    invariant is_exactly(corrected, demand.corrected(tables[..at], situation))
    invariant is_exactly(corrected, product(demand.multiplied(nominal.units), corrections))
    invariant lists_factors(corrections, demand, tables[..at], situation)

    if not table.corrects.has(demand.rating) { continue }
    factor = match table.look_up(situation, worse) {
      :factor(found) => found
      :outside => fail :outside_table(table.name, table.inputs(situation))
      :undecided => fail :unusable_input(table.name, table.inputs(situation))
    }

    corrections.push(Correction { table: table.name, factor })
    corrected = corrected.times(Exact.of(factor))
  }

  OneUnit { nominal, multiplier, corrections, corrected }
}
