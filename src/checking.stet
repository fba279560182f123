// Works out how one demand fares with a number of units of one size.

import ./catalog { Units }
import ./checks { Check, Correction, Outcome, Rating, lists_factors, product }
import ./demands { Demand, InParallel, can_be_rated }
import ./figures { has_a_decimal_side }
import ./fractions { is_exactly }
import ./numbers { Exact, million }
import ./tables { Situation, Table, Worse }

// The situation counts just the units that run, so not one that's out.
internal fn check_demand(
  demand: Demand,
  tables: [Table],
  situation: Situation,
  has_one_unit_out: Bool = false,
) -> Check {
  claim result.has_one_unit_out == has_one_unit_out
  claim result.is_right(demand, tables, situation) and has_a_decimal_side(result)
  claim result.passes() == demand.is_met(tables, situation)
  claim if result.outcome is :rated(_) and result.required.top() <= 0 { result.passes() }
  claim result.room() == demand.room(tables, situation)

  // Whatever the margin, units that pass never really go over a limit: not one alone, unless they
  // divide its figure, and not their total, if it adds up.
  claim if result.passes() and demand.limit is some(terms) and result.outcome is :rated(rating) {
    one = rating.corrected.top() * million
    most = demand.amount.units * rating.corrected.bottom()
    one <= most * situation.units
      and (terms.in_parallel is :divides or one <= most)
      and (terms.in_parallel is not :adds_up or one * situation.units <= most)
  }

  outcome = rate(demand, tables, situation)
  terms = demand.limit else {
    required = Exact.of(demand.amount).plus_percent(demand.margin_percent)
    return Check { demand: demand.name, required, outcome, has_one_unit_out }
  }

  comes_to = match outcome {
    :rated(rating) => combine(terms.in_parallel, rating.corrected, situation.units)
      .plus_percent(demand.margin_percent)
    :disqualified(_) => Exact.of_int(0)
  }

  Check { demand: demand.name, required: comes_to, outcome, limit: demand.amount, has_one_unit_out }
}

fn rate(demand: Demand, tables: [Table], situation: Situation) -> Outcome {
  claim (result is :rated(_)) == can_be_rated(demand.rating, tables, situation)
  claim if result is :rated(rating) { rating.capacity.top() >= 0 }
  claim if result is :rated(rating) { rating.is_right(demand, tables, situation) }
  claim if result is :disqualified(fault) { fault.is_right(demand.rating, tables, situation) }

  nominal =
    situation.size.ratings.get(demand.rating) else return :disqualified(:no_rating(demand.rating))
  var corrections = List<Correction>(), corrected = Exact.of(nominal)
  if demand.limit is some(terms) { corrected = corrected.times(Exact.of(terms.multiplier)) }

  worse: Worse = if demand.limit is none { :lower } else { :higher }
  for at, table in tables {
    invariant can_be_rated(demand.rating, tables[..at], situation) and corrected.top() >= 0
    invariant is_exactly(corrected, demand.corrected(tables[..at], situation))
    invariant is_exactly(corrected, product(demand.multiplied(nominal.units), corrections))
    invariant lists_factors(corrections, demand, tables[..at], situation)

    if not table.corrects.has(demand.rating) { continue }
    factor = match table.look_up(situation, worse) {
      :factor(found) => found
      :outside => return :disqualified(:outside_table(table.name, table.inputs(situation)))
      :undecided => return :disqualified(:unusable_input(table.name, table.inputs(situation)))
    }

    corrections.push(Correction { table: table.name, factor })
    corrected = corrected.times(Exact.of(factor))
  }

  if demand.limit is some(terms) {
    capacity = Exact.of(demand.amount)
    return :rated(Rating {
      nominal,
      multiplier: terms.multiplier,
      corrections,
      corrected,
      capacity,
    })
  }

  sharing_units = match demand.load {
    :on_each_unit => 1
    :shared => situation.units
  }

  capacity = corrected.times(Exact.of_int(sharing_units))
  :rated(Rating { nominal, corrections, corrected, capacity })
}

fn combine(in_parallel: InParallel, one: Exact, units: Units) -> Exact {
  match in_parallel {
    :on_each_unit => one
    :divides => one.divided_by(units)
    :adds_up => one.times(Exact.of_int(units))
  }
}
