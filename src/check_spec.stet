// What makes a check right. None of this runs, and checking.stet is proved to follow it.

part of checks

import ./demands { Demand, can_be_rated }
import ./fractions { Fraction, fraction_of, is_exactly }
import ./room { Room, is_enough, is_well_formed, room_between }
import ./tables { Situation, Table }

// Whether a check's names, numbers and reason are the right ones for this demand and situation.
internal spec fn Check.is_right(
  self,
  demand: Demand,
  tables: [Table],
  situation: Situation,
) -> Bool {
  @demand == demand.name
    and (if demand.limit is none { @limit is none } else { @limit == demand.amount })
    and is_exactly(@required, demand.required(tables, situation))
    and match @outcome {
      :rated(rating) => rating.is_right(demand, tables, situation)
      :disqualified(fault) => not can_be_rated(demand.rating, tables, situation)
        and fault.is_right(demand.rating, tables, situation)
    }
}

spec fn Rating.is_right(self, demand: Demand, tables: [Table], situation: Situation) -> Bool {
  can_be_rated(demand.rating, tables, situation)
    and situation.size.ratings.get(demand.rating) == @nominal
    and @multiplier.units == (demand.limit?.multiplier.units else million)
    and lists_factors(@corrections, demand, tables, situation)
    and is_exactly(@corrected, product(demand.multiplied(@nominal.units), @corrections))
    and is_exactly(@corrected, demand.corrected(tables, situation))
    and is_exactly(@capacity, demand.capacity(tables, situation))
}

// Whether a fault is the first thing that stops the size from being rated.
internal spec fn Fault.is_right(self, rating: Str, tables: [Table], situation: Situation) -> Bool {
  match self {
    :no_rating(name) => name == rating and not situation.size.ratings.has(rating)
    :outside_table(name, _) | :unusable_input(name, _) => any at, table in tables {
      can_be_rated(rating, tables[..at], situation)
        and table.name == name
        and table.corrects.has(rating)
        and not table.has_factor(situation)
        and table.is_decided(situation) == (self is :outside_table(_, _))
    }
  }
}

// Whether the corrections name just the tables that correct the demand's rating, in order, with the
// factor that each one gives.
internal spec fn lists_factors(
  corrections: [Correction],
  demand: Demand,
  tables: [Table],
  situation: Situation,
) -> Bool {
  correcting = tables.filter(table => table.corrects.has(demand.rating))
  corrections.size == correcting.size and every at, table in correcting {
    corrections[at].table == table.name
      and corrections[at].factor.units == demand.factor_in(table, situation)
  }
}

// What someone gets who multiplies out the listed numbers by hand.
internal spec fn product(first: Fraction, corrections: [Correction]) -> Fraction {
  last = corrections.last() else return first
  before = product(first, corrections[..corrections.size - 1])
  Fraction { top: before.top * last.factor.units, bottom: before.bottom * 1_000_000 }
}

// The room that a check shows.
internal spec fn Check.room(self) -> Room? {
  claim is_well_formed(result)

  :rated(rating) = @outcome else return none
  room_between(fraction_of(rating.capacity), fraction_of(@required))
}
