// What it means to meet a demand. None of this runs, and checking.stet is proved to follow it.

part of demands

import ./fractions { Fraction, is_at_most }
import ./room { Room, is_well_formed, room_between }
import ./tables { Situation, Table }

// What it means to meet a demand, in integers of unlimited size.
internal spec fn Demand.is_met(self, tables: [Table], situation: Situation) -> Bool {
  can_be_rated(@rating, tables, situation)
    and if @limit is none {
      is_at_most(@with_margin(@exact_amount()), @combined(tables, situation))
    } else {
      is_at_most(@with_margin(@combined(tables, situation)), @exact_amount())
    }
}

// Whether the size has the rating, and the situation is inside every table that corrects it.
internal spec fn can_be_rated(rating: Str, tables: [Table], situation: Situation) -> Bool {
  situation.size.ratings.has(rating) and every table in tables {
    if table.corrects.has(rating) { table.has_factor(situation) }
  }
}

// The factor that counts for this demand, of a table's rows that apply.
internal spec fn Demand.factor_in(self, table: Table, situation: Situation) -> Int {
  if @limit is none { table.lowest_factor(situation) } else { table.highest_factor(situation) }
}

// A rating in millionths, times a limit's multiplier.
internal spec fn Demand.multiplied(self, rating: Int) -> Fraction {
  terms = @limit else return Fraction { top: rating, bottom: million }
  Fraction { top: rating * terms.multiplier.units, bottom: million * million }
}

// The size's rating, times any multiplier, and the factor of every table that corrects it.
internal spec fn Demand.corrected(self, tables: [Table], situation: Situation) -> Fraction {
  claim result.bottom > 0

  last = tables.last() else return @multiplied(situation.size.ratings.get(@rating)?.units else 0)
  before = @corrected(tables[..tables.size - 1], situation)
  if not last.corrects.has(@rating) { return before }
  Fraction { top: before.top * @factor_in(last, situation), bottom: before.bottom * million }
}

// That figure for all the units together.
spec fn Demand.combined(self, tables: [Table], situation: Situation) -> Fraction {
  one = @corrected(tables, situation)
  total = Fraction { top: one.top * situation.units, bottom: one.bottom }
  terms = @limit else return if @load is :shared { total } else { one }
  match terms.in_parallel {
    :on_each_unit => one
    :divides => Fraction { top: one.top, bottom: one.bottom * situation.units }
    :adds_up => total
  }
}

spec fn Demand.with_margin(self, figure: Fraction) -> Fraction {
  Fraction {
    top: figure.top * (100 * million + @margin_percent.units),
    bottom: figure.bottom * 100 * million,
  }
}

spec fn Demand.exact_amount(self) -> Fraction { Fraction { top: @amount.units, bottom: million } }

internal spec fn Demand.capacity(self, tables: [Table], situation: Situation) -> Fraction {
  if @limit is none { @combined(tables, situation) } else { @exact_amount() }
}

internal spec fn Demand.required(self, tables: [Table], situation: Situation) -> Fraction {
  if @limit is none { return @with_margin(@exact_amount()) }
  if not can_be_rated(@rating, tables, situation) { return Fraction { top: 0, bottom: 1 } }
  @with_margin(@combined(tables, situation))
}

// The room that a demand really has.
internal spec fn Demand.room(self, tables: [Table], situation: Situation) -> Room? {
  opaque

  claim is_well_formed(result)

  if not can_be_rated(@rating, tables, situation) { return none }
  room_between(@capacity(tables, situation), @required(tables, situation))
}
