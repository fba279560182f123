// The model of how a size is rated: what each table gives, and what the units have together.

import sizing { Amount, CatalogSize, Cell, Column, Demand, Fault, Number, Request, Table, Value }
import ./fractions { Fraction, fraction, fraction_of, plain }

// `combined` is the corrected figure for all the units together.
pub data Working {
  nominal: Amount,
  multiplier: Amount,
  factors: List<(Text, Amount)>,
  corrected: Fraction,
  combined: Fraction,
}

// Fails with the reason if the size is disqualified.
pub fn working(demand: Demand, request: Request, size: CatalogSize, units: Int) -> Working {
  nominal = size.ratings.get(demand.rating) else fail Fault.no_rating(demand.rating)
  multiplier = demand.limit?.multiplier else 1
  var factors = List<(Text, Amount)>()
  var corrected = fraction_of(nominal).times(fraction_of(multiplier))
  for table in request.tables.filter(table => table.corrects.has(demand.rating)) {
    inputs = inputs_of(table, request, size, units)
    var found = List<Amount>()
    for row in table.rows {
      fits = List.filled_by(row.cells.size, at => {
        fit(row.cells[at], value_in(table.columns[at], request, size, units))
      })

      if fits.has(:no) { continue }
      if fits.has(:maybe) { fail Fault.unusable_input(table.name, inputs) }
      found.push(row.factor)
    }

    worst = if demand.limit is none { found.min() } else { found.max() }
    factor = worst else fail Fault.outside_table(table.name, inputs)
    factors.push((table.name, factor))
    corrected = corrected.times(fraction_of(factor))
  }

  scale = match (demand.limit?.in_parallel, demand.load) {
    (some(:divides), _) => fraction(1, units)
    (some(:adds_up), _) | (none, :shared) => fraction(units)
    else => fraction(1)
  }

  Working { nominal, multiplier, factors, corrected, combined: corrected.times(scale) }
}

// What a figure is multiplied by to add this demand's margin.
pub fn margin_of(demand: Demand) -> Fraction {
  fraction(1).plus(fraction_of(demand.margin_percent).times(fraction(1, 100)))
}

fn value_in(column: Column, request: Request, size: CatalogSize, units: Int) -> Value? {
  match column {
    :condition(name) => try request.conditions.get(name)
    :property(name) => try size.properties.get(name)
    :size_name => :label(size.name)
    :units => :number(Number(units))
    :units_plus(name) => {
      :number(others) = try request.conditions.get(name) else return none
      :number(others + Number(units))
    }
  }
}

// Describes what a table is asked about an option.
fn inputs_of(table: Table, request: Request, size: CatalogSize, units: Int) -> Text {
  var inputs = List<Text>()
  for column in table.columns {
    name = match column {
      :condition(named) | :property(named) => named
      :size_name => "size"
      :units => "units"
      :units_plus(named) => "units + {named}"
    }

    is_added_to_label = column is :units_plus(named) and request.conditions.has(named)
    inputs.push(match value_in(column, request, size, units) {
      some(:number(number)) => "{name} = {plain(number)}"
      some(:label(text)) => "{name} = \"{text}\""
      none => if is_added_to_label { "{name} isn't a number" } else { "{name} is missing" }
    })
  }

  inputs.join(", ")
}

type Fit = no | maybe | yes

fn fit(cell: Cell, value: Value?) -> Fit {
  if cell is :anything { return :yes }
  if cell is :label(wanted) {
    some(:label(text)) = value else return :maybe
    return if text == wanted { :yes } else { :no }
  }

  some(:number(n)) = value else return :maybe
  is_outside = match cell {
    :exactly(only) => n != only
    :at_most(high) => n > high
    :at_least(low) => n < low
    :below(high) => n >= high
    :above(low) => n <= low
    :between(low, high) => n < low or n > high
    :above_up_to(low, high) => n <= low or n > high
    :from_below(low, high) => n < low or n >= high
    :anything | :label(_) => panic("that was handled above")
  }

  if is_outside { :no } else { :yes }
}
