// Generates requests that are easy to get wrong. Their numbers use all six places, are of any size
// and sign, and lie on or just beside each other. Their names and labels are nearly the same. Some
// have a negative count or an unknown size, and have to be refused.

import random { Rng }
import sizing {
  Amount, CatalogSize, Cell, Column, Demand, Number, Request, Row, Table, Units, Value,
}

const labels: List<Text> = ["PVC", "PVC-90", "pvc", " PVC", "PVC ", "uPVC", "2 × PVC", ""]
const ratings: List<Text> = ["flow", "Flow", "flow ", "flow rate"]

// Conditions and properties both go by these names.
const number_names: List<Text> = ["heat", "Heat", "heat ", "heat 2"]
const label_names: List<Text> = ["kind", " kind"]

// Every condition, property and end of a range is near `anchor`, so that they often meet.
type Generator { rng: Rng, anchor: Number }

fn Generator.pick<T: Copy + Owned>(edit self, choices: [T]) -> T {
  choices[@rng.below(choices.size)]
}

// Returns from one to `most` of the choices, in any order.
fn Generator.some_of(edit self, choices: [Text], most: Int) -> List<Text> {
  count = 1 + @rng.below(most)
  @rng.sample(choices, count)
}

fn Generator.near(edit self, center: Number) -> Number {
  center + Number(@rng.between(-2, 3)) + @pick<Number>([0, 0, 0, 0.000001, -0.000001, 0.5, -0.25])
}

// Returns an amount below 10^`digits` millionths.
fn Generator.amount(edit self, digits: Size) -> Amount {
  Amount(Number.units(@rng.below(10.pow(digits))))
}

// Now and then a value is missing, or is of the wrong kind.
fn Generator.values(edit self) -> Map<Text, Value> {
  var values = Map<Text, Value>()
  for name in number_names + label_names {
    if @rng.chance(0.04) { continue }
    is_label = label_names.has(name) != @rng.chance(0.03)
    values[name] = if is_label { :label(@pick(labels)) } else { :number(@near(@anchor)) }
  }

  values
}

fn Generator.column(edit self) -> Column {
  name = @pick(number_names + label_names)
  @pick<Column>([:condition(name), :property(name), :size_name, :units, :units_plus(name)])
}

fn Generator.cell(edit self, column: Column) -> Cell {
  if @rng.chance(0.2) { return :anything }
  takes_labels = match column {
    :condition(name) | :property(name) | :units_plus(name) => label_names.has(name)
    :size_name => true
    :units => false
  }

  if takes_labels != @rng.chance(0.02) { return :label(@pick(labels)) }
  low = @near(if column is :units { 1 } else { @anchor })
  high = low + @pick<Number>([0.000001, 0.5, 1, 2, 4])
  @pick<Cell>([
    :exactly(low),
    :at_most(high),
    :at_least(low),
    :below(high),
    :above(low),
    :between(low, low),
    :between(low, high),
    :above_up_to(low, high),
    :from_below(low, high),
  ])
}

fn Generator.factor(edit self) -> Amount {
  if @rng.chance(0.7) { return @amount(6) }
  large = @amount(9)
  @pick<Amount>([0, 0.000001, 0.999999, 1, 1, 1.000001, large])
}

fn Generator.table(edit self, name: Str, known_ratings: [Text]) -> Table {
  columns = List.filled_by(@rng.below(4), _ => @column())
  var rows = List.filled_by(@rng.below(6), _ => Row {
    cells: columns.map(column => @cell(column)),
    factor: @factor(),
  })

  // Without a row for the other cases, few sizes would get past several tables.
  if @rng.chance(0.7) {
    rows.push(Row { cells: columns.map(_ => Cell.anything), factor: 1.1 })
  }

  @rng.shuffle(edit rows)
  Table { name, corrects: @some_of(known_ratings, 2), columns, rows }
}

fn Generator.size(edit self, name: Str, digits: Size) -> CatalogSize {
  var size = CatalogSize { name, ratings: Map(), properties: @values() }
  for rating in ratings {
    if rating == "flow" or @rng.chance(0.95) { size.ratings[rating] = @amount(digits) }
  }

  if @rng.chance(0.25) { size.max_units = @pick<Units>([1, 2, 3, 999]) }
  size
}

fn Generator.demand(edit self, name: Str, digits: Size) -> Demand {
  margin = @amount(8)
  Demand {
    name,
    rating: @pick(ratings),
    amount: if @rng.chance(0.1) { 0 } else { @amount(digits) },
    margin_percent: @pick<Amount>([0, 0, 0.000001, 12.5, 250, margin]),
    load: @pick(sizing.Load.all),
  }
}

pub fn request(edit rng: Rng) -> Request {
  anchor = rng.choice<Number>([0, 1, -2, 40.123456, -273.15, 9_000_000_000_000, -9_000_000_000_000])
  var draw = Generator {
    rng: random.new(rng.next()),
    anchor: anchor else panic("there are choices"),
  }

  digits = draw.pick<Size>([1, 4, 7, 9, 18])
  catalog = draw.some_of(labels, 6).map(name => draw.size(name, digits))
  known_ratings = ratings.filter(rating => catalog.any(size => size.ratings.has(rating)))
  table_names: List<Text> = ["age", "Age", "age ", "age 2", "sag"]
  demand_names: List<Text> = ["peak", "Peak", "peak ", "peak 2"]
  Request {
    catalog,
    tables: draw.some_of(table_names, 5).map(name => draw.table(name, known_ratings)),
    conditions: draw.values(),
    demands: draw.some_of(demand_names, 4)
      .map(name => draw.demand(name, digits - draw.rng.below(2))),
    unit_counts: List.filled_by(1 + draw.rng.below(4), _ => draw.pick<Units>([
      1, 1, 2, 3, 4, 1000,
    ])),
    prefer: draw.pick(sizing.Preference.all),
  }
}
