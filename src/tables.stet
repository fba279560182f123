// Correction tables, and how a factor is looked up in one.

import decimal
import ./catalog { CatalogSize, Units, Value }
import ./numbers { Amount, Number, million }

// What one column of a table depends on.
pub type Column =
  | condition(Text)
  | property(Text)  // One of the size's properties.
  | size_name
  | units             // The number of units in parallel.
  | units_plus(Text)  // That number plus a condition, such as the cables already in a tray.

// The values that a row covers in one column. A label never fits a cell for numbers, nor a number a
// cell for labels.
pub type Cell =
  | anything  // Even a value that wasn't given.
  | label(Text)
  | exactly(Number)
  | at_most(Number)
  | at_least(Number)
  | below(Number)
  | above(Number)
  | between(Number, Number)      // Includes both ends.
  | above_up_to(Number, Number)  // Includes only the upper end.
  | from_below(Number, Number)   // Includes only the lower end.

// Has one cell for each of its table's columns.
pub data Row { cells: List<Cell>, factor: Amount }

// Multiplies each rating that's named in `corrects` by the factor of the row that applies.
pub data Table { name: Text, corrects: List<Text>, columns: List<Column>, rows: List<Row> }

// Everything that a table can depend on.
internal data Situation { conditions: read Map<Text, Value>, size: read CatalogSize, units: Units }

// Returns the situation of the units that are left when one is out.
internal fn Situation.less_one_unit(self) -> Situation {
  require @units > 1

  // Claims call this too, so they'd share a slip in it.
  claim identical(result.conditions, @conditions) and identical(result.size, @size)
  claim result.units + 1 == @units

  Situation { ..self, units: @units - 1 }
}

// The number that a column stands for, in millionths, if it has one.
spec fn Situation.number_in(self, column: Column) -> Int? {
  match column {
    :condition(name) => if @conditions.get(name) is some(:number(n)) { n.units } else { none }
    :property(name) => if @size.properties.get(name) is some(:number(n)) { n.units } else { none }
    :size_name => none
    :units => @units * 1_000_000
    :units_plus(name) => if @conditions.get(name) is some(:number(n)) {
      @units * 1_000_000 + n.units
    } else {
      none
    }
  }
}

// The label that a column stands for, if it has one.
spec fn Situation.label_in(self, column: Column) -> Str? {
  match column {
    :condition(name) => if @conditions.get(name) is some(:label(text)) { text } else { none }
    :property(name) => if @size.properties.get(name) is some(:label(text)) { text } else { none }
    :size_name => @size.name
    :units | :units_plus(_) => none
  }
}

// Whether a number of millionths is one of those that a cell covers.
internal spec fn Cell.has_number(self, n: Int) -> Bool {
  match self {
    :anything => true
    :label(_) => false
    :exactly(only) => only.units == n
    :at_most(high) => not (n > high.units)
    :at_least(low) => not (n < low.units)
    :below(high) => not (n >= high.units)
    :above(low) => not (n <= low.units)
    :between(low, high) => not (n < low.units or n > high.units)
    :above_up_to(low, high) => not (n <= low.units or n > high.units)
    :from_below(low, high) => not (n < low.units or n >= high.units)
  }
}

// Whether a cell covers its column's value, or none if the column has no value of the cell's kind.
// A label has to be the same byte for byte.
spec fn Cell.fits(self, column: Column, situation: Situation) -> Bool? {
  if self is :anything { return true }
  if self is :label(wanted) { return (try situation.label_in(column)) == wanted }
  @has_number(try situation.number_in(column))
}

// A column's value in one situation. A sum can be too large for a Number, so it's in millionths.
type Reading = millionths(i128) | label(Str) | missing | not_a_number

fn Situation.reading(self, column: Column) -> Reading {
  claim every cell: Cell { cell.covers(result) == cell.fits(column, self) }

  match column {
    :condition(name) => reading_of(@conditions, name)
    :property(name) => reading_of(@size.properties, name)
    :size_name => :label(@size.name)
    :units => :millionths(i128(@units) * million)
    :units_plus(name) => match reading_of(@conditions, name) {
      :millionths(others) => :millionths(i128(@units) * million + others)
      :label(_) | :not_a_number => :not_a_number
      :missing => :missing
    }
  }
}

fn reading_of(values: Map<Text, Value>, name: Str) -> Reading {
  value = values.get(name) else return :missing
  match value {
    :number(number) => :millionths(number.units)
    :label(text) => :label(text)
  }
}

// Returns none if there's no telling, because the value is missing or of the wrong kind.
fn Cell.covers(self, reading: Reading) -> Bool? {
  match (self, reading) {
    (:anything, _) => true
    (:label(wanted), :label(text)) => wanted == text
    (:exactly(only), :millionths(n)) => n == only.units
    (:at_most(high), :millionths(n)) => n <= high.units
    (:at_least(low), :millionths(n)) => n >= low.units
    (:below(high), :millionths(n)) => n < high.units
    (:above(low), :millionths(n)) => n > low.units
    (:between(low, high), :millionths(n)) => low.units <= n <= high.units
    (:above_up_to(low, high), :millionths(n)) => low.units < n <= high.units
    (:from_below(low, high), :millionths(n)) => low.units <= n < high.units
    else => none
  }
}

// Whether each row has a cell for each column.
internal spec fn Table.has_whole_rows(self) -> Bool {
  every row in @rows { row.cells.size == @columns.size }
}

// Whether each of a row's cells is known to cover the situation.
internal spec fn Table.applies(self, row: Row, situation: Situation) -> Bool {
  row.cells.size == @columns.size
    and every at, cell in row.cells { cell.fits(@columns[at], situation) == true }
}

// Whether one of a row's cells is known not to cover the situation.
internal spec fn Table.excludes(self, row: Row, situation: Situation) -> Bool {
  row.cells.size == @columns.size
    and any at, cell in row.cells { cell.fits(@columns[at], situation) == false }
}

// Whether it's known of every row if it applies.
internal spec fn Table.is_decided(self, situation: Situation) -> Bool {
  every row in @rows { @applies(row, situation) or @excludes(row, situation) }
}

// Whether the situation is known to be inside the table.
internal spec fn Table.has_factor(self, situation: Situation) -> Bool {
  @is_decided(situation) and any row in @rows { @applies(row, situation) }
}

// The lowest factor of the rows that apply, in millionths.
internal spec fn Table.lowest_factor(self, situation: Situation) -> Int {
  @rows.filter(row => @applies(row, situation)).map(row => row.factor.units).min() else 0
}

// The highest of them.
internal spec fn Table.highest_factor(self, situation: Situation) -> Int {
  @rows.filter(row => @applies(row, situation)).map(row => row.factor.units).max() else 0
}

// Whether each column that counts units reads at least as many as there are.
internal spec fn Table.counts_every_unit(self, situation: Situation) -> Bool {
  every column in @columns {
    if column is :units | :units_plus(_) and situation.number_in(column) is some(count) {
      count >= situation.units * 1_000_000
    }
  }
}

internal type Lookup = factor(Amount) | outside | undecided

// Which of two factors is the worse one for an option.
internal type Worse = lower | higher

// If several rows apply, the worst factor counts, so the order of the rows doesn't matter. For the
// same reason, a row that might apply can't be ignored even if another one does.
internal fn Table.look_up(self, situation: Situation, worse: Worse) -> Lookup {
  claim (result is :factor(_)) == @has_factor(situation)
  claim (result is :undecided) == not @is_decided(situation)
  claim if result is :factor(factor) {
    factor.units == match worse {
      :lower => @lowest_factor(situation)
      :higher => @highest_factor(situation)
    }
  }

  // No row that applies is harsher than the factor that's used.
  claim every row in @rows {
    if result is :factor(factor) and @applies(row, situation) {
      not (if worse is :lower { row.factor < factor } else { row.factor > factor })
    }
  }

  readings = @columns.map(column => situation.reading(column))
  var worst: Amount? = none
  for at, row in @rows {
    invariant every done in @rows[..at] { @applies(done, situation) or @excludes(done, situation) }
    invariant every done in @rows[..at] {
      if @applies(done, situation) {
        worst is some(factor)
          and if worse is :lower { factor <= done.factor } else { factor >= done.factor }
      }
    }

    invariant if worst is some(factor) {
      any done in @rows[..at] { @applies(done, situation) and done.factor == factor }
    }

    applies = row.covers(readings) else return :undecided
    if not applies { continue }
    worst = match worse {
      :lower => min(worst else row.factor, row.factor)
      :higher => max(worst else row.factor, row.factor)
    }
  }

  :factor(worst else return :outside)
}

// Returns none if there's no telling.
fn Row.covers(self, readings: [Reading]) -> Bool? {
  require @cells.size == readings.size
  claim (result == true) == every at, cell in @cells { cell.covers(readings[at]) == true }
  claim (result == false) == any at, cell in @cells { cell.covers(readings[at]) == false }

  var is_known = true
  for at, cell in @cells {
    match cell.covers(readings[at]) {
      some(true) => {}
      some(false) => return false
      none => is_known = false
    }
  }

  if is_known { true } else { none }
}

// Describes what the table is asked in a situation, as in `ambient = 65, insulation = "PVC"`.
internal fn Table.inputs(self, situation: Situation) -> Text {
  @columns.map(column => "{column} {situation.reading(column).description()}").join(", ")
}

fn Reading.description(self) -> Text {
  match self {
    :millionths(number) => "= {decimal.text(number, 6).without_trailing_zeros()}"
    :label(text) => "= \"{text}\""
    :missing => "is missing"
    :not_a_number => "isn't a number"
  }
}

Column is Shown {
  fn text(self) -> Text {
    match self {
      :condition(name) | :property(name) => name
      :size_name => "size"
      :units => "units"
      :units_plus(name) => "units + {name}"
    }
  }
}
