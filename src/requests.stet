// What a caller asks for, and the mistakes in it that are refused before any size is tried.

part request_spec

import ./catalog { CatalogSize, Units, Value }
import ./demands { Demand }
import ./printing { as_one_line }
import ./tables { Cell, Table }

pub data Request {
  // From the smallest to the largest.
  catalog: List<CatalogSize>,
  tables: List<Table> = [],
  conditions: Map<Text, Value> = Map(),
  demands: List<Demand>,
  // The numbers of units that may be used, in any order.
  unit_counts: List<Units> = [1],
  prefer: Preference = :fewest_units,
  // Whether an option also has to carry on while one of its units has failed or is being serviced.
  one_unit_may_be_out: Bool = false,
}

// Which comes first: one large unit, or several small ones.
pub type Preference = fewest_units | smallest_size

// Rows are numbered from 1.
pub type BadRequest =
  // Any size would do, and no demand would govern.
  | no_demands
  // No size would do, and no demand would be the reason.
  | no_unit_counts
  // An answer goes by names, so it would be ambiguous.
  | repeated_size(Text)
  | repeated_demand(Text)
  | repeated_table(Text)
  // A rating that was left out or misspelled would go uncorrected.
  | corrects_nothing(table: Text)
  | unknown_rating(table: Text, rating: Text)
  | wrong_cell_count(table: Text, row: Int)
  // The row could never apply, so a kinder one might count in its place.
  | empty_range(table: Text, row: Int)
  // A `:units_plus` column would give the factor for fewer units than there are.
  | negative_count(table: Text, condition: Text)
  // If the label is a size that's misspelled, an `:anything` in its column would apply instead.
  | unknown_size(table: Text, row: Int, label: Text)
  // A limit goes by its `in_parallel`, so the load would be ignored.
  | shared_limit(Text)

BadRequest is Shown {
  fn text(self) -> Text {
    message: Text = match self {
      :no_demands => "there are no demands"
      :no_unit_counts => "no number of units is allowed"
      :repeated_size(name) => "two sizes are named \"{name}\""
      :repeated_demand(name) => "two demands are named \"{name}\""
      :repeated_table(name) => "two tables are named \"{name}\""
      :corrects_nothing(table) => "table \"{table}\" corrects no rating"
      :unknown_rating(table, rating) => "table \"{table}\" corrects \"{rating}\", which no size has"
      :wrong_cell_count(table, row) => "row {row} of table \"{table}\" needs one cell per column"
      :empty_range(table, row) => "row {row} of table \"{table}\" has a range with nothing in it"
      :negative_count(table, condition) =>
        "table \"{table}\" adds \"{condition}\" to the units, but it's below zero"
      :unknown_size(table, row, label) =>
        "row {row} of table \"{table}\" names \"{label}\", which isn't in the catalog"
      :shared_limit(name) => "limit \"{name}\" has a shared load, which only other demands can have"
    }

    as_one_line(message)
  }
}

// Fails with the first mistake that it finds, so the order here decides which of several is named.
internal fn Request.validate(self) fails BadRequest {
  claim succeeds == @is_valid()
  claim if fails mistake { @has_mistake(mistake) }

  if @demands.is_empty() { fail :no_demands }
  if @unit_counts.is_empty() { fail :no_unit_counts }
  if first_repeat(@catalog.map(size => size.name)) is some(name) { fail :repeated_size(name) }
  if first_repeat(@demands.map(demand => demand.name)) is some(name) { fail :repeated_demand(name) }
  if first_repeat(@tables.map(table => table.name)) is some(name) { fail :repeated_table(name) }
  for table in @tables {
    validate_ratings(table, @catalog)
    validate_rows(table)
  }

  // This is a second pass, so that a mistake in any table's ratings or rows is named ahead of one
  // in an earlier table's counts or sizes. One pass would refuse the same requests, but in other
  // words.
  sizes = @size_names()
  for table in @tables {
    validate_counts(table, @conditions)
    validate_sizes(table, sizes)
  }

  for demand in @demands {
    if demand.limit is not none and demand.load is :shared { fail :shared_limit(demand.name) }
  }
}

fn Request.size_names(self) -> Set<Text> {
  // The claims call this too, so they'd share a slip in it.
  claim every name: Text {
    result.has(name) == any size in @catalog { size.name == name }
  }

  claim result.is_empty() == @catalog.is_empty()

  Set.of(@catalog.map(size => size.name))
}

fn first_repeat(names: [Text]) -> Text? {
  claim (result is none) == are_distinct(names)
  claim if result is some(name) { is_repeated(name, names) }

  var seen = Set<Text>()
  for at, name in names {
    invariant every other: Text { seen.has(other) == names[..at].has(other) }

    if not seen.add(name) { return name }
  }

  none
}

fn validate_ratings(table: Table, catalog: [CatalogSize]) fails BadRequest {
  claim succeeds == has_valid_ratings(table, catalog)
  claim if fails mistake { is_mistake_in_ratings(table, catalog, mistake) }

  if table.corrects.is_empty() { fail :corrects_nothing(table.name) }

  // A catalog that was filtered down to nothing has no answer, but isn't a mistake.
  for rating in table.corrects {
    if not catalog.is_empty() and not catalog.any(size => size.ratings.has(rating)) {
      fail :unknown_rating(table.name, rating)
    }
  }
}

fn validate_rows(table: Table) fails BadRequest {
  claim succeeds == has_valid_rows(table)
  claim if fails mistake { is_mistake_in_rows(table, mistake) }

  for at, row in table.rows {
    if row.cells.size != table.columns.size { fail :wrong_cell_count(table.name, at + 1) }
    if row.cells.any(cell => is_empty_range(cell)) { fail :empty_range(table.name, at + 1) }
  }
}

// A count that's missing or is a label isn't refused, since it disqualifies a size that needs it.
fn validate_counts(table: Table, conditions: Map<Text, Value>) fails BadRequest {
  claim succeeds == has_valid_counts(table, conditions)
  claim if fails mistake {
    mistake is :negative_count(name, condition)
      and name == table.name
      and table.columns.has(:units_plus(condition))
      and is_negative(condition, conditions)
  }

  for column in table.columns {
    if column is :units_plus(name) and conditions.get(name) is some(:number(count)) and count < 0 {
      fail :negative_count(table.name, name)
    }
  }
}

// Where a column has no `:anything`, a misspelled size is just outside the table. So there a row
// may name any size, which lets a catalog be filtered.
fn validate_sizes(table: Table, sizes: Set<Text>) fails BadRequest {
  proved require table.has_whole_rows()
  claim succeeds == has_valid_sizes(table, sizes)
  claim if fails mistake {
    mistake is :unknown_size(name, row, label)
      and name == table.name
      and names_beside_catch_all(table, row, label)
      and not sizes.is_empty()
      and not sizes.has(label)
  }

  if sizes.is_empty() { return }
  for at, column in table.columns {
    if column is not :size_name or not table.rows.any(row => row.cells[at] is :anything) {
      continue
    }

    for index, row in table.rows {
      if row.cells[at] is :label(label) and not sizes.has(label) {
        fail :unknown_size(table.name, index + 1, label)
      }
    }
  }
}

fn is_empty_range(cell: Cell) -> Bool {
  // What's refused covers no number, and a range that's accepted covers one of its own ends.
  claim if result {
    cell is not :label(_) and every n: i128 { not cell.has_number(n) }
  }

  claim if cell is :between(low, high) | :above_up_to(low, high) | :from_below(low, high) {
    result or cell.has_number(low.units) or cell.has_number(high.units)
  }

  match cell {
    :between(low, high) => low > high
    :above_up_to(low, high) | :from_below(low, high) => low >= high
    :anything | :label(_) | :exactly(_) | :at_most(_) | :at_least(_) | :below(_) | :above(_) =>
      false
  }
}
