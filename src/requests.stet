// What a caller asks for, and the mistakes in it that are refused before any size is tried.

import ./catalog { CatalogSize, Units, Value }
import ./demands { Demand }
import ./printing { as_one_line }
import ./tables { Cell, Table }

pub data Request {
  // From the smallest to the largest.
  catalog: List<CatalogSize>,
  tables: List<Table> = [],
  conditions: Map<Text, Value> = Map(),
  demands: List<Demand>,
  // The numbers of units that may be used, in any order.
  unit_counts: List<Units> = [1],
  prefer: Preference = :fewest_units,
  // Whether an option also has to carry on while one of its units has failed or is being serviced.
  one_unit_may_be_out: Bool = false,
}

// Which comes first: one large unit, or several small ones.
pub type Preference = fewest_units | smallest_size

// Rows are numbered from 1.
pub type BadRequest =
  // Any size would do, and no demand would govern.
  | no_demands
  // No size would do, and no demand would be the reason.
  | no_unit_counts
  // An answer goes by names, so it would be ambiguous.
  | repeated_size(Text)
  | repeated_demand(Text)
  | repeated_table(Text)
  // A rating that was left out or misspelled would go uncorrected.
  | corrects_nothing(table: Text)
  | unknown_rating(table: Text, rating: Text)
  | wrong_cell_count(table: Text, row: Int)
  // The row could never apply, so a kinder one might count in its place.
  | empty_range(table: Text, row: Int)
  // A `:units_plus` column would give the factor for fewer units than there are.
  | negative_count(table: Text, condition: Text)
  // If the label is a size that's misspelled, an `:anything` in its column would apply instead.
  | unknown_size(table: Text, row: Int, label: Text)
  // A limit goes by its `in_parallel`, so the load would be ignored.
  | shared_limit(Text)

BadRequest is Shown {
  fn text(self) -> Text {
    message: Text = match self {
      :no_demands => "there are no demands"
      :no_unit_counts => "no number of units is allowed"
      :repeated_size(name) => "two sizes are named \"{name}\""
      :repeated_demand(name) => "two demands are named \"{name}\""
      :repeated_table(name) => "two tables are named \"{name}\""
      :corrects_nothing(table) => "table \"{table}\" corrects no rating"
      :unknown_rating(table, rating) => "table \"{table}\" corrects \"{rating}\", which no size has"
      :wrong_cell_count(table, row) => "row {row} of table \"{table}\" needs one cell per column"
      :empty_range(table, row) => "row {row} of table \"{table}\" has a range with nothing in it"
      :negative_count(table, condition) =>
        "table \"{table}\" adds \"{condition}\" to the units, but it's below zero"
      :unknown_size(table, row, label) =>
        "row {row} of table \"{table}\" names \"{label}\", which isn't in the catalog"
      :shared_limit(name) => "limit \"{name}\" has a shared load, which only other demands can have"
    }

    as_one_line(message)
  }
}

internal spec fn Request.is_valid(self) -> Bool {
  not @demands.is_empty()
    and not @unit_counts.is_empty()
    and are_distinct(@catalog.map(size => size.name))
    and are_distinct(@demands.map(demand => demand.name))
    and are_distinct(@tables.map(table => table.name))
    and (every table in @tables { is_valid_table(table, @catalog) })
    and (every table in @tables {
      has_valid_counts(table, @conditions) and has_valid_sizes(table, @size_names())
    })
    and every demand in @demands { demand.limit is none or demand.load is :on_each_unit }
}

fn Request.size_names(self) -> Set<Text> {
  // The claims call this too, so they'd share a slip in it.
  claim every name: Text {
    result.has(name) == any size in @catalog { size.name == name }
  }

  claim result.is_empty() == @catalog.is_empty()

  Set.of(@catalog.map(size => size.name))
}

spec fn are_distinct(names: [Text]) -> Bool {
  every at, name in names { not names[..at].has(name) }
}

spec fn is_valid_table(table: Table, catalog: [CatalogSize]) -> Bool {
  not table.corrects.is_empty()
    and (every rating in table.corrects {
      catalog.is_empty() or any size in catalog { size.ratings.has(rating) }
    })
    and every row in table.rows {
      row.cells.size == table.columns.size and not row.cells.any(cell => is_empty_range(cell))
    }
}

spec fn has_valid_counts(table: Table, conditions: Map<Text, Value>) -> Bool {
  every column in table.columns {
    not (column is :units_plus(name) and is_negative(name, conditions))
  }
}

spec fn is_negative(name: Str, conditions: Map<Text, Value>) -> Bool {
  conditions.get(name) is some(:number(n)) and n.units < 0
}

spec fn has_valid_sizes(table: Table, sizes: Set<Text>) -> Bool {
  sizes.is_empty() or every at in 0..table.columns.size {
    if catches_any_size(table, at) {
      every row in table.rows {
        not (row.cells.get(at) is some(:label(label)) and not sizes.has(label))
      }
    }
  }
}

// Whether this column reads the size's name, and has `:anything` in some row.
spec fn catches_any_size(table: Table, at: Int) -> Bool {
  table.columns.get(at) is some(:size_name)
    and any row in table.rows { row.cells.get(at) is some(:anything) }
}

// Whether a row has this label in a column that catches any size.
spec fn names_beside_catch_all(table: Table, row: Int, label: Str) -> Bool {
  1 <= row <= table.rows.size and any at, cell in table.rows[row - 1].cells {
    cell is :label(text) and text == label and catches_any_size(table, at)
  }
}

// Whether a request really has this mistake, in the place that it names.
internal spec fn Request.has_mistake(self, mistake: BadRequest) -> Bool {
  match mistake {
    :no_demands => @demands.is_empty()
    :no_unit_counts => @unit_counts.is_empty()
    :repeated_size(name) => is_repeated(name, @catalog.map(size => size.name))
    :repeated_demand(name) => is_repeated(name, @demands.map(demand => demand.name))
    :repeated_table(name) => is_repeated(name, @tables.map(table => table.name))
    :corrects_nothing(_)
      | :unknown_rating(_, _)
      | :wrong_cell_count(_, _)
      | :empty_range(_, _) => any table in @tables { is_mistake_in(table, @catalog, mistake) }
    :negative_count(name, condition) => is_negative(condition, @conditions)
      and any table in @tables {
        table.name == name and table.columns.has(:units_plus(condition))
      }
    :unknown_size(name, row, label) => not @catalog.is_empty()
      and (every size in @catalog { size.name != label })
      and any table in @tables {
        table.name == name and names_beside_catch_all(table, row, label)
      }
    :shared_limit(name) => any demand in @demands {
      demand.name == name and demand.limit is not none and demand.load is :shared
    }
  }
}

spec fn is_repeated(name: Str, names: [Text]) -> Bool { names.count_of(name) >= 2 }

spec fn is_mistake_in(table: Table, catalog: [CatalogSize], mistake: BadRequest) -> Bool {
  match mistake {
    :corrects_nothing(name) => name == table.name and table.corrects.is_empty()
    :unknown_rating(name, rating) => name == table.name
      and table.corrects.has(rating)
      and every size in catalog { not size.ratings.has(rating) }
    :wrong_cell_count(name, row) => name == table.name
      and 1 <= row <= table.rows.size
      and table.rows[row - 1].cells.size != table.columns.size
    :empty_range(name, row) => name == table.name
      and 1 <= row <= table.rows.size
      and table.rows[row - 1].cells.any(cell => is_empty_range(cell))
    else => false
  }
}

internal fn Request.validate(self) fails BadRequest {
  claim succeeds == @is_valid()
  claim if fails mistake { @has_mistake(mistake) }

  if @demands.is_empty() { fail :no_demands }
  if @unit_counts.is_empty() { fail :no_unit_counts }
  if first_repeat(@catalog.map(size => size.name)) is some(name) { fail :repeated_size(name) }
  if first_repeat(@demands.map(demand => demand.name)) is some(name) { fail :repeated_demand(name) }
  if first_repeat(@tables.map(table => table.name)) is some(name) { fail :repeated_table(name) }
  for table in @tables { validate_table(table, @catalog) }

  sizes = @size_names()
  for table in @tables {
    validate_counts(table, @conditions)
    validate_sizes(table, sizes)
  }

  for demand in @demands {
    if demand.limit is not none and demand.load is :shared { fail :shared_limit(demand.name) }
  }
}

fn first_repeat(names: [Text]) -> Text? {
  claim (result is none) == are_distinct(names)
  claim if result is some(name) { is_repeated(name, names) }

  var seen = Set<Text>()
  for at, name in names {
    invariant every other: Text { seen.has(other) == names[..at].has(other) }

    if not seen.add(name) { return name }
  }

  none
}

fn validate_table(table: Table, catalog: [CatalogSize]) fails BadRequest {
  claim succeeds == is_valid_table(table, catalog)
  claim if fails mistake { is_mistake_in(table, catalog, mistake) }

  if table.corrects.is_empty() { fail :corrects_nothing(table.name) }

  // A catalog that was filtered down to nothing has no answer, but isn't a mistake.
  for rating in table.corrects {
    if not catalog.is_empty() and not catalog.any(size => size.ratings.has(rating)) {
      fail :unknown_rating(table.name, rating)
    }
  }

  for at, row in table.rows {
    if row.cells.size != table.columns.size { fail :wrong_cell_count(table.name, at + 1) }
    if row.cells.any(cell => is_empty_range(cell)) { fail :empty_range(table.name, at + 1) }
  }
}

// A count that's missing or is a label isn't refused, since it disqualifies a size that needs it.
fn validate_counts(table: Table, conditions: Map<Text, Value>) fails BadRequest {
  claim succeeds == has_valid_counts(table, conditions)
  claim if fails mistake {
    mistake is :negative_count(name, condition)
      and name == table.name
      and table.columns.has(:units_plus(condition))
      and is_negative(condition, conditions)
  }

  for column in table.columns {
    if column is :units_plus(name) and conditions.get(name) is some(:number(count)) and count < 0 {
      fail :negative_count(table.name, name)
    }
  }
}

// Where a column has no `:anything`, a misspelled size is just outside the table. So there a row
// may name any size, which lets a catalog be filtered.
fn validate_sizes(table: Table, sizes: Set<Text>) fails BadRequest {
  proved require every row in table.rows { row.cells.size == table.columns.size }
  claim succeeds == has_valid_sizes(table, sizes)
  claim if fails mistake {
    mistake is :unknown_size(name, row, label)
      and name == table.name
      and names_beside_catch_all(table, row, label)
      and not sizes.is_empty()
      and not sizes.has(label)
  }

  if sizes.is_empty() { return }
  for at, column in table.columns {
    if column is not :size_name or not table.rows.any(row => row.cells[at] is :anything) {
      continue
    }

    for index, row in table.rows {
      if row.cells[at] is :label(label) and not sizes.has(label) {
        fail :unknown_size(table.name, index + 1, label)
      }
    }
  }
}

fn is_empty_range(cell: Cell) -> Bool {
  // What's refused covers no number, and a range that's accepted covers one of its own ends.
  claim if result {
    cell is not :label(_) and every n: i128 { not cell.has_number(n) }
  }

  claim if cell is :between(low, high) | :above_up_to(low, high) | :from_below(low, high) {
    result or cell.has_number(low.units) or cell.has_number(high.units)
  }

  match cell {
    :between(low, high) => low > high
    :above_up_to(low, high) | :from_below(low, high) => low >= high
    :anything | :label(_) | :exactly(_) | :at_most(_) | :at_least(_) | :below(_) | :above(_) =>
      false
  }
}
