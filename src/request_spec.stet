// What makes a request valid, and what it means to have each mistake. None of this runs, and
// `Request.validate` is proved to follow it.

part of requests

internal spec fn Request.is_valid(self) -> Bool {
  not @demands.is_empty()
    and not @unit_counts.is_empty()
    and are_distinct(@catalog.map(size => size.name))
    and are_distinct(@demands.map(demand => demand.name))
    and are_distinct(@tables.map(table => table.name))
    and (every table in @tables { has_valid_ratings(table, @catalog) and has_valid_rows(table) })
    and (every table in @tables {
      has_valid_counts(table, @conditions) and has_valid_sizes(table, @size_names())
    })
    and every demand in @demands { demand.limit is none or demand.load is :on_each_unit }
}

spec fn are_distinct(names: [Text]) -> Bool {
  every at, name in names { not names[..at].has(name) }
}

spec fn has_valid_ratings(table: Table, catalog: [CatalogSize]) -> Bool {
  not table.corrects.is_empty() and every rating in table.corrects {
    catalog.is_empty() or any size in catalog { size.ratings.has(rating) }
  }
}

spec fn has_valid_rows(table: Table) -> Bool {
  table.has_whole_rows()
    and every row in table.rows { not row.cells.any(cell => is_empty_range(cell)) }
}

spec fn has_valid_counts(table: Table, conditions: Map<Text, Value>) -> Bool {
  every column in table.columns {
    not (column is :units_plus(name) and is_negative(name, conditions))
  }
}

spec fn is_negative(name: Str, conditions: Map<Text, Value>) -> Bool {
  conditions.get(name) is some(:number(n)) and n.units < 0
}

spec fn has_valid_sizes(table: Table, sizes: Set<Text>) -> Bool {
  sizes.is_empty() or every at in 0..table.columns.size {
    if catches_any_size(table, at) {
      every row in table.rows {
        not (row.cells.get(at) is some(:label(label)) and not sizes.has(label))
      }
    }
  }
}

// Whether this column reads the size's name, and has `:anything` in some row.
spec fn catches_any_size(table: Table, at: Int) -> Bool {
  table.columns.get(at) is some(:size_name)
    and any row in table.rows { row.cells.get(at) is some(:anything) }
}

// Whether a request really has this mistake, in the place that it names.
internal spec fn Request.has_mistake(self, mistake: BadRequest) -> Bool {
  match mistake {
    :no_demands => @demands.is_empty()
    :no_unit_counts => @unit_counts.is_empty()
    :repeated_size(name) => is_repeated(name, @catalog.map(size => size.name))
    :repeated_demand(name) => is_repeated(name, @demands.map(demand => demand.name))
    :repeated_table(name) => is_repeated(name, @tables.map(table => table.name))
    :corrects_nothing(_) | :unknown_rating(_, _) => any table in @tables {
      is_mistake_in_ratings(table, @catalog, mistake)
    }
    :wrong_cell_count(_, _) | :empty_range(_, _) => any table in @tables {
      is_mistake_in_rows(table, mistake)
    }
    :negative_count(name, condition) => is_negative(condition, @conditions)
      and any table in @tables {
        table.name == name and table.columns.has(:units_plus(condition))
      }
    :unknown_size(name, row, label) => not @catalog.is_empty()
      and (every size in @catalog { size.name != label })
      and any table in @tables {
        table.name == name and names_beside_catch_all(table, row, label)
      }
    :shared_limit(name) => any demand in @demands {
      demand.name == name and demand.limit is not none and demand.load is :shared
    }
  }
}

spec fn is_repeated(name: Str, names: [Text]) -> Bool { names.count_of(name) >= 2 }

spec fn is_mistake_in_ratings(table: Table, catalog: [CatalogSize], mistake: BadRequest) -> Bool {
  match mistake {
    :corrects_nothing(name) => name == table.name and table.corrects.is_empty()
    :unknown_rating(name, rating) => name == table.name
      and table.corrects.has(rating)
      and every size in catalog { not size.ratings.has(rating) }
    else => false
  }
}

spec fn is_mistake_in_rows(table: Table, mistake: BadRequest) -> Bool {
  match mistake {
    :wrong_cell_count(name, row) => name == table.name
      and 1 <= row <= table.rows.size
      and table.rows[row - 1].cells.size != table.columns.size
    :empty_range(name, row) => name == table.name
      and 1 <= row <= table.rows.size
      and table.rows[row - 1].cells.any(cell => is_empty_range(cell))
    else => false
  }
}

// Whether a row has this label in a column that catches any size.
spec fn names_beside_catch_all(table: Table, row: Int, label: Str) -> Bool {
  1 <= row <= table.rows.size and any at, cell in table.rows[row - 1].cells {
    cell is :label(text) and text == label and catches_any_size(table, at)
  }
}
