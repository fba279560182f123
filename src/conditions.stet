// Finds the conditions that a caller gave, but that no table which matters reads.

import ./demands { Demand }
import ./requests { Request }
import ./tables { Column, Table }

// Whether one of these columns reads a condition, alone or added to the units.
spec fn reads(columns: [Column], name: Str) -> Bool {
  any column in columns {
    column is :condition(named) | :units_plus(named) and named == name
  }
}

// Whether one of these tables reads it, and corrects a rating that's needed or limited.
internal spec fn is_used(name: Str, tables: [Table], demands: [Demand]) -> Bool {
  any table in tables {
    reads(table.columns, name) and any demand in demands { table.corrects.has(demand.rating) }
  }
}

// Returns the conditions that aren't used, in the order of their code points.
internal fn find_unused(request: Request) -> List<Text> {
  claim every name: Text {
    result.has(name)
      == (request.conditions.has(name) and not is_used(name, request.tables, request.demands))
  }

  claim result.is_sorted()

  demanded = Set.of(request.demands.map(demand => demand.rating))
  var used = Set<Text>()
  for at, table in request.tables {
    invariant every name: Text {
      used.has(name) == is_used(name, request.tables[..at], request.demands)
    }

    if not table.corrects.any(rating => demanded.has(rating)) { continue }
    for done, column in table.columns {
      invariant every name: Text {
        used.has(name)
          == (is_used(name, request.tables[..at], request.demands)
            or reads(table.columns[..done], name))
      }

      if column is :condition(name) | :units_plus(name) { used.add(name) }
    }
  }

  request.conditions.keys().filter(name => not used.has(name)).sorted()
}
