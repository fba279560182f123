// Mistakes in a request that would get too small a size accepted, if they weren't refused.

import sizing { Amount, CatalogSize, Demand, Number, Request, Row, Table }
import ./helpers { refusal, report_on, size_of }

// Asks for a pair of cables, in a tray that already has some others.
fn cables_beside(others: Number) -> Request {
  grouping = Table {
    name: "grouping",
    corrects: ["load"],
    columns: [:units_plus("others")],
    rows: [
      Row { cells: [:exactly(1)], factor: 1 },
      Row { cells: [:exactly(2)], factor: 0.8 },
      Row { cells: [:exactly(3)], factor: 0.7 },
    ],
  }

  Request {
    catalog: [size_of("A", [("load", 100)]), size_of("B", [("load", 150)])],
    tables: [grouping],
    conditions: Map.of_pairs([("others", :number(others))]),
    demands: [Demand { name: "peak", rating: "load", amount: 190, load: :shared }],
    unit_counts: [2],
  }
}

test "a negative count is refused" {
  request = cables_beside(each<Number>(-1, -0.000001, Number.units(Int.min_value())))
  expect sizing.select(request) fails :negative_count("grouping", "others")
  expect refusal(request) == `table "grouping" adds "others" to the units, but it's below zero`
}

test "a count may be zero or a fraction" {
  alone = report_on(cables_beside(0))
  expect alone.starts_with("Chosen: 2 × B\n")
  expect alone.ends_with("2 × A      peak  has 160.00 and needs 190.00 (-15.79% headroom)\n")

  expect report_on(cables_beside(0.5)) == """
    No option is adequate.

    Ruled out  By    Because
    2 × A      peak  outside table "grouping" (units + others = 2.5)
    2 × B      peak  outside table "grouping" (units + others = 2.5)

    """
}

test "a negative count is refused even if nothing would look it up" {
  var request = cables_beside(-1)
  if each(false, true) { request.catalog = [] } else { request.demands[0].rating = "reach" }
  expect sizing.select(request) fails :negative_count("grouping", "others")
}

test "a condition that only other columns read may be negative" {
  var request = cables_beside(0)
  request.conditions["ambient"] = :number(-20)
  rows = [Row { cells: [:below(0)], factor: 1.25 }]
  columns: List<sizing.Column> = [:condition("ambient")]
  request.tables.push(Table { name: "cold", corrects: ["load"], columns, rows })
  expect report_on(request).starts_with("Chosen: 2 × A\n")
}

test "a count that's missing or is a label disqualifies" {
  var request = cables_beside(0)
  request.conditions = if each(false, true) {
    Map()
  } else {
    Map.of_pairs([("others", :label("-1"))])
  }

  expect report_on(request).count(`can't be looked up in table "grouping"`) == 2
}

// Asks for a pump. The table halves the size that its first row names.
fn pumps_with(first: Str, second: sizing.Cell) -> Request {
  rows = [Row { cells: [:label(first)], factor: 0.5 }, Row { cells: [second], factor: 1 }]
  Request {
    catalog: [size_of("P40", [("load", 40)]), size_of("P60", [("load", 60)])],
    tables: [Table { name: "age", corrects: ["load"], columns: [:size_name], rows }],
    demands: [Demand { name: "peak", rating: "load", amount: 35 }],
  }
}

test "a misspelled size is refused if a catch-all row would apply in its place" {
  request = pumps_with("P4O", :anything)
  expect sizing.select(request) fails :unknown_size("age", 1, "P4O")
  expect refusal(request) == `row 1 of table "age" names "P4O", which isn't in the catalog`
  expect report_on(pumps_with("P40", :anything)).starts_with("Chosen: P60\n")
}

test "without a catch-all, a row may name a size that isn't in the catalog" {
  report = report_on(pumps_with("P4O", :label("P60")))
  expect report.starts_with("Chosen: P60\n")
  expect report.ends_with("P40        peak  outside table \"age\" (size = \"P40\")\n")
}

test "a misspelled size is refused after the catch-all, and if nothing would look it up" {
  label = each("P4O", "p40", "P40 ", "")
  var request = pumps_with(label, :anything)
  request.tables[0].rows.reverse()
  request.demands[0].rating = each("load", "reach")
  expect sizing.select(request) fails :unknown_size("age", 2, _)
}

test "with an empty catalog, no size is unknown" {
  expect sizing.select(Request { ..pumps_with("P4O", :anything), catalog: [] }).chosen is none
}

test "a catch-all counts only in the label's own column" {
  var request = pumps_with("P4O", :label("P60"))
  request.tables[0].columns.push(each<sizing.Column>(:size_name, :condition("site")))
  for edit row in request.tables[0].rows { row.cells.push(:anything) }
  expect report_on(request).starts_with("Chosen: P60\n")
}
