// Runs a large request in which only the last of 20,000 options is adequate, a rating whose
// corrections have thousands of digits, a table that names 100,000 sizes, 20,000 options that are
// tried against limits, 20,000 that are tried both with one unit out and with all running, and
// 100,000 conditions of which half are used.

import sizing { Amount, CatalogSize, Demand, Limit, Number, Request, Row, Table }

const sizes = 5000

fn banded_table(name: Str) -> Table {
  rows =
    List.filled_by(50, at => Row { cells: [:from_below(Number(at), Number(at + 1))], factor: 0.5 })
  Table { name, corrects: ["load"], columns: [:condition("heat")], rows }
}

fn size_for(load: Amount) -> CatalogSize {
  CatalogSize { name: "{load}", ratings: Map.of_pairs([("load", load)]) }
}

fn try_many_options() {
  // Ten tables divide each rating by 1024, so this takes exactly four of the largest size.
  amount = Amount(4 * sizes)
  selection = sizing.select(Request {
    catalog: List.filled_by(sizes, at => size_for(Amount(1024 * (at + 1)))),
    tables: List.filled_by(10, at => banded_table("table {at}")),
    conditions: Map.of_pairs([("heat", :number(49))]),
    demands: List.filled_by(5, at => Demand {
      name: "{at}",
      rating: "load",
      amount,
      load: :shared,
    }),
    unit_counts: [1, 2, 3, 4],
  })

  if selection.chosen is none or selection.rejected.size != 4 * sizes - 1 { panic("wrong option") }
  if sizing.report(selection).lines().size < 4 * sizes { panic("the report is too short") }
}

fn try_many_tables() {
  // Each pair of factors multiplies to just under 1, so the largest rating falls just short.
  largest = Amount(Number.units(Int.max_value()))
  tables = List.filled_by(2000, at => {
    row = Row { cells: [], factor: if at % 2 == 0 { 0.999999 } else { 1.000001 } }
    Table { name: "{at}", corrects: ["load"], columns: [], rows: [row] }
  })

  selection = sizing.select(Request {
    catalog: [size_for(largest)],
    tables,
    demands: [Demand { name: "all of it", rating: "load", amount: largest }],
  })

  if not sizing.report(selection, 9).contains("(-0.000000100% headroom)") {
    panic("wrong headroom")
  }
}

fn try_many_names() {
  catalog = List.filled_by(100_000, at => size_for(Amount(at + 1)))
  var rows = catalog.map(size => Row { cells: [:label(size.name)], factor: 0.125 })
  rows.push(Row { cells: [:anything], factor: 1 })
  selection = sizing.select(Request {
    catalog,
    tables: [Table { name: "age", corrects: ["load"], columns: [:size_name], rows }],
    demands: [Demand { name: "exact fit", rating: "load", amount: 0.125 }],
  })

  if not sizing.report(selection).contains("has 0.125 and needs 0.125") { panic("wrong figures") }
}

fn try_many_limits() {
  // Ten tables divide each rating by 1024, so only the last option gets down to a quarter of 5000.
  selection = sizing.select(Request {
    catalog: List.filled_by(sizes, at => size_for(Amount(2 * sizes - 1 - at))),
    tables: List.filled_by(10, at => banded_table("table {at}")),
    conditions: Map.of_pairs([("heat", :number(49))]),
    demands: List.filled_by(
      5,
      at => Limit {
        name: "{at}",
        rating: "load",
        amount: 1250,
        multiplier: 1024,
        in_parallel: :divides,
      }.as_demand(),
    ),
    unit_counts: [1, 2, 3, 4],
  })

  if selection.chosen is none or selection.rejected.size != 4 * sizes - 1 { panic("wrong option") }
  if sizing.report(selection).count("comes to") != 4 * sizes { panic("wrong reasons") }
}

fn try_many_with_one_out() {
  // Ten tables divide each rating by 1024. Two units of any size but the last are then over the
  // limit, though one is within it, so each option gets the figures for all running.
  options = 4 * sizes
  power = Limit {
    name: "power",
    rating: "load",
    amount: Amount(2 * options),
    in_parallel: :adds_up,
  }

  selection = sizing.select(Request {
    catalog: List.filled_by(options, at => size_for(Amount(1024 * (2 * options - 1 - at)))),
    tables: List.filled_by(10, at => banded_table("table {at}")),
    conditions: Map.of_pairs([("heat", :number(49))]),
    demands: [power.as_demand()],
    unit_counts: [1, 2],
    one_unit_may_be_out: true,
  })

  if selection.chosen is none or selection.rejected.size != options - 1 { panic("wrong option") }
  if sizing.report(selection).count("with all units running") != options { panic("wrong reasons") }
}

fn try_many_conditions() {
  // Each of 50,000 demands has a rating of its own, and one table reads every other condition.
  names = List.filled_by(100_000, at => "{at}")
  ratings = names[..50_000]
  columns = List.filled_by(50_000, at => sizing.Column.condition("{2 * at}"))
  row = Row { cells: List.filled(50_000, sizing.Cell.anything), factor: 1 }
  selection = sizing.select(Request {
    catalog: [CatalogSize { name: "S", ratings: Map.of(ratings, rating => (rating, Amount(1))) }],
    tables: [Table { name: "wide", corrects: ["49999"], columns, rows: [row] }],
    conditions: Map.of(names, name => (name, sizing.Value.number(1))),
    demands: ratings.map(rating => Demand { name: rating, rating, amount: 1 }),
  })

  if selection.unused_conditions.size != 50_000 { panic("wrong conditions") }
  if not sizing.report(selection).ends_with("\"99997\", \"99999\"\n") { panic("wrong last line") }
}

fn main() {
  try_many_options()
  try_many_tables()
  try_many_names()
  try_many_limits()
  try_many_with_one_out()
  try_many_conditions()
}
