// Conditions that no table reads.

import sizing { Amount, CatalogSize, Column, Demand, Limit, Request, Row, Table }
import ./helpers { chosen_for, report_on, size_of }

fn pump_for(peak: Amount) -> Request {
  Request {
    catalog: [size_of("P40", [("flow", 40), ("head", 18)])],
    conditions: Map.of_pairs([("others", :number(2)), ("ambient", :number(900))]),
    demands: [Demand { name: "peak", rating: "flow", amount: peak }],
  }
}

// Has one row, which gives 1 for anything.
fn table_reading(name: Str, column: Column, rating: Str) -> Table {
  Table {
    name,
    corrects: [rating],
    columns: [column],
    rows: [Row { cells: [:anything], factor: 1 }],
  }
}

fn pump_with_tables() -> Request {
  tables = [
    table_reading("heat", :condition("ambient"), "head"),
    table_reading("tray", :units_plus("others"), "flow"),
  ]
  Request { ..pump_for(35), tables }
}

test "a report ends with the conditions that weren't used" {
  expect report_on(pump_for(35)) == """
    Chosen: P40
    Governing demand: peak, has 40.00 and needs 35.00 (14.28% headroom)

    Demand  Rating and corrections  Corrected  Capacity  Required  Spare  Headroom
    peak    40                          40.00     40.00     35.00   5.00    14.28%

    Conditions not used: "ambient", "others"

    """
}

test "it does so if no option is adequate" {
  expect report_on(pump_for(50)) == """
    No option is adequate.

    Ruled out  By    Because
    P40        peak  has 40.00 and needs 50.00 (-20.00% headroom)

    Conditions not used: "ambient", "others"

    """
}

test "it does so if the rejected options are taken off" {
  expect sizing.report(sizing.Selection { ..sizing.select(pump_for(50)), rejected: [] })
    == "No option is adequate.\n\nConditions not used: \"ambient\", \"others\"\n"
}

test "it does so if only some of them are taken off" {
  var selection = sizing.select(Request {
    catalog: [40, 60, 90].map(flow => size_of("P{flow}", [("flow", Amount(flow))])),
    conditions: Map.of_pairs([("ambient", :number(30))]),
    demands: [Demand { name: "peak", rating: "flow", amount: 70 }],
  })

  _ = selection.rejected.remove(0)
  expect sizing.report(selection) == """
    Chosen: P90
    Governing demand: peak, has 90.00 and needs 70.00 (28.57% headroom)

    Demand  Rating and corrections  Corrected  Capacity  Required  Spare  Headroom
    peak    90                          90.00     90.00     70.00  20.00    28.57%

    Ruled out  By    Because
    P60        peak  has 60.00 and needs 70.00 (-14.29% headroom)

    Conditions not used: "ambient"

    """
}

test "an option's own report doesn't, and nor does the line for no allowed option" {
  expect sizing.trial_report(chosen_for(pump_for(35))).ends_with("5.00    14.28%\n")
  expect report_on(Request { ..pump_for(35), catalog: [] })
    == "No option is allowed: the catalog is empty, or each size's max_units is below every unit count.\n"
}

test "a table uses a condition only if it corrects a rating that's needed or limited" {
  var request = pump_with_tables()
  expect report_on(request).ends_with("14.28%\n\nConditions not used: \"ambient\"\n")

  limit = Limit { name: "pressure", rating: "head", amount: 20, in_parallel: :on_each_unit }
  request.demands.push(limit.as_demand())
  expect report_on(request) == """
    Chosen: P40
    Governing demand: pressure, comes to 18.00 and is limited to 20.00 (11.11% headroom)

    Demand    Rating and corrections  Corrected  Capacity  Required  Spare  Headroom
    peak      40 × 1 (tray)               40.00     40.00     35.00   5.00    14.28%
    pressure  limit: 18 × 1 (heat)        18.00     20.00     18.00   2.00    11.11%

    """
}

test "a program can read the names as they were given, even if no option is allowed" {
  expect sizing.select(pump_for(each<Amount>(35, 50))).unused_conditions == ["ambient", "others"]
  expect sizing.select(pump_with_tables()).unused_conditions == ["ambient"]
  expect sizing.select(Request { ..pump_with_tables(), catalog: [] }).unused_conditions
    == ["ambient"]

  var request = pump_with_tables()
  request.conditions["others\n"] = :number(2)
  expect sizing.select(request).unused_conditions == ["ambient", "others\n"]
  expect report_on(request).ends_with("Conditions not used: \"ambient\", \"others\u{fffd}\"\n")
}

test "a column that reads a size's property doesn't use a condition of the same name" {
  request = Request {
    ..pump_for(35),
    tables: [table_reading("heat", :property("ambient"), "flow")],
  }

  expect report_on(request).ends_with("Conditions not used: \"ambient\", \"others\"\n")
}

test "the names are in the order of their code points" {
  names = ["\u{1f525}", "é", "b", "\u{ff21}", "a b", "a", "Z", "9", "10", ""]
  conditions = Map.of(names, name => (Text(name), sizing.Value.label("x")))
  expect report_on(Request { ..pump_for(35), conditions }).lines().last()
    == `Conditions not used: "", "10", "9", "Z", "a", "a b", "b", "é", "Ａ", "🔥"`
}
