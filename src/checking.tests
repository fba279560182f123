import ./catalog { CatalogSize }
import ./numbers { Number }
import ./tables { Row }

fn heat() -> Table {
  Table {
    name: "heat",
    corrects: ["flow"],
    columns: [:condition("ambient")],
    rows: [Row { cells: [:at_most(40)], factor: 0.7 }],
  }
}

fn wear(factor: Amount) -> Table {
  Table { name: "wear", corrects: ["flow", "head"], columns: [], rows: [Row { cells: [], factor }] }
}

fn Demand.on_pump(self, tables: [Table], ambient: Number = 30, units: Units = 1) -> Check {
  size = CatalogSize { name: "P1", ratings: Map.of_pairs([("flow", 100), ("head", 20)]) }
  check_demand(self, tables, Situation {
    conditions: Map.of_pairs([("ambient", :number(ambient))]),
    size,
    units,
  })
}

fn demand_of(rating: Str, amount: Amount, margin_percent: Amount = 0) -> Demand {
  Demand { name: "duty", rating, amount, margin_percent }
}

test "a rating is multiplied by each table that corrects it" {
  :rated(flow) = demand_of("flow", 1).on_pump([heat(), wear(0.9)]).outcome else panic("it's rated")
  expect flow.nominal == 100 and flow.corrected.compare(Exact.of(63)) == 0
  expect flow.corrections.map(applied => "{applied.table} {applied.factor}")
    == ["heat 0.700000", "wear 0.900000"]

  :rated(head) = demand_of("head", 1).on_pump([heat(), wear(0.9)]).outcome else panic("it's rated")
  expect head.corrected.compare(Exact.of(18)) == 0
}

test "an exact fit passes, and the least shortfall doesn't" {
  expect demand_of("flow", 50.4, 25).on_pump([heat(), wear(0.9)]).passes()
  expect not demand_of("flow", 50.4, 25.000001).on_pump([heat(), wear(0.9)]).passes()

  // These two factors multiply to 1 - 10^-12, which is finer than a Number.
  expect not demand_of("flow", 100).on_pump([wear(0.999999), wear(1.000001)]).passes()
}

test "units add up only for a shared load" {
  expect not demand_of("flow", 101).on_pump([], units: 3).passes()
  expect Demand { ..demand_of("flow", 300), load: :shared }.on_pump([], units: 3).passes()
  expect not Demand { ..demand_of("flow", 301), load: :shared }.on_pump([], units: 3).passes()
}

fn Check.fault(self) -> Fault? {
  if @outcome is :disqualified(fault) { fault } else { none }
}

test "a size that can't be rated fails even a demand of zero, and says why" {
  too_hot = demand_of("flow", 0).on_pump([heat()], ambient: 40.5)
  expect not too_hot.passes() and too_hot.fault() == :outside_table("heat", "ambient = 40.5")

  by_crowding = Table { ..heat(), columns: [:units_plus("others")] }
  expect demand_of("flow", 0).on_pump([by_crowding]).fault()
    == :unusable_input("heat", "units + others is missing")

  expect demand_of("power", 0).on_pump([]).fault() == :no_rating("power")
}

test "a table for another rating doesn't matter" {
  expect demand_of("head", 20).on_pump([heat()], ambient: 99).passes()
}

test "the catalog's rating and each factor are listed as they're printed, even a factor of 1" {
  tables = [Table { ..wear(1), name: "age" }, heat(), wear(0.123456)]
  check = Demand { ..demand_of("flow", 1), load: :shared }.on_pump(tables, units: 3)
  :rated(flow) = check.outcome else panic("it's rated")
  expect flow.nominal == 100
  expect flow.corrections.map(applied => (applied.table, applied.factor))
    == [("age", 1), ("heat", 0.7), ("wear", 0.123456)]
}

test "the first table that has no factor is blamed, even after a factor of 0" {
  depth = Table { ..heat(), name: "depth", columns: [:condition("depth")] }
  expect demand_of("flow", 0).on_pump([wear(0), heat(), depth], ambient: 41).fault()
    == :outside_table("heat", "ambient = 41")
  expect demand_of("flow", 0).on_pump([wear(0), depth, heat()], ambient: 41).fault()
    == :unusable_input("depth", "depth is missing")
}
