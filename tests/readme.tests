// The examples in README.md, which callers copy. Change both files together.

import json { Json }
import sizing { Amount, CatalogSize, Demand, Limit, Request, Row, Table }

fn pump(name: Str, flow: Amount, head: Amount) -> CatalogSize {
  CatalogSize { name, ratings: Map.of_pairs([("flow", flow), ("head", head)]) }
}

test "the example prints what README.md shows" {
  wear = Table {
    name: "wear",
    corrects: ["flow"],
    columns: [:condition("years")],
    rows: [
      Row { cells: [:between(0, 5)], factor: 1 },
      Row { cells: [:above_up_to(5, 15)], factor: 0.85 },
    ],
  }

  selection = sizing.select(Request {
    catalog: [pump("P40", 40, 18), pump("P60", 60, 32)],
    tables: [wear],
    conditions: Map.of_pairs([("years", :number(10))]),
    demands: [
      Demand { name: "peak", rating: "flow", amount: 55, margin_percent: 10, load: :shared },
      Demand { name: "lift", rating: "head", amount: 20 },
    ],
    unit_counts: [1, 2],
  })

  expect sizing.report(selection) == """
    Chosen: 2 × P60
    Governing demand: lift, has 32.00 and needs 20.00 (60.00% headroom)

    Demand  Rating and corrections  Corrected  Capacity  Required  Spare  Headroom
    peak    60 × 0.85 (wear)            51.00    102.00     60.50  41.50    68.59%
    lift    32                          32.00     32.00     20.00  12.00    60.00%

    Ruled out  By    Because
    P40        peak  has 34.00 and needs 60.50 (-43.81% headroom)
    P60        peak  has 51.00 and needs 60.50 (-15.71% headroom)
    2 × P40    lift  has 18.00 and needs 20.00 (-10.00% headroom)

    """
}

fn cable(name: Str, amps: Amount, mv: Amount) -> CatalogSize {
  CatalogSize { name, ratings: Map.of_pairs([("amps", amps), ("mv", mv)]) }
}

test "the example of a limit prints what README.md shows" {
  rows = [Row { cells: [:at_most(90)], factor: 1.2 }]
  drop = Limit { name: "drop", rating: "mv", amount: 20, multiplier: 21.6, in_parallel: :divides }
  selection = sizing.select(Request {
    catalog: [cable("C50", 192, 1), cable("C70", 246, 0.69), cable("C95", 298, 0.52)],
    tables: [Table { name: "hot", corrects: ["mv"], columns: [:condition("t")], rows }],
    conditions: Map.of_pairs([("t", :number(70))]),
    demands: [
      Demand { name: "load", rating: "amps", amount: 120, margin_percent: 25, load: :shared },
      drop.as_demand(),
    ],
  })

  expect sizing.report(selection) == """
    Chosen: C70
    Governing demand: drop, comes to 17.89 and is limited to 20.00 (11.82% headroom)

    Demand  Rating and corrections          Corrected  Capacity  Required  Spare  Headroom
    load    246                                246.00    246.00    150.00  96.00    64.00%
    drop    limit: 0.69 × 21.6 × 1.2 (hot)      17.89     20.00     17.89   2.11    11.82%

    Ruled out  By    Because
    C50        drop  comes to 25.92 and is limited to 20.00 (-22.84% headroom)

    """
}

data Needs is Json { demands: List<Demand> = [], limits: List<Limit> = [] }

fn read_demands(text: Str) -> List<Demand> {
  needs = json.decode_strict<Needs>(text)
  needs.demands + needs.limits.map(limit => limit.as_demand())
}

test "the example that reads JSON keeps a limit a limit, and refuses one among the demands" {
  power = `{"name":"power","rating":"w","amount":200,"in_parallel":"adds_up"}`
  expect read_demands("\{\"limits\":[{power}]}")
    == [Limit { name: "power", rating: "w", amount: 200, in_parallel: :adds_up }.as_demand()]

  misplaced = "\{\"demands\":[{power}]}"
  expect read_demands(misplaced) fails json.Error { .. }

  // This is what README.md warns of.
  expect json.decode<Needs>(misplaced).demands
    == [Demand { name: "power", rating: "w", amount: 200 }]
}

test "the example of one unit out prints what README.md shows" {
  selection = sizing.select(Request {
    catalog: [pump("P40", 40, 18), pump("P60", 60, 32)],
    demands: [
      Demand { name: "peak", rating: "flow", amount: 100, load: :shared },
      Demand { name: "lift", rating: "head", amount: 20 },
    ],
    unit_counts: [1, 2, 3],
    one_unit_may_be_out: true,
  })

  expect sizing.report(selection) == """
    Chosen: 3 × P60
    Governing demand: peak, has 120.00 and needs 100.00 (20.00% headroom) with one unit out

    Demand  Rating and corrections  Corrected  Capacity  Required  Spare  Headroom  Running
    peak    60                          60.00    120.00    100.00  20.00    20.00%   2 of 3
    lift    32                          32.00     32.00     20.00  12.00    60.00%   2 of 3

    Ruled out  By    Because
    2 × P40    peak  has 40.00 and needs 100.00 (-60.00% headroom) with one unit out
    2 × P60    peak  has 60.00 and needs 100.00 (-40.00% headroom) with one unit out
    3 × P40    peak  has 80.00 and needs 100.00 (-20.00% headroom) with one unit out

    """
}
