// The example in README.md, which callers copy. Change both together.

import sizing { Amount, CatalogSize, Demand, Request, Row, Table }

fn pump(name: Str, flow: Amount, head: Amount) -> CatalogSize {
  CatalogSize { name, ratings: Map.of_pairs([("flow", flow), ("head", head)]) }
}

test "the example prints what README.md shows" {
  wear = Table {
    name: "wear",
    corrects: ["flow"],
    columns: [:condition("years")],
    rows: [
      Row { cells: [:between(0, 5)], factor: 1 },
      Row { cells: [:above_up_to(5, 15)], factor: 0.85 },
    ],
  }

  selection = sizing.select(Request {
    catalog: [pump("P40", 40, 18), pump("P60", 60, 32)],
    tables: [wear],
    conditions: Map.of_pairs([("years", :number(10))]),
    demands: [
      Demand { name: "peak", rating: "flow", amount: 55, margin_percent: 10, load: :shared },
      Demand { name: "lift", rating: "head", amount: 20 },
    ],
    unit_counts: [1, 2],
  })

  expect sizing.report(selection) == """
    Chosen: 2 × P60
    Governing demand: lift, has 32.00 and needs 20.00 (60.00% headroom)

    Demand  Rating and corrections  Corrected  Capacity  Required  Spare  Headroom
    peak    60 × 0.85 (wear)            51.00    102.00     60.50  41.50    68.59%
    lift    32                          32.00     32.00     20.00  12.00    60.00%

    Ruled out  By    Because
    P40        peak  has 34.00 and needs 60.50 (-43.81% headroom)
    P60        peak  has 51.00 and needs 60.50 (-15.71% headroom)
    2 × P40    lift  has 18.00 and needs 20.00 (-10.00% headroom)

    """
}
