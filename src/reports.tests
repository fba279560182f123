import ./catalog { CatalogSize }
import ./demands { Demand }
import ./requests { Request }
import ./search
import ./tables { Row, Table }

fn pumps(flow: Amount) -> Selection {
  wear = Table {
    name: "wear",
    corrects: ["flow"],
    columns: [:property("seal")],
    rows: [Row { cells: [:label("steel")], factor: 0.875 }],
  }

  ratings: Map<Text, Amount> = Map.of_pairs([("flow", 10.5), ("head", 30)])
  search.first_adequate(Request {
    catalog: [
      CatalogSize { name: "A", ratings: Map(), max_units: 1 },
      CatalogSize { name: "B", ratings, max_units: 1 },
      CatalogSize {
        name: "C",
        ratings,
        properties: Map.of_pairs([("seal", :label("cork"))]),
        max_units: 1,
      },
      CatalogSize { name: "D", ratings, properties: Map.of_pairs([("seal", :label("steel"))]) },
    ],
    tables: [wear],
    demands: [
      Demand { name: "peak", rating: "flow", amount: flow, margin_percent: 10, load: :shared },
      Demand { name: "lift", rating: "head", amount: 0 },
    ],
    unit_counts: [1, 2],
  })
}

test "a report shows the working, and each kind of reason" {
  expect of_selection(pumps(15), 2) == """
    Chosen: 2 × D
    Governing demand: peak, has 18.37 and needs 16.50 (11.36% headroom)

    Demand  Rating and corrections  Corrected  Capacity  Required  Spare  Headroom
    peak    10.5 × 0.875 (wear)          9.18     18.37     16.50   1.87    11.36%
    lift    30                          30.00     30.00      0.00  30.00         -

    Ruled out  By    Because
    A          peak  has no "flow" rating
    B          peak  can't be looked up in table "wear" (seal is missing)
    C          peak  outside table "wear" (seal = "cork")
    D          peak  has 9.18 and needs 16.50 (-44.32% headroom)

    """
}

test "a report says when nothing is adequate" {
  text = of_selection(pumps(17), 0)
  expect text.starts_with("No option is adequate.\n\nRuled out")
  expect text.ends_with("2 × D      peak  has 18 and needs 19 (-2% headroom)\n")
  expect of_selection(Selection { chosen: none, rejected: [], no_option_is_allowed: true }, 2)
    == "No option is allowed: the catalog is empty, or each size's max_units is below every unit count.\n"
}

test "what a disqualified size would have needed is rounded up" {
  expect row_of(pumps(15.000001).rejected[each(0, 1, 2)].checks[0], 1, 1).cell(:required) == "16.6"
}

test "a report's reasons and rows both round against the option" {
  expect of_trial(pumps(8.352273).rejected[3], 3) == """
    D
    Governing demand: peak, has 9.187 and needs 9.188 (-0.001% headroom)

    Demand  Rating and corrections  Corrected  Capacity  Required   Spare  Headroom
    peak    10.5 × 0.875 (wear)         9.187     9.187     9.188  -0.001   -0.001%
    lift    30                         30.000    30.000     0.000  30.000         -

    """
}

test "a demand of zero that governs has no headroom to show" {
  expect reason(pumps(0).chosen?.governing() else panic("D is adequate"), 1)
    == "has 9.1 and needs 0.0"
}

test "a disqualified size still shows the ratings that it has" {
  expect of_trial(pumps(15).rejected[2], 1) == """
    C
    Governing demand: peak, outside table "wear" (seal = "cork")

    Demand  Rating and corrections                Corrected  Capacity  Required  Spare  Headroom
    peak    outside table "wear" (seal = "cork")          -         -      16.5      -         -
    lift    30                                         30.0      30.0       0.0   30.0         -

    """
}
