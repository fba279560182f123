// Requests that let one unit be out.

import sizing { Amount, CatalogSize, Demand, Preference, Request, Trial }

fn size_of(name: Str, ratings: [(Text, Amount)]) -> CatalogSize {
  CatalogSize { name, ratings: Map.of_pairs(ratings) }
}

fn pumps() -> Request {
  Request {
    catalog: [
      size_of("P40", [("flow", 40), ("head", 18)]),
      size_of("P60", [("flow", 60), ("head", 32)]),
      size_of("P90", [("flow", 90), ("head", 40)]),
    ],
    demands: [
      Demand { name: "peak", rating: "flow", amount: 70, load: :shared },
      Demand { name: "lift", rating: "head", amount: 20 },
    ],
    unit_counts: [1, 2, 3],
    one_unit_may_be_out: true,
  }
}

fn summary(trial: Trial) -> Text { "{trial.units} {trial.size} ({trial.governing().demand})" }

// Lists the rejected options and then the chosen one, each with its governing demand.
fn story(request: Request) -> Text {
  selection = sizing.select(request)
  "{selection.rejected.map(summary).join(", ")} => {selection.chosen.map(summary) else "nothing"}"
}

fn report_on(request: Request) -> Text { sizing.report(sizing.select(request)) }

test "no unit may be out unless the request says so" {
  request = Request { catalog: pumps().catalog, demands: pumps().demands, unit_counts: [1, 2, 3] }
  expect report_on(request) == """
    Chosen: P90
    Governing demand: peak, has 90.00 and needs 70.00 (28.57% headroom)

    Demand  Rating and corrections  Corrected  Capacity  Required  Spare  Headroom
    peak    90                          90.00     90.00     70.00  20.00    28.57%
    lift    40                          40.00     40.00     20.00  20.00   100.00%

    Ruled out  By    Because
    P40        peak  has 40.00 and needs 70.00 (-42.86% headroom)
    P60        peak  has 60.00 and needs 70.00 (-14.29% headroom)

    """
}

test "a single unit is neither chosen nor listed, even if nothing is needed of it" {
  var request = Request { ..pumps(), unit_counts: [3, 1, 2, 1], prefer: each(Preference.all) }
  for edit demand in request.demands { demand.amount = 0 }
  expect story(request) == " => 2 P40 (peak)"

  request.catalog[0].max_units = 1
  expect story(request) == " => 2 P60 (peak)"
}

test "if no option is allowed, for whatever reason, the report is one line" {
  singles = pumps().catalog.map(size => CatalogSize { ..size, max_units: 1 })
  pairs = pumps().catalog.map(size => CatalogSize { ..size, max_units: 2 })
  request = each(
    Request { ..pumps(), unit_counts: [1] },
    Request { ..pumps(), catalog: singles },
    Request { ..pumps(), catalog: pairs, unit_counts: [3] },
    Request { ..pumps(), catalog: [] },
  )

  expect story(request) == " => nothing"
  expect report_on(request)
    == "No option is allowed: one unit may be out, and no size is allowed a count above 1.\n"
}

expect sizing.select(Request { ..pumps(), unit_counts: [] }) fails :no_unit_counts
