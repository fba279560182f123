// Demands that are upper limits.

import sizing {
  Amount, CatalogSize, Check, Demand, Exact, Figures, InParallel, Limit, Number, Request, Row,
  Table, Trial,
}
import ./helpers { chosen_for, refusal, report_on, size_of, story }

fn cables(most_drop: Amount = 20, heat: Number = 70) -> Request {
  rows = [Row { cells: [:at_most(90)], factor: 1.2 }]
  drop = Limit {
    name: "drop",
    rating: "mv",
    amount: most_drop,
    multiplier: 21.6,
    in_parallel: :divides,
  }

  Request {
    catalog: [
      size_of("C50", [("amps", 192), ("mv", 1)]),
      size_of("C70", [("amps", 246), ("mv", 0.69)]),
      size_of("C95", [("amps", 298), ("mv", 0.52)]),
    ],
    tables: [Table { name: "hot", corrects: ["mv"], columns: [:condition("t")], rows }],
    conditions: Map.of_pairs([("t", :number(heat))]),
    demands: [
      Demand { name: "load", rating: "amps", amount: 120, margin_percent: 25, load: :shared },
      drop.as_demand(),
    ],
  }
}

fn servers(in_parallel: InParallel) -> Request {
  power = Limit { name: "power", rating: "w", amount: 1000, margin_percent: 25, in_parallel }
  Request {
    catalog: [size_of("S", [("cpu", 8), ("w", 300)]), size_of("L", [("cpu", 16), ("w", 400)])],
    demands: [Demand { name: "work", rating: "cpu", amount: 20, load: :shared }, power.as_demand()],
    unit_counts: [1, 2, 3],
    prefer: :smallest_size,
  }
}

// Two rows apply, and one rating is both demanded and limited.
fn pump(most_head: Amount) -> Request {
  rows = [
    Row { cells: [:between(40, 50)], factor: 0.9 },
    Row { cells: [:between(50, 60)], factor: 1.1 },
  ]
  pipe = Limit { name: "pipe", rating: "head", amount: most_head, in_parallel: :on_each_unit }
  Request {
    catalog: [size_of("P", [("head", 40)])],
    tables: [Table { name: "speed", corrects: ["head"], columns: [:condition("hz")], rows }],
    conditions: Map.of_pairs([("hz", :number(50))]),
    demands: [Demand { name: "lift", rating: "head", amount: 30 }, pipe.as_demand()],
  }
}

// The option comes to 10 / 3, which no decimal equals.
fn thirds(amount: Amount) -> Request {
  Request {
    catalog: [size_of("A", [("r", 10)])],
    demands: [Limit { name: "cap", rating: "r", amount, in_parallel: :divides }.as_demand()],
    unit_counts: [3],
  }
}

fn limit_of_zero(multiplier: Amount) -> Request {
  cap = Limit { name: "cap", rating: "r", amount: 0, multiplier, in_parallel: :on_each_unit }
  Request {
    catalog: [size_of("A", []), size_of("B", [("r", 0.000001)]), size_of("C", [("r", 0)])],
    demands: [cap.as_demand()],
  }
}

fn equals(exact: Exact?, number: Number) -> Bool { exact?.compare(Exact.of(number)) == 0 }

test "a limit rules out a size that meets the other demands, wherever it's listed" {
  var request = cables()
  if each(false, true) { request.demands.reverse() }
  expect story(request) == "1 C50 (drop) => 1 C70 (drop)"
}

test "a program can tell a limit's check from another, and read its exact figures" {
  [load, drop] = chosen_for(cables()).checks else panic("there are two demands")
  expect load.limit is none and load.comes_to() is none
  expect drop.limit == 20 and equals(drop.comes_to(), 17.8848) and equals(drop.spare(), 2.1152)

  :rated(rating) = drop.outcome else panic("it's rated")
  expect rating.nominal == 0.69 and rating.multiplier == 21.6 and equals(rating.corrected, 17.8848)
  expect equals(rating.capacity, 20) and equals(drop.required, 17.8848)
}

test "a limit's rounded figures never favor the option" {
  shown = Figures.of(chosen_for(cables(20.009)).checks[1], 2) else panic("it's rated")
  expect "{shown.corrected} {shown.required}" == "17.89 17.89"
  expect "{shown.capacity} {shown.spare}" == "20.00 2.12"
  expect shown.headroom_percent.map(percent => "{percent}") == "11.87"
}

test "a figure can divide among the units" {
  expect story(Request { ..cables(10), unit_counts: [1, 2] })
    == "1 C50 (drop), 1 C70 (drop), 1 C95 (drop), 2 C50 (drop) => 2 C70 (drop)"
}

test "a figure can add up, or be on each unit" {
  expect story(servers(:adds_up))
    == "1 S (work), 2 S (work), 3 S (power), 1 L (work) => 2 L (power)"
  expect equals(chosen_for(servers(:adds_up)).checks[1].comes_to(), 1000)

  expect story(servers(:on_each_unit)) == "1 S (work), 2 S (work) => 3 S (work)"
  expect equals(chosen_for(servers(:on_each_unit)).checks[1].comes_to(), 375)
}

test "a demand and a limit on one rating each take their own worse factor" {
  expect story(pump(45)) == " => 1 P (pipe)" and story(pump(43)) == "1 P (pipe) => nothing"

  [lift, pipe] = chosen_for(pump(45)).checks else panic("there are two demands")
  expect equals(lift.headroom_percent(), 20) and equals(pipe.comes_to(), 44)
}

test "a quotient is compared exactly" {
  expect story(thirds(3.333334)) == " => 3 A (cap)"
  expect story(thirds(3.333333)) == "3 A (cap) => nothing"
}

test "only zero meets a limit of zero, and a missing rating never does" {
  expect story(limit_of_zero(1)) == "1 A (cap), 1 B (cap) => 1 C (cap)"
  expect story(limit_of_zero(0)) == "1 A (cap) => 1 B (cap)"
}

test "an option that comes to zero has no headroom, so another demand governs" {
  var request = limit_of_zero(0)
  request.demands.push(Demand { name: "need", rating: "r", amount: 0.000001 })
  expect story(request) == "1 A (cap) => 1 B (need)"
  expect chosen_for(request).checks[0].headroom_percent() is none
}

// Expects the first that's listed to govern, of a demand for "flow" and a limit of 12 on "w".
fn expect_tie(w: Amount, peak: Amount, peak_reason: Str, power_reason: Str) {
  power = Limit { name: "power", rating: "w", amount: 12, in_parallel: :on_each_unit }
  var request = Request {
    catalog: [size_of("A", [("flow", 12), ("w", w)])],
    demands: [Demand { name: "peak", rating: "flow", amount: peak }, power.as_demand()],
  }

  expect report_on(request).lines()[1] == "Governing demand: peak, {peak_reason}"
  request.demands.reverse()
  expect report_on(request).lines()[1] == "Governing demand: power, {power_reason}"
}

test "of a demand and a limit with the same headroom, the first governs" {
  expect_tie(
    10,
    10,
    "has 12.00 and needs 10.00 (20.00% headroom)",
    "comes to 10.00 and is limited to 12.00 (20.00% headroom)",
  )
}

test "of a demand and a limit with no headroom to show, the first governs" {
  expect_tie(0, 0, "has 12.00 and needs 0.00", "comes to 0.00 and is limited to 12.00")
}

test "conditions outside a table disqualify a size, which then comes to no figure" {
  expect story(cables(heat: 95)) == "1 C50 (drop), 1 C70 (drop), 1 C95 (drop) => nothing"

  selection = sizing.select(cables(heat: 95))
  drop = selection.rejected[0].governing()
  expect drop.outcome == :disqualified(:outside_table("hot", "t = 95"))
  expect drop.limit == 20 and drop.comes_to() is none and drop.spare() is none
}

test "a limit can't share a name with another demand" {
  var request = cables()
  request.demands[1].name = "load"
  expect sizing.select(request) fails :repeated_demand("load")
  expect refusal(request) == `two demands are named "load"`
}

test "a limit that's given a shared load afterward is refused" {
  var request = cables()
  request.demands[1].load = :shared
  expect sizing.select(request) fails :shared_limit("drop")
  expect refusal(request) == `limit "drop" has a shared load, which only other demands can have`
}

test "a report words a limit as one, and shows its multiplier" {
  expect report_on(cables()) == """
    Chosen: C70
    Governing demand: drop, comes to 17.89 and is limited to 20.00 (11.82% headroom)

    Demand  Rating and corrections          Corrected  Capacity  Required  Spare  Headroom
    load    246                                246.00    246.00    150.00  96.00    64.00%
    drop    limit: 0.69 × 21.6 × 1.2 (hot)      17.89     20.00     17.89   2.11    11.82%

    Ruled out  By    Because
    C50        drop  comes to 25.92 and is limited to 20.00 (-22.84% headroom)

    """
}

test "a report shows one unit's figure, and what it comes to when divided" {
  expect report_on(Request { ..cables(10), unit_counts: [1, 2] }) == """
    Chosen: 2 × C70
    Governing demand: drop, comes to 8.95 and is limited to 10.00 (11.82% headroom)

    Demand  Rating and corrections          Corrected  Capacity  Required   Spare  Headroom
    load    246                                246.00    492.00    150.00  342.00   228.00%
    drop    limit: 0.69 × 21.6 × 1.2 (hot)      17.89     10.00      8.95    1.05    11.82%

    Ruled out  By    Because
    C50        drop  comes to 25.92 and is limited to 10.00 (-61.42% headroom)
    C70        drop  comes to 17.89 and is limited to 10.00 (-44.09% headroom)
    C95        drop  comes to 13.48 and is limited to 10.00 (-25.81% headroom)
    2 × C50    drop  comes to 12.96 and is limited to 10.00 (-22.84% headroom)

    """
}

test "a report shows a total with its margin, and no multiplier of 1" {
  expect report_on(servers(:adds_up)) == """
    Chosen: 2 × L
    Governing demand: power, comes to 1000.00 and is limited to 1000.00 (0.00% headroom)

    Demand  Rating and corrections  Corrected  Capacity  Required  Spare  Headroom
    work    16                          16.00     32.00     20.00  12.00    60.00%
    power   limit: 400                 400.00   1000.00   1000.00   0.00     0.00%

    Ruled out  By     Because
    S          work   has 8.00 and needs 20.00 (-60.00% headroom)
    2 × S      work   has 16.00 and needs 20.00 (-20.00% headroom)
    3 × S      power  comes to 1125.00 and is limited to 1000.00 (-11.12% headroom)
    L          work   has 16.00 and needs 20.00 (-20.00% headroom)

    """

  expect sizing.trial_report(chosen_for(servers(:on_each_unit))) == """
    3 × S
    Governing demand: work, has 24.00 and needs 20.00 (20.00% headroom)

    Demand  Rating and corrections  Corrected  Capacity  Required   Spare  Headroom
    work    8                            8.00     24.00     20.00    4.00    20.00%
    power   limit: 300                 300.00   1000.00    375.00  625.00   166.66%

    """
}

test "a report shows the factor that each kind of demand took" {
  expect report_on(pump(45)) == """
    Chosen: P
    Governing demand: pipe, comes to 44.00 and is limited to 45.00 (2.27% headroom)

    Demand  Rating and corrections   Corrected  Capacity  Required  Spare  Headroom
    lift    40 × 0.9 (speed)             36.00     36.00     30.00   6.00    20.00%
    pipe    limit: 40 × 1.1 (speed)      44.00     45.00     44.00   1.00     2.27%

    """

  expect report_on(pump(43)) == """
    No option is adequate.

    Ruled out  By    Because
    P          pipe  comes to 44.00 and is limited to 43.00 (-2.28% headroom)

    """
}

test "a limit that's met gets the fewest places at which it doesn't read as exceeded" {
  expect report_on(thirds(3.334)) == """
    Chosen: 3 × A
    Governing demand: cap, comes to 3.334 and is limited to 3.334 (0.02% headroom)

    Demand  Rating and corrections  Corrected  Capacity  Required  Spare  Headroom
    cap     limit: 10                  10.000     3.334     3.334  0.000     0.02%

    """

  expect report_on(thirds(3.333334))
    .contains("cap, comes to 3.333334 and is limited to 3.333334 (0.00% headroom)\n")
  expect report_on(thirds(3.333333))
    .ends_with("cap  comes to 3.34 and is limited to 3.33 (-0.01% headroom)\n")
}

test "a report shows the least excess over zero, and no headroom for coming to zero" {
  expect report_on(limit_of_zero(1)) == """
    Chosen: C
    Governing demand: cap, comes to 0.00 and is limited to 0.00

    Demand  Rating and corrections  Corrected  Capacity  Required  Spare  Headroom
    cap     limit: 0                     0.00      0.00      0.00   0.00         -

    Ruled out  By   Because
    A          cap  has no "r" rating
    B          cap  comes to 0.01 and is limited to 0.00 (-100.00% headroom)

    """

  expect report_on(limit_of_zero(0)).contains("cap     limit: 0.000001 × 0  ")
}

test "a disqualified size's row has only the limit's amount, rounded down" {
  selection = sizing.select(cables(each<Amount>(20, 20.009), heat: 95))
  expect sizing.report(selection) == """
    No option is adequate.

    Ruled out  By    Because
    C50        drop  outside table "hot" (t = 95)
    C70        drop  outside table "hot" (t = 95)
    C95        drop  outside table "hot" (t = 95)

    """

  expect sizing.trial_report(selection.rejected[0]) == """
    C50
    Governing demand: drop, outside table "hot" (t = 95)

    Demand  Rating and corrections               Corrected  Capacity  Required  Spare  Headroom
    load    192                                     192.00    192.00    150.00  42.00    28.00%
    drop    limit: outside table "hot" (t = 95)          -     20.00         -      -         -

    """
}
