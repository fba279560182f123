// Requests that let one unit be out.

import sizing {
  Amount, CatalogSize, Demand, Figures, Limit, Number, Preference, Request, Row, Table, Trial,
  Units,
}
import ./helpers { chosen_for, refusal, report_on, row_in, size_of, story }

fn pumps() -> Request {
  Request {
    catalog: [
      size_of("P40", [("flow", 40), ("head", 18)]),
      size_of("P60", [("flow", 60), ("head", 32)]),
      size_of("P90", [("flow", 90), ("head", 40)]),
    ],
    demands: [
      Demand { name: "peak", rating: "flow", amount: 70, load: :shared },
      Demand { name: "lift", rating: "head", amount: 20 },
    ],
    unit_counts: [1, 2, 3],
    one_unit_may_be_out: true,
  }
}

fn cables() -> Request {
  drop = Limit { name: "drop", rating: "mv", amount: 10, multiplier: 21.6, in_parallel: :divides }
  Request {
    catalog: [size_of("C50", [("mv", 1)]), size_of("C70", [("mv", 0.69)])],
    demands: [drop.as_demand()],
    unit_counts: [2, 3],
    one_unit_may_be_out: true,
  }
}

// The factors are for exactly one fan, two fans, and so on.
fn fans(air: Amount, factors: List<Amount> = [1, 0.9, 0.85, 0.8]) -> Request {
  rows = List.filled_by(factors.size, at => Row {
    cells: [:exactly(Number(at + 1))],
    factor: factors[at],
  })

  Request {
    catalog: [size_of("F", [("air", 100)])],
    tables: [Table { name: "duct", corrects: ["air"], columns: [:units], rows }],
    demands: [Demand { name: "vent", rating: "air", amount: air, load: :shared }],
    unit_counts: [2, 3, 4],
    one_unit_may_be_out: true,
  }
}

fn three_fans(air: Amount, factors: List<Amount>) -> Request {
  Request { ..fans(air, factors), unit_counts: [3] }
}

// Three of S do the work with one out, and draw 900 when they all run.
fn servers(most_power: Amount, unit_counts: List<Units> = [3], work: Amount = 14) -> Request {
  power = Limit { name: "power", rating: "w", amount: most_power, in_parallel: :adds_up }
  Request {
    catalog: [size_of("S", [("cpu", 8), ("w", 300)])],
    demands: [
      Demand { name: "work", rating: "cpu", amount: work, load: :shared },
      power.as_demand(),
    ],
    unit_counts,
    one_unit_may_be_out: true,
  }
}

// It takes two of S or one of L to do the work.
fn servers_of_two_sizes(most_power: Amount) -> Request {
  var request = Request { ..servers(most_power, [2, 3], work: 15), prefer: :smallest_size }
  request.catalog.push(size_of("L", [("cpu", 16), ("w", 400)]))
  request
}

// Shows a trial's governing figures, in the order of a report's row.
fn figures(trial: Trial) -> Text {
  shown = Figures.of(trial.governing(), 2) else panic("it's rated")
  "{shown.corrected} {shown.capacity} {shown.required}"
}

test "no unit may be out unless the request says so" {
  request = Request { catalog: pumps().catalog, demands: pumps().demands, unit_counts: [1, 2, 3] }
  expect not chosen_for(request).has_one_unit_out
  expect report_on(request) == """
    Chosen: P90
    Governing demand: peak, has 90.00 and needs 70.00 (28.57% headroom)

    Demand  Rating and corrections  Corrected  Capacity  Required  Spare  Headroom
    peak    90                          90.00     90.00     70.00  20.00    28.57%
    lift    40                          40.00     40.00     20.00  20.00   100.00%

    Ruled out  By    Because
    P40        peak  has 40.00 and needs 70.00 (-42.86% headroom)
    P60        peak  has 60.00 and needs 70.00 (-14.29% headroom)

    """
}

test "a single unit is neither chosen nor listed, even if nothing is needed of it" {
  var request = Request { ..pumps(), unit_counts: [3, 1, 2, 1], prefer: each(Preference.all) }
  for edit demand in request.demands { demand.amount = 0 }
  expect story(request) == " => 2 P40 (peak)"

  request.catalog[0].max_units = 1
  expect story(request) == " => 2 P60 (peak)"
}

test "if no option is allowed, for whatever reason, the report is one line" {
  singles = pumps().catalog.map(size => CatalogSize { ..size, max_units: 1 })
  pairs = pumps().catalog.map(size => CatalogSize { ..size, max_units: 2 })
  request = each(
    Request { ..pumps(), unit_counts: [1] },
    Request { ..pumps(), catalog: singles },
    Request { ..pumps(), catalog: pairs, unit_counts: [3] },
    Request { ..pumps(), catalog: [] },
  )

  expect story(request) == " => nothing"
  expect report_on(request)
    == "No option is allowed: one unit may be out, and no size is allowed a count above 1.\n"
}

expect sizing.select(Request { ..pumps(), unit_counts: [] }) fails :no_unit_counts

test "an option is all its units, and its figures are for one fewer if that leaves less to spare" {
  expect story(pumps()) == "2 P40 (peak), 2 P60 (peak) => 2 P90 (peak)"
  expect figures(chosen_for(pumps())) == "90.00 90.00 70.00"
  expect chosen_for(pumps()).has_one_unit_out
  expect sizing.select(pumps()).rejected.all(trial => trial.has_one_unit_out)
}

test "the smallest size can come first" {
  expect story(Request { ..pumps(), prefer: :smallest_size })
    == "2 P40 (peak), 3 P40 (lift), 2 P60 (peak) => 3 P60 (lift)"
}

test "a size's most units include the one that's out" {
  var request = pumps()
  request.catalog[2].max_units = 1
  expect story(request) == "2 P40 (peak), 2 P60 (peak), 3 P40 (lift) => 3 P60 (lift)"

  request.catalog[1].max_units = 2
  expect story(request) == "2 P40 (peak), 2 P60 (peak), 3 P40 (lift) => nothing"
  expect report_on(request).starts_with("No option is adequate.\n")
}

test "a limit divides among the units that are left" {
  expect story(cables()) == "2 C50 (drop), 2 C70 (drop), 3 C50 (drop) => 3 C70 (drop)"
  expect sizing.select(cables()).rejected.map(figures)
    == ["21.60 10.00 21.60", "14.91 10.00 14.91", "21.60 10.00 10.80"]
  expect figures(chosen_for(cables())) == "14.91 10.00 7.46"
}

test "a table counts the units that run, which are one fewer in the figures for one unit out" {
  expect story(fans(180)) == "2 F (vent) => 3 F (vent)"
  expect figures(sizing.select(fans(180)).rejected[0]) == "100.00 100.00 180.00"
  expect figures(chosen_for(fans(180))) == "90.00 180.00 180.00"

  expect story(fans(180.000001)) == "2 F (vent), 3 F (vent) => 4 F (vent)"
  expect figures(chosen_for(fans(180.000001))) == "85.00 255.00 180.01"
}

test "the largest count can lose a unit" {
  chosen = chosen_for(Request { ..pumps(), unit_counts: [Int.max_value()] })
  :rated(peak) = chosen.checks[0].outcome else panic("it's rated")
  expect chosen.size == "P60" and chosen.units == Int.max_value()
  expect "{peak.capacity.round_down(0)}" == "553402322211286548360"
}

test "an option is ruled out if it goes over a limit when all its units run" {
  expect story(servers_of_two_sizes(900)) == "2 S (work) => 3 S (power)"
  expect story(servers_of_two_sizes(899.999999)) == "2 S (work), 3 S (power) => 2 L (work)"

  over = sizing.select(servers_of_two_sizes(899.999999)).rejected[1]
  expect not over.has_one_unit_out and figures(over) == "300.00 899.99 900.00"
}

test "an option is ruled out if it's crowded below a demand when all its units run" {
  request = fans(180, [1, 0.9, 0.5, 0.5])
  expect story(request) == "2 F (vent), 3 F (vent), 4 F (vent) => nothing"

  // Four fail only with one out, and three only with none out.
  rejected = sizing.select(request).rejected
  expect rejected.map(trial => trial.has_one_unit_out) == [true, false, true]
  expect figures(rejected[1]) == "50.00 150.00 180.00"
}

test "an option is ruled out if it's outside a table when all its units run" {
  selection = sizing.select(fans(180, [1, 0.9]))
  expect selection.chosen is none

  // Four are outside it either way, so they're counted as three.
  for trial in selection.rejected[1..] {
    expect trial.governing().outcome == :disqualified(:outside_table("duct", "units = 3"))
    expect trial.has_one_unit_out == (trial.units == 4)
  }
}

test "both reports end a reason with the unit that's out" {
  selection = sizing.select(pumps())
  expect sizing.report(selection) == """
    Chosen: 2 × P90
    Governing demand: peak, has 90.00 and needs 70.00 (28.57% headroom) with one unit out

    Demand  Rating and corrections  Corrected  Capacity  Required  Spare  Headroom  Running
    peak    90                          90.00     90.00     70.00  20.00    28.57%   1 of 2
    lift    40                          40.00     40.00     20.00  20.00   100.00%   1 of 2

    Ruled out  By    Because
    2 × P40    peak  has 40.00 and needs 70.00 (-42.86% headroom) with one unit out
    2 × P60    peak  has 60.00 and needs 70.00 (-14.29% headroom) with one unit out

    """

  expect sizing.trial_report(selection.rejected[0]).starts_with("""
    2 × P40
    Governing demand: peak, has 40.00 and needs 70.00 (-42.86% headroom) with one unit out

    """)
}

test "a report's rows say when they're for the units that are left" {
  expect sizing.trial_report(chosen_for(Request { ..pumps(), prefer: :smallest_size })) == """
    3 × P60
    Governing demand: lift, has 32.00 and needs 20.00 (60.00% headroom) with one unit out

    Demand  Rating and corrections  Corrected  Capacity  Required  Spare  Headroom  Running
    peak    60                          60.00    120.00     70.00  50.00    71.42%   2 of 3
    lift    32                          32.00     32.00     20.00  12.00    60.00%   2 of 3

    """

  expect sizing.trial_report(chosen_for(fans(180))) == """
    3 × F
    Governing demand: vent, has 180.00 and needs 180.00 (0.00% headroom) with one unit out

    Demand  Rating and corrections  Corrected  Capacity  Required  Spare  Headroom  Running
    vent    100 × 0.9 (duct)            90.00    180.00    180.00   0.00     0.00%   2 of 3

    """
}

test "a limit's reason, the least shortfall and a reason without headroom all say so" {
  expect report_on(cables())
    .contains("drop, comes to 7.46 and is limited to 10.00 (34.19% headroom) with one unit out\n")
  expect report_on(fans(180.000001))
    .ends_with("3 × F      vent  has 180.00 and needs 180.01 (-0.01% headroom) with one unit out\n")
  expect report_on(fans(0)).contains("vent, has 100.00 and needs 0.00 with one unit out\n")
}

test "a disqualification doesn't say so, and an exact fit still gets its places" {
  selection = sizing.select(Request {
    catalog: [size_of("A", []), size_of("B", [("r", 10.125)])],
    demands: [Demand { name: "need", rating: "r", amount: 10.125, load: :shared }],
    unit_counts: [2],
    one_unit_may_be_out: true,
  })

  expect sizing.report(selection) == """
    Chosen: 2 × B
    Governing demand: need, has 10.125 and needs 10.125 (0.00% headroom) with one unit out

    Demand  Rating and corrections  Corrected  Capacity  Required  Spare  Headroom  Running
    need    10.125                     10.125    10.125    10.125  0.000     0.00%   1 of 2

    Ruled out  By    Because
    2 × A      need  has no "r" rating

    """

  expect sizing.trial_report(selection.rejected[0]).contains("need, has no \"r\" rating\n")
}

test "a reason whose figures are for all the units says that they're running" {
  expect report_on(servers_of_two_sizes(850)).ends_with("""
    Ruled out  By     Because
    2 × S      work   has 8.00 and needs 15.00 (-46.67% headroom) with one unit out
    3 × S      power  comes to 900.00 and is limited to 850.00 (-5.56% headroom) with all units running

    """)
}

test "a limit shows the headroom that's left when all the units run" {
  report = report_on(servers(900))
  expect report.lines()[..2] == [
    "Chosen: 3 × S",
    "Governing demand: power, comes to 900.00 and is limited to 900.00 (0.00% headroom) with all units running",
  ]
  expect row_in(report, "work") == "work 8 8.00 16.00 14.00 2.00 14.28% 2 of 3"
  expect row_in(report, "power") == "power limit: 300 300.00 900.00 900.00 0.00 0.00% 3 of 3"
}

test "a program can tell which way each demand's figures are for, and the option's" {
  governed_by_power = chosen_for(servers(900))
  expect governed_by_power.checks.map(check => check.has_one_unit_out) == [true, false]
  expect governed_by_power.one_unit_may_be_out and not governed_by_power.has_one_unit_out

  governed_by_work = chosen_for(servers(1200))
  expect governed_by_work.checks.map(check => check.has_one_unit_out) == [true, false]
  expect governed_by_work.has_one_unit_out
}

test "each demand gets its own worse figures, whichever governs" {
  report = report_on(servers(1200))
  expect report.contains("work, has 16.00 and needs 14.00 (14.28% headroom) with one unit out\n")
  expect row_in(report, "power") == "power limit: 300 300.00 1200.00 900.00 300.00 33.33% 3 of 3"
}

test "an option that's ruled out gets the worse figures too" {
  expect report_on(servers(500, [2, 3])) == """
    No option is adequate.

    Ruled out  By     Because
    2 × S      work   has 8.00 and needs 14.00 (-42.86% headroom) with one unit out
    3 × S      power  comes to 900.00 and is limited to 500.00 (-44.45% headroom) with all units running

    """

  expect report_on(servers(300, [2, 3])).lines()[3]
    == "2 × S      power  comes to 600.00 and is limited to 300.00 (-50.00% headroom) with all units running"
}

test "an exact tie goes to one unit out, and any more crowding to all running" {
  tie = report_on(three_fans(150, [1, 0.9, 0.6]))
  expect tie.contains("vent, has 180.00 and needs 150.00 (20.00% headroom) with one unit out\n")
  expect row_in(tie, "vent") == "vent 100 × 0.9 (duct) 90.00 180.00 150.00 30.00 20.00% 2 of 3"

  crowded = report_on(three_fans(150, [1, 0.9, 0.55]))
  expect crowded.contains("has 165.00 and needs 150.00 (10.00% headroom) with all units running\n")
  expect row_in(crowded, "vent") == "vent 100 × 0.55 (duct) 55.00 165.00 150.00 15.00 10.00% 3 of 3"

  expect report_on(three_fans(150, [1, 0.9, 0.599999]))
    .contains("has 179.99 and needs 150.00 (19.99% headroom) with all units running\n")
}

test "being disqualified when all the units run is worse than any figures with one out" {
  expect report_on(three_fans(each<Amount>(150, 200), [1, 0.9]))
    .ends_with("3 × F      vent  outside table \"duct\" (units = 3)\n")
}

test "what's spare decides, even where the headroom is the same both ways" {
  expect report_on(three_fans(0, [1, 0.9, 0.55]))
    .contains("vent, has 165.00 and needs 0.00 with all units running\n")
  expect report_on(servers(0)).ends_with(
    "comes to 900.00 and is limited to 0.00 (-100.00% headroom) with all units running\n"
  )
}

test "each row says how many units it's for, even in a disqualified option's own report" {
  request = Request { ..servers(500, [2]), catalog: [size_of("S", [("w", 300)])] }
  expect report_on(request).ends_with("2 × S      work  has no \"cpu\" rating\n")
  expect sizing.trial_report(sizing.select(request).rejected[0]) == """
    2 × S
    Governing demand: work, has no "cpu" rating

    Demand  Rating and corrections  Corrected  Capacity  Required    Spare  Headroom  Running
    work    has no "cpu" rating             -         -     14.00        -         -   1 of 2
    power   limit: 300                 300.00    500.00    600.00  -100.00   -16.67%   2 of 2

    """
}

// Three fans share a tray with some others. The table has rows only for three and for four in all.
fn fans_beside(others: Number) -> Request {
  rows = [Row { cells: [:exactly(3)], factor: 0.8 }, Row { cells: [:exactly(4)], factor: 0.5 }]
  Request {
    ..three_fans(140, []),
    tables: [Table { name: "tray", corrects: ["air"], columns: [:units_plus("others")], rows }],
    conditions: Map.of_pairs([("others", :number(others))]),
  }
}

test "a table adds its condition to the units that run" {
  report = report_on(fans_beside(1))
  expect report.lines()[..2] == [
    "Chosen: 3 × F",
    "Governing demand: vent, has 150.00 and needs 140.00 (7.14% headroom) with all units running",
  ]
  expect row_in(report, "vent") == "vent 100 × 0.5 (tray) 50.00 150.00 140.00 10.00 7.14% 3 of 3"
}

// Expects three fans to be ruled out for this reason, with a row that's for two of them.
fn expect_two_fans_disqualified(request: Request, reason: Str) {
  expect story(request) == "3 F (vent) => nothing"
  expect report_on(request).ends_with("3 × F      vent  {reason}\n")
  expect row_in(sizing.trial_report(sizing.select(request).rejected[0]), "vent")
    == "vent {reason} - - 140.00 - - 2 of 3"
}

test "being outside a table with one unit out is what's shown, whether or not all are inside it" {
  expect_two_fans_disqualified(fans_beside(0), `outside table "tray" (units + others = 2)`)
  expect_two_fans_disqualified(fans_beside(5), `outside table "tray" (units + others = 7)`)
}

test "a table that disqualifies with one unit out is named before an earlier one for all running" {
  tables = [("a", 2), ("b", 3)].map(((name, count)) => Table {
    name,
    corrects: ["air"],
    columns: [:units],
    rows: [Row { cells: [:exactly(Number(count))], factor: 1 }],
  })

  request = Request { ..three_fans(140, []), tables }
  expect_two_fans_disqualified(request, `outside table "b" (units = 2)`)
}

test "a limit that's just met with all running gets the places that it needs" {
  report = report_on(Request {
    catalog: [size_of("S", [("w", 3.375)])],
    demands: [
      Limit { name: "power", rating: "w", amount: 10.125, in_parallel: :adds_up }.as_demand(),
    ],
    unit_counts: [3],
    one_unit_may_be_out: true,
  })

  expect report.lines()[..2] == [
    "Chosen: 3 × S",
    "Governing demand: power, comes to 10.125 and is limited to 10.125 (0.00% headroom) with all units running",
  ]
  expect row_in(report, "power") == "power limit: 3.375 3.375 10.125 10.125 0.000 0.00% 3 of 3"
}

test "an empty range in a later table is named before a negative count in an earlier one" {
  var request = fans_beside(-1)
  expect refusal(request) == `table "tray" adds "others" to the units, but it's below zero`

  rows = [Row { cells: [:between(6, 5)], factor: 1 }]
  request.tables.push(Table {
    name: "age",
    corrects: ["air"],
    columns: [:condition("years")],
    rows,
  })

  expect refusal(request) == `row 1 of table "age" has a range with nothing in it`
}
