// Names and labels often come from files, so the text that people read can't trust them.

import sizing { BadRequest, CatalogSize, Demand, Request, Row, Table }
import ./helpers { refusal, size_of }

fn pump_request(size: Str, demand: Str) -> Request {
  Request {
    catalog: [size_of(size, [("flow", 18)])],
    demands: [Demand { name: demand, rating: "flow", amount: 18 }],
  }
}

test "a size's name can't add a line to a report" {
  selection = sizing.select(pump_request("P40\nGoverning demand: none", "peak"))
  expect sizing.report(selection).lines()[..2] == [
    "Chosen: P40\u{fffd}Governing demand: none",
    "Governing demand: peak, has 18.00 and needs 18.00 (0.00% headroom)",
  ]
}

test "a demand's name can't reverse or hide the figures that follow it" {
  selection = sizing.select(pump_request("P40", "peak\u{202e}\u{1b}[8m"))
  expect sizing.report(selection).lines()[1]
    == "Governing demand: peak\u{fffd}\u{fffd}[8m, has 18.00 and needs 18.00 (0.00% headroom)"
}

test "a stray carriage return shows in the label that it kept from matching" {
  var request = pump_request("P40", "peak")
  rows = [Row { cells: [:label("steel")], factor: 1 }]
  request.tables = [Table { name: "wear", corrects: ["flow"], columns: [:condition("seal")], rows }]
  request.conditions["seal"] = :label("steel\r")
  expect sizing.trial_report(sizing.select(request).rejected[0]).lines()[1]
    == "Governing demand: peak, outside table \"wear\" (seal = \"steel\u{fffd}\")"
}

test "a refusal's message stays on one line, and its fields keep the name as it was given" {
  var request = pump_request("P40\n", "peak")
  request.catalog.push(request.catalog[0])
  expect sizing.select(request) fails :repeated_size("P40\n")
  expect refusal(request) == "two sizes are named \"P40\u{fffd}\""
}

// What a terminal or a log would act on, and not show.
const controls: List<Text> = [
  "\n",
  "\r",
  "\t",
  "\u{8}",
  "\u{1b}",
  "\u{85}",
  "\u{2028}",
  "\u{202e}",
  "\u{2067}",
]

fn is_safe_to_print(line: Str) -> Bool { not line.char_list().any(c => c.is_unsafe_to_print()) }

// Every name and label has `odd` in it. A size is ruled out in each way that there is, and then the
// last one is chosen.
fn reports_with(odd: Str) -> List<Text> {
  rating = "flow{odd}"
  rated = CatalogSize { name: "", ratings: Map.of_pairs([(rating, 10)]) }
  sealed = CatalogSize { ..rated, properties: Map.of_pairs([("seal{odd}", :label("steel{odd}"))]) }
  wear = Table {
    name: "wear{odd}",
    corrects: [rating],
    columns: [
      :property("seal{odd}"),
      :condition("site{odd}"),
      :units_plus("more{odd}"),
      :size_name,
    ],
    rows: [Row { cells: [:label("steel{odd}"), :anything, :anything, :anything], factor: 0.5 }],
  }

  selection = sizing.select(Request {
    catalog: [
      CatalogSize { name: "A{odd}", ratings: Map() },
      CatalogSize { ..rated, name: "B{odd}" },
      CatalogSize {
        ..rated,
        name: "C{odd}",
        properties: Map.of_pairs([("seal{odd}", :label(odd))]),
      },
      CatalogSize { ..sealed, name: "D{odd}" },
    ],
    tables: [wear],
    conditions: Map.of_pairs([("site{odd}", :label(odd)), ("unused{odd}", :label(odd))]),
    demands: [Demand { name: "peak{odd}", rating, amount: 8, load: :shared }],
    unit_counts: [1, 2],
  })

  chosen = selection.chosen else panic("two of the last size are adequate")
  var reports: List<Text> = [sizing.report(selection), sizing.trial_report(chosen)]
  for trial in selection.rejected { reports.push(sizing.trial_report(trial)) }
  reports
}

test "no name or label changes a report's lines, or controls a terminal" (
  before: Text,
  after: Text,
) {
  plain = reports_with("")
  for at, report in reports_with("{before}{each(controls)}{after}") {
    expect report.count("\n") == plain[at].count("\n")
    expect report.split('\n').all(line => is_safe_to_print(line))
  }
}

test "every refusal's message is safe to print" (mistake: BadRequest) {
  expect is_safe_to_print("{mistake}")
}
