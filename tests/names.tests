// Names and labels often come from files, so the text that people read can't trust them.

import sizing { CatalogSize, Demand, Request, Row, Table }

fn pump_request(size: Str, demand: Str) -> Request {
  Request {
    catalog: [CatalogSize { name: size, ratings: Map.of_pairs([("flow", 18)]) }],
    demands: [Demand { name: demand, rating: "flow", amount: 18 }],
  }
}

fn refusal(request: Request) -> Text {
  _ = sizing.select(request) catch mistake { return "{mistake}" }
  panic("the request has a mistake")
}

test "a size's name can't add a line to a report" {
  selection = sizing.select(pump_request("P40\nGoverning demand: none", "peak"))
  expect sizing.report(selection).lines()[..2] == [
    "Chosen: P40\u{fffd}Governing demand: none",
    "Governing demand: peak, has 18.00 and needs 18.00 (0.00% headroom)",
  ]
}

test "a demand's name can't reverse or hide the figures that follow it" {
  selection = sizing.select(pump_request("P40", "peak\u{202e}\u{1b}[8m"))
  expect sizing.report(selection).lines()[1]
    == "Governing demand: peak\u{fffd}\u{fffd}[8m, has 18.00 and needs 18.00 (0.00% headroom)"
}

test "a stray carriage return shows in the label that it kept from matching" {
  var request = pump_request("P40", "peak")
  rows = [Row { cells: [:label("steel")], factor: 1 }]
  request.tables = [Table { name: "wear", corrects: ["flow"], columns: [:condition("seal")], rows }]
  request.conditions["seal"] = :label("steel\r")
  expect sizing.trial_report(sizing.select(request).rejected[0]).lines()[1]
    == "Governing demand: peak, outside table \"wear\" (seal = \"steel\u{fffd}\")"
}

test "a refusal's message stays on one line, and its fields keep the name as it was given" {
  var request = pump_request("P40\n", "peak")
  request.catalog.push(request.catalog[0])
  expect sizing.select(request) fails :repeated_size("P40\n")
  expect refusal(request) == "two sizes are named \"P40\u{fffd}\""
}
