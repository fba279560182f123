// Short ways to write a request and to read its answer, for the tests that call the package as a
// user would.

import sizing { Amount, CatalogSize, Request, Trial }

pub fn size_of(name: Str, ratings: [(Text, Amount)]) -> CatalogSize {
  CatalogSize { name, ratings: Map.of_pairs(ratings) }
}

// Lists the rejected options and then the chosen one, each with its governing demand.
pub fn story(request: Request) -> Text {
  selection = sizing.select(request)
  "{selection.rejected.map(summary).join(", ")} => {selection.chosen.map(summary) else "nothing"}"
}

fn summary(trial: Trial) -> Text { "{trial.units} {trial.size} ({trial.governing().demand})" }

pub fn chosen_for(request: Request) -> Trial {
  sizing.select(request).chosen else panic("an option is adequate")
}

pub fn report_on(request: Request) -> Text { sizing.report(sizing.select(request)) }

pub fn refusal(request: Request) -> Text {
  _ = sizing.select(request) catch mistake { return "{mistake}" }
  panic("the request has a mistake")
}

// Returns a demand's row in a report, with single spaces between its columns.
pub fn row_in(report: Str, demand: Str) -> Text {
  row = report.lines().first_where(line => line.starts_with("{demand} ")) else panic("it has a row")
  row.words().list().join(" ")
}
