// Sizes a feeder cable that shares a tray in a hot room. The figures are only for illustration.

import sizing { Amount, CatalogSize, Demand, Number, Request, Row, Table }

// `fault_current` is what the cable withstands for a second, in kA.
fn cable(area: Number, current: Amount, fault_current: Amount) -> CatalogSize {
  CatalogSize {
    name: "{area.text().without_trailing_zeros()} mm²",
    ratings: Map.of_pairs([("current", current), ("fault current", fault_current)]),
    properties: Map.of_pairs([("area", :number(area))]),
    // Thin cables may not be run in parallel.
    max_units: if area < 50 { 1 } else { none },
  }
}

// Thin cables aren't listed above 40 degrees, so they're disqualified there.
fn heat() -> Table {
  Table {
    name: "heat",
    corrects: ["current"],
    columns: [:condition("ambient"), :property("area")],
    rows: [
      Row { cells: [:between(-20, 30), :anything], factor: 1 },
      Row { cells: [:above_up_to(30, 40), :anything], factor: 0.91 },
      Row { cells: [:above_up_to(40, 50), :at_least(35)], factor: 0.82 },
    ],
  }
}

// Each cable that's added in parallel crowds the tray too.
fn crowding() -> Table {
  Table {
    name: "crowding",
    corrects: ["current"],
    columns: [:units_plus("other circuits")],
    rows: [
      Row { cells: [:exactly(1)], factor: 1 },
      Row { cells: [:exactly(2)], factor: 0.88 },
      Row { cells: [:exactly(3)], factor: 0.82 },
      Row { cells: [:between(4, 5)], factor: 0.75 },
    ],
  }
}

fn main() {
  selection = sizing.select(Request {
    catalog: [cable(25, 127, 3.5), cable(50, 192, 7.1), cable(70, 246, 10), cable(95, 298, 13.5)],
    tables: [heat(), crowding()],
    conditions: Map.of_pairs([("ambient", :number(45)), ("other circuits", :number(1))]),
    demands: [
      Demand {
        name: "full load",
        rating: "current",
        amount: 200,
        margin_percent: 25,
        load: :shared,
      },
      Demand { name: "short circuit", rating: "fault current", amount: 8 },
    ],
    unit_counts: [1, 2, 3],
  })

  Console.print(sizing.report(selection).trim_end())
}
