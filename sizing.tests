import ./tests/helpers { size_of, story }

fn shelf(name: Str, load: Amount, width: Amount) -> CatalogSize {
  size_of(name, [("load", load), ("width", width)])
}

fn shelves_for(load: Amount, width: Amount) -> Request {
  Request {
    catalog: [shelf("S", 40, 60), shelf("M", 80, 50), shelf("L", 120, 100)],
    demands: [
      Demand { name: "weight", rating: "load", amount: load, load: :shared },
      Demand { name: "widest box", rating: "width", amount: width },
    ],
  }
}

test "the first adequate size is chosen, and each smaller one has its reason" {
  expect story(shelves_for(40, 10)) == " => 1 S (weight)"
  expect story(shelves_for(50, 55)) == "1 S (weight), 1 M (widest box) => 1 L (widest box)"
  expect story(shelves_for(121, 1)) == "1 S (weight), 1 M (weight), 1 L (weight) => nothing"
}

test "a larger size isn't assumed to do because a smaller one would" {
  var request = shelves_for(30, 10)
  request.tables = [
    Table {
      name: "sag",
      corrects: ["load"],
      columns: [:size_name],
      rows: [Row { cells: [:label("S")], factor: 1 }, Row { cells: [:label("L")], factor: 0.2 }],
    },
  ]
  expect story(request) == " => 1 S (weight)"

  // Now the small one is out of stock. M is outside the table, and L sags.
  _ = request.catalog.remove(0)
  expect story(request) == "1 M (weight), 1 L (weight) => nothing"
}

test "the catalog's order decides what's smaller" {
  var request = shelves_for(1, 50)
  request.catalog.reverse()
  expect story(request) == " => 1 L (widest box)"
}

expect story(Request { ..shelves_for(1, 1), catalog: [] }) == " => nothing"
expect select(Request { ..shelves_for(1, 1), demands: [] }) fails :no_demands

test "every single size is tried before any pair, whatever the order of the counts" {
  expect story(Request { ..shelves_for(100, 1), unit_counts: [3, 1, 2, 1] })
    == "1 S (weight), 1 M (weight) => 1 L (weight)"
  expect story(Request { ..shelves_for(130, 1), unit_counts: [3, 1, 2, 1] })
    == "1 S (weight), 1 M (weight), 1 L (weight), 2 S (weight) => 2 M (weight)"
}

test "the smallest size can be preferred instead" {
  expect story(Request { ..shelves_for(100, 1), unit_counts: [1, 2, 3], prefer: :smallest_size })
    == "1 S (weight), 2 S (weight) => 3 S (weight)"
}

test "only the counts that the request and the size both allow are tried" {
  var request = Request { ..shelves_for(130, 1), unit_counts: [2, 4], prefer: :smallest_size }
  expect story(request) == "2 S (weight) => 4 S (weight)"

  request.catalog[0].max_units = 3
  expect story(request) == "2 S (weight) => 2 M (weight)"
}

test "more units don't help a demand that each has to meet alone" {
  expect story(Request { ..shelves_for(1, 101), unit_counts: [Int.max_value()] })
    .ends_with("nothing")
}

test "crowding can cost more than another unit adds" {
  var request = Request { ..shelves_for(70, 1), catalog: [shelf("S", 40, 60)] }
  request.tables = [
    Table {
      name: "crowding",
      corrects: ["load"],
      columns: [:units],
      rows: [Row { cells: [:at_most(2)], factor: 0.9 }, Row { cells: [:exactly(3)], factor: 0.5 }],
    },
  ]
  expect story(Request { ..request, unit_counts: [1, 2, 3] }) == "1 S (weight) => 2 S (weight)"
  expect story(Request { ..request, unit_counts: [3, 4] })
    == "3 S (weight), 4 S (weight) => nothing"
}

test "a size that allows none of the counts is neither chosen nor listed" {
  var request = Request { ..shelves_for(1, 1), unit_counts: [2] }
  request.catalog[0].max_units = 1
  request.catalog[1].max_units = 2
  expect story(request) == " => 2 M (widest box)"
  expect select(request).chosen?.position == 1
}

test "a row for one label doesn't rate a size whose name only starts with it" {
  var request = shelves_for(1, 1)
  request.catalog = [shelf("PVC-90", 40, 60), shelf("PVC ", 40, 60), shelf("PVC", 40, 60)]
  rows = [Row { cells: [:label("PVC")], factor: 1 }]
  request.tables = [Table { name: "heat", corrects: ["load"], columns: [:size_name], rows }]
  expect story(request) == "1 PVC-90 (weight), 1 PVC  (weight) => 1 PVC (weight)"
}

test "the largest numbers and unit counts give an exact answer" {
  largest = Amount(Number.units(Int.max_value()))
  request = Request {
    catalog: [shelf("S", largest, 1)],
    tables: [
      Table {
        name: "crowding",
        corrects: ["load"],
        columns: [:units_plus("others")],
        rows: [Row { cells: [:above(largest)], factor: largest }],
      },
    ],
    conditions: Map.of_pairs([("others", :number(each<Number>(largest, 0)))]),
    demands: [
      Demand {
        name: "weight",
        rating: "load",
        amount: largest,
        margin_percent: largest,
        load: :shared,
      },
    ],
    unit_counts: [Int.max_value()],
  }

  headroom = select(request).chosen?.governing().headroom_percent() else panic("it's adequate")
  expect "{headroom.round_down(0)}" == "92233720367547758069910"
}

test "both reports use the places that are asked for, or else two" {
  selection = select(shelves_for(60.123456, 1))
  small = selection.rejected[0]
  expect trial_report(small).contains("has 40.00 and needs 60.13 (-33.48% headroom)")
  expect trial_report(small, 0).contains("has 40 and needs 61 (-34% headroom)")
  expect trial_report(small, 4).contains("has 40.0000 and needs 60.1235 (-33.4703% headroom)")

  expect report(selection).contains("has 80.00 and needs 60.13 (33.05% headroom)")
  expect report(selection, 0).contains("has 80 and needs 61 (33% headroom)")
  expect report(selection, 0).contains("has 40 and needs 61 (-34% headroom)")
}

// No units at all would meet any demand that each unit has to meet alone.
expect Units.of(each(0, -1)) is none and Units.of(1) is not none

test "a report leaves out no demand and no factor, however many there are" {
  var request = shelves_for(1, 1)
  request.demands = List.filled_by(40, at => Demand { name: "box {at}", rating: "load", amount: 1 })
  request.tables = List.filled_by(30, at => Table {
    name: "t{at}",
    corrects: ["load"],
    columns: [],
    rows: [Row { cells: [], factor: 1.5 }],
  })

  factors = List.filled_by(30, at => " × 1.5 (t{at})").join("")
  rows = report(select(request)).lines().filter(line => line.starts_with("box "))
  expect rows.size == 40 and rows.all(row => row.contains("  40{factors}  "))
}
