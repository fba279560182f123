fn Table.at(self, conditions: [(Text, Value)], units: Units = 1, worse: Worse = :lower) -> Lookup {
  size = CatalogSize {
    name: "M",
    ratings: Map(),
    properties: Map.of_pairs([("area", :number(16))]),
  }

  @look_up(Situation { conditions: Map.of_pairs(conditions), size, units }, worse)
}

fn current_table(take columns: List<Column>, take rows: List<Row>) -> Table {
  Table { name: "test", corrects: ["current"], columns, rows }
}

// Returns a letter for each of five numbers around 10 and 20, which is x if the cell covers it.
fn covered(cell: Cell) -> Text {
  heat = current_table([:condition("heat")], [Row { cells: [cell], factor: 1 }])
  probes: List<Number> = [9.999999, 10, 10.000001, 20, 20.000001]
  probes.map(n => if heat.at([("heat", :number(n))]) is :outside { "-" } else { "x" }).join("")
}

test "each kind of cell includes just the ends that it says" {
  expect covered(:anything) == "xxxxx"
  expect covered(:exactly(10)) == "-x---"
  expect covered(:at_most(10)) == "xx---"
  expect covered(:at_least(10)) == "-xxxx"
  expect covered(:below(10)) == "x----"
  expect covered(:above(10)) == "--xxx"
  expect covered(:between(10, 20)) == "-xxx-"
  expect covered(:above_up_to(10, 20)) == "--xx-"
  expect covered(:from_below(10, 20)) == "-xx--"
}

test "a label fits only if it's exactly the same" {
  column = each<Column>(:condition("insulation"), :property("insulation"), :size_name)
  table = current_table([column], [Row { cells: [:label("PVC")], factor: 0.9 }])
  label = each("PVC", "PVC-90", "PV", "uPVC", "pvc", " PVC", "PVC ", "P VC", "")
  values: Map<Text, Value> = Map.of_pairs([("insulation", :label(label))])
  size = CatalogSize { name: label, ratings: Map(), properties: values }

  expect table.look_up(Situation { conditions: values, size, units: 1 }, :lower)
    == if label == "PVC" { :factor(0.9) } else { :outside }
}

test "a condition is found only by its exact name, and never among the size's properties" {
  row = Row { cells: [:at_least(0)], factor: 0.9 }
  name = each("Heat", "heat ", "hea", "heat 2", "area")
  column = each<Column>(:condition(name), :units_plus(name), :property("heat"))
  expect current_table([column], [row]).at([("heat", :number(1))]) == :undecided
}

test "a gap between rows is outside the table, and where they overlap the lower factor counts" {
  var heat = current_table(
    [:condition("heat")],
    [
      Row { cells: [:between(-10, 30)], factor: 1.1 },
      Row { cells: [:between(31, 40)], factor: 0.9 },
      Row { cells: [:between(40, 50)], factor: 0.7 },
    ],
  )
  if each(false, true) { heat.rows.reverse() }

  expect heat.at([("heat", :number(-10))]) == :factor(1.1)
  expect heat.at([("heat", :number(40))]) == :factor(0.7)
  expect heat.at([("heat", :number(each(-11, 30.5, 51)))]) == :outside
}

test "where higher is worse, the highest factor of the rows that apply counts" {
  var heat = current_table(
    [:condition("heat")],
    [
      Row { cells: [:between(0, 40)], factor: 0.7 },
      Row { cells: [:between(40, 50)], factor: 0.9 },
      Row { cells: [:between(60, 70)], factor: 1.5 },
    ],
  )
  if each(false, true) { heat.rows.reverse() }

  expect heat.at([("heat", :number(39))], worse: :higher) == :factor(0.7)
  expect heat.at([("heat", :number(40))], worse: :higher) == :factor(0.9)
  expect heat.at([("heat", :number(55))], worse: :higher) == :outside
  expect heat.at([], worse: :higher) == :undecided
}

test "a table can depend on the size and on the number of units" {
  crowding = current_table(
    [:size_name, :property("area"), :units, :units_plus("others")],
    [
      Row { cells: [:label("M"), :exactly(16), :exactly(2), :exactly(5)], factor: 0.6 },
      Row { cells: [:label("L"), :anything, :anything, :anything], factor: 0.5 },
    ],
  )

  expect crowding.at([("others", :number(3))], 2) == :factor(0.6)
  expect crowding.at([("others", :number(2))], 3) == :outside
  expect crowding.at([("others", :number(9_000_000_000_000))], Int.max_value()) == :outside
  expect crowding.at([], 2) == :undecided
}

test "units are added to the whole of a condition, with its fraction and its sign" {
  crowding = current_table([:units_plus("others")], [Row { cells: [:between(1, 3)], factor: 0.8 }])
  expect crowding.at([("others", :number(each(0, 1.5, 2)))]) == :factor(0.8)
  expect crowding.at([("others", :number(each(2.5, 2.000001, -0.000001, -1)))]) == :outside
}

test "units can't be added to a label" {
  crowding = current_table([:units_plus("others")], [Row { cells: [:label("few")], factor: 0.9 }])
  expect crowding.at([("others", :label("few"))]) == :undecided
}

test "a condition is needed only where a row might turn on it" {
  soil = current_table(
    [:condition("laid"), :condition("soil")],
    [
      Row { cells: [:label("in air"), :anything], factor: 1 },
      Row { cells: [:label("buried"), :anything], factor: 0.9 },
      Row { cells: [:label("buried"), :above(2.5)], factor: 0.8 },
    ],
  )

  expect soil.at([("laid", :label("in air"))]) == :factor(1)
  expect soil.at([("laid", :label("buried")), ("soil", :number(3))]) == :factor(0.8)
  expect soil.at([("laid", :label("buried"))]) == :undecided
  expect soil.at([("laid", :label("buried")), ("soil", :label("3"))]) == :undecided
  expect soil.at([("laid", :label("burried"))]) == :outside
}

expect current_table([], []).at([]) == :outside
expect current_table([], [Row { cells: [], factor: 0.8 }]).at([]) == :factor(0.8)

test "what a table was asked is shown for every column, with all its digits" {
  conditions: Map<Text, Value> =
    Map.of_pairs([("heat", :number(-0.000001)), ("laid", :label(" Air"))])
  size = CatalogSize {
    name: "M",
    ratings: Map(),
    properties: Map.of_pairs([("area", :number(100))]),
  }

  situation = Situation { conditions, size, units: 20 }

  expect current_table([:condition("heat"), :condition("laid"), :property("area")], [])
      .inputs(situation)
    == `heat = -0.000001, laid = " Air", area = 100`
  expect current_table([:size_name, :units, :property("heat")], []).inputs(situation)
    == `size = "M", units = 20, heat is missing`
  expect current_table([:units_plus("heat"), :units_plus("laid")], []).inputs(situation)
    == "units + heat = 19.999999, units + laid isn't a number"
}
