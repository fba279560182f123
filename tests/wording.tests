// A report has to say what it means to someone who can see nothing else.

import sizing { Amount, CatalogSize, Demand, Figures, Places, Request, Row, Selection, Table }
import ./helpers { report_on, size_of }

fn select_from(sizes: [(Text, Amount)], amount: Amount) -> Selection {
  sizing.select(request_for(sizes, amount))
}

fn request_for(sizes: [(Text, Amount)], amount: Amount) -> Request {
  Request {
    catalog: sizes.map(((name, flow)) => size_of(name, [("flow", flow)])),
    demands: [Demand { name: "peak", rating: "flow", amount, load: :shared }],
  }
}

test "an adequate option gets the places that it needs to read as adequate" {
  expect sizing.report(select_from([("A", 0.002), ("B", 0.008)], 0.004)) == """
    Chosen: B
    Governing demand: peak, has 0.008 and needs 0.004 (100.00% headroom)

    Demand  Rating and corrections  Corrected  Capacity  Required  Spare  Headroom
    peak    0.008                       0.008     0.008     0.004  0.004   100.00%

    Ruled out  By    Because
    A          peak  has 0.00 and needs 0.01 (-50.00% headroom)

    """
}

test "`Figures.of` keeps the places that were asked for" {
  chosen = select_from([("B", 0.008)], 0.004).chosen else panic("B is adequate")
  shown = Figures.of(chosen.governing(), 2) else panic("B is rated")
  expect "{shown.capacity} {shown.required}" == "0.00 0.01"
}

fn report_on_one_size(rating: Amount, amount: Amount, places: Places = 2) -> Text {
  sizing.report(select_from([("A", rating)], amount), places)
}

test "a report adds the fewest places that will do" {
  expect report_on_one_size(10.125, 10.125).contains("has 10.125 and needs 10.125 (0.00% headroom)")
  expect report_on_one_size(10.1259, 10.1251)
    .contains("has 10.1259 and needs 10.1251 (0.00% headroom)")
  expect report_on_one_size(10.1259, 10.1251)
    .ends_with("10.1259   10.1259   10.1251  0.0008     0.00%\n")
  expect report_on_one_size(10.139, 10.121).contains("has 10.13 and needs 10.13 (0.17% headroom)")
  expect report_on_one_size(10.5, 10.2, 0).contains("has 10.5 and needs 10.2 (2% headroom)")
}

test "only a demand that's met and would look short gets more places, even in a rejected option" {
  var request = request_for([("A", 10.125)], 10.125)
  request.demands.push(Demand { name: "base", rating: "flow", amount: 5.001 })
  request.demands.push(Demand { name: "surge", rating: "flow", amount: 10.126 })
  expect sizing.trial_report(sizing.select(request).rejected[0]) == """
    A
    Governing demand: surge, has 10.12 and needs 10.13 (-0.01% headroom)

    Demand  Rating and corrections  Corrected  Capacity  Required  Spare  Headroom
    peak    10.125                     10.125    10.125    10.125  0.000     0.00%
    base    10.125                      10.12     10.12      5.01   5.12   102.45%
    surge   10.125                      10.12     10.12     10.13  -0.01    -0.01%

    """
}

test "an exact fit can need 14 places, and any more that were asked for are kept" {
  var request = request_for([("A", 0.000001)], 0.000001)
  request.demands[0].margin_percent = 0.000001

  // These multiply to 1.00000001.
  request.tables = [constant_table("wear", 0.17), constant_table("boost", 5.882353)]
  selection = sizing.select(request)
  exact = "0.00000100000001"
  expect sizing.report(selection, each<Places>(0, 2, 13, 14))
    .contains("has {exact} and needs {exact} (")
  padded = exact.pad_end(257, '0')
  expect sizing.report(selection, 255).contains("has {padded} and needs {padded} (")
}

fn constant_table(name: Str, factor: Amount) -> Table {
  Table { name, corrects: ["flow"], columns: [], rows: [Row { cells: [], factor }] }
}

fn twin_pumps_for(amount: Amount) -> Text {
  request = request_for([("P40", 40), ("2 × P40", 70)], amount)
  report_on(Request { ..request, unit_counts: [1, 2] })
}

test "a size whose name has × in it is quoted" {
  expect twin_pumps_for(75).starts_with("Chosen: 2 × P40\n")
  expect twin_pumps_for(75).ends_with("""
    Ruled out  By    Because
    P40        peak  has 40.00 and needs 75.00 (-46.67% headroom)
    "2 × P40"  peak  has 70.00 and needs 75.00 (-6.67% headroom)

    """)

  expect twin_pumps_for(100).starts_with("Chosen: 2 × \"2 × P40\"\n")
}

// Lists every name that's made of up to this many pieces.
fn names_from(pieces: [Text], most: Int) -> List<Text> {
  var names: List<Text> = [""]
  for _ in 0..most {
    names += names.flat_map(name => pieces.map(piece => name + piece))
  }

  Set.of(names).keys()
}

test "no two options print alike, though their names look like counts and quotes" {
  names = names_from(["P", "2", "2 × ", "×", "\""], 4)
  request = request_for(names.map(name => (name, Amount(0))), 1)
  selection = sizing.select(Request { ..request, unit_counts: [1, 2, 22] })
  options = 3 * names.size

  headings = selection.rejected.map(trial => Text(sizing.trial_report(trial).lines()[0]))
  expect Set.of(headings).size == options

  // The rows differ in nothing but the option's name.
  rows = sizing.report(selection).lines().filter(line => line.ends_with("headroom)"))
  expect Set.of(rows.map(row => Text(row))).size == options
}

const no_option_line = "No option is allowed: the catalog is empty, or each size's max_units is below every unit count.\n"

test "a report says so if no option is allowed" {
  var request = Request { ..request_for([("A", 10)], 15), unit_counts: [2] }
  request.catalog[0].max_units = 1
  selection = sizing.select(request)
  expect selection.chosen is none and selection.rejected.is_empty()
  expect sizing.report(selection) == no_option_line
  expect sizing.report(select_from([], 15)) == no_option_line

  request.unit_counts = [1, 2]
  expect report_on(request).starts_with("No option is adequate.\n")
}

test "a report whose list was emptied still says that no option is adequate" {
  selection = select_from([("P40", 40)], 50)
  expect sizing.report(Selection { ..selection, rejected: [] }) == "No option is adequate.\n"
  expect sizing.report(Selection { chosen: selection.chosen, rejected: [] })
    == "No option is adequate.\n"
}

test "a report that lists options never says that none is allowed, whatever a caller sets" {
  selection = select_from([("P40", 40)], 50)
  expect sizing.report(Selection { ..selection, no_option_is_allowed: true })
    == sizing.report(selection)
}

type FewUnits = Int where 1 <= it <= 4

test "a report that chooses nothing gives a reason that's true" (
  limits: List<FewUnits?>,
  count: FewUnits,
  other_count: FewUnits,
) {
  var request = request_for(List.filled_by(limits.size, at => ("size {at}", Amount(1))), 5)
  request.unit_counts = [count, other_count]
  for at, limit in limits {
    request.catalog[at].max_units = limit.map(most => sizing.Units(most))
  }

  report = report_on(request)
  if limits.all(limit => limit is some(most) and most < min(count, other_count)) {
    expect report == no_option_line
  } else {
    expect report.starts_with("No option is adequate.\n\nRuled out")
      and report.contains("needs 5.00")
  }
}
