// A report has to say what it means to someone who can see nothing else.

import sizing { Amount, CatalogSize, Demand, Figures, Places, Request, Selection }

fn select_from(sizes: [(Text, Amount)], amount: Amount) -> Selection {
  sizing.select(request_for(sizes, amount))
}

fn request_for(sizes: [(Text, Amount)], amount: Amount) -> Request {
  Request {
    catalog: sizes.map(((name, flow)) => CatalogSize {
      name,
      ratings: Map.of_pairs([("flow", flow)]),
    }),
    demands: [Demand { name: "peak", rating: "flow", amount, load: :shared }],
  }
}

test "an adequate option gets the places that it needs to read as adequate" {
  expect sizing.report(select_from([("A", 0.002), ("B", 0.008)], 0.004)) == """
    Chosen: B
    Governing demand: peak, has 0.008 and needs 0.004 (100.00% headroom)

    Demand  Rating and corrections  Corrected  Capacity  Required  Spare  Headroom
    peak    0.008                       0.008     0.008     0.004  0.004   100.00%

    Ruled out  By    Because
    A          peak  has 0.00 and needs 0.01 (-50.00% headroom)

    """
}

test "`Figures.of` keeps the places that were asked for" {
  chosen = select_from([("B", 0.008)], 0.004).chosen else panic("B is adequate")
  shown = Figures.of(chosen.governing(), 2) else panic("B is rated")
  expect "{shown.capacity} {shown.required}" == "0.00 0.01"
}

fn report_on(rating: Amount, amount: Amount, places: Places = 2) -> Text {
  sizing.report(select_from([("A", rating)], amount), places)
}

test "a report adds the fewest places that will do" {
  expect report_on(10.125, 10.125).contains("has 10.125 and needs 10.125 (0.00% headroom)")
  expect report_on(10.1259, 10.1251).contains("has 10.1259 and needs 10.1251 (0.00% headroom)")
  expect report_on(10.1259, 10.1251).ends_with("10.1259   10.1259   10.1251  0.0008     0.00%\n")
  expect report_on(10.139, 10.121).contains("has 10.13 and needs 10.13 (0.17% headroom)")
  expect report_on(10.5, 10.2, 0).contains("has 10.5 and needs 10.2 (2% headroom)")
}
