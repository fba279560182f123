import ./tables { Row }

fn valid_request() -> Request {
  Request {
    catalog: [CatalogSize { name: "S", ratings: Map.of_pairs([("load", 10)]) }],
    tables: [
      Table {
        name: "age",
        corrects: ["load"],
        columns: [:condition("years")],
        rows: [Row { cells: [:between(5, 5)], factor: 0.9 }],
      },
    ],
    demands: [Demand { name: "books", rating: "load", amount: 5 }],
  }
}

fn Request.complaint(self) -> Text {
  @validate() catch problem { return "{problem}" }
  "none"
}

expect valid_request().complaint() == "none"
expect Request { ..valid_request(), catalog: [] }.complaint() == "none"
expect Request { ..valid_request(), demands: [] }.complaint() == "there are no demands"
expect Request { ..valid_request(), unit_counts: [] }.complaint() == "no number of units is allowed"

test "a name can't be used twice" {
  valid = valid_request()
  expect Request { ..valid, catalog: valid.catalog + valid.catalog }.complaint()
    == `two sizes are named "S"`
  expect Request { ..valid, demands: valid.demands + valid.demands }.complaint()
    == `two demands are named "books"`
  expect Request { ..valid, tables: valid.tables + valid.tables }.complaint()
    == `two tables are named "age"`
}

test "a table has to correct ratings that exist" {
  var request = valid_request()
  request.tables[0].corrects = ["load", "laod"]
  expect request.complaint() == `table "age" corrects "laod", which no size has`

  request.tables[0].corrects = []
  expect request.complaint() == `table "age" corrects no rating`
}

test "a row needs one cell per column" {
  var request = valid_request()
  request.tables[0].rows.push(Row { cells: List.filled(each(0, 2), Cell.anything), factor: 1 })
  expect request.complaint() == `row 2 of table "age" needs one cell per column`
}

test "a range can't be empty" {
  var request = valid_request()
  request.tables[0].rows[0].cells[0] = each(:between(6, 5), :above_up_to(5, 5), :from_below(5, 5))
  expect request.complaint() == `row 1 of table "age" has a range with nothing in it`
}

test "a range with one number in it isn't empty" {
  var request = valid_request()
  request.tables[0].rows[0].cells[0] = each(:above_up_to(5, 5.000001), :from_below(5, 5.000001))
  expect request.complaint() == "none"
}

test "names that differ only in case or spaces are different names" {
  var request = valid_request()
  request.catalog.push(CatalogSize { ..request.catalog[0], name: each("s", "S ") })
  request.demands.push(Demand { ..request.demands[0], name: each("Books", " books") })
  request.tables.push(Table { ..request.tables[0], name: each("Age", "age ") })
  expect request.complaint() == "none"

  rating = each("Load", "load ", "loa")
  request.tables[1].corrects = [rating]
  expect request.validate() fails :unknown_rating(_, _)
}
