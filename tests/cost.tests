// These requests allow hundreds of millions of options, and are answered by an early one. So a
// search that did any work for each option that it never tries would reach a test's time limit.

import sizing { Amount, CatalogSize, Demand, Preference, Request, Units }

// Server n handles n requests a second, and any number of them up to `most_units` may be used.
fn fleet_request(servers: Size, most_units: Size, load: Amount) -> Request {
  Request {
    catalog: List.filled_by(servers, at => CatalogSize {
      name: "server {at + 1}",
      ratings: Map.of_pairs([("requests", Amount(at + 1))]),
    }),
    demands: [Demand { name: "peak", rating: "requests", amount: load, load: :shared }],
    unit_counts: List.filled_by(most_units, at => Units(at + 1)),
  }
}

test "one small server is found quickly, though a large fleet is allowed" {
  selection = sizing.select(fleet_request(5000, 100_000, 1))
  expect selection.chosen?.size == "server 1" and selection.rejected.is_empty()
}

type SmallLoad = Int where 1 <= it <= 2000

// Either way, the answer is option number `load`: one of that server, or that many of the first.
test "the work depends on the options that are tried, in either order" (load: SmallLoad) {
  prefer = each(Preference.all)
  selection = sizing.select(Request { ..fleet_request(20_000, 20_000, Amount(load)), prefer })
  chosen = selection.chosen else panic("the catalog goes up to the load")
  expected = if prefer is :fewest_units { (load, 1) } else { (1, load) }
  expect (chosen.position + 1, chosen.units) == expected
  expect selection.rejected.size == load - 1
}
