// These requests allow hundreds of millions of options, and are answered by an early one. So a
// search that did any work for each option that it never tries would reach a test's time limit.

import sizing { Amount, CatalogSize, Demand, Request, Units }

// Server n handles n requests a second, and any number of them up to `most_units` may be used.
fn fleet_request(servers: Size, most_units: Size, load: Amount) -> Request {
  Request {
    catalog: List.filled_by(servers, at => CatalogSize {
      name: "server {at + 1}",
      ratings: Map.of_pairs([("requests", Amount(at + 1))]),
    }),
    demands: [Demand { name: "peak", rating: "requests", amount: load, load: :shared }],
    unit_counts: List.filled_by(most_units, at => Units(at + 1)),
  }
}

test "one small server is found quickly, though a large fleet is allowed" {
  selection = sizing.select(fleet_request(5000, 100_000, 1))
  expect selection.chosen?.size == "server 1" and selection.rejected.is_empty()
}
