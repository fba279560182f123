// Ways to change a generated request, so that it tries something more.

import random { Rng }
import sizing { Amount, BadRequest, Limit, Number, Request, Table }
import ../model/ratings { margin_of, working }
import ./small { pick }

// Lists the mistakes that a generated request can have, and mends each one.
pub fn mend(edit request: Request) -> List<BadRequest> {
  sizes = request.catalog.map(size => size.name)
  var mistakes = List<BadRequest>()
  for edit table in request.tables {
    for at in 0..table.columns.size {
      if table.columns[at] is :units_plus(name)
          and request.conditions.get(name) is some(:number(count))
          and count < 0 {
        mistakes.push(:negative_count(table.name, name))
        table.columns[at] = :condition(name)
      }

      has_catch_all = table.rows.map(row => row.cells[at]).has(:anything)
      if table.columns[at] is :size_name and has_catch_all {
        for row in 0..table.rows.size {
          if table.rows[row].cells[at] is :label(label) and not sizes.has(label) {
            mistakes.push(:unknown_size(table.name, row + 1, label))
            table.rows[row].cells[at] = :label(sizes[row % sizes.size])
          }
        }
      }
    }
  }

  mistakes
}

// Turns most of a request's demands into limits.
pub fn make_limits(edit request: Request, edit rng: Rng, multipliers: [Amount]) {
  for edit demand in request.demands {
    if rng.chance(0.4) { continue }
    demand = Limit {
      name: demand.name,
      rating: demand.rating,
      amount: demand.amount,
      multiplier: pick(edit rng, multipliers),
      margin_percent: demand.margin_percent,
      in_parallel: pick(edit rng, sizing.InParallel.all),
    }.as_demand()
  }
}

pub type Kind = plain | limit

// Moves most demands of one kind to the strictest amount that one option meets, or a millionth
// beyond it.
pub fn tighten(edit request: Request, edit rng: Rng, kind: Kind) {
  size = pick(edit rng, request.catalog)
  units = pick(edit rng, request.unit_counts)
  for at in 0..request.demands.size {
    demand = request.demands[at]
    if (demand.limit is none) != (kind is :plain) { continue }
    found = working(demand, request, size, units) catch _ { continue }
    strictest = Number.read(match kind {
      :plain => found.combined.times(margin_of(demand).inverse()).shown(6)
      :limit => found.combined.times(margin_of(demand)).shown(6, up: true)
    }) else continue

    if rng.chance(if kind is :plain { 0.3 } else { 0.2 }) { continue }
    beyond = pick<Number>(edit rng, [0, 0, 0.000001])
    amount = if kind is :plain { strictest + beyond } else { strictest - beyond }
    request.demands[at].amount = Amount.of(amount) else continue
  }
}

// Misspells a size's name wherever one column has it.
pub fn misspell(edit table: Table, at: Size, name: Str) {
  for edit row in table.rows {
    if row.cells[at] == :label(name) { row.cells[at] = :label("{name}?") }
  }
}
