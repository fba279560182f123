// Generates requests in small whole numbers, which often tie. Some have an unknown size, and have
// to be refused.

import random { Rng }
import sizing {
  Amount, CatalogSize, Cell, Column, Demand, Number, Request, Row, Table, Units, Value,
}

pub fn random_request(seed: u64) -> Request {
  var rng = random.new(seed)
  Request {
    catalog: ["S", "M", "L", "XL"][..1 + rng.below(4)].map(name => random_size(edit rng, name)),
    tables: ["t", "u", "v"][..rng.below(4)].map(name => random_table(edit rng, name)),
    conditions: random_values(edit rng),
    demands: ["a", "b", "c"][..1 + rng.below(3)].map(name => random_demand(edit rng, name)),
    unit_counts: List.filled_by(1 + rng.below(4), _ => Units(1 + rng.below(4))),
    prefer: pick(edit rng, sizing.Preference.all),
  }
}

fn random_size(edit rng: Rng, name: Str) -> CatalogSize {
  var size = CatalogSize { name, ratings: Map(), properties: random_values(edit rng) }
  size.ratings["flow"] = Amount(rng.below(12))
  if name == "S" or rng.below(8) > 0 { size.ratings["head"] = Amount(rng.below(12)) }
  if rng.below(3) == 0 { size.max_units = Units(1 + rng.below(3)) }
  size
}

fn random_values(edit rng: Rng) -> Map<Text, Value> {
  match rng.below(10) {
    0 => Map()
    1 => Map.of_pairs([("x", :label("S"))])
    else => Map.of_pairs([("x", :number(Number(rng.below(5))))])
  }
}

fn random_table(edit rng: Rng, name: Str) -> Table {
  kinds: List<Column> = [:condition("x"), :property("x"), :size_name, :units, :units_plus("x")]
  columns = List.filled_by(rng.below(3), _ => pick(edit rng, kinds))
  rows = List.filled_by(1 + rng.below(4), _ => Row {
    cells: columns.map(column => random_cell(edit rng, column)),
    factor: pick<Amount>(edit rng, [0, 0.5, 0.7, 0.8, 0.9, 1, 1, 1.2]),
  })

  corrects = pick<List<Text>>(edit rng, [["flow"], ["head"], ["head", "flow"]])
  Table { name, corrects, columns, rows }
}

fn random_cell(edit rng: Rng, column: Column) -> Cell {
  if column is :size_name {
    return pick<Cell>(edit rng, [:anything, :label("S"), :label("M")])
  }

  low = Number(rng.below(3))
  high = low + Number(1 + rng.below(3))
  pick<Cell>(edit rng, [
    :anything,
    :label("S"),
    :exactly(low),
    :at_most(high),
    :at_least(low),
    :below(high),
    :above(low),
    :between(low, high),
    :above_up_to(low, high),
    :from_below(low, high),
  ])
}

fn random_demand(edit rng: Rng, name: Str) -> Demand {
  Demand {
    name,
    rating: pick<Text>(edit rng, ["flow", "head"]),
    amount: Amount(rng.below(9)),
    margin_percent: pick<Amount>(edit rng, [0, 0, 25, 100]),
    load: pick<sizing.Load>(edit rng, [:on_each_unit, :shared, :shared]),
  }
}

// Gives each count its own factor, up to some count, so that one more unit often does harm.
pub fn random_crowding(edit rng: Rng) -> Table {
  rows = List.filled_by(2 + rng.below(3), at => Row {
    cells: [:exactly(Number(at + 1))],
    factor: pick<Amount>(edit rng, [0.25, 0.5, 1, 1, 2]),
  })

  Table { name: "crowding", corrects: ["flow", "head"], columns: [:units], rows }
}

pub fn pick<T: Copy + Owned>(edit rng: Rng, choices: [T]) -> T { choices[rng.below(choices.size)] }
