// Compares the package with a plain model on many small requests. Their ratings and demands are
// whole, and their factors are in tenths, so the model can work in ordinary integers.

import random { Rng }
import sizing {
  Amount, CatalogSize, Cell, Column, Demand, Number, Request, Row, Table, Trial, Units, Value,
}

fn value_in(column: Column, request: Request, size: CatalogSize, units: Int) -> Value? {
  match column {
    :condition(name) => try request.conditions.get(name)
    :property(name) => try size.properties.get(name)
    :size_name => :label(size.name)
    :units => :number(Number(units))
    :units_plus(name) => {
      :number(others) = try request.conditions.get(name) else return none
      :number(others + Number(units))
    }
  }
}

type Fit = no | maybe | yes

fn fit(cell: Cell, value: Value?) -> Fit {
  if cell is :anything { return :yes }
  if cell is :label(wanted) {
    some(:label(text)) = value else return :maybe
    return if text == wanted { :yes } else { :no }
  }

  some(:number(n)) = value else return :maybe
  is_outside = match cell {
    :exactly(only) => n != only
    :at_most(high) => n > high
    :at_least(low) => n < low
    :below(high) => n >= high
    :above(low) => n <= low
    :between(low, high) => n < low or n > high
    :above_up_to(low, high) => n <= low or n > high
    :from_below(low, high) => n < low or n >= high
    :anything | :label(_) => panic("that was handled above")
  }

  if is_outside { :no } else { :yes }
}

// Returns what an option has and what a demand needs, on one scale, or none if it's disqualified.
fn has_and_needs(demand: Demand, request: Request, size: CatalogSize, units: Int) -> (Int, Int)? {
  var has = (try size.ratings.get(demand.rating)).to_int(:down) * 100
  var needs = demand.amount.to_int(:down) * (100 + demand.margin_percent.to_int(:down))
  if demand.load is :shared { has *= units }

  for table in request.tables.filter(table => table.corrects.has(demand.rating)) {
    var tenths = List<Int>()
    for row in table.rows {
      fits = List.filled_by(row.cells.size, at => {
        fit(row.cells[at], value_in(table.columns[at], request, size, units))
      })

      if fits.has(:no) { continue }
      if fits.has(:maybe) { return none }
      tenths.push(row.factor.units / 100_000)
    }

    has *= try tenths.min()
    needs *= 10
  }

  (has, needs)
}

// `headroom` is in whole percent, rounded down.
data Verdict { size: Text, units: Int, is_adequate: Bool, governing: Text, headroom: Int? }

fn verdict_on(request: Request, size: CatalogSize, units: Int) -> Verdict {
  var verdict = Verdict {
    size: size.name,
    units,
    is_adequate: true,
    governing: "a",
    headroom: none,
  }

  var worst = (1, 0)
  for demand in request.demands {
    (has, needs) = has_and_needs(demand, request, size, units)
      else return Verdict { ..verdict, is_adequate: false, governing: demand.name, headroom: none }

    if has < needs { verdict.is_adequate = false }
    if has * worst.1 < worst.0 * needs {
      worst = (has, needs)
      verdict.governing = demand.name
      verdict.headroom = (100 * has).floor_div(needs) - 100
    }
  }

  verdict
}

fn modeled(request: Request) -> List<Verdict> {
  var verdicts = List<Verdict>()
  for size in request.catalog {
    for units in 1..=(size.max_units else 4) {
      if request.unit_counts.has(units) { verdicts.push(verdict_on(request, size, units)) }
    }
  }

  if request.prefer is :fewest_units { verdicts.sort_by(verdict => verdict.units) }
  if verdicts.find_where(verdict => verdict.is_adequate) is some(at) { verdicts.truncate(at + 1) }
  verdicts
}

fn verdict_of(trial: Trial, is_adequate: Bool) -> Verdict {
  governing = trial.governing()
  headroom = governing.headroom_percent()?.round_down(0).steps.to_int()
  Verdict {
    size: trial.size,
    units: trial.units,
    is_adequate,
    governing: governing.demand,
    headroom,
  }
}

fn pick<T: Copy + Owned>(edit rng: Rng, choices: [T]) -> T { choices[rng.below(choices.size)] }

fn random_values(edit rng: Rng) -> Map<Text, Value> {
  match rng.below(10) {
    0 => Map()
    1 => Map.of_pairs([("x", :label("S"))])
    else => Map.of_pairs([("x", :number(Number(rng.below(5))))])
  }
}

fn random_cell(edit rng: Rng, column: Column) -> Cell {
  if column is :size_name {
    return pick<Cell>(edit rng, [:anything, :label("S"), :label("M")])
  }

  low = Number(rng.below(3))
  high = low + Number(1 + rng.below(3))
  pick<Cell>(edit rng, [
    :anything,
    :label("S"),
    :exactly(low),
    :at_most(high),
    :at_least(low),
    :below(high),
    :above(low),
    :between(low, high),
    :above_up_to(low, high),
    :from_below(low, high),
  ])
}

fn random_table(edit rng: Rng, name: Str) -> Table {
  kinds: List<Column> = [:condition("x"), :property("x"), :size_name, :units, :units_plus("x")]
  columns = List.filled_by(rng.below(3), _ => pick(edit rng, kinds))
  rows = List.filled_by(1 + rng.below(4), _ => Row {
    cells: columns.map(column => random_cell(edit rng, column)),
    factor: pick<Amount>(edit rng, [0, 0.5, 0.7, 0.8, 0.9, 1, 1, 1.2]),
  })

  corrects = pick<List<Text>>(edit rng, [["flow"], ["head"], ["head", "flow"]])
  Table { name, corrects, columns, rows }
}

fn random_size(edit rng: Rng, name: Str) -> CatalogSize {
  var size = CatalogSize { name, ratings: Map(), properties: random_values(edit rng) }
  size.ratings["flow"] = Amount(rng.below(12))
  if name == "S" or rng.below(8) > 0 { size.ratings["head"] = Amount(rng.below(12)) }
  if rng.below(3) == 0 { size.max_units = Units(1 + rng.below(3)) }
  size
}

fn random_demand(edit rng: Rng, name: Str) -> Demand {
  Demand {
    name,
    rating: pick<Text>(edit rng, ["flow", "head"]),
    amount: Amount(rng.below(9)),
    margin_percent: pick<Amount>(edit rng, [0, 0, 25, 100]),
    load: pick<sizing.Load>(edit rng, [:on_each_unit, :shared, :shared]),
  }
}

fn random_request(seed: u64) -> Request {
  var rng = random.new(seed)
  Request {
    catalog: ["S", "M", "L", "XL"][..1 + rng.below(4)].map(name => random_size(edit rng, name)),
    tables: ["t", "u", "v"][..rng.below(4)].map(name => random_table(edit rng, name)),
    conditions: random_values(edit rng),
    demands: ["a", "b", "c"][..1 + rng.below(3)].map(name => random_demand(edit rng, name)),
    unit_counts: List.filled_by(1 + rng.below(4), _ => Units(1 + rng.below(4))),
    prefer: pick(edit rng, sizing.Preference.all),
  }
}

test "the package agrees with the model" {
  var chosen_later = 0, exact_fits = 0
  for seed in 0..5000 {
    request = random_request(u64(seed))
    selection = sizing.select(request)
    var verdicts = selection.rejected.map(trial => verdict_of(trial, false))
    if selection.chosen is some(chosen) {
      verdicts.push(verdict_of(chosen, true))
      if verdicts.size > 1 { chosen_later += 1 }
      if verdict_of(chosen, true).headroom == 0 { exact_fits += 1 }
    }

    expect (seed, verdicts) == (seed, modeled(request))
    expect sizing.report(selection).starts_with("Chosen") == (selection.chosen is not none)
  }

  // The requests would show little if they never came close.
  expect chosen_later > 500 and exact_fits > 50
}
