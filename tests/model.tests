// Compares the package with a plain model on many requests. The model has its own fractions, and
// calls nothing of the package's.

import big { Integer }
import random { Rng }
import unicode
import sizing {
  Amount, BadRequest, CatalogSize, Cell, Check, Column, Demand, Fault, Figures, Limit, Number,
  Places, Request, Row, Table, Trial, Units, Value,
}
import ./awkward

fn value_in(column: Column, request: Request, size: CatalogSize, units: Int) -> Value? {
  match column {
    :condition(name) => try request.conditions.get(name)
    :property(name) => try size.properties.get(name)
    :size_name => :label(size.name)
    :units => :number(Number(units))
    :units_plus(name) => {
      :number(others) = try request.conditions.get(name) else return none
      :number(others + Number(units))
    }
  }
}

fn plain(number: Number) -> Text { fraction_of(number).shown(6).without_trailing_zeros() }

// Describes what a table is asked about an option.
fn inputs_of(table: Table, request: Request, size: CatalogSize, units: Int) -> Text {
  var inputs = List<Text>()
  for column in table.columns {
    name = match column {
      :condition(named) | :property(named) => named
      :size_name => "size"
      :units => "units"
      :units_plus(named) => "units + {named}"
    }

    is_added_to_label = column is :units_plus(named) and request.conditions.has(named)
    inputs.push(match value_in(column, request, size, units) {
      some(:number(number)) => "{name} = {plain(number)}"
      some(:label(text)) => "{name} = \"{text}\""
      none => if is_added_to_label { "{name} isn't a number" } else { "{name} is missing" }
    })
  }

  inputs.join(", ")
}

type Fit = no | maybe | yes

fn fit(cell: Cell, value: Value?) -> Fit {
  if cell is :anything { return :yes }
  if cell is :label(wanted) {
    some(:label(text)) = value else return :maybe
    return if text == wanted { :yes } else { :no }
  }

  some(:number(n)) = value else return :maybe
  is_outside = match cell {
    :exactly(only) => n != only
    :at_most(high) => n > high
    :at_least(low) => n < low
    :below(high) => n >= high
    :above(low) => n <= low
    :between(low, high) => n < low or n > high
    :above_up_to(low, high) => n <= low or n > high
    :from_below(low, high) => n < low or n >= high
    :anything | :label(_) => panic("that was handled above")
  }

  if is_outside { :no } else { :yes }
}

// The bottom is always positive.
data Fraction { top: Integer, bottom: Integer }

fn fraction(top: Int, bottom: Int = 1) -> Fraction {
  Fraction { top: Integer.from_int(top), bottom: Integer.from_int(bottom) }
}

fn fraction_of(number: Number) -> Fraction { fraction(number.units, 1_000_000) }

fn Fraction.times(self, other: Fraction) -> Fraction {
  Fraction { top: @top.mul(other.top), bottom: @bottom.mul(other.bottom) }
}

fn Fraction.plus(self, other: Fraction) -> Fraction {
  top = @top.mul(other.bottom).add(other.top.mul(@bottom))
  Fraction { top, bottom: @bottom.mul(other.bottom) }
}

fn Fraction.negated(self) -> Fraction { Fraction { top: @top.neg(), bottom: @bottom } }

fn Fraction.inverse(self) -> Fraction { Fraction { top: @bottom, bottom: @top } }

fn Fraction.is_below(self, other: Fraction) -> Bool { @plus(other.negated()).top.negative }

// Prints the number by long division. If that leaves something over, `up` says which way to go.
fn Fraction.shown(self, places: Places, up: Bool = false) -> Text {
  scale = Integer.from_int(10).pow(places)
  division = @top.mul(scale).div_rem_floor(@bottom) else panic("the bottom is positive")
  steps = division.quotient.add_int(Int(up and not division.remainder.is_zero()))
  var text = steps.abs().decimal().pad_start(Int(places) + 1, '0')
  if places > 0 { text.insert(text.size - places, ".") }
  if steps.negative { "-{text}" } else { text }
}

// `combined` is the corrected figure for all the units together.
data Working {
  nominal: Amount,
  multiplier: Amount,
  factors: List<(Text, Amount)>,
  corrected: Fraction,
  combined: Fraction,
}

// What a figure is multiplied by to add this demand's margin.
fn margin_of(demand: Demand) -> Fraction {
  fraction(1).plus(fraction_of(demand.margin_percent).times(fraction(1, 100)))
}

// Fails with the reason if the size is disqualified.
fn working(demand: Demand, request: Request, size: CatalogSize, units: Int) -> Working {
  nominal = size.ratings.get(demand.rating) else fail Fault.no_rating(demand.rating)
  multiplier = demand.limit?.multiplier else 1
  var factors = List<(Text, Amount)>()
  var corrected = fraction_of(nominal).times(fraction_of(multiplier))
  for table in request.tables.filter(table => table.corrects.has(demand.rating)) {
    inputs = inputs_of(table, request, size, units)
    var found = List<Amount>()
    for row in table.rows {
      fits = List.filled_by(row.cells.size, at => {
        fit(row.cells[at], value_in(table.columns[at], request, size, units))
      })

      if fits.has(:no) { continue }
      if fits.has(:maybe) { fail Fault.unusable_input(table.name, inputs) }
      found.push(row.factor)
    }

    worst = if demand.limit is none { found.min() } else { found.max() }
    factor = worst else fail Fault.outside_table(table.name, inputs)
    factors.push((table.name, factor))
    corrected = corrected.times(fraction_of(factor))
  }

  scale = match (demand.limit?.in_parallel, demand.load) {
    (some(:divides), _) => fraction(1, units)
    (some(:adds_up), _) | (none, :shared) => fraction(units)
    else => fraction(1)
  }

  Working { nominal, multiplier, factors, corrected, combined: corrected.times(scale) }
}

// All that a caller can learn about one check. `figures` is in the order of a report's columns.
// `widened` is what a report shows in their place, if they'd make a demand that's met look short.
data Finding {
  demand: Text,
  is_limit: Bool,
  passes: Bool,
  basis: Basis,
  figures: List<Text>,
  widened: List<Text>? = none,
  has_one_unit_out: Bool = false,
}

fn Finding.reported(self) -> List<Text> { @widened else @figures }

// Compares the capacity with what's required as a reader would, by their digits.
fn reads_short(figures: [Text]) -> Bool {
  (figures[1].size, figures[1]) < (figures[2].size, figures[2])
}

type Basis =
  | rated(nominal: Amount, multiplier: Amount, factors: List<(Text, Amount)>)
  | disqualified(Fault)

// The numbers of one check. A limit has its amount, and needs what the option comes to.
data Sides { is_limit: Bool, corrected: Fraction, has: Fraction, needs: Fraction }

// Lists the corrected rating, the capacity, what's required and what's spare.
fn Sides.shown(self, places: Places) -> List<Text> {
  [
    @corrected.shown(places, up: @is_limit),
    @has.shown(places),
    @needs.shown(places, up: true),
    @has.plus(@needs.negated()).shown(places),
  ]
}

// Also returns what the option has as a multiple of what it needs, if it needs anything. That's -1
// if it's disqualified, which is less than any shortfall.
fn modeled_finding(
  demand: Demand,
  request: Request,
  size: CatalogSize,
  units: Int,
  places: Places,
) -> (Finding, Fraction?) {
  is_limit = demand.limit is not none
  amount = fraction_of(demand.amount)
  found = working(demand, request, size, units) catch fault {
    figures: List<Text> = if is_limit {
      ["-", amount.shown(places), "-", "-", "-"]
    } else {
      ["-", "-", amount.times(margin_of(demand)).shown(places, up: true), "-", "-"]
    }

    basis: Basis = :disqualified(fault)
    return (Finding { demand: demand.name, is_limit, passes: false, basis, figures }, fraction(-1))
  }

  has = if is_limit { amount } else { found.combined }
  needs = margin_of(demand).times(if is_limit { found.combined } else { amount })
  sides = Sides { is_limit, corrected: found.corrected, has, needs }
  multiple: Fraction? = if needs.top.is_zero() { none } else { has.times(needs.inverse()) }
  headroom = multiple.map(times => times.plus(fraction(-1)).times(fraction(100)))
  percent: List<Text> = [headroom.map(exact => "{exact.shown(places)}%") else "-"]
  var finding = Finding {
    demand: demand.name,
    is_limit,
    passes: not has.is_below(needs),
    basis: :rated(found.nominal, found.multiplier, found.factors),
    figures: sides.shown(places) + percent,
  }

  var more = places
  while finding.passes and reads_short(finding.reported()) {
    more += 1
    finding.widened = sides.shown(more) + percent
  }

  (finding, multiple)
}

data Verdict {
  size: Text,
  position: Int,
  units: Int,
  one_unit_may_be_out: Bool,
  has_one_unit_out: Bool,
  is_adequate: Bool,
  findings: List<Finding>,
  governing: Finding,
}

// The amount and the margin are the same both ways, so a demand has less to spare where it has
// less, and a limit where the option comes to more.
fn is_worse_with_all(demand: Demand, request: Request, size: CatalogSize, units: Int) -> Bool {
  rest = working(demand, request, size, units - 1) catch _ { return false }
  all = working(demand, request, size, units) catch _ { return true }
  if demand.limit is none { return all.combined.is_below(rest.combined) }
  rest.combined.is_below(all.combined)
}

fn modeled_verdict(request: Request, position: Size, units: Int, places: Places) -> Verdict {
  size = request.catalog[position]
  var findings = List<Finding>(), governing_at = 0, least: Fraction? = none
  for at, demand in request.demands {
    is_out = request.one_unit_may_be_out and not is_worse_with_all(demand, request, size, units)
    (finding, multiple) = modeled_finding(demand, request, size, units - Int(is_out), places)
    findings.push(Finding { ..finding, has_one_unit_out: is_out })
    if multiple is some(times) and (least.map(so_far => times.is_below(so_far)) else true) {
      least = times
      governing_at = at
    }
  }

  governing = findings[governing_at]
  Verdict {
    size: size.name,
    position,
    units,
    one_unit_may_be_out: request.one_unit_may_be_out,
    has_one_unit_out: governing.has_one_unit_out,
    is_adequate: findings.all(finding => finding.passes),
    findings,
    governing,
  }
}

fn modeled_verdicts(request: Request, places: Places) -> List<Verdict> {
  var verdicts = List<Verdict>()
  for position, size in request.catalog {
    for units in Set.of(request.unit_counts).keys().sorted() {
      if units > (size.max_units else units) { continue }
      if request.one_unit_may_be_out and units == 1 { continue }
      verdicts.push(modeled_verdict(request, position, units, places))
    }
  }

  if request.prefer is :fewest_units { verdicts.sort_by(verdict => verdict.units) }
  if verdicts.find_where(verdict => verdict.is_adequate) is some(at) { verdicts.truncate(at + 1) }
  verdicts
}

fn actual_finding(check: Check, places: Places) -> Finding {
  basis: Basis = match check.outcome {
    :rated(rating) => :rated(
      rating.nominal,
      rating.multiplier,
      rating.corrections.map(applied => (applied.table, applied.factor)),
    )
    :disqualified(fault) => :disqualified(fault)
  }

  figures: List<Text> = match Figures.of(check, places) {
    some(shown) => [
      "{shown.corrected}",
      "{shown.capacity}",
      "{shown.required}",
      "{shown.spare}",
      shown.headroom_percent.map(percent => "{percent}%") else "-",
    ]
    none => match check.limit {
      none => ["-", "-", "{check.required.round_up(places)}", "-", "-"]
      some(most) => ["-", fraction_of(most).shown(places), "-", "-", "-"]
    }
  }

  Finding {
    demand: check.demand,
    is_limit: check.limit is not none,
    passes: check.passes(),
    basis,
    figures,
    has_one_unit_out: check.has_one_unit_out,
  }
}

fn actual_verdict(trial: Trial, places: Places) -> Verdict {
  Verdict {
    size: trial.size,
    position: trial.position,
    units: trial.units,
    one_unit_may_be_out: trial.one_unit_may_be_out,
    has_one_unit_out: trial.has_one_unit_out,
    is_adequate: trial.is_adequate(),
    findings: trial.checks.map(check => actual_finding(check, places)),
    governing: actual_finding(trial.governing(), places),
  }
}

// Leaves out what only a report shows.
fn Verdict.unwidened(self) -> Verdict {
  Verdict {
    ..self,
    findings: @findings.map(finding => Finding { ..finding, widened: none }),
    governing: Finding { ..@governing, widened: none },
  }
}

fn option_text(verdict: Verdict) -> Text {
  count = if verdict.units > 1 { "{verdict.units} × " } else { "" }
  quote = if verdict.size.char_list().has('×') { "\"" } else { "" }
  "{count}{quote}{verdict.size}{quote}"
}

fn basis_text(basis: Basis) -> Text {
  match basis {
    :rated(nominal, multiplier, factors) => {
      var text = plain(nominal)
      if multiplier != 1 { text.add(" × {plain(multiplier)}") }
      for (table, factor) in factors { text.add(" × {plain(factor)} ({table})") }
      text
    }
    :disqualified(:no_rating(rating)) => "has no \"{rating}\" rating"
    :disqualified(:outside_table(table, inputs)) => "outside table \"{table}\" ({inputs})"
    :disqualified(:unusable_input(table, inputs)) =>
      "can't be looked up in table \"{table}\" ({inputs})"
  }
}

fn reason_text(verdict: Verdict) -> Text {
  finding = verdict.governing
  if finding.basis is :disqualified(_) { return basis_text(finding.basis) }
  [_, has, needs, _, headroom] = finding.reported() else panic("there are five figures")
  comparison = if finding.is_limit {
    "comes to {needs} and is limited to {has}"
  } else {
    "has {has} and needs {needs}"
  }

  way = if finding.has_one_unit_out { " with one unit out" } else { " with all units running" }
  out = if verdict.one_unit_may_be_out { way } else { "" }
  if headroom == "-" { "{comparison}{out}" } else { "{comparison} ({headroom} headroom){out}" }
}

fn modeled_trial_report(verdict: Verdict) -> Text {
  var rows: List<List<Text>> = [
    ["Demand", "Rating and corrections", "Corrected", "Capacity", "Required", "Spare", "Headroom"],
  ]
  for finding in verdict.findings {
    kind = if finding.is_limit { "limit: " } else { "" }
    names: List<Text> = [finding.demand, "{kind}{basis_text(finding.basis)}"]
    rows.push(names + finding.reported())
  }

  if verdict.one_unit_may_be_out {
    rows[0].push("Running")
    for at, finding in verdict.findings {
      running = if finding.has_one_unit_out { verdict.units - 1 } else { verdict.units }
      rows[at + 1].push("{running} of {verdict.units}")
    }
  }

  governing = "Governing demand: {verdict.governing.demand}, {reason_text(verdict)}"
  table = unicode.format_table(rows, [:left, :left, :right, :right, :right, :right, :right, :right])
  "{option_text(verdict)}\n{governing}\n\n{table}"
}

fn modeled_unused(request: Request) -> List<Text> {
  var names = request.conditions.keys()
  for demand in request.demands {
    for table in request.tables.filter(table => table.corrects.has(demand.rating)) {
      names.retain(name => not table.columns.has(:condition(name)))
      names.retain(name => not table.columns.has(:units_plus(name)))
    }
  }

  names.sorted_by(name => name.char_list().map(c => Int(c)))
}

fn modeled_report(request: Request, verdicts: [Verdict]) -> Text {
  if verdicts.is_empty() and request.one_unit_may_be_out {
    return "No option is allowed: one unit may be out, and no size is allowed a count above 1.\n"
  }

  if verdicts.is_empty() {
    return "No option is allowed: the catalog is empty, or each size's max_units is below every unit count.\n"
  }

  var text = "No option is adequate.\n"
  var rows: List<List<Text>> = [["Ruled out", "By", "Because"]]
  for verdict in verdicts {
    if verdict.is_adequate {
      text = "Chosen: {modeled_trial_report(verdict)}"
    } else {
      rows.push([option_text(verdict), verdict.governing.demand, reason_text(verdict)])
    }
  }

  if rows.size > 1 { text.add("\n{unicode.format_table(rows, [])}") }
  unused = modeled_unused(request)
  if unused.size > 0 {
    text.add("\nConditions not used: \"{unused.join("\", \"")}\"\n")
  }

  text
}

// Lists the mistakes that a generated request can have, and mends each one.
fn mend(edit request: Request) -> List<BadRequest> {
  sizes = request.catalog.map(size => size.name)
  var mistakes = List<BadRequest>()
  for edit table in request.tables {
    for at in 0..table.columns.size {
      if table.columns[at] is :units_plus(name)
          and request.conditions.get(name) is some(:number(count))
          and count < 0 {
        mistakes.push(:negative_count(table.name, name))
        table.columns[at] = :condition(name)
      }

      has_catch_all = table.rows.map(row => row.cells[at]).has(:anything)
      if table.columns[at] is :size_name and has_catch_all {
        for row in 0..table.rows.size {
          if table.rows[row].cells[at] is :label(label) and not sizes.has(label) {
            mistakes.push(:unknown_size(table.name, row + 1, label))
            table.rows[row].cells[at] = :label(sizes[row % sizes.size])
          }
        }
      }
    }
  }

  mistakes
}

// Expects any request with mistakes to be refused for one of them, and returns it without them.
fn without_mistakes(seed: u64, request: Request) -> Request {
  var mended = request
  mistakes = mend(edit mended)
  if mistakes.is_empty() { return mended }
  _ = sizing.select(request) catch named {
    expect (seed, mistakes.has(named)) == (seed, true)
    return mended
  }

  panic("seed {seed} should be refused, since {mistakes[0]}")
}

// Compares the answer to a request, and the reports of it, with the model's, which it returns.
fn compare(seed: u64, request: Request, places: Places) -> List<Verdict> {
  verdicts = modeled_verdicts(request, places)
  selection = sizing.select(request)
  var trials = copy selection.rejected
  if selection.chosen is some(chosen) { trials.push(chosen) }
  expect (seed, trials.map(trial => actual_verdict(trial, places)))
    == (seed, verdicts.map(verdict => verdict.unwidened()))
  expect (selection.chosen is not none) == verdicts.any(verdict => verdict.is_adequate)
  expect (seed, selection.unused_conditions) == (seed, modeled_unused(request))
  expect (seed, selection.no_option_is_allowed) == (seed, verdicts.is_empty())

  expect sizing.report(selection, places) == modeled_report(request, verdicts)
  for at, trial in trials {
    expect sizing.trial_report(trial, places) == modeled_trial_report(verdicts[at])
  }

  verdicts
}

fn pick<T: Copy + Owned>(edit rng: Rng, choices: [T]) -> T { choices[rng.below(choices.size)] }

fn random_values(edit rng: Rng) -> Map<Text, Value> {
  match rng.below(10) {
    0 => Map()
    1 => Map.of_pairs([("x", :label("S"))])
    else => Map.of_pairs([("x", :number(Number(rng.below(5))))])
  }
}

fn random_cell(edit rng: Rng, column: Column) -> Cell {
  if column is :size_name {
    return pick<Cell>(edit rng, [:anything, :label("S"), :label("M")])
  }

  low = Number(rng.below(3))
  high = low + Number(1 + rng.below(3))
  pick<Cell>(edit rng, [
    :anything,
    :label("S"),
    :exactly(low),
    :at_most(high),
    :at_least(low),
    :below(high),
    :above(low),
    :between(low, high),
    :above_up_to(low, high),
    :from_below(low, high),
  ])
}

fn random_table(edit rng: Rng, name: Str) -> Table {
  kinds: List<Column> = [:condition("x"), :property("x"), :size_name, :units, :units_plus("x")]
  columns = List.filled_by(rng.below(3), _ => pick(edit rng, kinds))
  rows = List.filled_by(1 + rng.below(4), _ => Row {
    cells: columns.map(column => random_cell(edit rng, column)),
    factor: pick<Amount>(edit rng, [0, 0.5, 0.7, 0.8, 0.9, 1, 1, 1.2]),
  })

  corrects = pick<List<Text>>(edit rng, [["flow"], ["head"], ["head", "flow"]])
  Table { name, corrects, columns, rows }
}

fn random_size(edit rng: Rng, name: Str) -> CatalogSize {
  var size = CatalogSize { name, ratings: Map(), properties: random_values(edit rng) }
  size.ratings["flow"] = Amount(rng.below(12))
  if name == "S" or rng.below(8) > 0 { size.ratings["head"] = Amount(rng.below(12)) }
  if rng.below(3) == 0 { size.max_units = Units(1 + rng.below(3)) }
  size
}

fn random_demand(edit rng: Rng, name: Str) -> Demand {
  Demand {
    name,
    rating: pick<Text>(edit rng, ["flow", "head"]),
    amount: Amount(rng.below(9)),
    margin_percent: pick<Amount>(edit rng, [0, 0, 25, 100]),
    load: pick<sizing.Load>(edit rng, [:on_each_unit, :shared, :shared]),
  }
}

fn random_request(seed: u64) -> Request {
  var rng = random.new(seed)
  Request {
    catalog: ["S", "M", "L", "XL"][..1 + rng.below(4)].map(name => random_size(edit rng, name)),
    tables: ["t", "u", "v"][..rng.below(4)].map(name => random_table(edit rng, name)),
    conditions: random_values(edit rng),
    demands: ["a", "b", "c"][..1 + rng.below(3)].map(name => random_demand(edit rng, name)),
    unit_counts: List.filled_by(1 + rng.below(4), _ => Units(1 + rng.below(4))),
    prefer: pick(edit rng, sizing.Preference.all),
  }
}

test "the package agrees with the model on small whole numbers, which often tie" {
  var chosen_later = 0, exact_fits = 0
  for seed in 0..5000 {
    request = without_mistakes(u64(seed), random_request(u64(seed)))
    verdicts = compare(u64(seed), request, Places(seed % 4))
    if verdicts.last() is some(last) and last.is_adequate {
      if verdicts.size > 1 { chosen_later += 1 }
      if last.governing.figures[4].without_trailing_zeros() == "0%" { exact_fits += 1 }
    }
  }

  // The requests would show little if they never came close.
  expect chosen_later > 500 and exact_fits > 50
}

type Kind = plain | limit

// Moves most demands of one kind to the strictest amount that one option meets, or a millionth
// beyond it.
fn tighten(edit request: Request, edit rng: Rng, kind: Kind) {
  size = pick(edit rng, request.catalog)
  units = pick(edit rng, request.unit_counts)
  for at in 0..request.demands.size {
    demand = request.demands[at]
    if (demand.limit is none) != (kind is :plain) { continue }
    found = working(demand, request, size, units) catch _ { continue }
    strictest = Number.read(match kind {
      :plain => found.combined.times(margin_of(demand).inverse()).shown(6)
      :limit => found.combined.times(margin_of(demand)).shown(6, up: true)
    }) else continue

    if rng.chance(if kind is :plain { 0.3 } else { 0.2 }) { continue }
    beyond = pick<Number>(edit rng, [0, 0, 0.000001])
    amount = if kind is :plain { strictest + beyond } else { strictest - beyond }
    request.demands[at].amount = Amount.of(amount) else continue
  }
}

// What an awkward request is given, besides its plain demands.
type Extra = nothing | limits | one_unit_out

// Returns the model's verdicts on an awkward request, which is often a close call.
fn compare_awkward(seed: u64, extra: Extra) -> List<Verdict> {
  var rng = random.new(seed)
  var request = without_mistakes(seed, awkward.request(edit rng))
  if rng.chance(if extra is :one_unit_out { 0.7 } else { 0.5 }) {
    tighten(edit request, edit rng, :plain)
  }

  match extra {
    :nothing => {}
    :limits => {
      largest = Amount(Number.units(Int.max_value()))
      make_limits(edit request, edit rng, [0, 0.000001, 0.123456, 0.999999, 1, 1, 21.6, largest])
      if rng.chance(0.7) { tighten(edit request, edit rng, :limit) }
    }
    :one_unit_out => {
      if rng.chance(0.5) {
        make_limits(edit request, edit rng, [0, 0.000001, 0.999999, 1, 21.6])
        tighten(edit request, edit rng, :limit)
      }

      // A unit is added to each count after the tightening, so what's left is a close call.
      request.unit_counts += request.unit_counts.map(units => Units(units + 1))
      request.one_unit_may_be_out = true
    }
  }

  compare(seed, request, pick<Places>(edit rng, [0, 1, 2, 3, 6, 9, 50]))
}

test "the package agrees with the model on awkward requests" {
  var seen = Map<Text, Int>()
  for seed in 0..5000 {
    for at, verdict in compare_awkward(u64(seed), :nothing) {
      if verdict.is_adequate and at > 0 { seen.increment("chosen later") }
      if verdict.is_adequate and verdict.units > 1 { seen.increment("chosen in parallel") }
      if verdict.governing.widened is not none { seen.increment("needs more places") }
      match verdict.governing.basis {
        :disqualified(:no_rating(_)) => seen.increment("no rating")
        :disqualified(:outside_table(_, _)) => seen.increment("outside a table")
        :disqualified(:unusable_input(_, _)) => seen.increment("unusable input")
        :rated(_, _, factors) => {
          if factors.size > 2 { seen.increment("many factors") }
          spare = verdict.governing.figures[3]
          if spare.starts_with("0.000000") { seen.increment("only just passes") }
          if spare.starts_with("-0.000000") { seen.increment("only just fails") }
        }
      }
    }
  }

  // The requests would show little unless each of the nine things above came up often.
  expect seen.size == 9 and seen.all((_, count) => count > 100)
}

// `stet test --for 5m` goes on to new requests here.
test "the package agrees with the model on any seed" (seed: u64) {
  _ = compare_awkward(seed, :nothing)
}

// Turns most of a request's demands into limits.
fn make_limits(edit request: Request, edit rng: Rng, multipliers: [Amount]) {
  for edit demand in request.demands {
    if rng.chance(0.4) { continue }
    demand = Limit {
      name: demand.name,
      rating: demand.rating,
      amount: demand.amount,
      multiplier: pick(edit rng, multipliers),
      margin_percent: demand.margin_percent,
      in_parallel: pick(edit rng, sizing.InParallel.all),
    }.as_demand()
  }
}

test "the package agrees with the model on limits in small whole numbers" {
  var seen = Map<Text, Int>()
  for seed in 0..5000 {
    var rng = random.new(u64(seed) + 5000)
    var request = without_mistakes(u64(seed), random_request(u64(seed)))
    make_limits(edit request, edit rng, [0, 0.5, 0.5, 1, 1, 1, 2])
    for at, verdict in compare(u64(seed), request, Places(seed % 4)) {
      if not verdict.is_adequate { continue }
      is_mixed = verdict.findings.any(finding => finding.is_limit != verdict.governing.is_limit)
      if is_mixed {
        seen.increment("both kinds, and a limit governs: {verdict.governing.is_limit}")
      }

      if not verdict.governing.is_limit { continue }
      if at > 0 { seen.increment("chosen later") }
      headroom = verdict.governing.figures[4]
      if headroom == "-" { seen.increment("comes to zero") }
      if headroom.without_trailing_zeros() == "0%" { seen.increment("exact fit") }
    }
  }

  expect seen.size == 5 and seen.all((_, count) => count > 50)
}

test "the package agrees with the model on awkward limits" {
  var seen = Map<Text, Int>()
  for seed in 0..5000 {
    for at, verdict in compare_awkward(u64(seed), :limits) {
      limit = verdict.governing
      if not limit.is_limit { continue }
      if verdict.is_adequate and at > 0 { seen.increment("chosen later") }
      if verdict.is_adequate and verdict.units > 1 { seen.increment("chosen in parallel") }
      if limit.widened is not none { seen.increment("needs more places") }
      if limit.basis is :disqualified(_) { seen.increment("disqualified") }
      if limit.figures[3].starts_with("0.000000") { seen.increment("only just passes") }
      if limit.figures[3].starts_with("-0.000000") { seen.increment("only just fails") }
    }
  }

  expect seen.size == 6 and seen.all((_, count) => count > 100)
}

test "the package agrees with the model on limits from any seed" (seed: u64) {
  _ = compare_awkward(seed, :limits)
}

// Gives each count its own factor, up to some count, so that one more unit often does harm.
fn random_crowding(edit rng: Rng) -> Table {
  rows = List.filled_by(2 + rng.below(3), at => Row {
    cells: [:exactly(Number(at + 1))],
    factor: pick<Amount>(edit rng, [0.25, 0.5, 1, 1, 2]),
  })

  Table { name: "crowding", corrects: ["flow", "head"], columns: [:units], rows }
}

fn random_one_out(seed: u64) -> Request {
  var rng = random.new(seed + 10_000)
  var request = without_mistakes(seed, random_request(seed))
  if rng.chance(0.7) {
    make_limits(edit request, edit rng, [0, 0.5, 0.5, 1, 1, 1, 2])
  }

  if rng.chance(0.5) { request.tables = [random_crowding(edit rng)] }
  Request { ..request, one_unit_may_be_out: true }
}

test "the package agrees with the model when one unit may be out" {
  var seen = Map<Text, Int>()
  for seed in 0..5000 {
    request = random_one_out(u64(seed))
    verdicts = compare(u64(seed), request, Places(seed % 4))
    if verdicts.is_empty() { seen.increment("none is allowed") }
    for at, verdict in verdicts {
      if verdict.is_adequate and at > 0 { seen.increment("chosen later") }
      if verdict.findings.any(finding => finding.has_one_unit_out != verdict.has_one_unit_out) {
        seen.increment("has figures for each way")
      }

      if verdict.has_one_unit_out { continue }
      seen.increment(match verdict.governing.basis {
        :disqualified(_) => "disqualified when all run"
        :rated(_, _, _) if verdict.is_adequate => "chosen, with least to spare when all run"
        :rated(_, _, _) if verdict.governing.is_limit => "over a limit when all run"
        :rated(_, _, _) => "short when all run"
      })
    }
  }

  expect seen.size == 7 and seen.all((_, count) => count > 50)
}

// Reads each row as someone would who has only the report, and works it out again for that count.
test "where one unit may be out, each row's figures are right for the units that it names" {
  var counts_named = Set<(Int, Int)>()
  for seed in 0..1000 {
    request = random_one_out(u64(seed))
    selection = sizing.select(request)
    var reports = selection.rejected.map(trial => (trial, sizing.trial_report(trial)))
    if selection.chosen is some(chosen) { reports.push((chosen, sizing.report(selection))) }
    for (trial, report) in reports {
      for at, demand in request.demands {
        // The rows come after two lines, a blank one and the headings.
        words = report.lines()[4 + at].words().map(word => Text(word))
        expect (seed, words.last_items(2).join(" ")) == (seed, "of {trial.units}")

        running = words[words.size - 3].to_int() else panic("a count comes before \"of\"")
        (finding, _) = modeled_finding(demand, request, request.catalog[trial.position], running, 2)
        expect (seed, words.last_items(8)[..5].join(" ")) == (seed, finding.reported().join(" "))
        counts_named.add((running, trial.units))
      }
    }
  }

  expect counts_named.keys().sorted() == [(1, 2), (2, 2), (2, 3), (3, 3), (3, 4), (4, 4)]
}

test "the package agrees with the model on awkward requests with one unit out" {
  var seen = Map<Text, Int>()
  for seed in 0..2500 {
    for at, verdict in compare_awkward(u64(seed), :one_unit_out) {
      if verdict.is_adequate and at > 0 { seen.increment("chosen later") }
      if not verdict.has_one_unit_out and not verdict.is_adequate {
        seen.increment("ruled out when all run")
      }

      if verdict.governing.widened is not none { seen.increment("needs more places") }
      spare = verdict.governing.figures[3]
      if spare.starts_with("0.000000") { seen.increment("only just passes") }
      if spare.starts_with("-0.000000") { seen.increment("only just fails") }
    }
  }

  expect seen.size == 5 and seen.all((_, count) => count > 50)
}

test "the package agrees with the model on one unit out from any seed" (seed: u64) {
  _ = compare_awkward(seed, :one_unit_out)
}

// Misspells a size's name wherever one column has it.
fn misspell(edit table: Table, at: Size, name: Str) {
  for edit row in table.rows {
    if row.cells[at] == :label(name) { row.cells[at] = :label("{name}?") }
  }
}

test "misspelling a size in a column never gets an option chosen that would have been ruled out" {
  var misspellings = 0
  for seed in 0..5000 {
    meant = without_mistakes(u64(seed), random_request(u64(seed)))
    ruled_out = sizing.select(meant).rejected.map(trial => (trial.position, trial.units))
    for which, table in meant.tables {
      at = table.columns.find(:size_name) else continue
      for size in meant.catalog {
        var typed = copy meant
        misspell(edit typed.tables[which], at, size.name)
        if typed.tables[which] == table { continue }
        misspellings += 1
        selection = sizing.select(typed) catch _ { continue }
        chosen = selection.chosen else continue
        expect (seed, ruled_out.has((chosen.position, chosen.units))) == (seed, false)
      }
    }
  }

  expect misspellings > 1000
}
