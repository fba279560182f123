// The model of an answer. It works out every allowed option, and then drops those after the first
// that's adequate. Like the rest of this folder, it calls nothing of the package's.

import sizing { Amount, CatalogSize, Demand, Fault, Places, Request }
import ./fractions { Fraction, fraction, fraction_of }
import ./ratings { margin_of, working }

pub data Verdict {
  size: Text,
  position: Int,
  units: Int,
  one_unit_may_be_out: Bool,
  has_one_unit_out: Bool,
  is_adequate: Bool,
  findings: List<Finding>,
  governing: Finding,
}

// All that a caller can learn about one check. `figures` is in the order of a report's columns.
// `widened` is what a report shows in their place, if they'd make a demand that's met look short.
pub data Finding {
  demand: Text,
  is_limit: Bool,
  passes: Bool,
  basis: Basis,
  figures: List<Text>,
  widened: List<Text>? = none,
  has_one_unit_out: Bool = false,
}

pub type Basis =
  | rated(nominal: Amount, multiplier: Amount, factors: List<(Text, Amount)>)
  | disqualified(Fault)

pub fn Finding.reported(self) -> List<Text> { @widened else @figures }

// Leaves out what only a report shows.
pub fn Verdict.unwidened(self) -> Verdict {
  Verdict {
    ..self,
    findings: @findings.map(finding => Finding { ..finding, widened: none }),
    governing: Finding { ..@governing, widened: none },
  }
}

pub fn modeled_verdicts(request: Request, places: Places) -> List<Verdict> {
  var verdicts = List<Verdict>()
  for position, size in request.catalog {
    for units in Set.of(request.unit_counts).keys().sorted() {
      if units > (size.max_units else units) { continue }
      if request.one_unit_may_be_out and units == 1 { continue }
      verdicts.push(modeled_verdict(request, position, units, places))
    }
  }

  if request.prefer is :fewest_units { verdicts.sort_by(verdict => verdict.units) }
  if verdicts.find_where(verdict => verdict.is_adequate) is some(at) { verdicts.truncate(at + 1) }
  verdicts
}

fn modeled_verdict(request: Request, position: Size, units: Int, places: Places) -> Verdict {
  size = request.catalog[position]
  var findings = List<Finding>(), governing_at = 0, least: Fraction? = none
  for at, demand in request.demands {
    is_out = request.one_unit_may_be_out and not is_worse_with_all(demand, request, size, units)
    (finding, multiple) = modeled_finding(demand, request, size, units - Int(is_out), places)
    findings.push(Finding { ..finding, has_one_unit_out: is_out })
    if multiple is some(times) and (least.map(so_far => times.is_below(so_far)) else true) {
      least = times
      governing_at = at
    }
  }

  governing = findings[governing_at]
  Verdict {
    size: size.name,
    position,
    units,
    one_unit_may_be_out: request.one_unit_may_be_out,
    has_one_unit_out: governing.has_one_unit_out,
    is_adequate: findings.all(finding => finding.passes),
    findings,
    governing,
  }
}

// The amount and the margin are the same both ways, so a demand has less to spare where it has
// less, and a limit where the option comes to more.
fn is_worse_with_all(demand: Demand, request: Request, size: CatalogSize, units: Int) -> Bool {
  rest = working(demand, request, size, units - 1) catch _ { return false }
  all = working(demand, request, size, units) catch _ { return true }
  if demand.limit is none { return all.combined.is_below(rest.combined) }
  rest.combined.is_below(all.combined)
}

// Also returns what the option has as a multiple of what it needs, if it needs anything. That's -1
// if it's disqualified, which is less than any shortfall.
pub fn modeled_finding(
  demand: Demand,
  request: Request,
  size: CatalogSize,
  units: Int,
  places: Places,
) -> (Finding, Fraction?) {
  is_limit = demand.limit is not none
  amount = fraction_of(demand.amount)
  found = working(demand, request, size, units) catch fault {
    figures: List<Text> = if is_limit {
      ["-", amount.shown(places), "-", "-", "-"]
    } else {
      ["-", "-", amount.times(margin_of(demand)).shown(places, up: true), "-", "-"]
    }

    basis: Basis = :disqualified(fault)
    return (Finding { demand: demand.name, is_limit, passes: false, basis, figures }, fraction(-1))
  }

  has = if is_limit { amount } else { found.combined }
  needs = margin_of(demand).times(if is_limit { found.combined } else { amount })
  sides = Sides { is_limit, corrected: found.corrected, has, needs }
  multiple: Fraction? = if needs.top.is_zero() { none } else { has.times(needs.inverse()) }
  headroom = multiple.map(times => times.plus(fraction(-1)).times(fraction(100)))
  percent: List<Text> = [headroom.map(exact => "{exact.shown(places)}%") else "-"]
  var finding = Finding {
    demand: demand.name,
    is_limit,
    passes: not has.is_below(needs),
    basis: :rated(found.nominal, found.multiplier, found.factors),
    figures: sides.shown(places) + percent,
  }

  var more = places
  while finding.passes and reads_short(finding.reported()) {
    more += 1
    finding.widened = sides.shown(more) + percent
  }

  (finding, multiple)
}

// The numbers of one check. A limit has its amount, and needs what the option comes to.
data Sides { is_limit: Bool, corrected: Fraction, has: Fraction, needs: Fraction }

// Lists the corrected rating, the capacity, what's required and what's spare.
fn Sides.shown(self, places: Places) -> List<Text> {
  [
    @corrected.shown(places, up: @is_limit),
    @has.shown(places),
    @needs.shown(places, up: true),
    @has.plus(@needs.negated()).shown(places),
  ]
}

// Compares the capacity with what's required as a reader would, by their digits.
fn reads_short(figures: [Text]) -> Bool {
  (figures[1].size, figures[1]) < (figures[2].size, figures[2])
}

pub fn modeled_unused(request: Request) -> List<Text> {
  var names = request.conditions.keys()
  for demand in request.demands {
    for table in request.tables.filter(table => table.corrects.has(demand.rating)) {
      names.retain(name => not table.columns.has(:condition(name)))
      names.retain(name => not table.columns.has(:units_plus(name)))
    }
  }

  names.sorted_by(name => name.char_list().map(c => Int(c)))
}
