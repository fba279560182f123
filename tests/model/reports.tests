// The model of the two reports.

import sizing { Request }
import unicode
import ./answers { Basis, Verdict, modeled_unused }
import ./fractions { plain }

pub fn modeled_report(request: Request, verdicts: [Verdict]) -> Text {
  if verdicts.is_empty() and request.one_unit_may_be_out {
    return "No option is allowed: one unit may be out, and no size is allowed a count above 1.\n"
  }

  if verdicts.is_empty() {
    return "No option is allowed: the catalog is empty, or each size's max_units is below every unit count.\n"
  }

  var text = "No option is adequate.\n"
  var rows: List<List<Text>> = [["Ruled out", "By", "Because"]]
  for verdict in verdicts {
    if verdict.is_adequate {
      text = "Chosen: {modeled_trial_report(verdict)}"
    } else {
      rows.push([option_text(verdict), verdict.governing.demand, reason_text(verdict)])
    }
  }

  if rows.size > 1 { text.add("\n{unicode.format_table(rows, [])}") }
  unused = modeled_unused(request)
  if unused.size > 0 {
    text.add("\nConditions not used: \"{unused.join("\", \"")}\"\n")
  }

  text
}

pub fn modeled_trial_report(verdict: Verdict) -> Text {
  var rows: List<List<Text>> = [
    ["Demand", "Rating and corrections", "Corrected", "Capacity", "Required", "Spare", "Headroom"],
  ]
  for finding in verdict.findings {
    kind = if finding.is_limit { "limit: " } else { "" }
    names: List<Text> = [finding.demand, "{kind}{basis_text(finding.basis)}"]
    rows.push(names + finding.reported())
  }

  if verdict.one_unit_may_be_out {
    rows[0].push("Running")
    for at, finding in verdict.findings {
      running = if finding.has_one_unit_out { verdict.units - 1 } else { verdict.units }
      rows[at + 1].push("{running} of {verdict.units}")
    }
  }

  governing = "Governing demand: {verdict.governing.demand}, {reason_text(verdict)}"
  table = unicode.format_table(rows, [:left, :left, :right, :right, :right, :right, :right, :right])
  "{option_text(verdict)}\n{governing}\n\n{table}"
}

fn option_text(verdict: Verdict) -> Text {
  count = if verdict.units > 1 { "{verdict.units} × " } else { "" }
  quote = if verdict.size.char_list().has('×') { "\"" } else { "" }
  "{count}{quote}{verdict.size}{quote}"
}

fn reason_text(verdict: Verdict) -> Text {
  finding = verdict.governing
  if finding.basis is :disqualified(_) { return basis_text(finding.basis) }
  [_, has, needs, _, headroom] = finding.reported() else panic("there are five figures")
  comparison = if finding.is_limit {
    "comes to {needs} and is limited to {has}"
  } else {
    "has {has} and needs {needs}"
  }

  way = if finding.has_one_unit_out { " with one unit out" } else { " with all units running" }
  out = if verdict.one_unit_may_be_out { way } else { "" }
  if headroom == "-" { "{comparison}{out}" } else { "{comparison} ({headroom} headroom){out}" }
}

fn basis_text(basis: Basis) -> Text {
  match basis {
    :rated(nominal, multiplier, factors) => {
      var text = plain(nominal)
      if multiplier != 1 { text.add(" × {plain(multiplier)}") }
      for (table, factor) in factors { text.add(" × {plain(factor)} ({table})") }
      text
    }
    :disqualified(:no_rating(rating)) => "has no \"{rating}\" rating"
    :disqualified(:outside_table(table, inputs)) => "outside table \"{table}\" ({inputs})"
    :disqualified(:unusable_input(table, inputs)) =>
      "can't be looked up in table \"{table}\" ({inputs})"
  }
}
