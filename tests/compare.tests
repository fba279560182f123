// Puts a request to the package, and compares all that it says with what the model does.

import sizing { Check, Figures, Places, Request, Trial }
import ./generators/changes { mend }
import ./model/answers { Basis, Finding, Verdict, modeled_unused, modeled_verdicts }
import ./model/fractions { fraction_of }
import ./model/reports { modeled_report, modeled_trial_report }

// Compares the answer to a request, and the reports of it, with the model's, which it returns.
pub fn compare(seed: u64, request: Request, places: Places) -> List<Verdict> {
  verdicts = modeled_verdicts(request, places)
  selection = sizing.select(request)
  var trials = copy selection.rejected
  if selection.chosen is some(chosen) { trials.push(chosen) }
  expect (seed, trials.map(trial => actual_verdict(trial, places)))
    == (seed, verdicts.map(verdict => verdict.unwidened()))
  expect (selection.chosen is not none) == verdicts.any(verdict => verdict.is_adequate)
  expect (seed, selection.unused_conditions) == (seed, modeled_unused(request))
  expect (seed, selection.no_option_is_allowed) == (seed, verdicts.is_empty())

  expect sizing.report(selection, places) == modeled_report(request, verdicts)
  for at, trial in trials {
    expect sizing.trial_report(trial, places) == modeled_trial_report(verdicts[at])
  }

  verdicts
}

// Expects any request with mistakes to be refused for one of them, and returns it without them.
pub fn without_mistakes(seed: u64, request: Request) -> Request {
  var mended = request
  mistakes = mend(edit mended)
  if mistakes.is_empty() { return mended }
  _ = sizing.select(request) catch named {
    expect (seed, mistakes.has(named)) == (seed, true)
    return mended
  }

  panic("seed {seed} should be refused, since {mistakes[0]}")
}

fn actual_verdict(trial: Trial, places: Places) -> Verdict {
  Verdict {
    size: trial.size,
    position: trial.position,
    units: trial.units,
    one_unit_may_be_out: trial.one_unit_may_be_out,
    has_one_unit_out: trial.has_one_unit_out,
    is_adequate: trial.is_adequate(),
    findings: trial.checks.map(check => actual_finding(check, places)),
    governing: actual_finding(trial.governing(), places),
  }
}

fn actual_finding(check: Check, places: Places) -> Finding {
  basis: Basis = match check.outcome {
    :rated(rating) => :rated(
      rating.nominal,
      rating.multiplier,
      rating.corrections.map(applied => (applied.table, applied.factor)),
    )
    :disqualified(fault) => :disqualified(fault)
  }

  figures: List<Text> = match Figures.of(check, places) {
    some(shown) => [
      "{shown.corrected}",
      "{shown.capacity}",
      "{shown.required}",
      "{shown.spare}",
      shown.headroom_percent.map(percent => "{percent}%") else "-",
    ]
    none => match check.limit {
      none => ["-", "-", "{check.required.round_up(places)}", "-", "-"]
      some(most) => ["-", fraction_of(most).shown(places), "-", "-", "-"]
    }
  }

  Finding {
    demand: check.demand,
    is_limit: check.limit is not none,
    passes: check.passes(),
    basis,
    figures,
    has_one_unit_out: check.has_one_unit_out,
  }
}
