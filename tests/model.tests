// Compares the package with the plain model in model/, on many requests from generators/.

import random
import sizing { Amount, Number, Places, Request, Units }
import ./compare { compare, without_mistakes }
import ./generators/awkward
import ./generators/changes { make_limits, misspell, tighten }
import ./generators/small { pick, random_crowding, random_request }
import ./model/answers { Verdict, modeled_finding }

// What an awkward request is given, besides its plain demands.
type Extra = nothing | limits | one_unit_out

// Returns the model's verdicts on an awkward request, which is often a close call.
fn compare_awkward(seed: u64, extra: Extra) -> List<Verdict> {
  var rng = random.new(seed)
  var request = without_mistakes(seed, awkward.request(edit rng))
  if rng.chance(if extra is :one_unit_out { 0.7 } else { 0.5 }) {
    tighten(edit request, edit rng, :plain)
  }

  match extra {
    :nothing => {}
    :limits => {
      largest = Amount(Number.units(Int.max_value()))
      make_limits(edit request, edit rng, [0, 0.000001, 0.123456, 0.999999, 1, 1, 21.6, largest])
      if rng.chance(0.7) { tighten(edit request, edit rng, :limit) }
    }
    :one_unit_out => {
      if rng.chance(0.5) {
        make_limits(edit request, edit rng, [0, 0.000001, 0.999999, 1, 21.6])
        tighten(edit request, edit rng, :limit)
      }

      // A unit is added to each count after the tightening, so what's left is a close call.
      request.unit_counts += request.unit_counts.map(units => Units(units + 1))
      request.one_unit_may_be_out = true
    }
  }

  compare(seed, request, pick<Places>(edit rng, [0, 1, 2, 3, 6, 9, 50]))
}

fn random_one_out(seed: u64) -> Request {
  var rng = random.new(seed + 10_000)
  var request = without_mistakes(seed, random_request(seed))
  if rng.chance(0.7) {
    make_limits(edit request, edit rng, [0, 0.5, 0.5, 1, 1, 1, 2])
  }

  if rng.chance(0.5) { request.tables = [random_crowding(edit rng)] }
  Request { ..request, one_unit_may_be_out: true }
}

test "the package agrees with the model on small whole numbers, which often tie" {
  var chosen_later = 0, exact_fits = 0
  for seed in 0..5000 {
    request = without_mistakes(u64(seed), random_request(u64(seed)))
    verdicts = compare(u64(seed), request, Places(seed % 4))
    if verdicts.last() is some(last) and last.is_adequate {
      if verdicts.size > 1 { chosen_later += 1 }
      if last.governing.figures[4].without_trailing_zeros() == "0%" { exact_fits += 1 }
    }
  }

  // The requests would show little if they never came close.
  expect chosen_later > 500 and exact_fits > 50
}

test "the package agrees with the model on awkward requests" {
  var seen = Map<Text, Int>()
  for seed in 0..5000 {
    for at, verdict in compare_awkward(u64(seed), :nothing) {
      if verdict.is_adequate and at > 0 { seen.increment("chosen later") }
      if verdict.is_adequate and verdict.units > 1 { seen.increment("chosen in parallel") }
      if verdict.governing.widened is not none { seen.increment("needs more places") }
      match verdict.governing.basis {
        :disqualified(:no_rating(_)) => seen.increment("no rating")
        :disqualified(:outside_table(_, _)) => seen.increment("outside a table")
        :disqualified(:unusable_input(_, _)) => seen.increment("unusable input")
        :rated(_, _, factors) => {
          if factors.size > 2 { seen.increment("many factors") }
          spare = verdict.governing.figures[3]
          if spare.starts_with("0.000000") { seen.increment("only just passes") }
          if spare.starts_with("-0.000000") { seen.increment("only just fails") }
        }
      }
    }
  }

  // The requests would show little unless each of the nine things above came up often.
  expect seen.size == 9 and seen.all((_, count) => count > 100)
}

// `stet test --for 5m` goes on to new requests here.
test "the package agrees with the model on any seed" (seed: u64) {
  _ = compare_awkward(seed, :nothing)
}

test "the package agrees with the model on limits in small whole numbers" {
  var seen = Map<Text, Int>()
  for seed in 0..5000 {
    var rng = random.new(u64(seed) + 5000)
    var request = without_mistakes(u64(seed), random_request(u64(seed)))
    make_limits(edit request, edit rng, [0, 0.5, 0.5, 1, 1, 1, 2])
    for at, verdict in compare(u64(seed), request, Places(seed % 4)) {
      if not verdict.is_adequate { continue }
      is_mixed = verdict.findings.any(finding => finding.is_limit != verdict.governing.is_limit)
      if is_mixed {
        seen.increment("both kinds, and a limit governs: {verdict.governing.is_limit}")
      }

      if not verdict.governing.is_limit { continue }
      if at > 0 { seen.increment("chosen later") }
      headroom = verdict.governing.figures[4]
      if headroom == "-" { seen.increment("comes to zero") }
      if headroom.without_trailing_zeros() == "0%" { seen.increment("exact fit") }
    }
  }

  expect seen.size == 5 and seen.all((_, count) => count > 50)
}

test "the package agrees with the model on awkward limits" {
  var seen = Map<Text, Int>()
  for seed in 0..5000 {
    for at, verdict in compare_awkward(u64(seed), :limits) {
      limit = verdict.governing
      if not limit.is_limit { continue }
      if verdict.is_adequate and at > 0 { seen.increment("chosen later") }
      if verdict.is_adequate and verdict.units > 1 { seen.increment("chosen in parallel") }
      if limit.widened is not none { seen.increment("needs more places") }
      if limit.basis is :disqualified(_) { seen.increment("disqualified") }
      if limit.figures[3].starts_with("0.000000") { seen.increment("only just passes") }
      if limit.figures[3].starts_with("-0.000000") { seen.increment("only just fails") }
    }
  }

  expect seen.size == 6 and seen.all((_, count) => count > 100)
}

test "the package agrees with the model on limits from any seed" (seed: u64) {
  _ = compare_awkward(seed, :limits)
}

test "the package agrees with the model when one unit may be out" {
  var seen = Map<Text, Int>()
  for seed in 0..5000 {
    request = random_one_out(u64(seed))
    verdicts = compare(u64(seed), request, Places(seed % 4))
    if verdicts.is_empty() { seen.increment("none is allowed") }
    for at, verdict in verdicts {
      if verdict.is_adequate and at > 0 { seen.increment("chosen later") }
      if verdict.findings.any(finding => finding.has_one_unit_out != verdict.has_one_unit_out) {
        seen.increment("has figures for each way")
      }

      if verdict.has_one_unit_out { continue }
      seen.increment(match verdict.governing.basis {
        :disqualified(_) => "disqualified when all run"
        :rated(_, _, _) if verdict.is_adequate => "chosen, with least to spare when all run"
        :rated(_, _, _) if verdict.governing.is_limit => "over a limit when all run"
        :rated(_, _, _) => "short when all run"
      })
    }
  }

  expect seen.size == 7 and seen.all((_, count) => count > 50)
}

// Reads each row as someone would who has only the report, and works it out again for that count.
test "where one unit may be out, each row's figures are right for the units that it names" {
  var counts_named = Set<(Int, Int)>()
  for seed in 0..1000 {
    request = random_one_out(u64(seed))
    selection = sizing.select(request)
    var reports = selection.rejected.map(trial => (trial, sizing.trial_report(trial)))
    if selection.chosen is some(chosen) { reports.push((chosen, sizing.report(selection))) }
    for (trial, report) in reports {
      for at, demand in request.demands {
        // The rows come after two lines, a blank one and the headings.
        words = report.lines()[4 + at].words().map(word => Text(word))
        expect (seed, words.last_items(2).join(" ")) == (seed, "of {trial.units}")

        running = words[words.size - 3].to_int() else panic("a count comes before \"of\"")
        (finding, _) = modeled_finding(demand, request, request.catalog[trial.position], running, 2)
        expect (seed, words.last_items(8)[..5].join(" ")) == (seed, finding.reported().join(" "))
        counts_named.add((running, trial.units))
      }
    }
  }

  expect counts_named.keys().sorted() == [(1, 2), (2, 2), (2, 3), (3, 3), (3, 4), (4, 4)]
}

test "the package agrees with the model on awkward requests with one unit out" {
  var seen = Map<Text, Int>()
  for seed in 0..2500 {
    for at, verdict in compare_awkward(u64(seed), :one_unit_out) {
      if verdict.is_adequate and at > 0 { seen.increment("chosen later") }
      if not verdict.has_one_unit_out and not verdict.is_adequate {
        seen.increment("ruled out when all run")
      }

      if verdict.governing.widened is not none { seen.increment("needs more places") }
      spare = verdict.governing.figures[3]
      if spare.starts_with("0.000000") { seen.increment("only just passes") }
      if spare.starts_with("-0.000000") { seen.increment("only just fails") }
    }
  }

  expect seen.size == 5 and seen.all((_, count) => count > 50)
}

test "the package agrees with the model on one unit out from any seed" (seed: u64) {
  _ = compare_awkward(seed, :one_unit_out)
}

test "misspelling a size in a column never gets an option chosen that would have been ruled out" {
  var misspellings = 0
  for seed in 0..5000 {
    meant = without_mistakes(u64(seed), random_request(u64(seed)))
    ruled_out = sizing.select(meant).rejected.map(trial => (trial.position, trial.units))
    for which, table in meant.tables {
      at = table.columns.find(:size_name) else continue
      for size in meant.catalog {
        var typed = copy meant
        misspell(edit typed.tables[which], at, size.name)
        if typed.tables[which] == table { continue }
        misspellings += 1
        selection = sizing.select(typed) catch _ { continue }
        chosen = selection.chosen else continue
        expect (seed, ruled_out.has((chosen.position, chosen.units))) == (seed, false)
      }
    }
  }

  expect misspellings > 1000
}
