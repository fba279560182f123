import ./catalog { CatalogSize }
import ./numbers { Amount, Exact }

// Tries a size with a flow of 1000 and a head of 30. Each demand is named by its position.
fn trial_of(amounts: [(Str, Amount)]) -> Trial {
  size = CatalogSize { name: "P1", ratings: Map.of_pairs([("flow", 1000), ("head", 30)]) }
  var demands = List<Demand>()
  for at, (rating, amount) in amounts { demands.push(Demand { name: "{at}", rating, amount }) }
  Trial.run(demands, [], Situation { conditions: Map(), size, units: 1 }, 0)
}

test "the least headroom governs, as a share of what's required" {
  trial = trial_of([("head", 20), ("flow", 800)])
  expect trial.is_adequate() and trial.governing().demand == "1"
  expect trial.governing().spare()?.compare(Exact.of(200)) == 0
  expect trial.governing().headroom_percent()?.compare(Exact.of(25)) == 0
}

test "of several demands that fail, the worst governs" {
  trial = trial_of([("flow", 1100), ("head", 60), ("head", 1)])
  expect not trial.is_adequate() and trial.governing().demand == "1"
  expect trial.governing().headroom_percent()?.compare(Exact.of(-50)) == 0
}

test "a disqualification governs over any shortfall" {
  trial = trial_of([("flow", 9999), ("power", 0), ("speed", 1)])
  expect trial.governing().demand == "1" and trial.governing().spare() is none
}

test "a tie goes to the earlier demand" {
  expect trial_of([("head", 1), ("flow", 500), ("head", 15)]).governing().demand == "1"
}

test "headrooms that differ by less than any report shows don't tie" {
  trial = trial_of([("flow", 999.999998), ("flow", 999.999999)])
  expect trial.governing().demand == "1"
}

test "a demand of zero governs only if all are zero" {
  expect trial_of([("flow", 0), ("head", 0.000001)]).governing().demand == "1"

  trial = trial_of([("flow", 0), ("head", 0)])
  expect trial.is_adequate() and trial.governing().demand == "0"
  expect trial.governing().headroom_percent() is none
}
