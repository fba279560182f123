import ./checks { Outcome, Rating }
import ./numbers { Amount, Exact }

// Lists the capacity, what's required, what's spare and the headroom, to two places.
fn shown(nominal: Amount, required: Amount) -> Text {
  exact = Exact.of(nominal)
  rating = Rating { nominal, corrections: [], corrected: exact, capacity: exact }
  check = Check { demand: "duty", required: Exact.of(required), outcome: :rated(rating) }
  figures = Figures.of(check, 2) else panic("it's rated")
  headroom = figures.headroom_percent.map(percent => "{percent}") else "none"
  "{figures.capacity} {figures.required} {figures.spare} {headroom}"
}

expect shown(5, 3) == "5.00 3.00 2.00 66.66"
expect shown(1, 3) == "1.00 3.00 -2.00 -66.67"
expect shown(5, 0) == "5.00 0.00 5.00 none"

test "a size that's disqualified has no figures" {
  outcome: Outcome = :disqualified(:no_rating("flow"))
  expect Figures.of(Check { demand: "duty", required: Exact.of(1), outcome }, 2) is none
}

test "the least shortfall shows" {
  expect shown(99.999999, 100) == "99.99 100.00 -0.01 -0.01"
  expect shown(100, 100.000001) == "100.00 100.01 -0.01 -0.01"
}

test "a check that only just passes has no negative headroom" {
  expect shown(99.995, 99.994) == "99.99 100.00 0.00 0.00"
}
