// What a caller asks of a size: that a rating is at least some amount, or at most some limit.

part demand_spec

import ./numbers { Amount, million }

// Whether units in parallel add up, as pumps do for flow, or not, as for pressure.
pub type Load = on_each_unit | shared

pub data Demand {
  name: Text,
  // The name of the rating that has to cover it.
  rating: Text,
  amount: Amount,
  // With 25, the corrected rating has to be at least 1.25 times the amount.
  margin_percent: Amount = 0,
  load: Load = :on_each_unit,
  // This is none unless the demand is an upper limit, which `Limit.as_demand` makes.
  limit: LimitTerms? = none,
}

// How the figures of units in parallel combine, for a limit.
pub type InParallel =
  | on_each_unit
  | divides  // As a voltage drop does.
  | adds_up  // As power does.

// An upper limit. It's written as a record of its own, so that it can't be given a load, nor a
// plain demand a multiplier.
pub data Limit {
  name: Text,
  // The name of the rating that it reads.
  rating: Text,
  // The most that's allowed.
  amount: Amount,
  // What the rating is multiplied by, such as amps times kilometers.
  multiplier: Amount = 1,
  // With 25, the option comes to 1.25 times its combined figure.
  margin_percent: Amount = 0,
  in_parallel: InParallel,
}

// The settings that only a limit has.
pub data LimitTerms { multiplier: Amount, in_parallel: InParallel }

// Returns this limit as a demand, to go among a request's others.
pub fn Limit.as_demand(self) -> Demand {
  claim result.name == @name and result.rating == @rating and result.amount == @amount
  claim result.margin_percent == @margin_percent and result.load is not :shared
  claim result.limit is some(terms)
    and terms.multiplier == @multiplier
    and terms.in_parallel == @in_parallel

  limit = LimitTerms { multiplier: @multiplier, in_parallel: @in_parallel }
  Demand { name: @name, rating: @rating, amount: @amount, margin_percent: @margin_percent, limit }
}
