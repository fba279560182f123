// Picks the smallest catalog size that meets several demands after correction tables are applied,
// and names the demand that ruled out each smaller one.

pub module

import ./src/numbers

pub type Number = numbers.Number
pub type Amount = numbers.Amount
pub type Exact = numbers.Exact
pub type Rounded = numbers.Rounded
pub type Places = numbers.Places
