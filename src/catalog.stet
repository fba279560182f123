// The sizes that there are to choose from.

import ./numbers { Amount, Number }

// What a condition or a size's property is, such as 40 degrees or "PVC".
pub type Value = number(Number) | label(Text)

// A number of identical units that work in parallel.
pub type Units = Int where it >= 1

pub data CatalogSize {
  name: Text,
  // What one unit is rated for before any correction.
  ratings: Map<Text, Amount>,
  // Anything else about the size that a table depends on.
  properties: Map<Text, Value> = Map(),
  // The most units of this size that may work in parallel, if it has a limit of its own.
  max_units: Units? = none,
}
