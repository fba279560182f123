// Picks the smallest catalog size that meets several demands after correction tables are applied,
// and names the demand that ruled out each smaller one.

pub module

import ./src/catalog
import ./src/checks
import ./src/demands
import ./src/figures
import ./src/numbers
import ./src/reports
import ./src/requests
import ./src/search
import ./src/tables
import ./src/trials

pub type Number = numbers.Number
pub type Amount = numbers.Amount
pub type Exact = numbers.Exact
pub type Rounded = numbers.Rounded
pub type Places = numbers.Places

pub type CatalogSize = catalog.CatalogSize
pub type Value = catalog.Value
pub type Units = catalog.Units

pub type Table = tables.Table
pub type Column = tables.Column
pub type Row = tables.Row
pub type Cell = tables.Cell

pub type Demand = demands.Demand
pub type Load = demands.Load
pub type Limit = demands.Limit
pub type LimitTerms = demands.LimitTerms
pub type InParallel = demands.InParallel

pub type Check = checks.Check
pub type Outcome = checks.Outcome
pub type Rating = checks.Rating
pub type Correction = checks.Correction
pub type Fault = checks.Fault
pub type Figures = figures.Figures
pub type Trial = trials.Trial

pub type Request = requests.Request
pub type Preference = requests.Preference
pub type BadRequest = requests.BadRequest
pub type Selection = search.Selection

// Returns the first option that meets every demand, along with each one that was rejected before
// it. Finding no adequate option is an answer, and not a failure.
pub fn select(request: Request) -> Selection fails BadRequest {
  // So all that's proved of the search is true of what a caller gets.
  claim same as search.first_adequate

  search.first_adequate(request)
}

// Shows the chosen option's corrected ratings, governing demand and headroom, and then what ruled
// out each option before it, and any conditions that weren't used. Figures are rounded to `places`
// as `Figures` describes, but a demand that's met gets more places if it would look short.
pub fn report(selection: Selection, places: Places = 2) -> Text {
  claim never panics except ["deep recursion"]
  claim terminates

  // So what's proved of how a report begins is true of what a caller gets.
  claim same as reports.of_selection

  reports.of_selection(selection, places)
}

// Shows how one option fared with every demand, whether it was chosen or rejected.
pub fn trial_report(trial: Trial, places: Places = 2) -> Text {
  claim never panics except ["deep recursion"]
  claim terminates

  reports.of_trial(trial, places)
}
