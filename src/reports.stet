// Lays out an answer as plain text.

import big
import unicode
import ./catalog { Units }
import ./checks { Check, Fault, Rating }
import ./figures { Figures, has_a_decimal_side }
import ./numbers { Amount, Exact, Places, Rounded, steps_in }
import ./printing { as_one_line }
import ./search { Selection }
import ./trials { Trial }

pub fn of_selection(selection: Selection, places: Places) -> Text {
  // Whatever a caller has taken off the list, the report's verdict is the search's.
  claim if result.starts_with("No option is allowed") { selection.no_option_is_allowed }
  claim if selection.chosen is none and not selection.no_option_is_allowed {
    result.starts_with("No option is adequate.\n")
  }

  var text: Text = match selection.chosen {
    some(chosen) => "Chosen: {of_trial(chosen, places)}"
    // A caller can set the flag by hand, but any options that are listed show that some were tried.
    none if selection.no_option_is_allowed and selection.rejected.is_empty() =>
      return "No option is allowed: {why_none_is_allowed(selection)}.\n"
    none => "No option is adequate.\n"
  }

  if not selection.rejected.is_empty() {
    var rows: List<List<Text>> = [["Ruled out", "By", "Because"]]
    for trial in selection.rejected {
      rows.push([option_name(trial), trial.governing().demand, governing_reason(trial, places)])
    }

    text.add("\n{unicode.format_table(rows, [])}")
  }

  if not selection.unused_conditions.is_empty() {
    names = selection.unused_conditions.map(name => as_one_line("\"{name}\""))
    text.add("\nConditions not used: {names.join(", ")}\n")
  }

  text
}

fn why_none_is_allowed(selection: Selection) -> Text {
  if selection.one_unit_may_be_out {
    "one unit may be out, and no size is allowed a count above 1"
  } else {
    "the catalog is empty, or each size's max_units is below every unit count"
  }
}

// The columns of the table of demands, in order.
table ReportColumn | heading: Str             | alignment: unicode.Align {
  demand           | "Demand"                 | :left
  basis            | "Rating and corrections" | :left
  corrected        | "Corrected"              | :right
  capacity         | "Capacity"               | :right
  required         | "Required"               | :right
  spare            | "Spare"                  | :right
  headroom         | "Headroom"               | :right
  running          | "Running"                | :right
}

pub fn of_trial(trial: Trial, places: Places) -> Text {
  // Unless one may be out, every row is for all the units.
  columns = ReportColumn.all.filter(column => column is not :running or trial.one_unit_may_be_out)
  var rows: List<List<Text>> = [columns.map(column => Text(column.heading))]
  for check in trial.checks {
    row = row_of(check, trial.units, places)
    rows.push(columns.map(column => row.cell(column)))
  }

  why = "Governing demand: {trial.governing().demand}, {governing_reason(trial, places)}"
  heading = "{as_one_line(option_name(trial))}\n{as_one_line(why)}"
  table = unicode.format_table(rows, columns.map(column => column.alignment))
  "{heading}\n\n{table}"
}

// Without the quotes, a size named "2 × P40" would look like two of P40.
fn option_name(trial: Trial) -> Text {
  size: Text = if trial.size.contains("×") { "\"{trial.size}\"" } else { trial.size }
  if trial.units == 1 { size } else { "{trial.units} × {size}" }
}

// Whether someone who reads this text gets the greatest such decimal that isn't above `exact`.
spec fn reads_as_floor(text: [u8], exact: Exact, places: Places) -> Bool {
  steps = steps_in(text, places) else return false
  steps * exact.bottom() <= exact.top() * big.power(10, places) < (steps + 1) * exact.bottom()
}

// Whether they get the least one that isn't below it.
spec fn reads_as_ceiling(text: [u8], exact: Exact, places: Places) -> Bool {
  steps = steps_in(text, places) else return false
  (steps - 1) * exact.bottom() < exact.top() * big.power(10, places) <= steps * exact.bottom()
}

// One demand's row. A figure that the check doesn't have is none.
data DemandRow {
  check: read Check,
  installed: Units,
  corrected: Rounded? = none,
  capacity: Rounded? = none,
  required: Rounded? = none,
  spare: Rounded? = none,
  headroom_percent: Rounded? = none,
}

fn DemandRow.cell(self, column: ReportColumn) -> Text {
  match column {
    :demand => @check.demand
    :basis => basis(@check)
    :corrected => figure_text(@corrected)
    :capacity => figure_text(@capacity)
    :required => figure_text(@required)
    :spare => figure_text(@spare)
    :headroom => @headroom_percent.map(percent => "{percent}%") else "-"
    :running => "{@installed - Int(@check.has_one_unit_out)} of {@installed}"
  }
}

fn figure_text(figure: Rounded?) -> Text { figure.map(shown => shown.text()) else "-" }

fn row_of(check: Check, installed: Units, places: Places) -> DemandRow {
  proved require has_a_decimal_side(check)
  claim result.cell(:demand) == check.demand

  // What's required is never understated, nor a limit overstated, even where the size was
  // disqualified. It then comes to no figure.
  claim if check.outcome is :disqualified(_) {
    match check.limit {
      none => reads_as_ceiling(result.cell(:required), check.required, places)
      some(most) => reads_as_floor(result.cell(:capacity), Exact.of(most), places)
        and result.cell(:required) == "-"
    }
  }

  claim if check.outcome is :rated(rating) {
    written = Figures.for_report(check, places).places()
    match check.limit {
      none => reads_as_floor(result.cell(:corrected), rating.corrected, written)
      some(_) => reads_as_ceiling(result.cell(:corrected), rating.corrected, written)
    }
  }

  claim if check.outcome is :rated(rating) {
    written = Figures.for_report(check, places).places()
    reads_as_floor(result.cell(:capacity), rating.capacity, written)
      and reads_as_ceiling(result.cell(:required), check.required, written)
      and check.spare() is some(spare)
      and reads_as_floor(result.cell(:spare), spare, written)
  }

  // The capacity reads as at least what's required exactly when the demand is met.
  claim if check.outcome is :rated(_) {
    written = Figures.for_report(check, places).places()
    steps_in(result.cell(:capacity), written) is some(capacity)
      and steps_in(result.cell(:required), written) is some(required)
      and (capacity >= required) == check.passes()
  }

  claim if check.headroom_percent() is some(headroom) {
    text = result.cell(:headroom)
    text.ends_with("%") and reads_as_floor(text.bytes[..text.size - 1], headroom, places)
  }

  // A size that was disqualified shows only the side that the caller gave.
  if check.outcome is :disqualified(_) {
    return match check.limit {
      none => DemandRow { check, installed, required: check.required.round_up(places) }
      some(most) => DemandRow { check, installed, capacity: Exact.of(most).round_down(places) }
    }
  }

  Figures { corrected, capacity, required, spare, headroom_percent } =
    Figures.for_report(check, places)
  DemandRow { check, installed, corrected, capacity, required, spare, headroom_percent }
}

// A disqualification gives no figures, so it doesn't say how many units they're for.
fn governing_reason(trial: Trial, places: Places) -> Text {
  text = reason(trial.governing(), places)
  if not trial.one_unit_may_be_out or trial.governing().outcome is :disqualified(_) { return text }
  if trial.has_one_unit_out { "{text} with one unit out" } else { "{text} with all units running" }
}

fn reason(check: Check, places: Places) -> Text {
  proved require has_a_decimal_side(check)
  claim if check.outcome is :rated(_) {
    shown = Figures.for_report(check, places)
    match check.limit {
      none => result.starts_with("has {shown.capacity} and needs {shown.required}")
      some(_) => result.starts_with("comes to {shown.required} and is limited to {shown.capacity}")
    }
  }

  if check.outcome is :disqualified(fault) { return fault_text(fault) }
  shown = Figures.for_report(check, places)
  headroom = shown.headroom_percent.map(percent => " ({percent}% headroom)") else ""
  match check.limit {
    none => "has {shown.capacity} and needs {shown.required}{headroom}"
    some(_) => "comes to {shown.required} and is limited to {shown.capacity}{headroom}"
  }
}

// Shows where a row's figures come from, or why it has none.
fn basis(check: Check) -> Text {
  text = match check.outcome {
    :rated(rating) => working(rating)
    :disqualified(fault) => fault_text(fault)
  }

  if check.limit is none { text } else { "limit: {text}" }
}

// Shows the catalog's rating and each factor with all their digits, so that they can be looked up.
fn working(rating: Rating) -> Text {
  multiplier = if rating.multiplier == 1 { "" } else { " × {digits(rating.multiplier)}" }
  factors = rating.corrections.map(applied => " × {digits(applied.factor)} ({applied.table})")
  digits(rating.nominal) + multiplier + factors.join("")
}

fn digits(amount: Amount) -> Text { amount.text().without_trailing_zeros() }

fn fault_text(fault: Fault) -> Text {
  match fault {
    :no_rating(rating) => "has no \"{rating}\" rating"
    :outside_table(table, inputs) => "outside table \"{table}\" ({inputs})"
    :unusable_input(table, inputs) => "can't be looked up in table \"{table}\" ({inputs})"
  }
}
