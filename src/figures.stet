// A check's numbers, rounded for people to read. No decision is made from these.

import big
import ./checks { Check }
import ./numbers { Exact, Places, Rounded }

// What's required is rounded up, as is a limit's corrected figure, and everything else down. So a
// check that only just passes can show a capacity one step short, but one that fails never looks as
// if it passed.
pub data Figures {
  corrected: Rounded,
  // For a limit, this is its amount.
  capacity: Rounded,
  // For a limit, this is what the option comes to.
  required: Rounded,
  spare: Rounded,
  // This is none if nothing is required.
  headroom_percent: Rounded?,
}

// Returns none if the size was disqualified.
pub fn Figures.of(check: Check, places: Places) -> Figures? {
  claim (result is not none) == (check.outcome is :rated(_))
  claim if result is some(shown) and check.outcome is :rated(rating) {
    match check.limit {
      none => shown.corrected.is_floor_of(rating.corrected)
      some(_) => shown.corrected.is_ceiling_of(rating.corrected)
    }
  }

  claim if result is some(shown) and check.outcome is :rated(rating) {
    shown.capacity.is_floor_of(rating.capacity)
      and shown.required.is_ceiling_of(check.required)
      and check.spare() is some(spare)
      and shown.spare.is_floor_of(spare)
  }

  claim if result is some(shown) and shown.headroom_percent is some(headroom) {
    check.headroom_percent() is some(exact) and headroom.is_floor_of(exact)
  }

  // No figure is left out, and each has the places that were asked for.
  claim if result is some(shown) {
    shown.corrected.places == places
      and shown.capacity.places == places
      and shown.required.places == places
      and shown.spare.places == places
      and (shown.headroom_percent is none) == (check.required.top() <= 0)
      and not (shown.headroom_percent is some(headroom) and headroom.places != places)
  }

  // However small a shortfall is, it shows.
  claim if result is some(shown) and not check.passes() {
    shown.capacity.places == shown.required.places
      and shown.capacity.steps.value() < shown.required.steps.value()
      and shown.spare.steps.value() < 0
      and not (shown.headroom_percent is some(headroom) and headroom.steps.value() >= 0)
  }

  :rated(rating) = check.outcome else return none
  figures = Figures {
    corrected: if check.limit is none {
      rating.corrected.round_down(places)
    } else {
      rating.corrected.round_up(places)
    },
    capacity: rating.capacity.round_down(places),
    required: check.required.round_up(places),
    spare: (try check.spare()).round_down(places),
    headroom_percent: check.headroom_percent().map(exact => exact.round_down(places)),
  }

  proof rounding_keeps_order(rating.capacity, check.required, figures.capacity, figures.required)
  figures
}

// What a plain demand requires has an amount's six places, a margin's six, and two more for the
// percentage.
const required_places = 14

// A limit's capacity is just an amount.
const limit_places = 6

// Whether the side of a check that the caller gave can be written exactly with that many places.
// This is why `for_report` stops adding places. It's true of every check that the package makes,
// but a caller can build any, so it's claimed of a `Trial`'s checks, which are all that get
// reported.
internal spec fn has_a_decimal_side(check: Check) -> Bool {
  if check.limit is none {
    return check.required.bottom() == big.power(10, required_places)
  }

  :rated(rating) = check.outcome else return true
  rating.capacity.bottom() == big.power(10, limit_places)
}

// Returns the figures that a report shows. If a check passes but would look short, all but the
// headroom get the fewest extra places at which it doesn't.
internal fn Figures.for_report(check: Check, places: Places) -> Figures {
  require check.outcome is :rated(_)
  proved require has_a_decimal_side(check)
  claim result.looks_short() == not check.passes()
  claim Figures.of(check, result.places()) is some(wider)
    and Figures.of(check, places) is some(asked)
    and identical(result, Figures { ..wider, headroom_percent: asked.headroom_percent })

  // No place is added without need.
  claim if check.passes() { result.places() >= places } else { result.places() == places }
  claim every fewer: Places {
    if places <= fewer < result.places() { rated_figures(check, fewer).looks_short() }
  }

  var shown = rated_figures(check, places)
  headroom_percent = shown.headroom_percent
  while shown.looks_short() and check.passes() {
    decreases required_places - shown.places()

    // The check's decimal side is what ends this.
    if check.outcome is :rated(rating) {
      spec given = if check.limit is none { check.required } else { rating.capacity }
      spec enough = if check.limit is none { required_places } else { limit_places }
      proof enough_places_keep_order(
        check.required, given, rating.capacity, enough, shown.required, shown.capacity,
      )
    }

    shown = rated_figures(check, shown.places() + 1)
  }

  Figures { ..shown, headroom_percent }
}

fn rated_figures(check: Check, places: Places) -> Figures {
  require check.outcome is :rated(_)

  Figures.of(check, places) else panic("a check that's rated has figures")
}

// The places of every figure but the headroom.
internal fn Figures.places(self) -> Places { @capacity.places }

fn Figures.looks_short(self) -> Bool {
  claim result == (@capacity.steps.value() < @required.steps.value())

  @capacity.steps.compare(@required.steps) < 0
}

// If a decimal lies from `low` to `high`, then once there are enough places to write it exactly,
// rounding can't put `low` above `high`. Either end may never have enough, as with 10 / 3.
proof fn enough_places_keep_order(
  low: Exact,
  between: Exact,
  high: Exact,
  enough: Int,
  ceiling: Rounded,
  floor: Rounded,
) {
  require ceiling.is_ceiling_of(low), floor.is_floor_of(high), floor.places == ceiling.places
  require enough >= 0, between.bottom() == big.power(10, enough)
  require not between.is_below(low), not high.is_below(between)
  claim if floor.places >= enough { ceiling.steps.value() <= floor.steps.value() }

  if floor.places < enough { return }
  extra = big.power(10, floor.places - enough)
  big.exponents_add(10, enough, floor.places - enough)
  steps = between.top() * extra

  // low <= between, and so ceiling <= between.
  mul_monotonic(low.top() * between.bottom(), between.top() * low.bottom(), extra)
  scaling_keeps_order(ceiling.steps.value() - 1, steps, low.bottom())

  // between <= high, and so between <= floor.
  mul_monotonic(between.top() * high.bottom(), high.top() * between.bottom(), extra)
  scaling_keeps_order(steps, floor.steps.value() + 1, high.bottom())
}

proof fn rounding_keeps_order(low: Exact, high: Exact, floor: Rounded, ceiling: Rounded) {
  require floor.is_floor_of(low), ceiling.is_ceiling_of(high), floor.places == ceiling.places
  claim if low.is_below(high) { floor.steps.value() < ceiling.steps.value() }

  scale = big.power(10, floor.places)

  // Over a common denominator, low < high.
  scaling_keeps_order(low.top() * high.bottom(), high.top() * low.bottom(), scale)

  // floor <= low
  mul_monotonic(floor.steps.value() * low.bottom(), low.top() * scale, high.bottom())

  // high <= ceiling
  mul_monotonic(high.top() * scale, ceiling.steps.value() * high.bottom(), low.bottom())

  // The denominator cancels.
  scaling_keeps_order(floor.steps.value(), ceiling.steps.value(), low.bottom() * high.bottom())
}
