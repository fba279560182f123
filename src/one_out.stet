// Checks a demand both with one unit out and with all running, and keeps the worse of the two.

import ./checking { check_demand }
import ./checks { Check }
import ./demands { Demand }
import ./figures { has_a_decimal_side }
import ./fractions { fraction_of }
import ./room {
  has_less_headroom, has_less_spare, headroom_follows_spare, headroom_shows_shortfall,
}
import ./tables { Situation, Table }

// Whether a check is right for whichever leaves less to spare, one unit out or all running, and
// says which that is. A tie goes to one unit out.
internal spec fn is_the_worse(
  check: Check,
  demand: Demand,
  tables: [Table],
  all: Situation,
) -> Bool {
  all.units > 1
    and check.has_one_unit_out
      == not has_less_spare(demand.room(tables, all), demand.room(tables, all.less_one_unit()))
    and if check.has_one_unit_out {
      check.is_right(demand, tables, all.less_one_unit())
    } else {
      check.is_right(demand, tables, all)
    }
}

// From day to day every unit runs, and one more can do harm. It can take a total over its limit,
// crowd the others, or put them outside a table.
internal fn check_both_ways(demand: Demand, tables: [Table], all: Situation) -> Check {
  require all.units > 1
  proved require every table in tables { table.has_whole_rows() }
  claim never panics except ["deep recursion"]
  claim is_the_worse(result, demand, tables, all) and has_a_decimal_side(result)
  claim result.passes()
    == (demand.is_met(tables, all) and demand.is_met(tables, all.less_one_unit()))
  claim headroom_shows_shortfall(result.room())
  claim every room in [demand.room(tables, all), demand.room(tables, all.less_one_unit())] {
    not has_less_spare(room, result.room()) and not has_less_headroom(room, result.room())
  }

  one_out = Check { ..check_demand(demand, tables, all.less_one_unit()), has_one_unit_out: true }
  all_running = check_demand(demand, tables, all)
  if spares_less(all_running, one_out) {
    proof spare_decides(all_running, one_out)
    all_running
  } else {
    proof spare_decides(one_out, all_running)
    one_out
  }
}

// A disqualification has the least to spare. Headroom couldn't stand in for what's spare, since a
// demand of zero has none, and any excess over a limit of zero is -100%.
fn spares_less(check: Check, other: Check) -> Bool {
  claim result == has_less_spare(check.room(), other.room())

  others = other.spare() else return false
  own = check.spare() else return true
  own.compare(others) < 0
}

// Of two checks of one demand, the one that has no more to spare passes only if the other does, and
// has no more headroom.
proof fn spare_decides(low: Check, high: Check) {
  require if low.outcome is :rated(own) and high.outcome is :rated(others) {
    fraction_of(low.required) == fraction_of(high.required)
      or (fraction_of(own.capacity) == fraction_of(others.capacity) and own.capacity.top() >= 0)
  }

  require not has_less_spare(high.room(), low.room())
  claim if low.passes() { high.passes() }
  claim not has_less_headroom(high.room(), low.room())

  :rated(own) = low.outcome else return
  :rated(others) = high.outcome else return
  headroom_follows_spare(
    fraction_of(own.capacity),
    fraction_of(low.required),
    fraction_of(others.capacity),
    fraction_of(high.required),
  )
}
