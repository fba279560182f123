// Checks every demand against one option, and finds the one that governs.

import ./catalog { Units }
import ./checking { check_demand }
import ./checks { Check }
import ./demands { Demand }
import ./figures { has_a_decimal_side }
import ./fractions { fraction_of }
import ./one_out { check_both_ways, is_the_worse }
import ./room {
  has_less_headroom, has_less_spare, headroom_is_ordered, is_enough, more_headroom_is_enough,
}
import ./tables { Situation, Table }

// How one option fared.
pub type Trial {
  pub readonly size: Text,
  // The size's index in the catalog.
  pub readonly position: Size,
  // All that are installed, including one that's out.
  pub readonly units: Units,
  // What the request said. If so, each check is for one unit out or for all running, whichever
  // leaves it less to spare.
  pub readonly one_unit_may_be_out: Bool,
  // Whether the governing check is for one unit out.
  pub readonly has_one_unit_out: Bool,
  // One for each demand, in the same order.
  pub readonly checks: List<Check>,
  governing_at: Size,
}
  claim @governing_at < @checks.size
  claim @has_one_unit_out == @checks[@governing_at].has_one_unit_out
  // So a report, which adds places to a demand that would look short, gets to enough of them.
  claim every check in @checks { has_a_decimal_side(check) }
  claim governs(@governing_at, @checks)
  // The governing check passes exactly when they all do.
  claim is_enough(@checks[@governing_at].room())
    == every check in @checks { is_enough(check.room()) }

// Whether the check at this position is the first of those that have the least headroom.
spec fn governs(at: Int, checks: [Check]) -> Bool {
  0 <= at < checks.size
    and (every other in checks { not has_less_headroom(other.room(), checks[at].room()) })
    and every earlier in checks[..at] { has_less_headroom(checks[at].room(), earlier.room()) }
}

// Returns the check that decides the matter. That's the first one that disqualified the size, or
// else the first with the least headroom. So if the option was rejected, this is a check it failed.
pub fn Trial.governing(self) -> read Check {
  claim identical(result, @checks[@governing_at]) and governs(@governing_at, @checks)
  claim result.passes() == @is_adequate()

  @checks[@governing_at]
}

pub fn Trial.is_adequate(self) -> Bool { @checks.all(check => check.passes()) }

// Whether a trial tells the truth about these demands, in the situation of all its units.
internal spec fn Trial.is_right(
  self,
  demands: [Demand],
  tables: [Table],
  situation: Situation,
) -> Bool {
  @size == situation.size.name
    and @units == situation.units
    and @checks.size == demands.size
    and (every at, demand in demands {
      if @one_unit_may_be_out {
        is_the_worse(@checks[at], demand, tables, situation)
      } else {
        @checks[at].is_right(demand, tables, situation) and not @checks[at].has_one_unit_out
      }
    })
    and (@checks[@governing_at].passes()
      or not demands[@governing_at].is_met(tables, @running(situation)))
}

// The situation of the units that the governing check is for.
internal spec fn Trial.running(self, all: Situation) -> Situation {
  if @has_one_unit_out { all.less_one_unit() } else { all }
}

// Whether, in this situation, each demand has at least as much to spare as the trial shows, and at
// least the headroom that it shows for the governing one.
internal spec fn Trial.is_no_better_than(
  self,
  demands: [Demand],
  tables: [Table],
  situation: Situation,
) -> Bool {
  @checks.size == demands.size and every at, demand in demands {
    room = demand.room(tables, situation)
    not has_less_spare(room, @checks[at].room())
      and not has_less_headroom(room, @checks[@governing_at].room())
  }
}

// The situation counts all the units, including any that may be out.
internal fn Trial.run(
  demands: [Demand],
  tables: [Table],
  situation: Situation,
  position: Size,
  one_unit_may_be_out: Bool = false,
) -> Trial {
  require not demands.is_empty()
  require situation.units > 1 or not one_unit_may_be_out
  proved require every table in tables { table.has_whole_rows() }
  claim result.one_unit_may_be_out == one_unit_may_be_out
  claim result.is_right(demands, tables, situation) and result.position == position
  claim result.is_adequate() == every demand in demands {
    demand.is_met(tables, situation)
      and (not one_unit_may_be_out or demand.is_met(tables, situation.less_one_unit()))
  }

  claim result.is_adequate()
    or any demand in demands { not demand.is_met(tables, result.running(situation)) }

  claim if one_unit_may_be_out {
    result.is_no_better_than(demands, tables, situation)
      and result.is_no_better_than(demands, tables, situation.less_one_unit())
  }

  checks = demands.map(demand => if one_unit_may_be_out {
    check_both_ways(demand, tables, situation)
  } else {
    check_demand(demand, tables, situation)
  })

  governing_at = find_governing(checks)
  spec governing = checks[governing_at]
  prove every check in checks {
    if is_enough(governing.room()) { is_enough(check.room()) }
  } by {
    more_headroom_is_enough(governing.room(), check.room())
  }

  prove every at, demand in demands {
    if one_unit_may_be_out {
      not has_less_headroom(demand.room(tables, situation), governing.room())
        and not has_less_headroom(demand.room(tables, situation.less_one_unit()), governing.room())
    }
  } by {
    if one_unit_may_be_out {
      headroom_is_ordered(governing.room(), checks[at].room(), demand.room(tables, situation))
      headroom_is_ordered(
        governing.room(),
        checks[at].room(),
        demand.room(tables, situation.less_one_unit()),
      )
    }
  }

  Trial {
    size: situation.size.name,
    position,
    units: situation.units,
    one_unit_may_be_out,
    has_one_unit_out: checks[governing_at].has_one_unit_out,
    checks,
    governing_at,
  }
}

fn find_governing(checks: [Check]) -> Size {
  require not checks.is_empty()
  claim governs(result, checks)

  if checks.find_where(check => check.outcome is :disqualified(_)) is some(at) { return at }
  var governing_at: Size = 0, least = checks[0].headroom_percent()
  for at in 1..checks.size {
    invariant governs(governing_at, checks[..at])
    invariant least.map(exact => fraction_of(exact)) == checks[governing_at].room()?.headroom

    headroom = checks[at].headroom_percent() else continue
    if least is some(so_far) and headroom.compare(so_far) >= 0 { continue }
    prove every earlier in checks[..at] {
      has_less_headroom(checks[at].room(), earlier.room())
    } by {
      headroom_is_ordered(checks[at].room(), checks[governing_at].room(), earlier.room())
    }

    governing_at = at
    least = headroom
  }

  governing_at
}
