// Checks every demand against one option, and finds the one that governs.

import ./catalog { Units }
import ./checking { check_demand }
import ./checks { Check }
import ./demands { Demand }
import ./figures { has_a_decimal_side }
import ./one_out { check_both_ways, is_the_worse }
import ./room { Room, has_less_headroom, has_less_spare }
import ./numbers { Exact }
import ./tables { Situation, Table }

// How one option fared.
pub type Trial {
  pub readonly size: Text,
  // The size's index in the catalog.
  pub readonly position: Size,
  // All that are installed, including one that's out.
  pub readonly units: Units,
  // What the request said. If so, each check is for one unit out or for all running, whichever
  // leaves it less to spare.
  pub readonly one_unit_may_be_out: Bool,
  // Whether the governing check is for one unit out.
  pub readonly has_one_unit_out: Bool,
  // One for each demand, in the same order.
  pub readonly checks: List<Check>,
  governing_at: Size,
}
  claim @governing_at < @checks.size
  claim @has_one_unit_out == @checks[@governing_at].has_one_unit_out
  // So a report, which adds places to a demand that would look short, gets to enough of them.
  claim every check in @checks { has_a_decimal_side(check) }
  // Unless the size was disqualified, no demand has less headroom than the governing one.
  claim every check in @checks {
    if @checks[@governing_at].outcome is :rated(_) and check.headroom_percent() is some(other) {
      @checks[@governing_at].headroom_percent() is some(least) and not other.is_below(least)
    }
  }
  claim governs(@governing_at, @checks)
  claim @checks[@governing_at].passes() == every check in @checks { check.passes() }

// Whether one check leaves less room than another. A disqualification leaves the least, and a
// demand of zero, which has no headroom, leaves the most.
spec fn is_tighter(check: Check, other: Check) -> Bool {
  if other.outcome is :disqualified(_) { return false }
  if check.outcome is :disqualified(_) { return true }
  own = check.headroom_percent() else return false
  others = other.headroom_percent() else return true
  own.is_below(others)
}

// Whether the check at this position is the first of those that leave the least room.
spec fn governs(at: Int, checks: [Check]) -> Bool {
  0 <= at < checks.size
    and (every other in checks { not is_tighter(other, checks[at]) })
    and every earlier in checks[..at] { is_tighter(checks[at], earlier) }
}

// Returns the check that decides the matter. That's the first one that disqualified the size, or
// else the first with the least headroom. So if the option was rejected, this is a check it failed.
pub fn Trial.governing(self) -> read Check {
  claim identical(result, @checks[@governing_at]) and governs(@governing_at, @checks)
  claim result.passes() == @is_adequate()

  @checks[@governing_at]
}

pub fn Trial.is_adequate(self) -> Bool { @checks.all(check => check.passes()) }

// Whether a trial tells the truth about these demands, in the situation of all its units.
internal spec fn Trial.is_right(
  self,
  demands: [Demand],
  tables: [Table],
  situation: Situation,
) -> Bool {
  @size == situation.size.name
    and @units == situation.units
    and @checks.size == demands.size
    and (every at, demand in demands {
      if @one_unit_may_be_out {
        is_the_worse(@checks[at], demand, tables, situation)
      } else {
        @checks[at].is_right(demand, tables, situation) and not @checks[at].has_one_unit_out
      }
    })
    and (@checks[@governing_at].passes()
      or not demands[@governing_at].is_met(tables, @running(situation)))
}

// The situation of the units that the governing check is for.
internal spec fn Trial.running(self, all: Situation) -> Situation {
  if @has_one_unit_out { all.less_one_unit() } else { all }
}

// Whether, in this situation, each demand has at least as much to spare as the trial shows, and at
// least the headroom that it shows for the governing one.
internal spec fn Trial.is_no_better_than(
  self,
  demands: [Demand],
  tables: [Table],
  situation: Situation,
) -> Bool {
  @checks.size == demands.size and every at, demand in demands {
    room = demand.room(tables, situation)
    not has_less_spare(room, @checks[at].room())
      and not has_less_headroom(room, @checks[@governing_at].room())
  }
}

// The situation counts all the units, including any that may be out.
internal fn Trial.run(
  demands: [Demand],
  tables: [Table],
  situation: Situation,
  position: Size,
  one_unit_may_be_out: Bool = false,
) -> Trial {
  require not demands.is_empty()
  require situation.units > 1 or not one_unit_may_be_out
  proved require every table in tables { table.has_whole_rows() }
  claim result.one_unit_may_be_out == one_unit_may_be_out
  claim result.is_right(demands, tables, situation) and result.position == position
  claim result.is_adequate() == every demand in demands {
    demand.is_met(tables, situation)
      and (not one_unit_may_be_out or demand.is_met(tables, situation.less_one_unit()))
  }

  claim result.is_adequate()
    or any demand in demands { not demand.is_met(tables, result.running(situation)) }

  claim if one_unit_may_be_out {
    result.is_no_better_than(demands, tables, situation)
      and result.is_no_better_than(demands, tables, situation.less_one_unit())
  }

  checks = demands.map(demand => if one_unit_may_be_out {
    check_both_ways(demand, tables, situation)
  } else {
    check_demand(demand, tables, situation)
  })

  slacks = checks.map(check => slack(check))
  governing_at = find_least(slacks)
  prove every at, check in checks { check.passes() == slacks[at].is_enough() }

  prove every other in slacks {
    if slacks[governing_at].is_enough() { other.is_enough() }
  }

  prove every at, demand in demands {
    if one_unit_may_be_out {
      not has_less_headroom(demand.room(tables, situation), checks[governing_at].room())
        and not has_less_headroom(
          demand.room(tables, situation.less_one_unit()),
          checks[governing_at].room(),
        )
    }
  } by {
    if one_unit_may_be_out {
      tighter_still(checks[governing_at], checks[at], demand.room(tables, situation))
      tighter_still(
        checks[governing_at],
        checks[at],
        demand.room(tables, situation.less_one_unit()),
      )
    }
  }

  Trial {
    size: situation.size.name,
    position,
    units: situation.units,
    one_unit_may_be_out,
    has_one_unit_out: checks[governing_at].has_one_unit_out,
    checks,
    governing_at,
  }
}

// What has no less headroom than one of the checks has no less than the governing one.
proof fn tighter_still(governing: Check, check: Check, room: Room?) {
  require not slack(check).is_below(slack(governing)), not has_less_headroom(room, check.room())
  require if room?.headroom is some(percent) { percent.bottom > 0 }
  claim not has_less_headroom(room, governing.room())
}

// How much room a check leaves. The cases are in order, from the least to the most.
type Slack = disqualified | percent(Exact) | unlimited

spec fn Slack.is_enough(self) -> Bool {
  self is :unlimited or (self is :percent(percent) and percent.top() >= 0)
}

spec fn Slack.is_below(self, other: Slack) -> Bool {
  if self is :percent(own) and other is :percent(others) { return own.is_below(others) }
  (self is :disqualified and other is not :disqualified)
    or (self is not :unlimited and other is :unlimited)
}

fn slack(check: Check) -> Slack {
  if check.outcome is :disqualified(_) { return :disqualified }
  :percent(check.headroom_percent() else return :unlimited)
}

fn Slack.is_less(self, other: Slack) -> Bool {
  claim result == @is_below(other)

  match (self, other) {
    (_, :disqualified) | (:unlimited, _) => false
    (:disqualified, _) | (_, :unlimited) => true
    (:percent(own), :percent(others)) => own.compare(others) < 0
  }
}

// Returns the position of the least, or of the first of those that tie.
fn find_least(slacks: [Slack]) -> Size {
  require not slacks.is_empty()
  claim result < slacks.size
  claim every other in slacks { not other.is_below(slacks[result]) }
  claim every earlier in slacks[..result] { slacks[result].is_below(earlier) }

  var least: Size = 0
  for at, candidate in slacks {
    if candidate.is_less(slacks[least]) { least = at }
  }

  least
}
