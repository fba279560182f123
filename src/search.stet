// Tries the options in order, until one is adequate.

import ./catalog { Units }
import ./conditions { find_unused, is_used }
import ./options { Option, Order }
import ./requests { BadRequest, Request }
import ./tables { Situation }
import ./trials { Trial }

pub data Selection {
  // This is none if no option is adequate.
  chosen: Trial?,
  // Every option before the chosen one, in the order that they were tried.
  rejected: List<Trial>,
  // What the request said.
  one_unit_may_be_out: Bool = false,
  // The conditions that aren't read by any table which corrects a demanded rating, in the order of
  // their code points.
  unused_conditions: List<Text> = [],
  // Whether there was no option to try. `rejected` can't tell, since a caller may shorten it.
  no_option_is_allowed: Bool = false,
}

fn situation_of(request: Request, option: Option) -> Situation {
  require option.position < request.catalog.size

  // The claims below call this too, so they'd share a slip in it.
  claim identical(result.conditions, request.conditions)
  claim identical(result.size, request.catalog[option.position]) and result.units == option.units

  size = request.catalog[option.position]
  Situation { conditions: request.conditions, size, units: option.units }
}

spec fn option_of(trial: Trial) -> Option {
  Option { position: trial.position, units: trial.units }
}

// Whether the units that are running meet every demand.
spec fn meets_demands(request: Request, running: Situation) -> Bool {
  every demand in request.demands { demand.is_met(request.tables, running) }
}

// Whether the units that a trial says its governing check is for really leave a demand unmet.
spec fn falls_short(request: Request, trial: Trial) -> Bool {
  trial.position < request.catalog.size
    and not meets_demands(request, trial.running(situation_of(request, option_of(trial))))
}

// Whether its checks are right for its option.
spec fn has_true_figures(request: Request, trial: Trial) -> Bool {
  opaque

  trial.is_right(request.demands, request.tables, situation_of(request, option_of(trial)))
}

// Whether a trial is of an option that the request allows, and tells the truth about it.
spec fn is_true_report(request: Request, trial: Trial) -> Bool {
  option_of(trial).is_allowed(request)
    and trial.one_unit_may_be_out == request.one_unit_may_be_out
    and has_true_figures(request, trial)
}

// Whether a trial shows no more room than its option has, with all running or with one unit out.
spec fn holds_either_way(request: Request, trial: Trial) -> Bool {
  if not option_of(trial).is_allowed(request) { return false }
  all = situation_of(request, option_of(trial))
  all.units > 1
    and trial.is_no_better_than(request.demands, request.tables, all)
    and trial.is_no_better_than(request.demands, request.tables, all.less_one_unit())
}

// Whether an option is allowed, and meets every demand, even with one unit out if one may be.
spec fn suffices(request: Request, option: Option) -> Bool {
  if not option.is_allowed(request) { return false }
  all = situation_of(request, option)
  meets_demands(request, all)
    and if request.one_unit_may_be_out {
      all.units > 1 and meets_demands(request, all.less_one_unit())
    }
}

// Whether an option would have been preferred to the answer. Any is preferred to none.
spec fn is_preferred(request: Request, option: Option, chosen: Trial?) -> Bool {
  trial = chosen else return true
  option.comes_before(option_of(trial), request.prefer)
}

// Whether the search has gone past an option, when this one is next.
spec fn is_passed(request: Request, option: Option, upcoming: Option?) -> Bool {
  next = upcoming else return true
  option.comes_before(next, request.prefer)
}

// Gets smaller from each option to any that comes after it.
spec fn distance_to_end(request: Request, upcoming: Option?) -> (Int, Int) {
  option = upcoming else return (0, 0)
  sizes_left = request.catalog.size - option.position
  counts_left = Int.max_value() - option.units + 1
  match request.prefer {
    :fewest_units => (counts_left, sizes_left)
    :smallest_size => (sizes_left, counts_left)
  }
}

pub fn first_adequate(request: Request) -> Selection fails BadRequest {
  // Every request gets an answer or a refusal. The only recursion is in `big`, which multiplies
  // long numbers by halves.
  claim never panics except ["deep recursion"]
  claim terminates
  claim succeeds == request.is_valid()
  claim if fails mistake { request.has_mistake(mistake) }
  claim if succeeds { result.one_unit_may_be_out == request.one_unit_may_be_out }

  claim if succeeds {
    result.no_option_is_allowed == every option: Option { not option.is_allowed(request) }
  }

  // Each condition that's given is either used or named as unused, and nothing else is named.
  claim if succeeds {
    every name: Text {
      result.unused_conditions.has(name)
        == (request.conditions.has(name) and not is_used(name, request.tables, request.demands))
    }
  }

  // What's chosen suffices, and nothing that would be preferred to it does.
  claim if succeeds and result.chosen is some(chosen) {
    is_true_report(request, chosen) and suffices(request, option_of(chosen))
  }

  claim if succeeds {
    every option: Option {
      if is_preferred(request, option, result.chosen) { not suffices(request, option) }
    }
  }

  // It's never rated as if it had fewer units than are running.
  claim if succeeds and result.chosen is some(chosen) {
    every table in request.tables {
      table.counts_every_unit(situation_of(request, option_of(chosen)))
        and (not request.one_unit_may_be_out
          or table.counts_every_unit(situation_of(request, option_of(chosen)).less_one_unit()))
    }
  }

  // If a unit may be out, neither losing it nor having it back leaves any demand unmet.
  claim if succeeds and request.one_unit_may_be_out and result.chosen is some(chosen) {
    chosen.units >= 2 and every running: Units {
      if chosen.units - 1 <= running <= chosen.units {
        meets_demands(request, situation_of(request, Option {
          position: chosen.position,
          units: running,
        }))
      }
    }
  }

  // Nor is any option, chosen or not, shown with room that it lacks either way.
  claim if succeeds and request.one_unit_may_be_out {
    (if result.chosen is some(chosen) { holds_either_way(request, chosen) })
      and every trial in result.rejected { holds_either_way(request, trial) }
  }

  // The rejected options are exactly those that would have been preferred, each with its reason.
  claim if succeeds {
    every trial in result.rejected {
      is_true_report(request, trial)
        and not trial.is_adequate()
        and falls_short(request, trial)
        and is_preferred(request, option_of(trial), result.chosen)
    }
  }

  claim if succeeds {
    every option: Option {
      if option.is_allowed(request) and is_preferred(request, option, result.chosen) {
        any trial in result.rejected { option_of(trial) == option }
      }
    }
  }

  // They're in the order of preference, so none is listed twice.
  claim if succeeds {
    every later, trial in result.rejected {
      every earlier in result.rejected[..later] {
        option_of(earlier).comes_before(option_of(trial), request.prefer)
      }
    }
  }

  request.validate()

  // Corrections can hit a large size harder than a small one, and crowding can cost more than
  // another unit adds, so there's no bisecting.
  order = Order.of(request)
  one_unit_may_be_out = request.one_unit_may_be_out
  unused_conditions = find_unused(request)
  var rejected = List<Trial>(), upcoming = order.first()
  no_option_is_allowed = upcoming is none
  while upcoming is some(option) {
    // Only allowed options are tried.
    invariant if upcoming is some(next) { next.is_allowed(request) }
    invariant every trial in rejected {
      is_true_report(request, trial)
        and not trial.is_adequate()
        and not suffices(request, option_of(trial))
        and is_passed(request, option_of(trial), upcoming)
    }

    invariant every other: Option {
      if other.is_allowed(request) and is_passed(request, other, upcoming) {
        any trial in rejected { option_of(trial) == other }
      }
    }

    // They're listed as they're tried, which is in the order of preference.
    invariant every later, trial in rejected {
      every earlier in rejected[..later] {
        option_of(earlier).comes_before(option_of(trial), request.prefer)
      }
    }

    decreases (distance_to_end(request, upcoming).0, distance_to_end(request, upcoming).1)

    trial = try_option(request, option)
    if trial.is_adequate() {
      return Selection { chosen: trial, rejected, one_unit_may_be_out, unused_conditions }
    }

    rejected.push(trial)
    upcoming = order.after(option)
  }

  Selection { chosen: none, rejected, one_unit_may_be_out, unused_conditions, no_option_is_allowed }
}

fn try_option(request: Request, option: Option) -> Trial {
  proved require option.is_allowed(request) and request.is_valid()
  claim never panics except ["deep recursion"]
  claim option_of(result) == option and is_true_report(request, result)
  claim result.is_adequate() == suffices(request, option)
  claim result.is_adequate() or falls_short(request, result)
  claim if request.one_unit_may_be_out { holds_either_way(request, result) }

  situation = situation_of(request, option)
  Trial.run(
    request.demands, request.tables, situation, option.position, request.one_unit_may_be_out,
  )
}
