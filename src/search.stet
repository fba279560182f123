// Tries the options in order, until one is adequate.

import ./catalog { Units }
import ./requests { BadRequest, Request }
import ./tables { Situation }
import ./trials { Trial }

pub data Selection {
  // This is none if no option is adequate.
  chosen: Trial?,
  // Every option before the chosen one, in the order that they were tried.
  rejected: List<Trial>,
}

fn situation_of(request: Request, position: Size, units: Units) -> Situation {
  require position < request.catalog.size

  Situation { conditions: request.conditions, size: request.catalog[position], units }
}

// Whether a trial is of an option that the request allows, and tells the truth about it.
spec fn is_true_report(request: Request, trial: Trial) -> Bool {
  trial.position < request.catalog.size
    and trial.units == 1
    and trial.is_right(
      request.demands,
      request.tables,
      situation_of(request, trial.position, trial.units),
    )
}

// Whether the option that was tried meets every demand.
spec fn suffices(request: Request, trial: Trial) -> Bool {
  trial.position < request.catalog.size and every demand in request.demands {
    demand.is_met(request.tables, situation_of(request, trial.position, trial.units))
  }
}

pub fn first_adequate(request: Request) -> Selection fails BadRequest {
  claim succeeds == request.is_valid()
  claim if succeeds and result.chosen is some(chosen) {
    is_true_report(request, chosen) and suffices(request, chosen)
  }

  claim if succeeds {
    result.rejected.size == (result.chosen?.position else request.catalog.size)
      and every at, trial in result.rejected {
        trial.position == at and is_true_report(request, trial) and not suffices(request, trial)
      }
  }

  request.validate()

  // Corrections can hit a large size harder than a small one, so there's no bisecting.
  var rejected = List<Trial>()
  for position in 0..request.catalog.size {
    trial = Trial.run(request.demands, request.tables, situation_of(request, position, 1), position)
    if trial.is_adequate() { return Selection { chosen: trial, rejected } }
    rejected.push(trial)
  }

  Selection { chosen: none, rejected }
}
