// The options that a request allows, and the order that they come in.

import ./catalog { Units }
import ./requests { Preference, Request }

// A number of units of the size at this position in the catalog.
internal data Option { position: Size, units: Units }

internal spec fn Option.is_allowed(self, request: Request) -> Bool {
  @position < request.catalog.size
    and request.unit_counts.has(@units)
    and not (request.catalog[@position].max_units is some(most) and @units > most)
}

internal spec fn Option.comes_before(self, other: Option, prefer: Preference) -> Bool {
  match prefer {
    :fewest_units => @units < other.units or (@units == other.units and @position < other.position)
    :smallest_size =>
      @position < other.position or (@position == other.position and @units < other.units)
  }
}

// Lists each allowed option once, with the most preferred first.
internal fn in_order(request: Request) -> List<Option> {
  claim every option: Option { result.has(option) == option.is_allowed(request) }
  claim every later in 0..result.size {
    every earlier in 0..later { result[earlier].comes_before(result[later], request.prefer) }
  }

  var options = allowed(request).keys()
  match request.prefer {
    :fewest_units => options.sort_by(option => (option.units, option.position))
    :smallest_size => options.sort_by(option => (option.position, option.units))
  }

  options
}

fn allowed(request: Request) -> Set<Option> {
  claim every option: Option { result.has(option) == option.is_allowed(request) }

  var options = Set<Option>()
  for position, size in request.catalog {
    for at, units in request.unit_counts {
      invariant every option: Option {
        options.has(option)
          == (option.is_allowed(request)
            and (option.position < position
              or (option.position == position and request.unit_counts[..at].has(option.units))))
      }

      if size.max_units is some(most) and units > most { continue }
      _ = options.add(Option { position, units })
    }
  }

  options
}
