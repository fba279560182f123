// The options that a request allows, and the order that they come in.

import ./catalog { CatalogSize, Units }
import ./requests { Preference, Request }

// A number of units of the size at this position in the catalog.
internal data Option { position: Size, units: Units }

internal spec fn Option.is_allowed(self, request: Request) -> Bool {
  @position < request.catalog.size
    and request.unit_counts.has(@units)
    and not (request.one_unit_may_be_out and @units == 1)
    and not (request.catalog[@position].max_units is some(most) and @units > most)
}

internal spec fn Option.comes_before(self, other: Option, prefer: Preference) -> Bool {
  match prefer {
    :fewest_units => @units < other.units or (@units == other.units and @position < other.position)
    :smallest_size =>
      @position < other.position or (@position == other.position and @units < other.units)
  }
}

// Steps through the allowed options, with the most preferred first. There can be far too many to
// list, and most searches end early.
internal type Order { internal readonly request: read Request, counts: List<Units> }
  claim every units: Units {
    @counts.has(units)
      == (@request.unit_counts.has(units) and not (@request.one_unit_may_be_out and units == 1))
  }
  claim @counts.is_sorted()

internal fn Order.of(request: Request) -> Order {
  claim identical(result.request, request)

  fewest = if request.one_unit_may_be_out { 2 } else { 1 }
  Order { request, counts: request.unit_counts.filter(units => units >= fewest).sorted() }
}

// Returns none if no option is allowed.
internal fn Order.first(self) -> Option? {
  claim if result is some(first) { first.is_allowed(@request) }
  claim every other: Option {
    if other.is_allowed(@request) {
      result is some(first) and not other.comes_before(first, @request.prefer)
    }
  }

  @first_size_for(try @counts.first(), from: 0)
}

// Returns none if this option is the last.
internal fn Order.after(self, option: Option) -> Option? {
  proved require option.is_allowed(@request)
  claim if result is some(next) {
    next.is_allowed(@request) and option.comes_before(next, @request.prefer)
  }

  // None is skipped.
  claim every other: Option {
    if other.is_allowed(@request) and option.comes_before(other, @request.prefer) {
      result is some(next) and not other.comes_before(next, @request.prefer)
    }
  }

  // A size that doesn't allow one count allows no higher one.
  more_units = @count_above(option.units)
  match @request.prefer {
    :fewest_units => @first_size_for(option.units, from: option.position + 1)
      else @first_size_for(try more_units, from: 0)
    :smallest_size => {
      if more_units is some(units) and allows(@request.catalog[option.position], units) {
        return Option { position: option.position, units }
      }

      @first_size_for(try @counts.first(), from: option.position + 1)
    }
  }
}

// Returns the least count that's more than this one.
fn Order.count_above(self, units: Units) -> Units? {
  claim if result is some(next) { @counts.has(next) and next > units }
  claim every count in @counts {
    if count > units { result is some(next) and next <= count }
  }

  try @counts.get(@counts.partition_point(count => count <= units))
}

fn Order.first_size_for(self, units: Units, from: Size) -> Option? {
  for position in from..@request.catalog.size {
    if allows(@request.catalog[position], units) { return Option { position, units } }
  }

  none
}

fn allows(size: CatalogSize, units: Units) -> Bool { units <= (size.max_units else units) }
