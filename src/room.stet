// How much room a demand has, and what it means to have less. None of this runs.

import ./fractions { Fraction, is_at_most }

// What a demand has to spare, and its headroom if anything is required. Where a size is
// disqualified, there's no Room, which is less than any.
internal spec data Room { spare: Fraction, headroom: Fraction? }

internal spec fn room_between(has: Fraction, needs: Fraction) -> Room {
  opaque

  spare = Fraction {
    top: has.top * needs.bottom - needs.top * has.bottom,
    bottom: has.bottom * needs.bottom,
  }

  percent = Fraction { top: 100 * spare.top * needs.bottom, bottom: spare.bottom * needs.top }
  Room { spare, headroom: if needs.top > 0 { percent } else { none } }
}

// This is the rule for which of a demand's two checks counts, where one unit may be out.
internal spec fn has_less_spare(room: Room?, other: Room?) -> Bool {
  opaque

  others = other else return false
  own = room else return true
  not is_at_most(others.spare, own.spare)
}

// This is the rule for which demand governs. A disqualification has the least headroom, and where
// nothing is required there's the most.
internal spec fn has_less_headroom(room: Room?, other: Room?) -> Bool {
  opaque

  others = other else return false
  own = room else return true
  percent = own.headroom else return false
  other_percent = others.headroom else return true
  not is_at_most(other_percent, percent)
}

// Whether a check with this room passes.
internal spec fn is_enough(room: Room?) -> Bool {
  opaque

  room is some(own) and own.spare.top >= 0
}

// Whether the headroom is below zero exactly when what's spare is.
internal spec fn headroom_shows_shortfall(room: Room?) -> Bool {
  opaque

  own = room else return true
  (own.spare.top < 0) == (own.headroom is some(percent) and percent.top < 0)
}

// Whether a headroom's bottom is positive, which the lemmas have to be told.
internal spec fn is_well_formed(room: Room?) -> Bool {
  if room?.headroom is some(percent) { percent.bottom > 0 }
}

internal proof fn more_headroom_is_enough(low: Room?, high: Room?) {
  require is_well_formed(low), is_well_formed(high), not has_less_headroom(high, low)
  require headroom_shows_shortfall(low), headroom_shows_shortfall(high)
  claim if is_enough(low) { is_enough(high) }
}

internal proof fn headroom_is_ordered(low: Room?, middle: Room?, high: Room?) {
  require is_well_formed(low), is_well_formed(middle), is_well_formed(high)
  require not has_less_headroom(high, middle)
  claim if has_less_headroom(low, middle) { has_less_headroom(low, high) }
  claim if not has_less_headroom(middle, low) { not has_less_headroom(high, low) }
}

internal proof fn headroom_follows_spare(
  has: Fraction,
  needs: Fraction,
  other_has: Fraction,
  other_needs: Fraction,
) {
  spec low = room_between(has, needs)
  spec high = room_between(other_has, other_needs)

  require has.bottom > 0, needs.bottom > 0, other_has.bottom > 0, other_needs.bottom > 0
  require needs == other_needs or (has == other_has and has.top >= 0)
  require not has_less_spare(high, low)

  claim if is_at_most(needs, has) { is_at_most(other_needs, other_has) }
  claim not has_less_headroom(high, low)

  scaling_keeps_order(0, low.spare.top, high.spare.bottom)
  scaling_keeps_order(0, high.spare.top, low.spare.bottom)
  if other_needs.top <= 0 { return }
  if needs == other_needs {
    mul_monotonic(
      low.spare.top * high.spare.bottom,
      high.spare.top * low.spare.bottom,
      100 * needs.bottom * needs.top,
    )
  } else {
    less = other_needs.top * needs.bottom
    more = needs.top * other_needs.bottom
    scaling_keeps_order(less, more, has.bottom * has.bottom)
    mul_monotonic(less, more, 100 * has.top * has.bottom * needs.bottom * other_needs.bottom)
  }
}
