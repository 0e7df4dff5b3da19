// Decides which makeups still stand after a change of capacity or a move.
part of capacity

// The bookings that stand once these sections have less room than they had. Makeups that come
// earlier in the list are kept in preference to later ones. The sections are judged together, so a
// makeup that one of them can't carry takes no room in the others.
pub fn still_standing(sections: [Section], bookings: [Booking]) -> List<Booking> {
  claim every booking in bookings {
    if booking.makeup_id is none { result.has(booking) }
  }

  claim every section in sections { is_safe_for_makeups(section, result) }

  // Nothing is invented, or kept twice.
  claim every booking: Booking {
    result.count(each => each == booking) <= bookings.count(each => each == booking)
  }

  // A makeup is only dropped if orders and older makeups that stand have taken its room. So a newer
  // one never pushes it out.
  claim every at, booking in bookings {
    result.has(booking) or any count in 0..=result.size {
      crowds_out(sections, result[..count], bookings[..at], booking)
    }
  }

  var kept = bookings.filter(booking => booking.makeup_id is none)
  makeups = bookings.filter(booking => booking.makeup_id is not none)
  var loads = Loads.of(kept, sections, stretches_of(makeups))
  for at, booking in bookings {
    invariant loads.sections == sections and loads.counts(kept)
    invariant every makeup in makeups { divides(loads.stretches, makeup.run.span) }
    invariant every one: Booking {
      kept.count(each => each == one)
        <= if one.makeup_id is none {
          bookings.count(each => each == one)
        } else {
          bookings[..at].count(each => each == one)
        }
    }

    invariant every each in kept { each.makeup_id is none or bookings[..at].has(each) }
    invariant every i in 0..at {
      kept.has(bookings[i]) or any count in 0..=kept.size {
        crowds_out(sections, kept[..count], bookings[..i], bookings[i])
      }
    }

    invariant every section in sections { is_safe_for_makeups(section, kept) }

    if booking.makeup_id is none or not loads.can_carry(booking) { continue }

    prove every section in sections {
      every second in booking.run.span.from..booking.run.span.to {
        if booking.passes(section) {
          load(kept, section, second) + booking.run.flow <= section.capacity
        }
      }
    }

    prove every section in sections {
      every stretch in loads.stretches {
        peak(kept + [booking], section, stretch.from, stretch.to)
          == peak(kept, section, stretch.from, stretch.to) + load([booking], section, stretch.from)
      }
    } by {
      raises_the_peak(kept, booking, section, stretch)
    }

    kept.push(booking)
    loads.add(booking)
  }

  kept
}

// Whether `others` are all orders or `older` makeups, and at some time leave this one no room in a
// section that it passes through.
spec fn crowds_out(
  sections: [Section],
  others: [Booking],
  older: [Booking],
  makeup: Booking,
) -> Bool {
  (every other in others { other.makeup_id is none or older.has(other) })
    and any section in sections {
      makeup.passes(section) and any second in makeup.run.span.from..makeup.run.span.to {
        load(others, section, second) + makeup.run.flow > section.capacity
      }
    }
}

// The section is never over its capacity while a makeup is running through it.
spec fn is_safe_for_makeups(section: Section, bookings: [Booking]) -> Bool {
  every booking in bookings {
    booking.makeup_id is none
      or not booking.passes(section)
      or every second in booking.run.span.from..booking.run.span.to {
        load(bookings, section, second) <= section.capacity
      }
  }
}
