// When the canals have room for a run. This file has the terms that its parts share.
part capacity_opening, capacity_peaks, capacity_standing

import ./water { Flow, PositiveFlow, Run, Span }

// Its `depth` counts from the source, where it's 1. Sections that are judged together are all on
// one route, so water that passes through one of them has passed through all that are less deep.
pub data Section { id: Int, depth: Int, capacity: Flow }

// A gate, and every section that its water passes through.
pub data Route { gate_id: Int, sections: List<Section> }

// A run that's already planned. It's an order's if it has no `makeup_id`. Its water follows the
// sections that are being judged as far as the one at `depth`.
pub data Booking { gate_id: Int, depth: Int, run: Run, makeup_id: Int? = none }

fn Booking.passes(self, section: Section) -> Bool { section.depth <= @depth }

// The flow that's booked through a section during one second.
pub spec fn load(bookings: [Booking], section: Section, second: Int) -> Int {
  claim result >= 0

  bookings.sum(booking => {
    if booking.passes(section) and booking.run.span.covers(second) {
      Int(booking.run.flow)
    } else {
      0
    }
  })
}

spec fn is_in(spans: [Span], second: Int) -> Bool {
  any span in spans { span.covers(second) }
}
