// The answer that a search gives, and what the claims mean by its being right.

must only panic explicitly

import ../exact/forms { Fraction }
import ../exact/instants { Instant }
import ../exact/times { Time }
import ./hits { Touch }
import ./motions { Gap }
import ./outlines { Outline }

// A first contact, or a first approach, whose features are only within the gap.
pub type Contact {
  pub readonly time: Time,
  // The last multiple of 1/2^30 that's strictly before the time, or 0 if the time is 0.
  pub readonly safe_time: Fraction,
  // If several pairs of features touch at that time, this is one of them.
  pub readonly touch: Touch,
}
  // Stopping at the safe time never goes past the contact, and stops short of it if it can.
  claim @safe_time.numerator >= 0 and @time.order(@safe_time.numerator, @safe_time.denominator) >= 0
  claim if @time.order(0, 1) != 0 {
    @time.order(@safe_time.numerator, @safe_time.denominator) > 0
  }
  // It gives up no more than 1/2^30 of the move.
  claim @safe_time.denominator == 1 << 30 and @time.order(@safe_time.numerator + 1, 1 << 30) <= 0

internal inline fn Contact.new(time: Time, touch: Touch) -> Contact {
  Contact { time, safe_time: time.safe_time(), touch }
}

// Whether a contact's features touch at its time. It may only name an interior if no edges touch.
pub spec fn Contact.is_real(self, first: Outline, second: Outline, gap: Gap) -> Bool {
  t = @time.instant()
  @touch.is_true(first, second, t, gap)
    and (@touch.is_of_edges(first, second, t, gap)
      or every touch: Touch { not touch.is_of_edges(first, second, t, 0) })
}

// Whether a contact was found that's no later than an instant. Its safe time is then earlier than
// the instant, unless the contact is at time zero, as it is if the instant is.
pub spec fn is_met_by(found: Contact?, t: Instant) -> Bool {
  contact = found else return false
  past_safe = t.order(contact.safe_time.numerator, contact.safe_time.denominator)
  contact.time.instant().is_by(t)
    and if contact.time.is_zero() { past_safe >= 0 } else { past_safe > 0 and t.order(0, 1) > 0 }
}

// Whether a list has just the touches between edges, or else one that names an interior.
pub spec fn are_touches_at(touches: [Touch], first: Outline, second: Outline, t: Instant) -> Bool {
  if any touch: Touch { touch.is_of_edges(first, second, t, 0) } {
    every touch: Touch { touches.has(touch) == touch.is_of_edges(first, second, t, 0) }
  } else {
    touches.size == 1 and touches[0].is_true(first, second, t, 0)
  }
}
