// Finds out whether one outline starts inside another.

must only panic explicitly

part proofs/nesting

import ../exact/instants { Instant }
import ../exact/signs { adds_up, product_sign, signs_multiply, signum }
import ./bounds { Bounds }
import ./hits { Hit, Touch }
import ./motions { Motion, Position }
import ./outlines { Outline, encloses, ends_of }
import ./touching { are_crossed, offset_x, offset_y, is_on_edge, leftness, leftness_of, turn }

// If no edges touch, an outline is wholly inside the other or wholly outside it, so one corner
// tells which. If some do touch, the search finds them, and this answer isn't used.
pub inline fn nesting(first: Outline, second: Outline) -> Touch? {
  claim if result is some(touch) { touch.is_of_interior(first, second) }
  claim if are_nested(first, second) { result is not none }

  if is_inside(first, second) { return Touch { first: :corner(0), second: :interior } }
  if is_inside(second, first) { Touch { first: :interior, second: :corner(0) } } else { none }
}

inline fn is_inside(inner: Outline, outer: Outline) -> Bool {
  claim if result { outer.surrounds(inner.corner(0).from) }
  claim if is_all_inside(inner, outer) { result } by { box_is_inside(inner, outer) }

  ((outer.form is :solid) & outer.bounds.from.holds(inner.bounds.from))
    and encloses(outer, ends_of(inner, 0).0.from)
}

pub spec fn are_nested(first: Outline, second: Outline) -> Bool {
  is_all_inside(first, second) or is_all_inside(second, first)
}

spec fn is_all_inside(inner: Outline, outer: Outline) -> Bool {
  opaque

  every i in 0..inner.corner_count() { outer.surrounds(inner.corner(i).from) }
}
