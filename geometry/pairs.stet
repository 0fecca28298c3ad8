// The queries about two outlines: their first contact, and all the touches at that time.

must only panic explicitly

import ../exact/instants { Instant }
import ./contacts { Contact, are_touches_at, is_met_by }
import ./hits { Touch }
import ./outlines { Feature, Outline }
import ./search { Search }
import ./touching { is_in_move }

pub fn first_contact(first: Outline, second: Outline) -> Contact? {
  claim if result is some(contact) { contact.is_real(first, second, 0) }
  claim every touch: Touch {
    every t: Instant {
      if touch.is_true(first, second, t, 0) { is_met_by(result, t) }
    }
  }

  var search = Search(proof_only(first), proof_only([second]))
  search.try_obstacle(first, second, 0)
  spec searched = search
  found = search.contact(first, second)
  proof searched.comes_first(first, second, 0, found)
  found
}

pub fn first_touches(first: Outline, second: Outline) -> List<Touch> {
  claim are_first_touches(result, first, second)

  // The time is found first, since a later one could have far more ties than the answer does.
  var search = Search(proof_only(first), proof_only([second]))
  search.try_obstacle(first, second, 0)
  if search.best_index() is not none { search.find_every_tie(first, second) }

  proof has_first_time(search, first, second)
  var touches = search.touches(first, second)
  if touches.size > 1 { put_in_order(edit touches) }
  touches
}

fn put_in_order(edit touches: List<Touch>) {
  claim every touch: Touch { touches.has(touch) == (old touches).has(touch) }

  touches.sort_by(touch => (rank(touch.first), rank(touch.second)))
  touches.dedup()
}

// A feature's place on the way around its outline.
fn rank(feature: Feature) -> (Int, Int) {
  match feature {
    :corner(i) => (i, 0)
    :edge(i) => (i, 1)
    :interior => (-1, 0)
  }
}

// The rest is what the claims mean by the first touches, and the proof that a search finds them.

// Whether a list has the touches at the first instant that has any, or is empty if there's none.
pub spec fn are_first_touches(touches: [Touch], first: Outline, second: Outline) -> Bool {
  if touches.is_empty() { return stay_apart(first, second) }
  any t: Instant {
    is_in_move(t)
      and are_apart_before(first, second, t)
      and are_touches_at(touches, first, second, t)
  }
}

spec fn stay_apart(first: Outline, second: Outline) -> Bool {
  every touch: Touch {
    every t: Instant { not touch.is_true(first, second, t, 0) }
  }
}

spec fn are_apart_before(first: Outline, second: Outline, end: Instant) -> Bool {
  every touch: Touch {
    every t: Instant {
      if touch.is_true(first, second, t, 0) { end.is_by(t) }
    }
  }
}

// Once the one obstacle has been tried, no touch is before the best, or there's none at all.
proof fn has_first_time(search: Search, first: Outline, second: Outline) {
  require search.is_for(first, second, 0), search.has_tried(0), search.gap == 0

  claim if search.best_time() is some(time) {
    are_apart_before(first, second, time.instant())
  } else {
    stay_apart(first, second)
  }

  prove every touch: Touch { beats_all_of(search, first, second, touch) } by {
    beats_every_instant(search, first, second, touch)
  }
}

spec fn beats_all_of(search: Search, first: Outline, second: Outline, touch: Touch) -> Bool {
  every t: Instant {
    if touch.is_true(first, second, t, 0) { search.beats(0, t) }
  }
}

proof fn beats_every_instant(search: Search, first: Outline, second: Outline, touch: Touch) {
  require search.is_for(first, second, 0), search.has_tried(0), search.gap == 0

  claim beats_all_of(search, first, second, touch)

  prove every t: Instant {
    if touch.is_true(first, second, t, 0) { search.beats(0, t) }
  } by {
    search.beats_touch(first, second, 0, touch, t)
  }
}
