// Decides exactly when moving points, edges and outlines first touch, or first come within a gap,
// and finds where to stop before that, in whole positions or on a grid of sockets.
//
// A move runs from time 0 to time 1, and includes both. Each corner goes in a straight line, at a
// steady speed, from one whole position to another.

pub module

must not panic

import ./exact/forms
import ./exact/instants
import ./exact/times
import ./geometry/contacts
import ./geometry/edges
import ./geometry/gaps
import ./geometry/hits
import ./geometry/motions
import ./geometry/moves
import ./geometry/obstacles as choice
import ./geometry/outlines
import ./geometry/pairs
import ./geometry/shapes { keeps_shape, only_slides }
import ./geometry/sockets
import ./geometry/stops
import ./geometry/touching { is_found_by, is_in_move, is_on_edge }

// A coordinate that's further from 0 than this is refused.
pub const max_coordinate = motions.max_coordinate

pub type Point = motions.Point
pub type Motion = motions.Motion
pub type Refusal = motions.Refusal

// What a Motion's ends are read as. Callers give Points, which are checked.
pub type Position = motions.Position
pub type Coordinate = motions.Coordinate

pub type Outline = outlines.Outline
pub type Form = outlines.Form
pub type Feature = outlines.Feature

pub type Contact = contacts.Contact
pub type Touch = hits.Touch

pub type Stop = stops.Stop
pub type GapRefusal = gaps.GapRefusal

pub type SocketStop = sockets.SocketStop
pub type PitchRefusal = sockets.PitchRefusal

pub type Time = times.Time
pub type ExactForm = forms.ExactForm
pub type Fraction = forms.Fraction
pub type Surd = forms.Surd

// These are only for claims. A Margin is a gap that's in range, and an Instant is any number that
// can be written with one square root.
pub type Margin = motions.Gap
pub type Pitch = sockets.Pitch
pub type Instant = instants.Instant
pub type Polynomial = instants.Polynomial

// The first time that a point is on the edge from start to end, or none if it never is. The edge
// includes its ends.
pub fn point_meets_edge(point: Motion, start: Motion, end: Motion) -> Time? {
  claim terminates

  // The point is on the edge then, and isn't at any earlier instant.
  claim if result is some(time) { is_on_edge(point, start, end, time.instant()) }
  claim every t: Instant {
    if is_in_move(t) and is_on_edge(point, start, end, t) { is_found_by(result, t) }
  } by {
    t.passes(1, 1, times.ticks_per_move, times.ticks_per_move)
  }

  edges.first_meeting(point, start, end, times.ticks_per_move)
}

// The first contact between two outlines, or none if they're apart for the whole move.
pub fn first_contact(first: Outline, second: Outline) -> Contact? {
  claim terminates

  // The contact is real, and the features that it names touch then.
  claim if result is some(contact) { contact.is_real(first, second, 0) }

  // No touch is missed, or comes before the contact, or before its safe time.
  claim every touch: Touch {
    every t: Instant {
      if touch.is_true(first, second, t, 0) { contacts.is_met_by(result, t) }
    }
  }

  pairs.first_contact(first, second)
}

// Every pair of features that touch at the first contact, in order around the first outline and
// then the second. Edges that lie along each other are reported by the corners that end the
// overlap. An interior is only reported if no edges touch.
pub fn first_touches(first: Outline, second: Outline) -> List<Touch> {
  claim terminates

  // These are the touches at the first instant that has any, or there's no such instant.
  claim pairs.are_first_touches(result, first, second)

  pairs.first_touches(first, second)
}

// The position in the list of the obstacle that the mover meets first, and that contact. Of several
// that it meets at once, it's the earliest in the list. Obstacles may move too, and may touch each
// other.
pub fn first_obstacle(mover: Outline, obstacles: [Outline]) -> (Size, Contact)? {
  claim terminates

  // The contact is real, and is with the obstacle that it names.
  claim if result is some((index, contact)) {
    index < obstacles.size and contact.is_real(mover, obstacles[index], 0)
  }

  // No touch with any obstacle is earlier, and none with one that's listed sooner is as early.
  claim every index in 0..obstacles.size {
    choice.comes_first(result, mover, obstacles[index], index, 0)
  }

  choice.first_obstacle(mover, obstacles)
}

// The position in the list of the obstacle that the mover first comes within the gap of, and that
// approach. Two outlines are within the gap when some point of one is no further than that from
// some point of the other, along both x and y. With a gap of 0, this is `first_obstacle`.
pub fn first_approach(mover: Outline, obstacles: [Outline], gap: Int) -> (Size, Contact)?
    fails GapRefusal {
  claim terminates
  claim succeeds == (gap >= 0 and mover.fits(gap))

  // The approach is real, and no obstacle is within the gap sooner, or as soon if it's listed
  // first.
  claim if succeeds { gaps.is_first_approach(result, mover, obstacles, gap) }

  choice.first_obstacle(mover, obstacles, gaps.checked_gap(mover, gap))
}

// Where to put the mover, in whole positions, so that it keeps the gap from obstacles that are all
// still. That's the move's end if there's no approach, and otherwise the latest rounded position
// before it that the mover can go straight to. README.md has the rule in full. Before you lash
// rigid cargo there, ask whether the stop `is_reshaped`.
pub fn find_stop(mover: Outline, obstacles: [Outline], gap: Int) -> Stop fails GapRefusal {
  claim terminates
  claim succeeds
    == (gap >= 0 and mover.fits(gap) and every obstacle in obstacles { not obstacle.moves() })

  // Its approach is the first approach.
  claim if succeeds {
    gaps.is_first_approach(result.approach, mover, obstacles, gap)
  }

  // Unless the mover starts within the gap, its straight move to the stop is never within the gap.
  claim if succeeds { result.keeps_gap(mover, obstacles, gap) }

  // It's at the placing that the rule prefers, of those that are clear.
  claim if succeeds { result.is_latest(mover, obstacles, gap) }

  // A mover that only slides keeps its shape, so its stop is never reshaped.
  claim if succeeds and only_slides(mover) { keeps_shape(result.corners, mover) }

  valid_gap = gaps.checked_gap(mover, gap)
  gaps.check_still(obstacles)
  stops.find_stop(mover, obstacles, valid_gap)
}

// The stop of `find_stop`, slid so that its corner 0 is on a socket, which is a point whose x and y
// are multiples of the pitch. It takes the nearest of the sockets around corner 0 that the mover
// can go straight to, keeping the gap, and stays where it is if there's none.
pub fn find_socket_stop(mover: Outline, obstacles: [Outline], gap: Int, pitch: Int) -> SocketStop
    fails GapRefusal | PitchRefusal {
  claim terminates
  claim succeeds
    == (gap >= 0
      and mover.fits(gap)
      and (every obstacle in obstacles { not obstacle.moves() })
      and 1 <= pitch <= 1_000_000)

  // Unless the mover starts within the gap, its straight move to the stop is never within the gap.
  claim if succeeds { result.stop().keeps_gap(mover, obstacles, gap) }

  // Its margin stays in range, so a move from there isn't refused for where it starts.
  claim if succeeds { moves.all_fit(result.corners, gap) }

  // It's the stop with no pitch, slid by less than a pitch, and with the same approach.
  claim if succeeds { result.slides(stops.find_stop(mover, obstacles, gap), pitch) }
  claim if succeeds and pitch == 1 { result.stop() == stops.find_stop(mover, obstacles, gap) }

  // It's on the socket that the rule prefers, of those that are free, and says if it's on one.
  claim if succeeds {
    result.is_nearest(stops.find_stop(mover, obstacles, gap), mover, obstacles, gap, pitch)
  }

  claim if succeeds {
    result.is_on_socket == sockets.is_on_grid(result.corners[0], pitch)
  }

  // A mover that only slides keeps its shape, so its stop is never reshaped.
  claim if succeeds and only_slides(mover) { keeps_shape(result.corners, mover) }

  valid_gap = gaps.checked_gap(mover, gap)
  gaps.check_still(obstacles)
  sockets.find_socket_stop(mover, obstacles, valid_gap, sockets.checked_pitch(pitch))
}
