// The operator's horizon: how high the trees and roofs stand in each degree of the compass.
import json { Json }
import ./direction { Direction }

// Degree 10 covers the azimuths from 10.0° up to 11.0°.
pub type Degree = Int where 0 <= it < 360

// In tenths of a degree, as an elevation is.
pub type Height = Int where 0 <= it <= 900

pub data Horizon { heights: List<Height> } where heights.size == 360
pub Horizon is Json

pub fn Horizon.flat() -> Horizon { Horizon { heights: List.filled(360, Height(0)) } }

// A satellite that just touches the treetops counts as hidden.
pub fn Horizon.hides(self, direction: Direction) -> Bool {
  direction.elevation <= @heights[direction.azimuth / 10]
}

// Whether `degree` is met on the way clockwise from `first` to `last`, which are both included.
pub spec fn is_in_arc(degree: Int, first: Int, last: Int) -> Bool {
  if first <= last { first <= degree <= last } else { degree >= first or degree <= last }
}

pub spec fn is_on_short_way(degree: Int, from: Int, to: Int) -> Bool {
  is_clockwise = 0 <= to - from <= 180 or to - from <= -180
  if is_clockwise { is_in_arc(degree, from, to) } else { is_in_arc(degree, to, from) }
}

// Whether a satellite stays in view as it moves the short way from one direction to the other. High
// in the sky it crosses several degrees in a second, so looking at the ends alone could miss a
// mast.
pub fn Horizon.clears(self, from: Direction, to: Direction) -> Bool {
  claim if result { not @hides(from) and not @hides(to) }
  claim result == every degree in 0..360 {
    if is_on_short_way(degree, from.azimuth / 10, to.azimuth / 10) {
      @heights[degree] < from.elevation and @heights[degree] < to.elevation
    }
  }

  lowest = min(from.elevation, to.elevation)
  (a, b) = (from.azimuth / 10, to.azimuth / 10)
  if (b - a).floor_mod(360) <= 180 { @is_below(lowest, a, b) } else { @is_below(lowest, b, a) }
}

fn Horizon.is_below(self, elevation: Int, first: Degree, last: Degree) -> Bool {
  claim result == every degree in 0..360 {
    if is_in_arc(degree, first, last) { @heights[degree] < elevation }
  }

  if first <= last {
    return @heights[first..last + 1].all(height => height < elevation)
  }

  @heights[first..].all(height => height < elevation)
    and @heights[..last + 1].all(height => height < elevation)
}

// Gives one height to every degree clockwise from `first` to `last`.
pub fn Horizon.level(edit self, first: Degree, last: Degree, height: Height) {
  claim every degree in 0..360 {
    @heights[degree] == if is_in_arc(degree, first, last) { height } else { (old @heights)[degree] }
  }

  for degree in 0..360 {
    if (degree - first).floor_mod(360) <= (last - first).floor_mod(360) {
      @heights[degree] = height
    }
  }
}

// A place that the pen has touched. Its degree may run past north, as -5 or 370 do, so that a line
// can cross it.
pub data PenPoint { degree: Int, height: Height }

// Redraws the horizon along a straight line, so that a quick stroke leaves no gaps.
pub fn Horizon.draw_line(edit self, from: PenPoint, to: PenPoint) {
  steps = (to.degree - from.degree).abs()
  for step in 0..steps {
    degree = if to.degree > from.degree { from.degree + step } else { from.degree - step }
    @heights[degree.floor_mod(360)] = from.height + (to.height - from.height) * step / steps
  }

  @heights[to.degree.floor_mod(360)] = to.height
}
