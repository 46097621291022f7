// A pass as it's seen over the drawn horizon: when the satellite is in view, and how strong it is.
import ./horizon { Horizon, is_on_short_way }
import ./pass { Pass }

// The seconds from `start` up to `end`, which isn't included.
pub data Stretch { start: Size, end: Size }

pub type Sky {
  pub readonly pass: Pass,
  pub readonly horizon: Horizon,
  pub readonly stretches: List<Stretch>,
  // `received[n]` adds up the signal's power over the first n seconds.
  received: List<Int>,
}
  claim every stretch in @stretches {
    stretch.start < stretch.end and is_clear_stretch(@pass, @horizon, stretch)
  }
  // No clear second is missed.
  claim every second in 0..@pass.seconds() {
    if is_clear_second(@pass, @horizon, second) { is_in_any(@stretches, second) }
  }

spec fn is_in_any(stretches: [Stretch], second: Int) -> Bool {
  any stretch in stretches { stretch.start <= second < stretch.end }
}

// A second is clear only if the satellite is in view from its beginning to its end.
fn is_clear_second(pass: Pass, horizon: Horizon, second: Int) -> Bool {
  0 <= second < pass.seconds()
    and horizon.clears(pass.fixes[second].direction, pass.fixes[second + 1].direction)
}

// The stretch is clear throughout, and couldn't be any longer.
spec fn is_clear_stretch(pass: Pass, horizon: Horizon, stretch: Stretch) -> Bool {
  not is_clear_second(pass, horizon, stretch.start - 1)
    and not is_clear_second(pass, horizon, stretch.end)
    and every second in stretch.start..stretch.end { is_clear_second(pass, horizon, second) }
}

pub fn Sky.new(take pass: Pass, take horizon: Horizon) -> Sky {
  claim identical(result.pass, pass) and result.horizon == horizon

  stretches = clear_stretches(pass, horizon)
  received = running_power(pass)
  Sky { pass, horizon, stretches, received }
}

fn clear_stretches(pass: Pass, horizon: Horizon) -> List<Stretch> {
  claim every stretch in result {
    stretch.start < stretch.end and is_clear_stretch(pass, horizon, stretch)
  }

  claim every second in 0..pass.seconds() {
    if is_clear_second(pass, horizon, second) { is_in_any(result, second) }
  }

  var stretches = List<Stretch>(), start = 0
  for second in 0..=pass.seconds() {
    invariant 0 <= start <= second and not is_clear_second(pass, horizon, start - 1)
    invariant every earlier in start..second { is_clear_second(pass, horizon, earlier) }
    invariant every earlier in 0..start {
      if is_clear_second(pass, horizon, earlier) { is_in_any(stretches, earlier) }
    }

    if is_clear_second(pass, horizon, second) { continue }
    if start < second { stretches.push(Stretch { start, end: second }) }
    start = second + 1
  }

  stretches
}

// Power falls with the square of the distance. Its unit doesn't matter, since it's only compared.
fn running_power(pass: Pass) -> List<Int> {
  var totals: List<Int> = [0], total = 0
  for fix in pass.fixes {
    total += (1.0e15 / (fix.km * fix.km)).to_int_clamped(0, 100_000_000_000)
    totals.push(total)
  }

  totals
}

pub fn Sky.is_clear(self, second: Int) -> Bool {
  // The other claims all lean on this, so it's spelled out from the table and the drawing alone. A
  // second is clear just when both its ends are above every degree of the horizon that it crosses.
  claim if not (0 <= second < @pass.fixes.size - 1) { not result }
  claim if 0 <= second < @pass.fixes.size - 1 {
    (from, to) = (@pass.fixes[second].direction, @pass.fixes[second + 1].direction)
    result == every degree in 0..360 {
      if is_on_short_way(degree, from.azimuth / 10, to.azimuth / 10) {
        @horizon.heights[degree] < min(from.elevation, to.elevation)
      }
    }
  }

  is_clear_second(@pass, @horizon, second)
}

// Whether the satellite stays in view for this many seconds from `start`.
pub spec fn Sky.fits(self, start: Int, seconds: Int) -> Bool {
  every second in start..start + seconds { @is_clear(second) }
}

// Whether the satellite stays in view for this many seconds at some time from `from` on.
pub spec fn Sky.has_room(self, from: Int, seconds: Int) -> Bool {
  any start in from..@pass.fixes.size { @fits(start, seconds) }
}

// The first second, from this one on, in which the satellite isn't in view.
pub fn Sky.clear_until(self, second: Int) -> Int {
  claim result >= second and @fits(second, result - second) and not @is_clear(result)

  var end = second
  while @is_clear(end) { end += 1 }
  end
}

// Where a running job ends, given that a tree may have been drawn in its way since it started. All
// that shows such a job cuts it here, but each asks about different seconds:
// - The card counts down from now to the job's expected end (`seconds_left`).
// - The sky and the timeline draw it from its start, and on to now if it runs over (`drawn_at`).
// - The cue sheet gives it from its start to its expected end, even if it runs over (`job_cue`).
pub fn Sky.cut_short(self, from: Int, end: Int) -> Int {
  claim result <= end and @fits(from, result - from)
  claim result == end or (result >= from and not @is_clear(result))

  min(end, @clear_until(from))
}

// When the satellite next comes into view, if it does again on this pass.
pub fn Sky.next_clearing(self, second: Int) -> Size? {
  @stretches.first_where(stretch => stretch.start > second)?.start
}

pub fn Sky.clear_seconds(self) -> Int { @stretches.sum(stretch => stretch.end - stretch.start) }

// How much signal arrives in this many seconds from `start`.
pub fn Sky.signal(self, start: Int, seconds: Int) -> Int {
  @received[start + seconds] - @received[start]
}
