// Tuning to follow the Doppler shift.
import json { Json }
import ./pass { Pass, RangeRate }

const light_meters_a_second = 299_792_458

// Nobody can turn a dial, and do a job too, if they're called on more often than this.
pub const seconds_between_tunings = 10

// The signal has to drift this far past the midpoint between two steps before a new one is called.
// Otherwise a table's rounding could send the dial back and forth.
pub const slack_hertz = 100

pub type Hertz = Int where 1_000_000 <= it <= 30_000_000_000
pub type Step = Int where 1 <= it <= 100_000

// The frequencies are the satellite's own, as they'd be if it stood still.
pub data Radio { downlink: Hertz, uplink: Hertz, step: Step }
pub Radio is Json

// A call to set both dials, in hertz, at this second of the pass.
pub data Tuning { second: Size, downlink: Int, uplink: Int }

// Where the satellite's signal arrives. It's high while the satellite approaches.
pub fn Radio.heard_at(self, rate: RangeRate) -> Int {
  claim if rate < 0 { result >= @downlink } else { result <= @downlink }

  @downlink - @downlink * rate / light_meters_a_second
}

// Where to send so that the satellite hears its own frequency. The shift runs the other way.
pub fn Radio.sent_at(self, rate: RangeRate) -> Int {
  claim if rate < 0 { result <= @uplink } else { result >= @uplink }

  @uplink + @uplink * rate / (light_meters_a_second - rate)
}

fn nearest_step(hertz: Int, step: Step) -> Int {
  claim result % step == 0
  claim 2 * (result - hertz).abs() <= step

  (hertz + step / 2).floor_div(step) * step
}

// The first call is at second 0, so the radio can be set before the satellite rises.
pub fn Radio.tunings(self, pass: Pass) -> List<Tuning> {
  claim result.size > 0 and result[0].second == 0
  claim every call in result { call.downlink % @step == 0 and call.uplink % @step == 0 }

  // That's also true of the text that the operator reads and hears.
  claim every call in result {
    is_on_step(megahertz(call.downlink, step: @step), @step)
      and is_on_step(megahertz(call.uplink, step: @step), @step)
  }

  // Rounding never costs more than it has to.
  claim every call in result {
    call.second < pass.fixes.size
      and 2 * (call.downlink - @heard_at(pass.fixes[call.second].range_rate)).abs() <= @step
      and 2 * (call.uplink - @sent_at(pass.fixes[call.second].range_rate)).abs() <= @step
  }

  // The dials keep up. Once the latest call is ten seconds old, a drift brings on the next.
  claim every index, call in result {
    until = if index + 1 < result.size { result[index + 1].second } else { pass.seconds() }
    every second in call.second + seconds_between_tunings..min(until, pass.seconds()) {
      is_near_enough(call, self, pass.fixes[second].range_rate)
    }
  }

  var calls: List<Tuning> = [@tuning_at(pass, 0)]
  for second in 1..pass.seconds() {
    invariant every index, call in calls {
      until = if index + 1 < calls.size { calls[index + 1].second } else { second }
      every earlier in call.second + seconds_between_tunings..min(until, pass.seconds()) {
        is_near_enough(call, self, pass.fixes[earlier].range_rate)
      }
    }

    last = calls[calls.size - 1]
    is_due = second - last.second >= seconds_between_tunings
    if is_due and @has_drifted(last, pass.fixes[second].range_rate) {
      calls.push(@tuning_at(pass, second))
    }
  }

  calls
}

spec fn is_near_enough(call: Tuning, radio: Radio, rate: RangeRate) -> Bool {
  2 * (call.downlink - radio.heard_at(rate)).abs() <= radio.step + 2 * slack_hertz
    and 2 * (call.uplink - radio.sent_at(rate)).abs() <= radio.step + 2 * slack_hertz
}

fn Radio.tuning_at(self, pass: Pass, second: Size) -> Tuning {
  rate = pass.fixes[second].range_rate
  Tuning {
    second,
    downlink: nearest_step(@heard_at(rate), @step),
    uplink: nearest_step(@sent_at(rate), @step),
  }
}

fn Radio.has_drifted(self, call: Tuning, rate: RangeRate) -> Bool {
  drift = max((@heard_at(rate) - call.downlink).abs(), (@sent_at(rate) - call.uplink).abs())
  drift > @step / 2 + slack_hertz
}

// Writes a frequency in megahertz, with the places that the step needs. It never drops a digit that
// isn't zero, so what's shown is exactly what was called.
pub fn megahertz(hertz: Int, step: Int = 1000) -> Text {
  claim if hertz >= 0 { hertz_in(result) == hertz }

  var places = 6, last_digit = 1
  while places > 3 and hertz % (10 * last_digit) == 0 and step % (10 * last_digit) == 0 {
    invariant (places, last_digit) is (6, 1) | (5, 10) | (4, 100) | (3, 1000)
    invariant hertz % last_digit == 0

    (places, last_digit) = (places - 1, 10 * last_digit)
  }

  "{hertz / 1_000_000}.{(hertz % 1_000_000 / last_digit).zero_pad(places)}"
}

// The frequency that someone would dial on reading or hearing this text, such as "437.805".
pub spec fn hertz_in(text: [u8]) -> Int? {
  (whole, some(fraction)) = text.cut('.') else return none
  last_digit = match fraction.size {
    3 => 1000
    4 => 100
    5 => 10
    6 => 1
    else => return none
  }

  (try whole.parse_digits(10)) * 1_000_000 + (try fraction.parse_digits(10)) * last_digit
}

pub spec fn is_on_step(text: [u8], step: Step) -> Bool {
  hertz_in(text) is some(hertz) and hertz % step == 0
}

// Reads megahertz as they're typed, such as 437.8 or 145,990.
pub fn read_megahertz(text: Str) -> Hertz? {
  plain = text.trim().replace(",", ".")
  (whole, fraction) = plain.cut('.')
  places = (fraction else "").pad_end(6, fill: '0')
  if places.size > 6 { return none }
  Hertz.of(try "{whole}{places}".parse_digits(10))
}
