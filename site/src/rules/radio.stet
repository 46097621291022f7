// Tuning to follow the Doppler shift.
import json { Json }
import ./pass { Pass, RangeRate }

const light_meters_a_second = 299_792_458

// Nobody can turn a dial, and do a job too, if they're called on more often than this.
pub const seconds_between_tunings = 10

// The signal has to drift this far past the midpoint between two steps before a new one is called.
// Otherwise a table's rounding could send the dial back and forth.
pub const slack_hertz = 100

pub type Hertz = Int where 1_000_000 <= it <= 30_000_000_000
pub type Step = Int where 1 <= it <= 100_000

// The frequencies are the satellite's own, as they'd be if it stood still.
pub data Radio { downlink: Hertz, uplink: Hertz, step: Step }
pub Radio is Json

// A call to set both dials, in hertz, at this second of the pass.
pub data Tuning { second: Size, downlink: Int, uplink: Int }

// Where the satellite's signal arrives. It's high while the satellite approaches.
pub fn Radio.heard_at(self, rate: RangeRate) -> Int {
  claim if rate < 0 { result >= @downlink } else { result <= @downlink }

  @downlink - @downlink * rate / light_meters_a_second
}

// Where to send so that the satellite hears its own frequency. The shift runs the other way.
pub fn Radio.sent_at(self, rate: RangeRate) -> Int {
  claim if rate < 0 { result <= @uplink } else { result >= @uplink }

  @uplink + @uplink * rate / (light_meters_a_second - rate)
}

fn nearest_step(hertz: Int, step: Step) -> Int {
  claim result % step == 0
  claim 2 * (result - hertz).abs() <= step

  (hertz + step / 2).floor_div(step) * step
}

// The first call is at second 0, so the radio can be set before the satellite rises.
pub fn Radio.tunings(self, pass: Pass) -> List<Tuning> {
  claim result.size > 0 and result[0].second == 0
  claim every call in result { call.downlink % @step == 0 and call.uplink % @step == 0 }

  // Rounding never costs more than it has to.
  claim every call in result {
    call.second < pass.fixes.size
      and 2 * (call.downlink - @heard_at(pass.fixes[call.second].range_rate)).abs() <= @step
      and 2 * (call.uplink - @sent_at(pass.fixes[call.second].range_rate)).abs() <= @step
  }

  var calls: List<Tuning> = [@tuning_at(pass, 0)]
  for second in 1..pass.seconds() {
    last = calls[calls.size - 1]
    is_due = second - last.second >= seconds_between_tunings
    if is_due and @has_drifted(last, pass.fixes[second].range_rate) {
      calls.push(@tuning_at(pass, second))
    }
  }

  calls
}

fn Radio.tuning_at(self, pass: Pass, second: Size) -> Tuning {
  rate = pass.fixes[second].range_rate
  Tuning {
    second,
    downlink: nearest_step(@heard_at(rate), @step),
    uplink: nearest_step(@sent_at(rate), @step),
  }
}

fn Radio.has_drifted(self, call: Tuning, rate: RangeRate) -> Bool {
  drift = max((@heard_at(rate) - call.downlink).abs(), (@sent_at(rate) - call.uplink).abs())
  drift > @step / 2 + slack_hertz
}

// Writes a frequency in megahertz, with the places that the step needs. It never drops a digit that
// isn't zero, so what's shown is exactly what was called.
pub fn megahertz(hertz: Int, step: Int = 1000) -> Text {
  var places = 6
  while places > 3
      and hertz % Int(10).pow(7 - places) == 0
      and step % Int(10).pow(7 - places) == 0 {
    places -= 1
  }

  "{hertz / 1_000_000}.{(hertz % 1_000_000).zero_pad(6)[..places]}"
}

// Reads megahertz as they're typed, such as 437.8 or 145,990.
pub fn read_megahertz(text: Str) -> Hertz? {
  plain = text.trim().replace(",", ".")
  (whole, fraction) = plain.cut('.')
  places = (fraction else "").pad_end(6, fill: '0')
  if places.size > 6 { return none }
  Hertz.of(try "{whole}{places}".parse_digits(10))
}
