// A small picture of the downlink through the pass: the true shift, and the steps that follow it.
import ../rules/pass { Pass }
import ../rules/radio { Radio, Tuning }

// The picture is 100 wide and 100 high, and spans this much speed on each side of standing still.
const widest_meters_a_second = 9000

pub view DopplerCurve(pass: Pass, radio: Radio, tunings: List<Tuning>, now: Int) {
  live curve = true_shift(pass, radio)
  live steps = staircase(pass, radio, tunings)

  <svg class="doppler wide-only" viewBox="-4 0 108 100" aria-hidden="true">
    <path class="curve" d={@curve}/>
    <path class="steps" d={@steps}/>
    <circle
      cx={x(pass, max(now, 0))}
      cy={y(radio, radio.heard_at(pass.fix_at(now).range_rate))}
      r="3.5"
    />
  </svg>
}

fn x(pass: Pass, second: Int) -> F64 { (100.0 * F64(second) / F64(pass.seconds())).round_to(1) }

fn y(radio: Radio, hertz: Int) -> F64 {
  widest = radio.heard_at(-widest_meters_a_second) - radio.downlink
  (50.0 - 50.0 * F64(hertz - radio.downlink) / F64(widest)).round_to(1)
}

fn true_shift(pass: Pass, radio: Radio) -> Text {
  points = List.filled_by(pass.fixes.size, second => {
    "{x(pass, second)} {y(radio, radio.heard_at(pass.fixes[second].range_rate))}"
  })

  "M{points.join("L")}"
}

fn staircase(pass: Pass, radio: Radio, tunings: [Tuning]) -> Text {
  stairs = tunings.map(tuning => "H{x(pass, tuning.second)}V{y(radio, tuning.downlink)}")
  "M0 {y(radio, tunings[0].downlink)}{stairs[1..].join("")}H100"
}
