// The cards that call antenna moves and tuning steps.
import icons { Icon }
import ../rules/direction { Direction, degrees }
import ../rules/panorama
import ../rules/radio { megahertz }
import ../rules/wording { span, whole_degrees }
import ../session
import ../station
import ./doppler_curve { DopplerCurve }

// A card stays lit this long after a call, to catch the eye, but not past the end of the pass.
const lit_seconds = 4

fn is_fresh(called_at: Size) -> Bool {
  called_at > 0 and session.now - called_at < lit_seconds and session.prompt != :over
}

pub view AntennaCard() {
  move = session.moves[session.move_index]
  is_called = is_fresh(move.second)

  <section class="panel instrument antenna" class.called={is_called} aria-label="Antenna">
    <h2>
      <Icon name={icons.antenna}/>if is_called { "Move the antenna" } else { "Antenna" }
    </h2>
    <div class="face">
      <dl>
        <dt>"Azimuth"</dt>
        <dd>"{whole_degrees(move.aim.azimuth)}°" <small>" {move.aim.compass_point()}"</small></dd>
        <dt>"Elevation"</dt>
        <dd>"{whole_degrees(move.aim.elevation)}°"</dd>
      </dl>
      <Rose aim={move.aim} satellite={session.sky.pass.fix_at(session.now).direction}/>
    </div>
    <p class="next">
      if session.moves.get(session.move_index + 1) is some(next) {
        "In {span(next.second - session.now)}: {wording.aim(next.aim)}"
      } else {
        "No more moves"
      }
    </p>
  </section>
}

// The sky from above, with north at the top and the zenith in the middle.
view Rose(aim: Direction, satellite: Direction) {
  (aim_x, aim_y) = on_rose(aim)
  (x, y) = on_rose(satellite)

  <svg class="rose" viewBox="-118 -118 236 236" aria-hidden="true">
    <circle class="rim" r="90"/>
    <circle r="60"/>
    <circle r="30"/>
    <text y="-105">"N"</text>
    <text x="106">"E"</text>
    <text y="107">"S"</text>
    <text x="-106">"W"</text>
    <line x2={aim_x} y2={aim_y}/>
    <circle class="beam" cx={aim_x} cy={aim_y} r={station.equipment.tolerance + 4}/>
    <circle class="dot" cx={x} cy={y} r="5"/>
  </svg>
}

fn on_rose(direction: Direction) -> (F64, F64) {
  radius = panorama.y(direction.elevation)
  angle = degrees(direction.azimuth).to_radians()
  ((radius * angle.sin()).round_to(1), (-radius * angle.cos()).round_to(1))
}

pub view RadioCard() {
  tuning = session.tunings[session.tuning_index]
  before = session.tunings[max(session.tuning_index - 1, 0)]
  is_called = is_fresh(tuning.second)

  <section class="panel instrument radio" class.called={is_called} aria-label="Radio">
    <h2>
      <Icon name={icons.radio}/>if is_called { "Tune the radio" } else { "Radio" }
    </h2>
    <div class="face">
      <dl>
        <Dial
          label="Downlink"
          hertz={tuning.downlink}
          was={if is_called { before.downlink } else { none }}
        />
        <Dial
          label="Uplink"
          hertz={tuning.uplink}
          was={if is_called { before.uplink } else { none }}
        />
      </dl>
      <DopplerCurve
        pass={session.sky.pass}
        radio={station.equipment.radio}
        tunings={session.tunings}
        now={session.now}
      />
    </div>
    <p class="next">
      if session.tunings.get(session.tuning_index + 1) is some(next) {
        "Next step in {span(next.second - session.now)}"
      } else {
        "No more steps"
      }
    </p>
  </section>
}

view Dial(label: Str, hertz: Int, was: Int?) {
  step = station.equipment.radio.step
  clicks = (hertz - (was else hertz)) / step

  <dt>
    {label}
    if clicks != 0 {
      <b class="clicks">
        " {if clicks > 0 { "up" } else { "down" }} {clicks.abs().with_noun("step", "steps")}"
      </b>
    }
  </dt>
  <dd>{megahertz(hertz, step: step)}<small>" MHz"</small></dd>
}
