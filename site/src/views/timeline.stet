// The pass from left to right: how strong the signal is, when the trees hide it, and the jobs.
import icons { Icon }
import ../rules/agenda { Booking }
import ../rules/pass { Pass }
import ../rules/sky { Sky }
import ../rules/wording
import ../clock
import ../on_air
import ../player
import ../session

pub view Timeline(sky: Sky) {
  live length = sky.pass.seconds()
  live time = if on_air.is_live { clock.now } else { sky.pass.start + session.now }

  <section class="panel timeline" aria-label="Timeline">
    <header>
      if on_air.is_live {
        <p class="status success">"Following the clock"</p>
      } else {
        <Transport/>
      }
      <p class="clock"><b>{wording.clock_time(@time)}</b>" UTC"</p>
    </header>
    <div class="strip">
      <svg viewBox="0 0 {@length} 100" preserveAspectRatio="none" aria-hidden="true">
        for stretch in sky.stretches key stretch.start {
          <rect class="clear" x={stretch.start} width={stretch.end - stretch.start} height="100"/>
          <path class="signal" d={signal_curve(sky.pass, stretch.start, stretch.end)}/>
        }
      </svg>
      for booking in session.bookings key booking.job.id {
        <Bar booking={booking} length={@length}/>
      }
      <span class="playhead" style.left="{percent(max(session.now, 0), @length)}%"></span>
      if not on_air.is_live {
        <input
          type="range"
          aria-label="Seconds into the pass"
          min="0"
          max={@length}
          key={@length}
          value={max(session.now, 0)}
          on.input={player.seek(value)}
        />
      }
    </div>
    <footer>
      <span>"Rises {wording.clock_time(sky.pass.start)}"</span>
      <span class="legend wide-only">
        <i class="listen">"Listen"</i>
        <i class="transmit">"Transmit"</i>
        <i class="strength">"Signal strength"</i>
        <i class="blocked">"Behind your horizon"</i>
      </span>
      <span>"Sets {wording.clock_time(sky.pass.end())}"</span>
    </footer>
  </section>
}

fn percent(seconds: Int, length: Int) -> F64 { (100.0 * F64(seconds) / F64(length)).round_to(2) }

// The curve is in decibels, with 20 of them from the top of the strip to the bottom.
fn signal_curve(pass: Pass, from: Size, to: Size) -> Text {
  nearest = pass.fixes.map(fix => fix.km).min() else return ""
  var path = "M{from} 100"
  for second in from..=to {
    decibels_down = 20.0 * (pass.fixes[second].km / nearest).log10()
    path.add("L{second} {min(5.0 * decibels_down, 100.0).to_fixed(1)}")
  }

  path + "V100Z"
}

view Bar(booking: Booking, length: Int) {
  <span
    class="bar {booking.job.kind.name}"
    data-standing={booking.standing}
    style.left="{percent(booking.start, length)}%"
    style.width="{percent(booking.end - booking.start, length)}%"
  >
    <span>{booking.job.name}</span>
  </span>
}

view Transport() {
  <div class="row">
    <button class="play" on.click={player.play_or_pause()}>
      if player.is_playing {
        <Icon name={icons.pause}/>"Pause"
      } else {
        <Icon name={icons.play}/>"Play"
      }
    </button>
    <button class="ghost" aria-label="Skip ahead" on.click={player.skip_ahead()}>
      <Icon name={icons.skip_forward}/><span class="wide-only">"Skip ahead"</span>
    </button>
    <div class="segmented" role="group" aria-label="Speed">
      for speed in player.speeds {
        <button aria-pressed={speed == player.speed} on.click={player.set_speed(speed)}>
          "{speed}×"
        </button>
      }
    </div>
  </div>
}
