// The whole sky unrolled, with the drawn horizon and the satellite's track across it.
import icons { Icon }
import ../rules/direction { Direction }
import ../rules/job { Job }
import ../rules/panorama { Panorama }
import ../rules/pass { Pass }
import ../rules/sky { Sky }
import ../session
import ../sketch
import ./sketch_tools { Canvas, SketchTools }

pub view SkyView(sky: Sky) {
  live frame = Panorama.facing(sky.pass)

  <section class="sky" aria-label="Sky">
    <div class="picture">
      <svg
        id="panorama"
        viewBox="0 0 360 90"
        preserveAspectRatio="none"
        role="img"
        aria-label="The satellite's track over your horizon"
      >
        <Backdrop/>
        <path class="skyline" d={@frame.skyline(sky.horizon)}/>
        <path class="track" d={@frame.track(sky.pass, 0, sky.pass.seconds())}/>
        for stretch in sky.stretches key stretch.start {
          <path class="track clear" d={@frame.track(sky.pass, stretch.start, stretch.end)}/>
        }
        for booking in session.bookings key booking.job.id {
          <JobTrack
            frame={@frame}
            pass={sky.pass}
            job={booking.job}
            start={booking.start}
            end={booking.end}
          />
        }
      </svg>
      <Satellite frame={@frame} sky={sky} now={session.now}/>
      for height in [30, 60] {
        <span class="height" style.bottom="{F64(height) / 0.9}%">"{height}°"</span>
      }
      if sketch.is_open {
        <Canvas frame={@frame}/>
      } else {
        <button id="sketch" class="small sketch" on.click={sketch.open()}>
          <Icon name={icons.pencil}/>"Sketch your horizon"
        </button>
      }
    </div>
    <Compass frame={@frame}/>
    if sketch.is_open { <SketchTools/> }
  </section>
}

// This is a view of its own so that its path isn't worked out again each second.
view JobTrack(frame: Panorama, pass: Pass, job: Job, start: Int, end: Int) {
  <path class="job-track {job.kind.name}" d={frame.track(pass, start, end)}/>
}

view Satellite(frame: Panorama, sky: Sky, now: Int) {
  direction = sky.pass.fix_at(now).direction

  <span
    class="satellite"
    class.unseen={not sky.is_clear(now)}
    style.left="{(frame.x(direction) / 3.6).round_to(2)}%"
    style.top="{(panorama.y(direction.elevation) / 0.9).round_to(2)}%"
  >
    <Icon name={icons.satellite}/>
  </span>
}

view Backdrop() {
  // Stepping by numbers that share no factor with the picture's size scatters the stars.
  for star in 1..70 {
    <path
      class="star"
      class.bright={star % 7 == 0}
      d="M{star * star * 37 % 359} {star * 29 % 71}h0"
    />
  }
  <path
    class="grid"
    d="M0 30H360M0 60H360M45 0V90M90 0V90M135 0V90M180 0V90M225 0V90M270 0V90M315 0V90"
  />
}

view Compass(frame: Panorama) {
  <div class="compass" aria-hidden="true">
    for column in 45..360 by 45 {
      azimuth = (frame.left + column) % 360
      <span style.left="{F64(column) / 3.6}%">
        <b>{Direction.of_degrees(F64(azimuth), 0.0).compass_point()}</b>
        <small class="wide-only">" {azimuth}°"</small>
      </span>
    }
  </div>
}
