// The time of day, in whole seconds since 1970.

// It's behind a port so that a test can make it leap, as it does when a laptop has slept.
pub port Watch {
  seconds() -> Int
}

pub data DeviceWatch {}

pub DeviceWatch is Watch {
  fn seconds(self) -> Int { Clock.now().ms() / 1000 }
}

pub var now = seconds_now()

pub fn seconds_now() -> Int { Watch.seconds() }

// This reads the clock afresh each second, so a late timer or a sleeping laptop can't leave it
// behind.
task keep_time {
  loop {
    await sleep(Duration.from_ms(1000 - Clock.now().ms() % 1000))
    @now = seconds_now()
  }
}
