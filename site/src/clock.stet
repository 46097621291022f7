// The time of day, in whole seconds since 1970.

pub var now = seconds_now()

pub fn seconds_now() -> Int { Clock.now().ms() / 1000 }

// Each tick reads the clock afresh, so a late timer or a sleeping laptop can't leave it behind.
task tick {
  loop {
    await sleep(Duration.from_ms(1000 - Clock.now().ms() % 1000))
    @now = seconds_now()
  }
}
