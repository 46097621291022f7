// Times and angles as the page writes them.
import time
import ./direction { Direction }
import ./pass { Pass }

// A length of time, such as 4:05 or 1:35:00.
pub fn span(seconds: Int) -> Text {
  // The cue sheet gives a job's length in this way, and no job lasts an hour.
  claim every minutes in 0..60 {
    every rest in 0..60 {
      if seconds == 60 * minutes + rest { result == "{minutes}:{rest.zero_pad(2)}" }
    }
  }

  (hours, minutes, rest) = (seconds / 3600, seconds / 60 % 60, (seconds % 60).zero_pad(2))
  if hours > 0 { "{hours}:{minutes.zero_pad(2)}:{rest}" } else { "{minutes}:{rest}" }
}

// The time of day in UTC, from seconds since 1970.
pub fn clock_time(at: Int) -> Text { "{hour_and_minute(at)}:{at.floor_mod(60).zero_pad(2)}" }

pub fn hour_and_minute(at: Int) -> Text {
  minutes = at.floor_div(60).floor_mod(1440)
  "{(minutes / 60).zero_pad(2)}:{(minutes % 60).zero_pad(2)}"
}

// Such as "Mar 1, 09:14", in UTC.
pub fn day_and_time(at: Int) -> Text {
  date = time.date(Moment.from_ms(at * 1000))
  "{time.month_names[date.month - 1].first_bytes(3)} {date.day}, {hour_and_minute(at)}"
}

pub fn whole_degrees(tenths: Int) -> Int { (tenths + 5).floor_div(10) }

// Such as "215° SW, up 30°".
pub fn aim(direction: Direction) -> Text {
  "{whole_degrees(direction.azimuth) % 360}° {direction.compass_point()}, up {whole_degrees(direction.elevation)}°"
}

// Such as "S to NE, up to 55°".
pub fn route(pass: Pass) -> Text {
  (first, last) = (pass.fix_at(0).direction, pass.fix_at(pass.seconds()).direction)
  "{first.compass_point()} to {last.compass_point()}, up to {whole_degrees(pass.peak().elevation)}°"
}

expect [span(0), span(65), span(3599), span(5700)] == ["0:00", "1:05", "59:59", "1:35:00"]
expect clock_time(1_803_892_447) == "09:14:07" and day_and_time(1_803_892_447) == "Mar 1, 09:14"
