// A made-up pass whose every figure can be worked out by hand, for the other tests to share.
import ./direction { Direction }
import ./horizon { Horizon }
import ./job { Job }
import ./pass { Fix, Pass, Row }
import ./sky { Sky }
import ./waits

// A satellite flies due north in a straight line at 7 km/s, 400 km up and `east` km to the east.
// It's nearest at second 300. At 300 km to the east it's then 500 km away, and 53.1° up.
pub fn flyby_row(second: Int, east: F64 = 300.0) -> Row {
  north = 7.0 * F64(second - 300)
  Row {
    time: second,
    azimuth: east.atan2(north).to_degrees().floor_mod(360.0),
    elevation: F64(400).atan2(east.hypot(north)).to_degrees(),
    km: east.hypot(north).hypot(400.0),
  }
}

// Ten minutes of that flight.
pub fn flyby(east: F64 = 300.0) -> Pass {
  Pass.through(List.filled_by(11, minute => flyby_row(minute * 60, east: east)))
}

// The same ten minutes as the shortest of tables, with no dates.
pub const three_rows = "09:01:00 172 11 2159\n09:06:00 90 53 500\n09:11:00 8 11 2159"

// Ten minutes of sky that are hidden in just these spans of seconds, as in `[(0, 60), (290, 310)]`.
// The satellite is nearest at second 300, as in the flyby, but it keeps to an elevation of 30°. It
// crosses a degree of azimuth every two seconds, so a span begins on an odd second and ends on an
// even one, apart from the pass's own ends.
pub fn sky_hidden_in(spans: [(Int, Int)]) -> Sky {
  fixes = List.filled_by(601, second => Fix {
    direction: Direction { azimuth: second * 5, elevation: 300 },
    km: flyby_row(second).km,
    range_rate: 0,
  })

  var horizon = Horizon.flat()
  for (start, end) in spans { horizon.level((start + 1) / 2, (end - 1) / 2, 400) }
  Sky(Pass { start: 0, fixes }, horizon)
}

// Jobs of these lengths, whose ids count from 1. The first is for listening, the second for
// transmitting, and so on by turns.
pub fn jobs_of(lengths: [Int]) -> List<Job> {
  List.filled_by(lengths.size, index => Job {
    id: index + 1,
    name: "Job {index + 1}",
    kind: if index % 2 == 0 { :listen } else { :transmit },
    seconds: lengths[index],
  })
}

// Up to six trees, and up to eight jobs of up to four minutes, from generated numbers.
pub fn any_sky(trees: [(u8, u8)]) -> Sky {
  spans = trees[..min(trees.size, 6)].map(((at, width)) => {
    start = Int(at) * 74 % 600 + 1
    (start, start + Int(width) % 50 * 2 + 3)
  })

  sky_hidden_in(spans)
}

pub fn any_jobs(lengths: [u8]) -> List<Job> {
  jobs_of(lengths[..min(lengths.size, 8)].map(length => 5 + Int(length) * 37 % 236))
}

// Makes each of these jobs wait, as in `[(2, 1)]` for the second to wait for the first.
pub fn with_waits(take jobs: List<Job>, links: [(Int, Int)]) -> List<Job> {
  for (id, awaited) in links { jobs[id - 1].waits_for = awaited }
  jobs
}

// Up to eight jobs, with whichever of these waits don't form a ring.
pub fn any_waiting_jobs(lengths: [u8], links: [(u8, u8)]) -> List<Job> {
  var jobs = any_jobs(lengths)
  if jobs.is_empty() { return jobs }
  for (a, b) in links {
    changed = with_waits(jobs, [(1 + Int(a) % jobs.size, 1 + Int(b) % jobs.size)])
    if waits.are_sound(changed) { jobs = changed }
  }

  jobs
}
