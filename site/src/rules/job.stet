// The things that a volunteer wants to get done while the satellite is up.
import json { Json }

pub const shortest_seconds = 5
pub const longest_seconds = 1800

pub type Length = Int where shortest_seconds <= it <= longest_seconds

pub table Kind | verb: Str {
  listen       | "Listen"
  transmit     | "Transmit"
}

pub data Job {
  key id: Int,
  name: Text,
  kind: Kind,
  seconds: Length,
  is_done: Bool = false,
  // How many live passes have ended with this job still to do.
  times_carried: Int = 0,
  // The id of the job that has to be done before this one starts.
  waits_for: Int? = none,
  // Such a job is never done for good. Each pass's contact says whether it's been done there.
  is_every_pass: Bool = false,
  // When it was last done live, in seconds since 1970, on a pass before the logbook's latest.
  done_earlier: Int? = none,
} where not (is_every_pass and is_done)

pub Job is Json
