import test_tabs { BrowserTab, css, open_tab }
import ../helpers {
  calls, command, live_at, open_with, seek, set_equipment, set_horizon, status, wait_until,
}

with test_tabs

test "the sheet lists the pass's calls in order of time" {
  tab = open_with([status, command])
  set_equipment(tab, 12_500)
  set_horizon(tab, 0, 360, 30)

  // The flyby is above 30° within 624.5 km of its nearest point, which is 89.2 seconds. At 89
  // seconds it's at 30.0° to the nearest tenth, and touching the horizon counts as hidden.
  expect calls(tab, topics: ["Horizon", "Listen", "Transmit"]) == [
    "09:04:32 Horizon In view for 2:56",
    "09:05:10 Listen Status, for 1:00",
    "09:06:15 Transmit Command, for 0:36",
    "09:07:28 Horizon Hidden. Don't transmit",
  ]
  expect calls(tab, topics: ["Antenna"])[0] == "09:01:00 Antenna 160° S, up 25°"

  // The downlink's shift falls to 6150 Hz at 4211 m/s, which is 53.8 seconds before the peak.
  expect calls(tab, topics: ["Radio"])[..2] == [
    "09:01:00 Radio Downlink 437.8125, uplink 145.9875",
    "09:05:07 Radio Downlink 437.8000, uplink 145.9875",
  ]
}

test "a job that has had its turn becomes a record" {
  set_time_limit(2m)
  tab = live_at(open_with([status, command]), 250)
  wait_until(310)
  tab.click("Done")
  wait_until(320)
  tab.click("Carry over")
  expect calls(tab, topics: ["Record", "Listen", "Transmit"])
    == ["09:05:10 Record Status: done", "09:06:15 Record Command: unfinished"]
}

test "a sheet that's printed after a rehearsal still calls the jobs" {
  tab = open_with([status, command])
  seek(tab, 600)
  expect calls(tab, topics: ["Record", "Listen", "Transmit"])
    == ["09:05:10 Listen Status, for 1:00", "09:06:15 Transmit Command, for 0:36"]
}

type Pretending = seek(u8) | press_done | press_carry_over | skip | next_pass
type Pretendings = List<Pretending> where it.size <= 6

test "nothing that's done in a rehearsal changes either pass's sheet" (steps: Pretendings) {
  set_time_limit(2m)
  tab = open_with([status, command])
  plans: List<List<Text>> = [
    ["09:05:10 Listen Status, for 1:00", "09:06:15 Transmit Command, for 0:36"],
    [],
  ]
  var shown = 0
  seek(tab, 260)
  for step in steps {
    match step {
      :seek(second) => seek(tab, 240 + Int(second))
      :press_done => tab.press("d")
      :press_carry_over => tab.press("c")
      :skip => tab.press("s")
      :next_pass => {
        shown = 1 - shown
        tab.click("Pass {shown + 1}")
      }
    }

    expect calls(tab, topics: ["Record", "Listen", "Transmit"]) == plans[shown]
  }
}

test "a later pass's sheet has its own jobs" {
  tab = open_with([status, command])
  set_horizon(tab, 0, 360, 45)
  expect calls(tab, topics: ["Record", "Listen", "Transmit"])
    == ["09:05:27 Listen Status, for 1:00"]
  tab.click("Pass 2")
  expect calls(tab, topics: ["Record", "Listen", "Transmit"])
    == ["10:45:42 Transmit Command, for 0:36"]
}

test "a tree that's drawn ahead of a running job shortens its line" {
  set_time_limit(2m)
  tab = live_at(open_with([command]), 320)
  expect calls(tab, topics: ["Transmit"]) == ["09:06:20 Transmit Command, for 0:36"]

  // The satellite reaches the tree in second 342.
  set_horizon(tab, 0, 44, 80)
  expect calls(tab, topics: ["Transmit", "Horizon"])[1..]
    == ["09:06:20 Transmit Command, for 0:22", "09:06:42 Horizon Hidden. Don't transmit"]
}
