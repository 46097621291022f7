import test_tabs { BrowserTab, css, wait }
import ../helpers { command, fates, open_with, percent_of, seek, set_horizon, status }

with test_tabs

fn time_shown(tab: BrowserTab) -> Text { tab.texts(css(".clock b"))[0] }

test "the jobs, the clear stretch and the satellite are drawn where they belong" {
  tab = open_with([status, command])
  for (kind, left, width) in [("listen", 41.67, 10.0), ("transmit", 52.5, 6.0)] {
    bar = css(".bar.{kind}")
    expect percent_of(tab, bar, "left") == left and percent_of(tab, bar, "width") == width
  }

  // At second 250 the satellite is at azimuth 139.4° and elevation 40.9°.
  expect (tab.attribute(css(".job-track.listen"), "d") else "").starts_with("M229.4 49.1L")
  seek(tab, 250)
  expect percent_of(tab, css(".satellite"), "left") == 63.72
  expect percent_of(tab, css(".satellite"), "top") == 54.56
  expect percent_of(tab, css(".playhead"), "left") == 41.67

  // At second 263 it's 563.1 km away, which is 1.03 dB weaker than at its nearest.
  set_horizon(tab, 0, 360, 45)
  expect tab.attribute(css("rect.clear"), "x") == "263"
  expect tab.attribute(css("rect.clear"), "width") == "74"
  expect (tab.attribute(css(".signal"), "d") else "").starts_with("M263 100L263 5.2L")
  expect tab.count(css(".satellite.unseen")) == 1
}

test "a rehearsal plays at the chosen speed, and pauses" {
  tab = open_with([status, command])
  expect time_shown(tab) == "09:00:55"
  tab.click("Play")
  wait(2100ms)
  expect time_shown(tab) == "09:01:05"
  tab.click("1×")
  wait(3100ms)
  tab.click("Pause")
  wait(5s)
  expect time_shown(tab) == "09:01:08"
}

test "skipping goes from job to job, and playing stops at the end" {
  tab = open_with([status, command])
  for expected in ["09:05:05", "09:06:10", "09:11:00", "09:11:00"] {
    tab.click("Skip ahead")
    expect time_shown(tab) == expected
  }

  seek(tab, 598)
  tab.click("Play")
  wait(3s)
  expect time_shown(tab) == "09:11:00"
  tab.click("Play")
  expect time_shown(tab) == "09:00:55"
}

test "a rehearsal leaves the real jobs to do" {
  tab = open_with([status, command])
  seek(tab, 320)
  expect fates(tab) == ["Rehearsed on pass 1", "Now"]
  tab.reload()
  expect fates(tab) == ["Pass 1, at 09:05:10", "Pass 1, at 09:06:15"]
}
