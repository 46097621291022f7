// Starting a job by hand, through the whole page.
import test_tabs { BrowserTab, css, open_tab, wait }
import ./helpers {
  JobForm, QuickSpeaker, beacon, calls, fates, live_at, names, open_with, photo, prompt_of,
  reopen_at, reply, request, seek, set_horizon, wait_until, wake,
}
import ./speaker { Speaker }

with test_tabs

// Request is planned at second 250, and Photo at 290.
fn open_at(second: Int) -> BrowserTab { live_at(open_with([request, photo]), second) }

const as_planned: List<Text> = ["Pass 1, at 09:05:10", "Pass 1, at 09:05:50"]

fn start_in_list(tab: BrowserTab, name: Str) {
  tab.click(css(".job [aria-label='Start now: {name}']"))
}

fn button_count(tab: BrowserTab) -> Int { tab.count(css("button", text: "Start now")) }

test "a job starts from the list, and the others are planned again after it" {
  set_time_limit(3m)
  tab = open_at(100)
  expect fates(tab) == as_planned
  start_in_list(tab, "Photo")
  wait_until(101)
  expect prompt_of(tab) == ["Listen now", "Photo", "1:00 left"]
  expect names(tab) == ["Request", "Photo"] and fates(tab) == ["Pass 1, at 09:05:43", "Now"]
  expect calls(tab) == ["09:02:40 Listen Photo, for 1:01", "09:05:43 Transmit Request, for 0:35"]
  expect tab.texts(css(".bar")) == ["Photo", "Request"]
  expect tab.texts(css(".bar[data-standing=running]")) == ["Photo"]
  wait_until(150)
  tab.click("Done")
  wait_until(283)
  expect prompt_of(tab) == ["Transmit now", "Request", "0:35 left"]
  tab.click("Done")
  for second in 290..600 by 10 {
    wait_until(second)
    expect prompt_of(tab) == ["In view", "No more jobs on this pass", "Nothing is carried over."]
  }
}

test "an every-pass job that's started by hand is done for that pass alone" {
  set_time_limit(2m)
  tab = live_at(open_with([beacon]), 100)
  start_in_list(tab, "Beacon")
  wait_until(130)
  tab.click("Done")
  expect tab.is_checked("Beacon is done") and button_count(tab) == 0
  expect tab.texts(css(".last-done")) == ["Last done Mar 1, 09:03"]
  wait_until(270)
  expect prompt_of(tab)[0] == "In view" and fates(tab) == ["Pass 2, at 10:45:30"]
}

test "a job that's planned for a later pass starts, and the one that it crowds out is carried" {
  set_time_limit(2m)
  setup = open_with([request, photo])

  // That leaves 74 seconds, from second 263.
  set_horizon(setup, 0, 360, 45)
  tab = reopen_at(setup, 265)
  tab.click("Go live")
  expect fates(tab) == ["Pass 1, at 09:05:43", "Carried to pass 2, at 10:45:26"]
  start_in_list(tab, "Photo")
  expect fates(tab) == ["Carried to pass 2, at 10:45:43", "Now"]
}

fn expect_refused(tab: BrowserTab, name: Str, why: Str) {
  before = (prompt_of(tab), fates(tab), tab.stored(:local, "logbook"))
  start_in_list(tab, name)
  expect tab.is_visible(why)
  expect (prompt_of(tab), fates(tab), tab.stored(:local, "logbook")) == before
}

test "a press that starts nothing changes nothing, and the page says why" {
  set_time_limit(2m)
  setup = open_with([request, reply, photo])

  // The satellite is behind this mast from second 368 to 375.
  set_horizon(setup, 30, 31, 80)
  tab = live_at(setup, 360)
  expect_refused(tab, "Request", "There isn't enough clear sky left for “Request”.")
  wait_until(370)
  expect_refused(tab, "Request", "The satellite is behind your horizon.")
  wait_until(380)
  expect_refused(tab, "Photo", "“Request” is still running.")
  tab.click("Carry over")
  expect_refused(tab, "Request", "“Request” has had its turn on this pass.")
  expect_refused(tab, "Reply", "“Request” has to be done first.")
  tab.click("Request is done")
  start_in_list(tab, "Reply")
  expect prompt_of(tab) == ["Listen now", "Reply", "1:01 left"]
}

test "while the satellite is hidden, a job that waits is refused for its wait" {
  set_time_limit(2m)
  setup = open_with([request, reply])
  set_horizon(setup, 80, 99, 90)
  tab = live_at(setup, 295)
  expect_refused(tab, "Reply", "“Request” has to be done first.")
  expect_refused(tab, "Request", "The satellite is behind your horizon.")
}

test "when two tabs each start a job in the same second, the first runs in both" {
  set_time_limit(2m)
  tab = open_at(100)
  other = open_tab("/")
  other.click("Go live")
  start_in_list(tab, "Photo")
  start_in_list(other, "Request")
  expect other.is_visible("“Photo” is still running.")
  wait_until(102)
  for it in [tab, other] { expect prompt_of(it) == ["Listen now", "Photo", "0:59 left"] }
}

test "a browser that can't save still starts the job" {
  set_time_limit(2m)
  tab = open_at(100)
  tab.set_storage_full(true)
  start_in_list(tab, "Photo")
  wait_until(102)
  start_in_list(tab, "Request")
  expect prompt_of(tab) == ["Listen now", "Photo", "0:59 left"]
}

test "no job can be started before a pass, in a rehearsal, or after the pass" {
  set_time_limit(2m)
  tab = open_at(-30)
  expect_no_start(tab)
  expect fates(tab) == as_planned

  during = live_at(tab, 100)
  expect button_count(during) == 3
  during.click("Rehearse")
  seek(during, 100)
  expect_no_start(during)
  expect prompt_of(during)[0] == "Stand by" and fates(during) == as_planned
  during.click("Go live")
  wait_until(102)
  expect fates(during) == as_planned

  expect_no_start(live_at(during, 600))
}

fn expect_no_start(tab: BrowserTab) {
  before = (tab.screen(), tab.stored(:local, "logbook"))
  tab.press("n")
  expect button_count(tab) == 0 and (tab.screen(), tab.stored(:local, "logbook")) == before
}

test "N starts the card's job, which is called aloud, outlasts a reload and can be carried over"
    with Speaker = QuickSpeaker {} {
  set_time_limit(2m)
  tab = open_at(99)
  tab.click("Voice")
  wait_until(100)
  tab.press("n")
  wait_until(101)
  expect prompt_of(tab) == ["Transmit now", "Request", "0:34 left"]
  expect Speaker.say.calls.count(call => call.args.words == "Transmit now. Request.") == 1
  expect fates(tab) == ["Now", "Pass 1, at 09:05:30"]
  wait_until(110)
  tab.reload()
  expect prompt_of(tab) == ["Transmit now", "Request", "0:25 left"]
  wait_until(120)
  tab.click("Carry over")
  expect fates(tab) == ["Carried to pass 2, at 10:45:43", "Pass 1, at 09:05:30"]
}

test "the card's button doesn't wait out the five seconds between jobs" {
  set_time_limit(2m)
  tab = open_at(250)
  wait_until(285)
  tab.click("Done")
  wait_until(286)
  tab.click(css(".prompt button", text: "Start now"))
  wait_until(287)
  expect prompt_of(tab) == ["Listen now", "Photo", "1:00 left"]
}

test "neither N nor a button interrupts a running job" {
  set_time_limit(2m)
  tab = open_at(250)
  wait_until(260)
  if each(true, false) { tab.press("n") } else { start_in_list(tab, "Photo") }
  wait_until(261)
  expect tab.is_visible("“Request” is still running.")
  expect prompt_of(tab) == ["Transmit now", "Request", "0:24 left"]
  expect fates(tab) == ["Now", "Pass 1, at 09:05:50"]
}

test "N says why when the card names no job" {
  set_time_limit(2m)
  setup = open_with([request])
  set_horizon(setup, 30, 31, 80)
  tab = live_at(setup, 370)
  tab.press("n")
  expect tab.is_visible("The satellite is behind your horizon.")
  tab.click("Request is done")
  wait_until(380)
  tab.press("n")
  expect tab.is_visible("No more jobs are planned on this pass.")
}

test "the buttons fit a phone, and a double press neither ends a job nor starts the next" {
  set_time_limit(2m)
  (width, name) = (each(320, 390, 1280), each("Photo", "W".repeat(60)))
  tab = live_at(open_with([request, JobForm { ..photo, name }, wake]), 100)
  tab.resize(width, 800)
  for (job, ending) in [("Request", "Carry over"), (name, "Done"), ("Wake", "Done")] {
    for part in ["html", ".prompt", ".jobs"] { expect not tab.overflows_horizontally(css(part)) }
    button = tab.bounding_box(css(".headline button"))
    tab.double_click(css(".headline button"))
    expect prompt_of(tab)[1] == job and tab.bounding_box(ending).y >= button.y + button.height
    wait(1s)
    tab.double_click(ending)
    expect not fates(tab).has("Now")
    wait(2s)
  }
}

test "two jobs of one name that start and end in the same second are both on the cue sheet" {
  set_time_limit(2m)
  tab = live_at(open_with([photo, photo]), 100)
  for key in ["n", "d", "n", "d"] { tab.press(key) }
  expect calls(tab, topics: ["Record"]) == List.filled(2, Text("09:02:40 Record Photo: done"))
}
