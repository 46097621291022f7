import test_tabs { BrowserTab, css, open_tab, wait }
import ./helpers {
  calls, command, fates, live_at, names, open_with, paste_table, percent_of, photo, prompt_of,
  reopen_at, set_equipment, set_horizon, status, wait_until,
}

with test_tabs

fn open_live() -> BrowserTab {
  tab = open_with([status, command])
  tab.click("Go live")
  tab
}

// Goes live late, with only the transmitting job, so that it starts at this second.
fn open_command_at(second: Int) -> BrowserTab {
  tab = live_at(open_with([command]), second)
  expect prompt_of(tab) == ["Transmit now", "Command", "0:36 left"]
  tab
}

test "a live pass prompts each job on time, and carries over the one that's unfinished" {
  set_time_limit(2m)
  tab = open_live()
  wait_until(-30)
  expect prompt_of(tab)[1] == "Rises in 0:30" and tab.texts(css(".clock b")) == ["09:00:30"]
  wait_until(250)
  expect prompt_of(tab) == ["Listen now", "Status", "1:00 left"]
  wait_until(325)
  expect prompt_of(tab) == ["Listen now", "Status", "0:15 over"]
  tab.click("Done")
  expect prompt_of(tab) == ["Stand by", "Next job in 0:05", "Command, for 0:36."]
  wait_until(595)
  expect prompt_of(tab)[0] == "Transmit now" and tab.texts(css(".closing")) == ["Hidden in 0:05"]
  wait_until(600)
  expect prompt_of(tab) == ["Pass over", "1 job done", "Carried over: Command."]
  expect tab.texts(css(".aside")) == ["The next pass is in 1:30:00"]
  expect tab.texts(css(".fate, .waited"))
    == ["Done", "Carried to pass 2, at 10:45:42", "Left over from 1 pass"]
  wait_until(720)
  expect prompt_of(tab)[1] == "Rises in 1:28:00"
  later = live_at(tab, 6281)
  wait_until(6282)
  expect prompt_of(later) == ["Transmit now", "Command", "0:36 left"]
}

test "transmitting stops on the second that the trees begin, and the job can still be ticked off" {
  set_time_limit(2m)
  tab = open_live()
  tab.click("Remove Status")
  set_horizon(tab, 0, 44, 80)
  wait_until(341)
  expect prompt_of(tab)[0] == "Transmit now"
  wait_until(342)
  expect prompt_of(tab)[0] == "Don't transmit"
  expect fates(tab)[0].starts_with("Carried to pass 2")
  wait_until(344)
  tab.click("I did finish “Command”")
  expect fates(tab) == ["Done"] and tab.count(css(".amend")) == 0
}

test "a job that's cut off by the end of the pass can be ticked off from the card" {
  set_time_limit(2m)
  tab = open_command_at(564)
  wait_until(602)
  tab.click("I did finish “Command”")
  expect prompt_of(tab) == ["Pass over", "1 job done", "Nothing is carried over."]
}

test "whenever a job is left unfinished, the card offers to correct that from 2 to 19 seconds on" {
  set_time_limit(2m)
  tab = open_command_at(564)
  end = each(570, 581, 590, 599, 600)
  wait_until(end)
  if end < 600 { tab.click("Carry over") }
  for (later, buttons) in [(1, 0), (2, 1), (19, 1), (20, 0)] {
    wait_until(end + later)
    expect tab.count(css(".amend")) == buttons
  }
}

test "a tree that's drawn in the middle of a job stops it at once" {
  set_time_limit(2m)
  tab = open_live()
  tab.click("Remove Status")
  wait_until(300)
  expect prompt_of(tab)[0] == "Transmit now"
  set_horizon(tab, 80, 100, 80)
  expect prompt_of(tab)[0] == "Don't transmit"
}

test "a running job that's changed to listening no longer says to transmit" {
  set_time_limit(2m)
  tab = open_command_at(300)
  tab.click("Edit Command")
  tab.type("Kind", "Listen")
  tab.click("Save")
  expect prompt_of(tab)[0] != "Transmit now"
  wait_until(301)
  expect prompt_of(tab) == ["Listen now", "Command", "0:36 left"]
}

test "going live late starts only the job that still fits" {
  set_time_limit(2m)
  tab = open_with([status, command])
  wait_until(540)
  tab.click("Go live")
  wait_until(541)
  expect prompt_of(tab) == ["Transmit now", "Command", "0:36 left"]
  expect fates(tab) == ["Carried to pass 2, at 10:45:30", "Now"]
}

test "a reload carries on with the same job, and a second press doesn't end the next" {
  set_time_limit(2m)
  tab = open_live()
  wait_until(270)
  tab.reload()
  wait_until(280)
  expect prompt_of(tab) == ["Listen now", "Status", "0:30 left"]
  tab.double_click("Done")
  wait_until(285)
  expect fates(tab) == ["Done", "Now"]
}

test "two live tabs keep one logbook" {
  set_time_limit(2m)
  first = open_live()
  second = open_tab("/")
  second.click("Go live")
  wait_until(260)
  second.click("Done")
  wait_until(290)
  expect prompt_of(first) == ["Transmit now", "Command", "0:28 left"]
  expect prompt_of(second) == prompt_of(first)
  wait_until(610)
  expect first.texts(css(".waited")) == ["Left over from 1 pass"]
}

test "the example rises soon after going live, and isn't restarted while it's up" {
  tab = open_tab("/")
  tab.click("Go live")
  expect prompt_of(tab)[1] == "Rises in 0:15" and tab.is_disabled("Pass 2")
  wait(20s)
  tab.click("Rehearse")
  tab.click("Go live")
  expect prompt_of(tab)[1] == "Behind your horizon"
}

test "a table that has run out says so" {
  tab = open_tab("/")
  paste_table(tab, "2027-02-01 10:00 90 5 900\n10:02 95 5 900")
  tab.click("Go live")
  expect tab.texts(css(".aside")) == ["The table has no more passes"]
}

test "a double press on Carry over doesn't land on the button that takes its place" {
  tab = live_at(open_with([status, command]), 301)
  wait_until(302)
  tab.double_click("Carry over")
  expect tab.texts(css(".prompt button")) == ["Start now"]
  wait_until(304)
  expect tab.is_visible("I did finish “Status”")
}

test "a pass goes on while the tab is hidden" {
  tab = open_tab("/")
  tab.click("Go live")
  tab.hide()
  wait(10s)
  tab.show()
  expect prompt_of(tab)[1] == "Rises in 0:05"
}

test "a browser that can't save still prompts the jobs" {
  tab = reopen_at(open_with([status, command]), 300)
  tab.set_storage_full(true)
  tab.click("Go live")
  wait_until(302)
  expect prompt_of(tab) == ["Listen now", "Status", "0:59 left"]
  tab.click("Done")
  wait_until(307)
  expect prompt_of(tab) == ["Transmit now", "Command", "0:36 left"]
}

test "a job whose stretch ended while the page wasn't live is never prompted again" {
  set_time_limit(2m)
  tab = open_with([command])
  set_horizon(tab, 30, 44, 80)
  later = live_at(tab, 291)
  wait_until(292)
  expect prompt_of(later)[0] == "Transmit now"
  later.click("Rehearse")

  // The satellite has been behind the tree, and sets in five seconds. The logbook is still stale.
  wait_until(595)
  later.click("Go live")
  expect prompt_of(later) == ["In view", "No more jobs on this pass", "Carried over: Command."]
}

test "a call in the last seconds of a pass doesn't stay lit after it" {
  tab = open_tab("/")
  paste_table(tab, "09:01:00 90 50 500\n09:01:12 90 50 560")
  set_equipment(tab, 10)
  tab.click("Go live")
  wait_until(11)
  expect tab.is_visible("Tune the radio")
  wait_until(20)
  expect tab.count(css(".called")) == 0
}

// Photo runs from second 270 to 331. At 271, a tree is drawn that hides the satellite from 299.
fn open_with_tree_ahead() -> BrowserTab {
  tab = live_at(open_with([photo]), 269)
  wait_until(271)
  set_horizon(tab, 88, 90, 85)
  tab
}

// How many seconds the only job takes up in the sky, and how much of the timeline.
fn drawn_length(tab: BrowserTab) -> (Int, F64?) {
  track = tab.attribute(css(".job-track"), "d") else ""
  (track.count("L"), percent_of(tab, css(".bar"), "width"))
}

test "the card, the sky and the timeline end a running job at a tree that's drawn ahead of it" {
  set_time_limit(2m)
  tab = open_with_tree_ahead()
  wait_until(272)
  expect prompt_of(tab) == ["Listen now", "Photo", "0:27 left"]
  expect drawn_length(tab) == (29, 4.83)
  wait_until(290)
  expect prompt_of(tab)[2] == "0:09 left" and percent_of(tab, css(".progress"), "width") == 69.0
  wait_until(299)
  expect prompt_of(tab)[0] == "Don't transmit" and drawn_length(tab) == (29, 4.83)
  expect fates(tab)[0].starts_with("Carried to pass 2")
}

test "a running job gets its length back if the tree goes in time" {
  set_time_limit(2m)
  tab = open_with_tree_ahead()
  wait_until(280)
  tab.click("Sketch your horizon")
  tab.click("Undo")
  expect prompt_of(tab)[2] == "0:51 left" and drawn_length(tab) == (61, 10.17)
}

test "a job that runs over is drawn up to now, and keeps its length on the cue sheet, until a tree" {
  set_time_limit(2m)
  tab = live_at(open_with([photo]), 270)
  wait_until(335)
  set_horizon(tab, 0, 44, 80)
  wait_until(340)
  expect prompt_of(tab) == ["Listen now", "Photo", "0:09 over"]
  expect drawn_length(tab) == (70, 11.67) and calls(tab) == ["09:05:30 Listen Photo, for 1:01"]
  wait_until(342)
  expect prompt_of(tab)[0] == "Don't transmit" and drawn_length(tab) == (72, 12.0)
  expect calls(tab, topics: ["Record", "Listen"]) == ["09:05:30 Record Photo: unfinished"]
}

test "a running job that's renamed and shortened finishes its turn as it began" {
  set_time_limit(2m)
  tab = live_at(open_with([photo]), 270)
  wait_until(280)
  tab.click("Edit Photo")
  tab.type("Name", "Picture")
  tab.type("Expected seconds", "30")
  tab.click("Save")
  wait_until(290)
  expect prompt_of(tab) == ["Listen now", "Photo", "0:41 left"]
  expect calls(tab) == ["09:05:30 Listen Photo, for 1:01"]
  expect names(tab) == ["Picture"] and fates(tab) == ["Now"]
  tab.click("Done")
  expect names(tab) == ["Picture"] and fates(tab) == ["Done"]
}
