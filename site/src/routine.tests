// Jobs that wait for others, and jobs for every pass, through the whole page.
import test_tabs { BrowserTab, css, open_tab, role, wait }
import ./helpers {
  JobForm, beacon, calls, fates, live_at, names, open_flyby, open_with, photo, prompt_of, reopen_at,
  reply, request, seek, set_horizon, set_wait, switch_every_pass, wait_until, wake,
}

with test_tabs

fn rules(tab: BrowserTab) -> List<Text> { tab.texts(css(".job .rule")) }

test "a new job waits for nothing at first, and a wait can be given, kept and taken away" {
  tab = open_with([request])
  tab.click("Add a job")
  expect tab.value("Waits for") == "" and not tab.is_checked("Every pass")
  tab.type("Name", "Reply")
  tab.type("Waits for", "Request")
  tab.click("Save")
  tab.click("Edit Reply")
  tab.click("Save")
  expect rules(tab) == ["Waits for Request"]
  set_wait(tab, "Reply", "Nothing")
  expect rules(tab).is_empty()
}

test "the form offers no wait that would make a ring, and an awaited job can't be removed" {
  set_time_limit(2m)
  tab = open_with([request, reply, photo])
  set_wait(tab, "Photo", "Reply")
  for (name, offered) in [
    ("Request", "Nothing"),
    ("Reply", "Nothing, Request"),
    ("Photo", "Nothing, Request, Reply"),
  ] {
    tab.click("Edit {name}")
    expect tab.texts(css(".waits option")).join(", ") == offered
    tab.click("Cancel")
  }

  tab.click("Remove Reply")
  expect names(tab) == ["Request", "Reply", "Photo"]
  expect tab.is_visible("“Reply” can't be removed while “Photo” waits for it.")
  tab.click("Remove Photo")
  tab.click("Remove Reply")
  expect names(tab) == ["Request"]
}

test "each job that keeps another from being removed is named" {
  set_time_limit(2m)
  tab = open_with([request, reply, photo])
  set_wait(tab, "Photo", "Request")
  tab.click("Remove Request")
  expect tab.is_visible("“Request” can't be removed while “Reply” and “Photo” wait for it.")
}

test "a job that's put back after the one that it waited for has gone says so, and can be read" {
  set_time_limit(2m)
  tab = open_with([request, reply])
  tab.click("Remove Reply")
  open_tab("/").click("Remove Request")
  tab.click("Put back")
  expect tab.is_visible("“Reply” no longer waits, since that job was removed.")
  tab.reload()
  expect names(tab) == ["Reply"] and rules(tab).is_empty()
}

test "two tabs can't make a ring between them, or a wait for a job that's gone" {
  set_time_limit(2m)
  tab = open_with([request, photo])
  other = open_tab("/")
  tab.click("Edit Request")
  tab.type("Name", "Ask")
  tab.type("Waits for", "Photo")
  if each(true, false) { set_wait(other, "Photo", "Request") } else { other.click("Remove Photo") }
  wait(1s)
  tab.click("Save")
  expect tab.texts(css("dialog [role=alert]"))
    == ["The list has changed, and this job can no longer wait for that one."]
  tab.reload()
  expect names(tab)[0] == "Request" and not rules(tab).has("Waits for Photo")
}

test "a saved list whose waits form a ring, or name a missing job, can't be read" {
  (awaited, is_readable) = each(("null", true), ("2", false), ("1", false), ("3", false))
  first =
    "\{\"id\":1,\"name\":\"Request\",\"kind\":\"transmit\",\"seconds\":35,\"waits_for\":{awaited}}"
  second = `{"id":2,"name":"Reply","kind":"listen","seconds":61,"waits_for":1}`
  tab = open_flyby()
  tab.store(:local, "logbook", "\{\"jobs\":[{first},{second}],\"next_id\":3}")
  tab.reload()
  notice = "Your saved list of jobs couldn't be read, so the example stands in. Edit the list."
  expect tab.texts(css(".notice li")).has(notice) == not is_readable
  expect names(tab).size == if is_readable { 2 } else { 6 }
}

test "a job is planned after the one that it waits for, and the list keeps its order" {
  tab = open_with([reply, request])
  for _ in 0..2 {
    expect names(tab) == ["Reply", "Request"] and rules(tab) == ["Waits for Request"]
    expect fates(tab) == ["Pass 1, at 09:05:50", "Pass 1, at 09:05:10"]
    expect tab.texts(css(".pass .badge")) == ["2 jobs"]
    expect calls(tab) == [
      "09:05:10 Transmit Request, for 0:35",
      "09:05:50 Listen Reply, for 1:01, only if Request is done",
    ]
    tab.reload()
  }
}

test "a job leaves the pass with the one that it waits for, and is never prompted there" {
  set_time_limit(2m)
  tab = live_at(open_with([reply, request]), 250)
  wait_until(260)
  tab.click("Carry over")
  expect fates(tab) == ["Carried to pass 2, at 10:45:50", "Carried to pass 2, at 10:45:10"]
  expect calls(tab).is_empty()
  for second in 260..600 by 10 {
    wait_until(second)
    expect prompt_of(tab)
      == ["In view", "No more jobs on this pass", "Carried over: Reply, Request."]
  }
}

test "it comes back once the other is marked done" {
  set_time_limit(2m)
  tab = live_at(open_with([reply, request]), 250)
  wait_until(260)
  tab.click("Carry over")
  wait_until(265)
  tab.click(each("I did finish “Request”", "Request is done"))
  expect calls(tab) == ["09:05:30 Listen Reply, for 1:01"]
    and tab.texts(css(".pass .badge")) == ["2 jobs"]
  wait_until(270)
  expect prompt_of(tab) == ["Listen now", "Reply", "1:01 left"]
}

test "a job isn't started while the one that it waits for runs over, or after it's cut off" {
  set_time_limit(2m)
  tab = open_with([reply, request])

  // The satellite is behind this mast from second 368 to 375.
  set_horizon(tab, 30, 31, 80)
  later = live_at(tab, 250)
  wait_until(367)
  expect prompt_of(later)[1] == "Request" and fates(later)[0].starts_with("Pass 1")
  wait_until(380)
  expect prompt_of(later)[1] == "No more jobs on this pass"
  expect fates(later).all(fate => fate.starts_with("Carried to pass 2"))
}

test "a running job goes on when it's given a wait, or the job that it waited for is unticked" {
  set_time_limit(2m)
  tab = open_with([photo, request])
  tab.click("Request is done")
  is_given_late = each(true, false)
  if not is_given_late { set_wait(tab, "Photo", "Request") }
  later = live_at(tab, 270)
  later.click("Request is done")
  if is_given_late { set_wait(later, "Photo", "Request") }
  wait_until(272)
  expect prompt_of(later) == ["Listen now", "Photo", "0:59 left"]
  expect calls(later) == ["09:05:30 Listen Photo, for 1:01", "09:06:36 Transmit Request, for 0:35"]
}

test "a job that's done in a rehearsal counts only there" {
  tab = open_with([reply, request])
  seek(tab, 260)
  tab.click("Done")
  seek(tab, 270)
  expect prompt_of(tab) == ["Listen now", "Reply", "1:01 left"]
  expect calls(tab)[1] == "09:05:50 Listen Reply, for 1:01, only if Request is done"
  seek(tab, 255)
  tab.click("Carry over")
  expect fates(tab) == ["Carried to pass 2, at 10:45:50", "Carried to pass 2, at 10:45:10"]
  tab.click("Go live")
  expect fates(tab) == ["Pass 1, at 09:05:50", "Pass 1, at 09:05:10"]
}

fn set_length(tab: BrowserTab, name: Str, seconds: Int) {
  tab.click("Edit {name}")
  tab.type("Expected seconds", "{seconds}")
  tab.click("Save")
}

const no_room = "No room on any pass to come"

test "the list says when a wait is why a job isn't planned, and only then" {
  set_time_limit(2m)
  tab = open_with([request, reply])
  set_length(tab, "Request", 700)
  expect fates(tab) == [no_room, "Not planned, waiting for Request"]
  tab.click("Request is done")
  expect fates(tab) == ["Done", "Pass 1, at 09:05:30"]
    and calls(tab) == ["09:05:30 Listen Reply, for 1:01"]
  set_length(tab, "Reply", 700)
  expect fates(tab) == ["Done", no_room]
  tab.click("Request is done")
  expect fates(tab) == [no_room, no_room]
}

// The second pass rises this long after the first.
const pass_2 = 6000

fn history(tab: BrowserTab) -> List<Text> { tab.texts(css(".last-done, .waited")) }

test "an every-pass job is done for one pass at a time, and is never carried or left over" {
  set_time_limit(3m)
  setup = open_with([beacon])
  setup.reload()
  expect rules(setup) == ["Every pass"] and fates(setup) == ["Pass 1, at 09:05:30"]
  expect setup.texts(css(".pass .badge")) == ["1 job", "1 job"] and history(setup).is_empty()
  tab = live_at(setup, 270)
  wait_until(300)
  tab.click("Done")
  expect tab.is_checked("Beacon is done") and fates(tab) == ["Pass 2, at 10:45:30"]
  wait_until(599)
  expect prompt_of(tab) == ["In view", "No more jobs on this pass", "Nothing is carried over."]
  expect tab.is_checked("Beacon is done")
  wait_until(600)
  expect not tab.is_checked("Beacon is done") and history(tab) == ["Last done Mar 1, 09:06"]

  later = live_at(tab, pass_2 + 269)
  expect prompt_of(later)[0] == "Stand by"
  wait_until(pass_2 + 270)
  expect prompt_of(later) == ["Listen now", "Beacon", "1:01 left"]
  later.click("Carry over")
  wait_until(pass_2 + 600)
  expect prompt_of(later) == ["Pass over", "0 jobs done", "Nothing is carried over."]
  expect fates(later) == ["No more passes in the table"]
  expect history(later) == ["Last done Mar 1, 09:06"]
}

test "its tick works only during a live pass, and goes even if the page is closed" {
  setup = open_with([beacon])
  setup.click("Go live")
  expect setup.is_disabled("Beacon is done")
  tab = reopen_at(setup, 100)
  expect tab.is_disabled("Beacon is done")
  tab.click("Go live")
  tab.click("Beacon is done")
  expect tab.is_checked("Beacon is done") and calls(tab).is_empty()

  // It's really done, so a rehearsal of this pass leaves it out too.
  tab.click("Rehearse")
  expect tab.is_checked("Beacon is done") and fates(tab) == ["Pass 2, at 10:45:30"]
  later = reopen_at(tab, 600)
  for mode in ["Rehearse", "Go live"] {
    later.click(mode)
    expect not later.is_checked("Beacon is done") and later.is_disabled("Beacon is done")
    expect fates(later) == ["Pass 2, at 10:45:30"] and history(later) == ["Last done Mar 1, 09:02"]
  }
}

test "one that's cut off by the end of the pass can be marked done from the card" {
  tab = live_at(open_with([wake]), 565)
  wait_until(602)
  tab.click("I did finish “Wake”")
  expect not tab.is_checked("Wake is done") and history(tab) == ["Last done Mar 1, 09:11"]
  expect fates(tab) == ["Pass 2, at 10:45:43"]
}

test "rehearsing an every-pass job neither ticks it nor counts as doing it" {
  tab = open_with([beacon])
  seek(tab, 300)
  tab.click("Done")
  expect not tab.is_checked("Beacon is done") and history(tab).is_empty()
  expect fates(tab) == ["Pass 2, at 10:45:30"]
}

test "a job that waits for an every-pass job needs it done on the same pass" {
  set_time_limit(2m)
  setup = open_with([wake, photo])
  set_wait(setup, "Photo", "Wake")
  expect calls(setup)
    == ["09:05:10 Transmit Wake, for 0:35", "09:05:50 Listen Photo, for 1:01, only if Wake is done"]
  setup.click("Pass 2")
  expect calls(setup) == ["10:45:43 Transmit Wake, for 0:35"]

  tab = live_at(setup, 250)
  wait_until(285)
  tab.click("Done")
  expect calls(tab) == ["09:05:50 Listen Photo, for 1:01"]
  wait_until(290)
  tab.click("Carry over")
  expect fates(tab) == ["Pass 2, at 10:45:10", "Carried to pass 2, at 10:45:50"]

  later = live_at(tab, pass_2 + 250)
  expect calls(later)
    == ["10:45:10 Transmit Wake, for 0:35", "10:45:50 Listen Photo, for 1:01, only if Wake is done"]
  later.click("Carry over")
  expect fates(later)[1] == "Not planned, waiting for Wake"
  for second in 250..600 by 10 {
    wait_until(pass_2 + second)
    expect prompt_of(later) == ["In view", "No more jobs on this pass", "Carried over: Photo."]
  }
}

test "a finished job that's changed to Every pass is due again" {
  tab = open_with([photo])
  tab.click("Photo is done")
  switch_every_pass(tab, "Photo")
  expect not tab.is_checked("Photo is done") and fates(tab) == ["Pass 1, at 09:05:30"]
  switch_every_pass(tab, "Photo")
  expect rules(tab).is_empty() and tab.texts(css(".pass .badge")) == ["1 job"]
}

test "two live tabs share an every-pass job's tick" {
  set_time_limit(2m)
  tab = live_at(open_with([wake, photo]), 100)
  set_wait(tab, "Photo", "Wake")
  other = open_tab("/")
  other.click("Go live")
  other.click("Wake is done")
  wait_until(102)
  expect tab.is_checked("Wake is done") and calls(tab) == ["09:05:30 Listen Photo, for 1:01"]
  tab.click("Wake is done")
  wait_until(104)
  expect not other.is_checked("Wake is done") and calls(other).size == 2
}

test "a phone fits the form and the list, with the longest names and both settings" {
  set_time_limit(2m)
  (first, second) = ("W".repeat(60), "M".repeat(60))
  tab = open_with([JobForm { ..photo, name: first }, JobForm { ..photo, name: second }])
  tab.resize(320, 568)
  set_wait(tab, second, first)
  switch_every_pass(tab, second)
  expect not tab.overflows_horizontally(css("html"))
  set_length(tab, first, 700)
  tab.click("Edit {second}")
  box = tab.bounding_box(css("dialog"))
  expect 0.0 <= box.x
    and box.x + box.width <= 320.0
    and not tab.overflows_horizontally(css("dialog"))
  tab.click("Save")
  expect not tab.overflows_horizontally(css("html"))
    and not tab.overflows_horizontally(css(".jobs"))
}
