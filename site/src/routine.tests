// Jobs that wait for others, through the whole page.
import test_tabs { BrowserTab, css, open_tab, role, wait }
import ./helpers { open_flyby, open_routine, set_wait }

with test_tabs

fn names(tab: BrowserTab) -> List<Text> { tab.texts(css(".job b")) }
fn rules(tab: BrowserTab) -> List<Text> { tab.texts(css(".job .rule")) }
fn fates(tab: BrowserTab) -> List<Text> { tab.texts(css(".fate")) }

test "a new job waits for nothing at first, and a wait can be given, kept and taken away" {
  tab = open_routine(["Request"])
  tab.click("Add a job")
  expect tab.value("Waits for") == ""
  tab.type("Name", "Reply")
  tab.type("Waits for", "Request")
  tab.click("Save")
  tab.click("Edit Reply")
  tab.click("Save")
  expect rules(tab) == ["Waits for Request"]
  set_wait(tab, "Reply", "Nothing")
  expect rules(tab).is_empty()
}

test "the form offers no wait that would make a ring, and an awaited job can't be removed" {
  tab = open_routine(["Request", "Reply", "Photo"])
  set_wait(tab, "Photo", "Reply")
  for (name, offered) in [
    ("Request", "Nothing"),
    ("Reply", "Nothing, Request"),
    ("Photo", "Nothing, Request, Reply"),
  ] {
    tab.click("Edit {name}")
    expect tab.texts(css(".waits option")).join(", ") == offered
    tab.click("Cancel")
  }

  tab.click("Remove Reply")
  expect names(tab) == ["Request", "Reply", "Photo"]
  expect tab.is_visible("“Reply” can't be removed while “Photo” waits for it.")
  tab.click("Remove Photo")
  tab.click("Remove Reply")
  expect names(tab) == ["Request"]
}

test "each job that keeps another from being removed is named" {
  tab = open_routine(["Request", "Reply", "Photo"])
  set_wait(tab, "Photo", "Request")
  tab.click("Remove Request")
  expect tab.is_visible("“Request” can't be removed while “Reply” and “Photo” wait for it.")
}

test "a job that's put back after the one that it waited for has gone says so, and can be read" {
  tab = open_routine(["Request", "Reply"])
  tab.click("Remove Reply")
  open_tab("/").click("Remove Request")
  tab.click("Put back")
  expect tab.is_visible("“Reply” no longer waits, since that job was removed.")
  tab.reload()
  expect names(tab) == ["Reply"] and rules(tab).is_empty()
}

test "two tabs can't make a ring between them, or a wait for a job that's gone" {
  tab = open_routine(["Request", "Photo"])
  other = open_tab("/")
  tab.click("Edit Request")
  tab.type("Name", "Ask")
  tab.type("Waits for", "Photo")
  if each(true, false) { set_wait(other, "Photo", "Request") } else { other.click("Remove Photo") }
  wait(1s)
  tab.click("Save")
  expect tab.texts(css("dialog [role=alert]"))
    == ["The list has changed, and this job can no longer wait for that one."]
  tab.reload()
  expect names(tab)[0] == "Request" and not rules(tab).has("Waits for Photo")
}

test "a saved list whose waits form a ring, or name a missing job, can't be read" {
  (awaited, is_readable) = each(("null", true), ("2", false), ("1", false), ("3", false))
  request =
    "\{\"id\":1,\"name\":\"Request\",\"kind\":\"transmit\",\"seconds\":35,\"waits_for\":{awaited}}"
  reply = `{"id":2,"name":"Reply","kind":"listen","seconds":61,"waits_for":1}`
  tab = open_flyby()
  tab.store(:local, "logbook", "\{\"jobs\":[{request},{reply}],\"next_id\":3}")
  tab.reload()
  notice = "Your saved list of jobs couldn't be read, so the example stands in. Edit the list."
  expect tab.texts(css(".notice li")).has(notice) == not is_readable
  expect names(tab).size == if is_readable { 2 } else { 6 }
}

test "a job is planned after the one that it waits for, and the list keeps its order" {
  tab = open_routine(["Reply", "Request"])
  for _ in 0..2 {
    expect names(tab) == ["Reply", "Request"] and rules(tab) == ["Waits for Request"]
    expect fates(tab) == ["Pass 1, at 09:05:50", "Pass 1, at 09:05:10"]
    expect tab.texts(css(".pass .badge")) == ["2 jobs"]
    tab.reload()
  }
}
