import test_tabs { css, role }
import ../helpers { add_job, command, fates, names, open_flyby, open_with, set_horizon, status }

with test_tabs

test "each job shows when it's planned, and is remembered" {
  tab = open_with([status, command])
  tab.reload()
  expect tab.texts(css(".job .kind")) == ["Listen 1:00", "Transmit 0:36"]
  expect fates(tab) == ["Pass 1, at 09:05:10", "Pass 1, at 09:06:15"]
}

test "trees push a job to the next pass, or out altogether" {
  tab = open_with([status, command])
  add_job(tab, "Photo", "Listen", 75)

  // That leaves 74 seconds, from second 263.
  set_horizon(tab, 0, 360, 45)
  expect fates(tab)
    == ["Pass 1, at 09:05:27", "Carried to pass 2, at 10:45:42", "No room on any pass to come"]
  expect tab.texts(css(".pass .badge")) == ["1 job", "1 job"]
}

test "a job can be ticked off, changed and moved up" {
  tab = open_with([status, command])
  tab.click("Status is done")
  expect fates(tab) == ["Done", "Pass 1, at 09:05:42"]
  tab.click("Status is done")
  tab.click("Edit Command")
  tab.type("Expected seconds", "56")
  tab.click("Save")
  tab.press_in(css(".jobs li:last-child > button"), "space")
  tab.press("up")
  tab.press("space")
  expect names(tab) == ["Command", "Status"]
  expect fates(tab) == ["Pass 1, at 09:05:00", "Pass 1, at 09:06:01"]
}

test "editing a job keeps its kind, unless that's what is changed" {
  tab = open_with([status, command])
  tab.click("Edit Command")
  tab.click("Save")
  expect tab.texts(css(".job .kind")) == ["Listen 1:00", "Transmit 0:36"]
  tab.click("Edit Command")
  tab.type("Kind", "Listen")
  tab.click("Save")
  expect tab.texts(css(".job .kind")) == ["Listen 1:00", "Listen 0:36"]
}

test "a removed job can be put back where it was" {
  tab = open_with([status, command])
  tab.click("Remove Status")
  expect names(tab) == ["Command"]
  tab.click("Put back")
  expect names(tab) == ["Status", "Command"]
}

test "a job needs a name and a sensible length" {
  tab = open_flyby()
  add_job(tab, "  ", "Listen", 60)
  expect tab.texts(css("dialog [role=alert]")) == ["Give the job a name."]
  tab.type("Name", "Beacon")
  tab.type("Expected seconds", each("", "4", "1801"))
  tab.click("Save")
  expect tab.texts(css("dialog [role=alert]")) == ["A job takes from 5 to 1800 seconds."]
  tab.click("Cancel")
  expect tab.count(role(:dialog)) == 0 and tab.count(css(".job")) == 0
}
