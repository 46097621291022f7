import test_tabs { css }
import ../helpers { command, fates, open_with, percent_of, prompt_of, seek, set_horizon, status }

with test_tabs

test "the card talks the operator through a pass" {
  tab = open_with([status, command])
  expect prompt_of(tab)
    == ["Get ready", "Rises in 0:05", "Set the antenna and the radio now. The next job is in 4:15."]
  seek(tab, 249)
  expect prompt_of(tab) == ["Stand by", "Next job in 0:01", "Status, for 1:00."]
  seek(tab, 265)
  expect prompt_of(tab) == ["Listen now", "Status", "0:45 left"]
  expect tab.count(css(".prompt.listen")) == 1 and tab.count(css(".prompt.transmit")) == 0
  expect tab.texts(css(".aside")) == ["Hidden in 5:35"]
  expect percent_of(tab, css(".progress"), "width") == 25.0
  seek(tab, 315)
  expect prompt_of(tab) == ["Transmit now", "Command", "0:36 left"]
  expect tab.count(css(".prompt.transmit")) == 1
  seek(tab, 351)
  expect prompt_of(tab) == ["In view", "No more jobs on this pass", "Nothing is carried over."]
  seek(tab, 600)
  expect prompt_of(tab) == ["Pass over", "2 jobs done", "Nothing is carried over."]
}

test "drawing a tree over the satellite takes away the prompt to transmit" {
  tab = open_with([status, command])
  seek(tab, 320)
  expect prompt_of(tab)[0] == "Transmit now"

  // The satellite is at azimuth 65° now, and leaves 45° just before second 343.
  set_horizon(tab, 45, 70, 80)
  expect prompt_of(tab)
    == ["Don't transmit", "Behind your horizon", "In view in 0:23. The next job is in 0:23."]
  expect not tab.is_visible("Carry over") and tab.count(css(".prompt.blocked")) == 1
  set_horizon(tab, 0, 70, 80)
  expect prompt_of(tab)[2] == "It stays hidden for the rest of this pass."
}

test "a job that's carried over comes up on the next pass" {
  tab = open_with([status, command])
  seek(tab, 260)
  tab.click("Carry over")
  expect prompt_of(tab) == ["Stand by", "Next job in 0:22", "Command, for 0:36."]
  expect fates(tab) == ["Carried to pass 2, at 10:45:30", "Pass 1, at 09:05:42"]
  seek(tab, 600)
  expect prompt_of(tab) == ["Pass over", "1 job done", "Carried over: Status."]
  tab.click("On to pass 2")
  seek(tab, 270)
  expect prompt_of(tab) == ["Listen now", "Status", "1:00 left"]
  tab.click("Done")
  expect prompt_of(tab) == ["In view", "No more jobs on this pass", "Nothing is carried over."]
}
