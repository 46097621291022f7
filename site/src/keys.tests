import test_tabs { css }
import ./helpers { command, fates, open_with, prompt_of, seek, status }

with test_tabs

test "keys end jobs and move a rehearsal, but not while a name is being typed" {
  tab = open_with([status, command])
  seek(tab, 260)
  tab.click("Add a job")
  tab.press_in("Name", "d")
  tab.click("Cancel")
  expect prompt_of(tab)[0] == "Listen now"
  tab.press("c")
  expect fates(tab)[0].starts_with("Carried to pass 2")
  tab.press("s")
  expect prompt_of(tab)[1] == "Next job in 0:05"
  tab.press("p")
  expect tab.is_visible("Pause")
}

test "holding D finishes only one job" {
  tab = open_with([status, command])
  seek(tab, 300)
  tab.key_down("d")
  seek(tab, 306)
  tab.key_repeat("d")
  expect prompt_of(tab)[..2] == ["Transmit now", "Command"]
}

test "the help lists the keys" {
  tab = open_with([status, command])
  tab.click("Help")
  expect tab.is_visible("Carry the job over")
  expect tab.is_visible("Start the next job now") and tab.texts(css("dialog kbd")).has("N")
  tab.click("Close")
  expect not tab.is_visible("Carry the job over")
}
